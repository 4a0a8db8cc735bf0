// Joins related clips into groups.
import graph { UnionFind }
import ./clips { Clips }
import ./spans { Span }
import ./traces { Trace }

// The names of clips that are related, directly or through each other.
pub type Group = List<Text>

pub spec fn is_grouped(groups: [Group], name: Text) -> Bool {
  any group in groups { group.has(name) }
}

// Only the named clips count, so a chain through any other clip joins nothing. The groups and their
// members keep the order of `names`.
pub fn find(clips: Clips, names: [Text]) -> List<Group> {
  claim every name in names { is_grouped(result, name) }

  var joined = UnionFind()
  var first_with = Map<Trace, Size>(), spans_by_source = Map<Text, List<(Span, Size)>>()
  for index, name in names {
    clip = clips.get(name) else panic("only known clips are grouped")
    for trace in clip.traces {
      match trace {
        :frames(source, span) => spans_by_source.get_or_insert(source, []).push((span, index))
        else => _ = joined.union(first_with.get_or_insert(trace.key(), index), index)
      }
    }
  }

  for _, spans in spans_by_source { join_overlapping(edit joined, spans) }

  var groups = Map<Size, Group>()
  for index, name in names {
    invariant every earlier in names[..index] {
      any _, group in groups { group.has(earlier) }
    }

    groups.get_or_insert(joined.find(index), []).push(name)
  }

  groups.values()
}

// In order of their starts, a span overlaps an earlier one only if it overlaps the one that reaches
// furthest.
fn join_overlapping(edit joined: UnionFind, spans: [(Span, Size)]) {
  var furthest: (Span, Size)? = none
  for (span, index) in spans.sorted_by(((each, _)) => each.first) {
    if furthest is some((earlier, earlier_index)) and earlier.overlaps(span) {
      _ = joined.union(earlier_index, index)
      if span.last <= earlier.last { continue }
    }

    furthest = (span, index)
  }
}
