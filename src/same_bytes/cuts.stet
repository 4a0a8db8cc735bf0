// Finds a clip by its bytes and one of its frames. Frames are kept by their source, so that a file
// isn't compared with each of thousands of failed recordings.
import ../spans { Span }
import ../traces { Footprint, Trace }

data Cut { clip: Text, span: Span }
type BySource = Map<Text, List<Cut>>

pub type Cuts { by_digest: Map<Text, BySource> }

pub fn Cuts.new() -> Cuts {
  claim every digest: Text {
    every clip: Text {
      every trace: Trace { not result.has(digest, clip, trace) }
    }
  }

  Cuts { by_digest: Map() }
}

pub spec fn Cuts.has(self, digest: Text, clip: Text, trace: Trace) -> Bool {
  trace is :frames(source, span)
    and @by_digest.get(digest) is some(by_source)
    and by_source.get(source) is some(cuts)
    and cuts.has(Cut { clip, span })
}

// Notes that the clip has had these bytes, and the frames among `traces`.
pub fn Cuts.add(edit self, digest: Text, clip: Text, traces: [Trace]) {
  claim every bytes: Text {
    every name: Text {
      every trace: Trace {
        @has(bytes, name, trace)
          == ((old self).has(bytes, name, trace)
            or (bytes == digest and name == clip and trace is :frames(_, _) and traces.has(trace)))
      }
    }
  }

  for at, own in traces {
    invariant every bytes: Text {
      every name: Text {
        every trace: Trace {
          @has(bytes, name, trace)
            == ((old self).has(bytes, name, trace)
              or (bytes == digest
                and name == clip
                and trace is :frames(_, _)
                and traces[..at].has(trace)))
        }
      }
    }

    :frames(source, span) = own else continue
    @by_digest.get_or_insert(digest, Map()).get_or_insert(source, []).push(Cut { clip, span })
  }
}

// Of several clips it takes the latest, which is likeliest to have the name that people know.
pub fn Cuts.overlapping(self, digest: Text, traces: [Trace]) -> Text? {
  claim if result is some(clip) {
    any other: Trace {
      @has(digest, clip, other) and any own in traces { own.meets(other) }
    }
  }

  claim every clip: Text {
    every other: Trace {
      if @has(digest, clip, other) and any own in traces { own.meets(other) } { result is not none }
    }
  }

  by_source = try @by_digest.get(digest)
  var footprint = Footprint()
  footprint.add(traces)
  for source, spans in footprint.frames {
    cuts = by_source.get(source) else continue
    cut = cuts.last_where(each => spans.overlaps(each.span)) else continue
    prove @has(digest, cut.clip, :frames(source, cut.span))
      and footprint.meets(:frames(source, cut.span))
    return cut.clip
  }

  none
}
