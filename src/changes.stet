// Compares the manifest with what the ledger has taken in.
import ./clips { Clip, Clips, Condition, counts_alike, traces_of }
import ./split { Places, is_leak_free }
import ./traces { Footprint, Trace, new_traces }

// The clips that have been added or removed, show other conditions or have gained a trace. Losing
// one is no change, since a clip keeps all that it has had.
pub fn changed_clips(known: Clips, rows: Clips) -> List<Text> {
  claim if result.is_empty() { counts_alike(known, rows) }
  claim every places: Places {
    if result.is_empty() and is_leak_free(known, places) { is_leak_free(rows, places) }
  } by {
    if result.is_empty() and is_leak_free(known, places) { stays_leak_free(known, rows, places) }
  }

  var names = List<Text>()
  for name, clip in known {
    invariant every done, entry in known {
      if names.is_empty() and not _rest.has(done) and entry.is_listed { rows.has(done) }
    }

    if clip.is_listed and not rows.has(name) { names.push(name) }
  }

  for name, row in rows {
    invariant every done, entry in rows {
      if names.is_empty() and not _rest.has(done) {
        known.get(done) is some(clip) and is_unchanged(clip, entry)
      }
    }

    if not (known.get(name) is some(clip) and is_unchanged(clip, row)) { names.push(name) }
  }

  names
}

fn is_unchanged(clip: Clip, row: Clip) -> Bool {
  clip.is_listed
    and Condition.all.all(each => clip.conditions.has(each) == row.conditions.has(each))
    and covers(clip.traces, row.traces)
}

// Whatever is related to `traces` is related to `known` too.
spec fn is_covered(known: [Trace], traces: [Trace]) -> Bool {
  opaque
  every trace in traces {
    every other: Trace {
      if trace.meets(other) {
        any own in known { own.meets(other) }
      }
    }
  }
}

// Whether `traces` say nothing new, however their streets are spelled and their frames are cut.
fn covers(known: [Trace], traces: [Trace]) -> Bool {
  claim if result { is_covered(known, traces) }

  unfamiliar = new_traces(known, traces)
  if unfamiliar.is_empty() { return true }
  var footprint = Footprint()
  footprint.add(known)
  unfamiliar.all(trace => footprint.covers(trace))
}

proof fn stays_leak_free(known: Clips, rows: Clips, places: Places) {
  require is_leak_free(known, places)
  require every name, row in rows { is_covered(traces_of(known, name), row.traces) }
  claim is_leak_free(rows, places)

  prove every one: Trace {
    every other: Trace { one.meets(other) == other.meets(one) }
  }
}
