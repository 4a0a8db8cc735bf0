// What is known about a clip. Its name is its path below the folder of recordings.
import ./traces { Trace }

pub type Condition = rain | dark | crowd

pub data Clip {
  traces: List<Trace> = [],
  conditions: List<Condition> = [],
  // A clip that has left the manifest is in no tree, but its side has still seen it.
  is_listed: Bool = true,
}

pub type Clips = Map<Text, Clip>

// For a clip that has to be there.
pub fn traces_in(clips: Clips, name: Str) -> [Trace] {
  clip = clips.get(name) else panic("only known clips are asked for")
  clip.traces
}

pub spec fn traces_of(clips: Clips, name: Str) -> [Trace] {
  if clips.get(name) is some(clip) { clip.traces } else { [] }
}

pub spec fn knows(known: Clips, name: Str, traces: [Trace]) -> Bool {
  every trace in traces { traces_of(known, name).has(trace) }
}

pub spec fn knows_all(known: Clips, facts: Clips) -> Bool {
  every name, clip in facts { knows(known, name, clip.traces) }
}

pub spec fn changes_only_traces(was: Clips, now: Clips) -> Bool {
  every name: Text {
    now.get(name)?.is_listed == was.get(name)?.is_listed
      and now.get(name)?.conditions == was.get(name)?.conditions
  }
}

// Just the clips of `rows` are listed, and each shows the same conditions, in whatever order.
pub spec fn counts_alike(known: Clips, rows: Clips) -> Bool {
  (every name, clip in known { clip.is_listed == rows.has(name) }) and every name, row in rows {
    known.get(name) is some(clip) and every condition: Condition {
      clip.conditions.has(condition) == row.conditions.has(condition)
    }
  }
}
