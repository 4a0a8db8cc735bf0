// What is known about a clip. Its name is its path below the folder of recordings.
import ./traces { Trace }

pub type Condition = rain | dark | crowd

pub data Clip {
  traces: List<Trace> = [],
  conditions: List<Condition> = [],
  // A clip that has left the manifest is in no tree, but its side has still seen it.
  is_listed: Bool = true,
}

pub type Clips = Map<Text, Clip>
