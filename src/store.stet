// Keeps the ledger in the folder of sets.
import error
import io
import json
import ./ledger { Ledger }
import ./manifest { is_clip_name }
import ./versions { is_version_name }

pub const file_name = "ledger.json"

// A missing ledger is never taken for an empty one. A mistyped path or an unmounted disk would then
// deal every clip again, including those that developers have seen.
pub fn load(sets: io.Folder) -> Ledger {
  saved = sets.read(file_name) catch io.Error { reason: :missing, .. } {
    fail error.other("{sets.name} has no ledger.json: restore it, or start new sets with init")
  }

  var ledger = json.decode_saved<Ledger>(saved) catch e {
    fail error.other("{sets.name_of(file_name)} is damaged: {e}")
  }

  if not is_whole(ledger) {
    fail error.other("{sets.name_of(file_name)} is damaged: its parts name different clips")
  }

  for _, edit clip in ledger.clips {
    for edit trace in clip.traces { trace.respell() }
  }

  ledger
}

// Just the known clips have places, and just the listed ones have fingerprints. A frozen clip may
// have been forgotten, but has a clip's name, and a version's name is safe as a folder's.
fn is_whole(ledger: Ledger) -> Bool {
  ledger.clips.all(
    (name, clip) => ledger.places.has(name) and clip.is_listed == ledger.fingerprints.has(name)
  )
    and ledger.places.size == ledger.clips.size
    and ledger.fingerprints.all((name, _) => ledger.clips.has(name) and is_clip_name(name))
    and ledger.versions.all((name, version) => {
      is_version_name(name)
        and version.digests.all((clip, _) => ledger.clips.has(clip) or is_clip_name(clip))
    })
}

pub fn save(sets: io.Folder, ledger: Ledger) { sets.save(file_name, json.encode(ledger)) }
