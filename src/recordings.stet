// Reads the folder of recordings.
import error
import io
import system
import ./clips { Clips }
import ./fingerprints { Fingerprints }
import ./manifest

// Returns what the manifest and the files themselves say of each clip, and brings `known` up to
// date.
pub fn list_clips(recordings: Path, edit known: Fingerprints) -> Clips {
  var clips = read_manifest(recordings)
  known = fingerprints.refresh(recordings, clips.keys(), known)
  for name, edit clip in clips {
    if known.get(name)?.sha256 is some(digest) { clip.traces.push(:contents(digest)) }
  }

  clips
}

fn read_manifest(recordings: Path) -> Clips {
  text = io.read_text("{recordings}/{manifest.file_name}")
  manifest.parse(text) catch e {
    problem = match e {
      manifest.Invalid(invalid) => "line {invalid.line}: {invalid.problem}"
      else => "{e}"
    }

    fail error.other("clips.csv: {system.unquoted_line(problem)}")
  }
}
