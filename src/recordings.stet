// Reads the folder of recordings.
import error
import io
import system
import ./clips { Clips }
import ./fingerprints { Fingerprints }
import ./listing { Listing }
import ./manifest

// A file isn't read again if its fingerprint in `known` is current.
pub fn list_clips(recordings: Path, known: Fingerprints) -> Listing {
  claim if succeeds {
    last manifest.parse returned parsed
      and last fingerprints.refresh returned digests
      and identical(result, Listing(parsed, digests))
  }

  rows = read_manifest(recordings)
  current = fingerprints.refresh(recordings, rows.keys(), known)
  Listing(rows, current)
}

pub fn read_manifest(recordings: Path) -> Clips {
  text = io.read_text("{recordings}/{manifest.file_name}")
  manifest.parse(text) catch e {
    problem = match e {
      manifest.Invalid(invalid) => "line {invalid.line}: {invalid.problem}"
      else => "{e}"
    }

    fail error.other("clips.csv: {system.unquoted_line(problem)}")
  }
}
