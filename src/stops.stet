// What an update says when it stops. Each `for_` function returns the error to stop with, once it
// has named whatever is in the way.
import error
import io
import ./ledger { Ledger }
import ./listing { Listing }
import ./same_bytes/copies { digests_of }
import ./same_bytes/holders { holders_of }
import ./same_bytes/twins { Twins }

// Their links may be the last record of what a score was measured on.
pub fn for_unknown_versions(folders: [Text]) -> error.Error {
  for folder in folders {
    line: LogLine = "{folder} isn't a version in the ledger"
    Log.line("holdout: {line}")
  }

  error.other("restore a newer ledger or move the folder out of the sets, and run again")
}

pub fn for_twins(doubts: Twins) -> error.Error {
  for file, twin in doubts {
    io.print_error(
      "holdout: {file} has a relative in test, and the bytes of development/{twin} but not its frames"
    )
  }

  error.other(
    "take a failed recording out of the manifest, or list a real copy with its twin's frames"
  )
}

pub fn for_unsaved_copies() -> error.Error {
  error.other("a dry run records nothing: run a real update before you take a copy out")
}

// `found` has the name and the digest of each file in development.
pub fn name_copies(found: [(Text, Text)], ledger: Ledger, listing: Listing) {
  holders = holders_of(ledger.clips, listing, digests_of(found))
  for (name, digest) in found {
    for clip in holders.get(digest) else continue {
      if ledger.places.get(clip) != :development { continue }
      line: LogLine = "{name} is a copy of {clip}, which counts as a development clip"
      Log.line("holdout: {line}")
    }
  }
}

// An update that stops leaves the trees as they were, so they don't show these clips' moves.
pub fn name_played(clips: [Text], is_dry_run: Bool) {
  for clip in clips {
    io.print_error(
      "holdout: {clip} can be played in development, and so counts as a development clip"
    )
  }

  if is_dry_run and not clips.is_empty() {
    io.print_error("holdout: a dry run records nothing: run a real update before you mend anything")
  }
}
