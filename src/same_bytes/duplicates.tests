import ../fingerprints { Fingerprint }
import ../ledger { InDoubt }
import ../listing { Listing }
import ../manifest
import ../samples { ledger_with_sides, trees_of }
import ../scenes/manifests { header }
import ../stamps { Stamp }

// Each row is "file bytes source first_frame street". A file is a drive of its own.
fn listing_of(rows: [Str]) -> Listing {
  var text = copy header
  var fingerprints = Fingerprints()
  for row in rows {
    [file, bytes, source, first, street] = row.words().list() else panic("a row has five words")
    text.add("{file},{file},{source},{first},99,{street},2027-01-04,no,no,no\n")
    fingerprints[file] = Fingerprint { stamp: Stamp {}, sha256: bytes }
  }

  Listing(manifest.parse(text), fingerprints)
}

// Adds rows to "a" in development and "b" in test, and shows the three trees.
fn after_adding(rows: [Str]) -> List<Text> {
  (a, b) = ("a A log1 0 Elm", "b B log2 0 Oak")
  var ledger = ledger_with_sides(listing_of([a]), listing_of([a, b]))
  ledger.update(listing_of([a, b] + rows))
  trees_of(ledger)
}

test "a correction that's made to a duplicate reaches the original" {
  expect after_adding(["a2 A log1 0 Oak"]) == ["a a2", "", "b"]
  expect after_adding(["b2 B log2 0 Elm"]) == ["a b2", "", "b"]
}

test "new duplicates that connect the sides between them are both quarantined" {
  expect after_adding(["c C log3 0 Elm", "c2 C log3 0 Oak"]) == ["a", "b", "c c2"]
}

test "the order of a duplicate's rows doesn't matter" {
  expect after_adding(["a2 A log1 50 Oak", "a2 A log1 0 Elm"]) == ["a a2", "", "b"]
}

test "a clip that joins development has its overlapping twins followed in the same update" {
  expect after_adding(["c C log3 0 Elm", "c2 C log3 50 Oak"]) == ["a c c2", "", "b"]
}

test "a file with a development clip's bytes is that clip if it has any of its frames" {
  expect after_adding(["x A log1 50 Oak"]) == ["a x", "", "b"]

  // The frames may be those that another copy is listed with.
  rows = ["y A log4 50 Oak", "x A log4 0 Ash", "x A log1 50 Ash"]
  expect after_adding(rows) == ["a y x", "", "b"]
}

test "files that differ in their bytes or their source aren't duplicates" {
  expect after_adding(["x X log1 0 Oak"]) == ["a", "b", "x"]
  expect after_adding(["x A log3 0 Oak"]) fails InDoubt { .. }
}
