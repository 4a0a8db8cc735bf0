import ./fingerprints { Fingerprint }
import ./listing { Listing }
import ./samples { ledger_testing, lettered, lettered_files }
import ./stamps { Stamp }

test "a name is 1 to 40 letters, digits, dots, dashes or underscores, and starts with no mark" {
  expect is_version_name(each("v", "7", "Z", "2027-01_b.", "a..b", "x".repeat(40)))
  expect not is_version_name(
    each("", ".", "..", ".v", "-v", "_v", "a/b", "a b", "v1\n", "é", "vé", "v+", "x".repeat(41))
  )
}

test "a version has just the clips that are listed and in test when it's frozen" {
  var ledger = ledger_testing("b c")
  ledger.update(lettered_files("a b ab"))
  version = Version.of(ledger)

  ledger.update(lettered_files("a b ab c d"))
  expect version.held(ledger) == ["b"] and version.lost(ledger).is_empty()
}

test "a clip that's unlisted, renamed or replaced returns once it's listed with its frozen bytes" {
  var ledger = ledger_testing("b c")
  version = Version.of(ledger)
  (files, loss) = each(("a c", Loss.unlisted), ("a z=b c", :unlisted), ("a b=new c", :replaced))
  ledger.update(lettered_files(files))
  expect version.held(ledger) == ["c"] and version.lost(ledger) == [("b", loss)]

  ledger.update(lettered_files("a b c"))
  expect version.held(ledger) == ["b", "c"] and version.lost(ledger).is_empty()
}

test "a clip that has left test is withdrawn for good, whether or not it's listed or replaced" {
  var ledger = ledger_testing("b")
  version = Version.of(ledger)
  ledger = ledger.observing(Map.of_pairs([("b", each(:development, :quarantine))]))
  for files in ["a", "a b=new", "a b"] {
    ledger.update(lettered_files(files))
    expect version.held(ledger).is_empty() and version.lost(ledger) == [("b", :withdrawn)]
  }
}

test "each version keeps its own bytes for a clip, even none" {
  var ledger = ledger_testing(""), versions = List<Version>()
  takes: List<Text?> = ["first", none, "second"]
  for sha256 in takes {
    ledger.update(
      Listing(lettered("b"), Map.of_pairs([("b", Fingerprint { stamp: Stamp {}, sha256 })]))
    )
    versions.push(Version.of(ledger))
  }

  for index, sha256 in takes {
    ledger.update(
      Listing(lettered("b"), Map.of_pairs([("b", Fingerprint { stamp: Stamp {}, sha256 })]))
    )
    for at, version in versions { expect version.held(ledger).has("b") == (at == index) }
  }
}

test "lost clips are sorted by their names, and not by their reasons" {
  var ledger = ledger_testing("d c b")
  version = Version.of(ledger)
  ledger.update(lettered_files("a c=new"))
  expect version.lost(ledger) == [("b", :unlisted), ("c", :replaced), ("d", :unlisted)]
}

test "a forgotten clip is unlisted, until its new place and its bytes decide" {
  var ledger = ledger_testing("b c")
  version = Version.of(ledger)
  ledger.update(lettered_files("a c"))
  ledger.forget(Set.of(["b"]))
  expect version.held(ledger) == ["c"] and version.lost(ledger) == [("b", :unlisted)]

  (file, goes_to_test) = (each("b", "b=new"), each(true, false))
  ledger.goals.test = if goes_to_test { 100 } else { 0 }
  ledger.update(lettered_files("a {file} c"))
  if not goes_to_test {
    expect version.lost(ledger) == [("b", :withdrawn)]
  } else if file != "b" {
    expect version.lost(ledger) == [("b", :replaced)]
  } else {
    expect version.held(ledger) == ["b", "c"] and version.lost(ledger).is_empty()
  }
}
