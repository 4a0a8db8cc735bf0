import ./samples { Few, Sample, ledger_with_sides, lettered, trees_of }

// Updates from clips whose files are empty, so that only their names and rows count.
fn Ledger.list(edit self, rows: Clips) { @update(Listing(rows, Map())) }

// Has "a" in development and "b" in test.
fn started() -> Ledger {
  ledger_with_sides(Listing(lettered("a"), Map()), Listing(lettered("a b"), Map()))
}

test "a clip that leaves the manifest still binds its relatives, and returns to its side" {
  var ledger = started()
  ledger.list(lettered("ax"))
  expect trees_of(ledger) == ["ax", "", ""]

  ledger.list(lettered("a b"))
  expect trees_of(ledger) == ["a", "b", ""]
}

test "a forgotten clip binds nothing and returns as a new one, but other unlisted clips are kept" {
  var ledger = started()
  ledger.list(lettered("a b c"))
  ledger.list(lettered("a"))
  ledger.forget(Set.of(["b"]))

  ledger.goals.test = 0
  ledger.list(lettered("a ab b ac c"))
  expect trees_of(ledger) == ["a ab b", "c", "ac"]
}

test "a correction that relates the sides costs the test clip, even once it's undone" {
  var ledger = started(), corrected = lettered("a b")
  corrected[each("a", "b")] = Clip { traces: [:drive("a"), :drive("b")] }
  ledger.list(corrected)
  expect trees_of(ledger) == ["a", "", "b"]

  ledger.list(lettered("a b"))
  expect trees_of(ledger) == ["a", "", "b"]
}

test "a clip's conditions are the latest that were listed" {
  var ledger = started(), listed = lettered("a b")
  listed["a"] = Clip { traces: [:drive("a")], conditions: [:rain] }
  ledger.list(listed)
  expect ledger.clips == listed

  ledger.list(lettered("a b"))
  expect ledger == started()
}

// The few names are reused, so clips come, go, return and are corrected.
test "nothing that developers ever saw is related to a test clip" (
  runs: List<(Goals, Map<Few, Sample>)>,
) {
  var ledger = Ledger(Goals {}), seen = List<(Few, Sample)>()
  for (goals, manifest) in runs {
    var listed = Clips()
    for name, sample in manifest { listed["{name}"] = sample.clip() }
    ledger.goals = goals
    ledger.list(listed)
    expect Place.all.flat_map(place => ledger.members(place)).sorted() == listed.keys().sorted()

    for name, sample in manifest {
      if ledger.members(:development).has("{name}") { seen.push((name, sample)) }
    }

    for name, sample in manifest {
      if not ledger.members(:test).has("{name}") { continue }
      for (seen_name, seen_sample) in seen {
        expect name != seen_name and not sample.is_related_to(seen_sample)
      }
    }

    // Running again, from what was saved, changes nothing.
    var again = json.decode_saved<Ledger>(json.encode(ledger))
    again.list(listed)
    expect again == ledger
  }
}
