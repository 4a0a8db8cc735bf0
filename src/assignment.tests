import ./samples { Sample, a_and_b_apart, clips_of, lettered }

// Adds clips to "a" in development and "b" in test, and shows the three trees.
fn after_adding(names: Str) -> List<Text> {
  clips = lettered("a b {names}")
  places = assign(clips, a_and_b_apart(), Goals { test: 50 })
  Place.all.map(place => members(clips, places, place).join(" "))
}

test "a whole group follows its one tie to a side" {
  expect after_adding("z yz xy bx") == ["a", "b z yz xy bx", ""]
}

test "free groups make up for those that had no choice" {
  expect after_adding("ax ay p q") == ["a ax ay", "b p q", ""]
}

test "a bridge is quarantined without the rest of its group" {
  expect after_adding("abx x by") == ["a x", "b by", "abx"]
}

test "a chain between the sides is cut where it costs fewer clips" {
  expect after_adding("ax xy by") == ["a ax xy", "b", "by"]
  expect after_adding("ax x bx bxy") == ["a", "b x bx bxy", "ax"]
}

test "on a first run, groups stay whole and nothing is quarantined" (
  samples: List<Sample>,
  goals: Goals,
) {
  places = assign(clips_of(samples), Places(), goals)
  for index, sample in samples {
    expect places.get("{index}") is some(:development | :test)
    for other in 0..index {
      if sample.is_related_to(samples[other]) {
        expect places.get("{index}") == places.get("{other}")
      }
    }
  }
}

test "as batches arrive, each clip is placed once and for all, with no leak" (
  batches: List<List<Sample>>,
) {
  var arrived = List<Sample>(), places = Places()
  for batch in batches {
    arrived.extend(batch)
    after = assign(clips_of(arrived), places, Goals { test: 50 })
    expect after.size == arrived.size
    for name, place in places { expect after.get(name) == place }
    places = after
  }

  for index, sample in arrived {
    var nearby = Set<Place?>()
    for other_index, other in arrived {
      if sample.is_related_to(other) { _ = nearby.add(places.get("{other_index}")) }
    }

    expect (places.get("{index}") == :quarantine)
      == (nearby.has(:development) and nearby.has(:test))
  }
}
