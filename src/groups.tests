import ./samples { Sample, clips_of, lettered }

test "a chain joins its ends, unless a link of it is left out" {
  clips = lettered("a b ab z")
  expect find(clips, ["a", "b", "ab", "z"]) == [["a", "b", "ab"], ["z"]]
  expect find(clips, ["a", "b", "z"]) == [["a"], ["b"], ["z"]]
}

test "two clips are in one group just when a chain relates them" (samples: List<Sample>) {
  clips = clips_of(samples)
  groups = find(clips, clips.keys())
  expect groups.flat_map(group => group).sorted() == clips.keys().sorted()

  for group in groups {
    var reached: List<Int> = [group[0].to_int() else panic("a name is a position")], at = 0
    while at < reached.size {
      for index, sample in samples {
        if sample.is_related_to(samples[reached[at]]) { _ = reached.push_unique(index) }
      }

      at += 1
    }

    expect group == reached.sorted().map(index => "{index}")
  }
}
