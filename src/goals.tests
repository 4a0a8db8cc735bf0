fn misses_size(test: Int, total: Int) -> Bool {
  Goals {}.test_size(Tally { clips: total - test }, Tally { clips: test }).is_missed(2)
}

test "the edge of the tolerance is met, and the least step beyond it is missed" {
  expect not misses_size(each(180_000, 200_000, 220_000), 1_000_000)
  expect misses_size(each(179_999, 220_001), 1_000_000)
}

test "an empty tree misses every proportion" {
  expect misses_size(0, 0)
  expect Goals { rain: 0 }.proportion(:rain, Tally {}, Tally { clips: 5 }).is_missed(100)
}

test "a condition with no goal aims for its share of both trees" {
  (tree, other) = (Tally { clips: 10, rain: 1, dark: 2 }, Tally { clips: 30, rain: 7, dark: 3 })
  goals = Goals { dark: 12.5 }
  expect goals.proportion(:rain, tree, other)
    == Proportion { actual: Share { part: 1, whole: 10 }, wanted: Share { part: 8, whole: 40 } }
  expect goals.proportion(:dark, tree, other).wanted == Share { part: 125, whole: 1000 }
}
