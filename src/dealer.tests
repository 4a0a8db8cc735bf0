// Each group is all rainy or all dry, and so on, as a day's driving tends to be.
fn lumpy_groups(count: Size, seed: u64) -> List<Tally> {
  var rng = random.new(seed)
  List.filled_by(count, _ => {
    clips = 1 + rng.below(40)
    Tally {
      clips,
      rain: if rng.below(100) < 30 { clips } else { 0 },
      dark: if rng.below(100) < 25 { clips } else { 0 },
      crowd: rng.below(clips + 1) / 3,
    }
  })
}

// Returns what the development and test trees hold after a first deal.
fn dealt(goals: Goals, groups: [Tally]) -> (Tally, Tally) {
  var development = Tally {}, test = Tally {}
  for index, is_test in deal(goals, development, test, groups) {
    edit tree = if is_test { test } else { development }
    add(edit tree, groups[index], 1)
  }

  (development, test)
}

test "the only deal that meets the goals is found" {
  groups = [Tally { clips: 2 }, Tally { clips: 6, rain: 4 }, Tally { clips: 2, rain: 1 }]
  expect deal(Goals { rain: 50 }, Tally {}, Tally {}, groups) == [false, false, true]
}

test "new groups make up for what the trees lack" {
  groups = [Tally { clips: 10 }, Tally { clips: 10, dark: 10 }]
  expect deal(Goals { dark: 50 }, Tally { clips: 70, dark: 40 }, Tally { clips: 10 }, groups)
    == [false, true]
}

test "a tree is left empty only if that was asked for" {
  groups = [Tally { clips: 6 }, Tally { clips: 5 }]
  expect deal(Goals {}, Tally {}, Tally {}, groups) == [false, true]
  expect deal(Goals { test: 0 }, Tally {}, Tally {}, groups) == [false, false]
  expect deal(Goals { test: 100 }, Tally {}, Tally {}, groups) == [true, true]
  expect dealt(Goals { test: 0 }, lumpy_groups(200, 1)).1.clips == 0
  expect dealt(Goals { test: 100 }, lumpy_groups(200, 1)).0.clips == 0
}

test "the search meets every goal with a few dozen lumpy groups, or with many" {
  goals = Goals {}
  (development, test) = dealt(goals, lumpy_groups(each(40, 500), u64(each(0..8))))
  expect not goals.test_size(development, test).is_missed(2)
  for condition in Condition.all {
    expect not goals.proportion(condition, test, development).is_missed(2)
    expect not goals.proportion(condition, development, test).is_missed(2)
  }
}

test "when there's too little rain for both trees, the test tree gets its share" {
  goals = Goals { rain: 60 }
  (development, test) = dealt(goals, lumpy_groups(200, 1))
  expect not goals.test_size(development, test).is_missed(2)
  expect not goals.proportion(:rain, test, development).is_missed(2)
  expect goals.proportion(:rain, development, test).is_missed(2)
}
