fn visit(street: Str, day: time.Day) -> Trace {
  :visit(street, time.Date { year: 2027, month: 1, day })
}

fn frames(source: Str, first: Int, last: Int) -> Trace { :frames(source, Span { first, last }) }

test "a drive, a frame, or a street and a day relate two clips" {
  var footprint = Footprint()
  footprint.add([:drive("monday"), frames("front", 100, 199), visit("elm", 4)])

  expect footprint.touches([:drive("tuesday"), :drive("monday")])
  expect footprint.touches([frames("front", 199, 300)])
  expect footprint.touches([visit("elm", 4)])

  expect not footprint.touches([:drive("elm"), :drive("front")])
  expect not footprint.touches([frames("front", 200, 300), frames("rear", 100, 199)])
  expect not footprint.touches([visit("elm", 5), visit("oak", 4)])
  expect not footprint.touches([])
}
