type Start = Int where 0 <= it <= 40
type Length = Int where 0 <= it <= 6

test "spans overlap only if they have a frame in common" {
  span = Span { first: 10, last: 20 }
  expect span.overlaps(Span { first: 20, last: 30 })
  expect span.overlaps(Span { first: 12, last: 12 })
  expect not span.overlaps(Span { first: 21, last: 30 })
  expect not span.overlaps(Span { first: 0, last: 9 })
}

test "a set has just the frames that were added" (added: List<(Start, Length)>) {
  var set = SpanSet(), frames = Set<Int>()
  for (first, length) in added {
    set.add(Span { first, last: first + length })
    for frame in first..=first + length { _ = frames.add(frame) }
  }

  for frame in 0..50 {
    expect set.overlaps(Span { first: frame, last: frame }) == frames.has(frame)
    for last in frame..frame + 9 {
      expect set.covers(Span { first: frame, last })
        == every each in frame..=last { frames.has(each) }
    }
  }
}
