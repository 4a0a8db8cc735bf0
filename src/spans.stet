// Runs of frame numbers, and sets of them that can be searched quickly.

// The frames from `first` to `last`, including both.
pub data Span { first: Int, last: Int } where first <= last

pub fn Span.overlaps(self, other: Span) -> Bool {
  claim result == any frame: Int { has_frame(self, frame) and has_frame(other, frame) }

  spec later_start = max(@first, other.first)
  prove if @first <= other.last and other.first <= @last {
    has_frame(self, later_start) and has_frame(other, later_start)
  }

  @first <= other.last and other.first <= @last
}

spec fn has_frame(span: Span, frame: Int) -> Bool { span.first <= frame <= span.last }

// Whether there's a frame after this span and before the other.
fn Span.ends_well_before(self, other: Span) -> Bool {
  @last < other.first and @last + 1 < other.first
}

// Spans that overlap or adjoin are merged, so that one binary search answers a question about all
// of them.
pub type SpanSet { runs: List<Span> }
  claim every j in 0..@runs.size {
    every i in 0..j { @runs[i].last + 1 < @runs[j].first }
  }

pub fn SpanSet.new() -> SpanSet {
  claim every span: Span { not result.meets(span) }

  SpanSet { runs: [] }
}

pub spec fn SpanSet.meets(self, span: Span) -> Bool {
  any run in @runs { run.overlaps(span) }
}

pub fn SpanSet.overlaps(self, span: Span) -> Bool {
  claim result == @meets(span)

  at = @runs.partition_point(run => run.last < span.first)
  at < @runs.size and @runs[at].first <= span.last
}

// Whether it has every frame of the span.
pub fn SpanSet.covers(self, span: Span) -> Bool {
  claim every other: Span {
    if result and span.overlaps(other) { @meets(other) }
  }

  at = @runs.partition_point(run => run.last < span.last)
  at < @runs.size and @runs[at].first <= span.first
}

pub fn SpanSet.add(edit self, span: Span) {
  claim every other: Span {
    @meets(other) == ((old self).meets(other) or span.overlaps(other))
  }

  start = @runs.partition_point(run => run.ends_well_before(span))
  end = @runs.partition_point(run => not span.ends_well_before(run))
  if start == end {
    @runs.insert(start, span)
  } else {
    first = min(span.first, @runs[start].first)
    last = max(span.last, @runs[end - 1].last)
    @runs[start] = Span { first, last }
    @runs.remove_range(start + 1, end)
  }
}
