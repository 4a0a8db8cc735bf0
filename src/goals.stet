// The proportions that the team wants, and how far the trees are from them.
import ./clips { Clip, Condition }

pub type Percent = Decimal(1) where 0 <= it <= 100

pub data Goals {
  test: Percent = 20,  // The test tree's share of the clips in both trees.
  // Without a goal of its own, a condition should be as common in one tree as in both together.
  rain: Percent? = none,
  dark: Percent? = none,
  crowd: Percent? = none,
  tolerance: Percent = 2,  // In percentage points.
}

// How many clips there are, and how many of them show each condition.
pub data Tally { clips: Int = 0, rain: Int = 0, dark: Int = 0, crowd: Int = 0 }

pub fn Tally.count(edit self, clip: Clip) {
  @clips += 1
  if clip.conditions.has(:rain) { @rain += 1 }
  if clip.conditions.has(:dark) { @dark += 1 }
  if clip.conditions.has(:crowd) { @crowd += 1 }
}

pub fn Tally.showing(self, condition: Condition) -> Int {
  match condition {
    :rain => @rain
    :dark => @dark
    :crowd => @crowd
  }
}

// An exact fraction, so that rounding can't hide a miss.
pub data Share { part: Int, whole: Int }

fn share_of(percent: Percent) -> Share { Share { part: percent.units, whole: 1000 } }

// A Percent's units are tenths of a point.
spec fn Share.is_percent(self, percent: Percent) -> Bool {
  @whole > 0 and 1000 * @part == percent.units * @whole
}

pub data Proportion { actual: Share, wanted: Share }

pub fn Goals.test_size(self, development: Tally, test: Tally) -> Proportion {
  claim result.actual.part == test.clips and result.actual.whole == development.clips + test.clips
  claim result.wanted.is_percent(@test)

  Proportion {
    actual: Share { part: test.clips, whole: development.clips + test.clips },
    wanted: share_of(@test),
  }
}

pub fn Goals.proportion(self, condition: Condition, tree: Tally, other_tree: Tally) -> Proportion {
  claim result.actual.part == tree.showing(condition) and result.actual.whole == tree.clips
  claim if @goal_for(condition) is some(percent) {
    result.wanted.is_percent(percent)
  } else {
    result.wanted.part == tree.showing(condition) + other_tree.showing(condition)
      and result.wanted.whole == tree.clips + other_tree.clips
  }

  goal = match condition {
    :rain => @rain
    :dark => @dark
    :crowd => @crowd
  }

  actual = Share { part: tree.showing(condition), whole: tree.clips }
  overall = Share {
    part: actual.part + other_tree.showing(condition),
    whole: actual.whole + other_tree.clips,
  }

  Proportion { actual, wanted: goal.map(share_of) else overall }
}

spec fn Goals.goal_for(self, condition: Condition) -> Percent? {
  if condition == :rain { @rain } else if condition == :dark { @dark } else { @crowd }
}

// A share of nothing meets no goal.
pub fn Proportion.is_missed(self, tolerance: Percent) -> Bool {
  // It's met just when wanted - tolerance <= actual <= wanted + tolerance.
  spec actual = 1000 * @actual.part * @wanted.whole
  spec wanted = 1000 * @wanted.part * @actual.whole
  spec leeway = tolerance.units * @actual.whole * @wanted.whole
  claim if @actual.whole == 0 or @wanted.whole == 0 {
    result
  } else {
    result == not (wanted - leeway <= actual <= wanted + leeway)
  }

  @excess(tolerance).part > 0
}

// How far the proportion is outside the tolerance.
pub fn Proportion.excess(self, tolerance: Percent) -> Share {
  if @actual.whole == 0 or @wanted.whole == 0 { return Share { part: 1, whole: 1 } }
  gap = (@actual.part * @wanted.whole - @wanted.part * @actual.whole).abs()
  whole = @actual.whole * @wanted.whole
  Share { part: max(1000 * gap - tolerance.units * whole, 0), whole: 1000 * whole }
}
