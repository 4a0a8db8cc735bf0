// Chooses a side for each group that's free to go to either. This only affects the proportions: no
// choice that it makes can cause a leak.
import random
import ./clips { Condition }
import ./goals { Goals, Proportion, Share, Tally }

const max_groups_to_try_all = 16
const attempts = 8
const base_moves_per_attempt = 20_000
const moves_per_group = 20

// Returns, for each group, whether it goes to the test side. `development` and `test` are what the
// trees hold already. The same input always gets the same answer.
pub fn deal(goals: Goals, development: Tally, test: Tally, groups: [Tally]) -> List<Bool> {
  if goals.test == 0 or goals.test == 100 { return List.filled(groups.size, goals.test == 100) }

  var start = Deal { is_test: List.filled(groups.size, false), development, test }
  for group in groups { add(edit start.development, group, 1) }
  if groups.size <= max_groups_to_try_all { return best_of_all(goals, start, groups).is_test }

  var rng = random.new(0)
  var best = search(goals, start, groups, edit rng)
  for _ in 1..attempts {
    if best.cost(goals).meets_every_goal() { break }
    other = search(goals, start, groups, edit rng)
    if other.cost(goals).is_below(best.cost(goals)) { best = other }
  }

  best.is_test
}

data Deal { is_test: List<Bool>, development: Tally, test: Tally }

fn Deal.move_across(edit self, groups: [Tally], index: Int) {
  direction = if @is_test[index] { -1 } else { 1 }
  add(edit @test, groups[index], direction)
  add(edit @development, groups[index], -direction)
  @is_test[index] = not @is_test[index]
}

fn add(edit total: Tally, group: Tally, times: Int) {
  total.clips += times * group.clips
  total.rain += times * group.rain
  total.dark += times * group.dark
  total.crowd += times * group.crowd
}

// Counts in a Gray code, which reaches every deal by moving one group at a time.
fn best_of_all(goals: Goals, start: Deal, groups: [Tally]) -> Deal {
  var best = start, current = start
  for step in 1..(1 << groups.size) {
    current.move_across(groups, u64(step).trailing_zeros())
    if current.cost(goals).is_below(best.cost(goals)) { best = current }
  }

  best
}

// Fills the test side at random, and then keeps each small change that helps.
fn search(goals: Goals, start: Deal, groups: [Tally], edit rng: random.Rng) -> Deal {
  var current = start, order = List.filled_by(groups.size, index => index)
  rng.shuffle(edit order)
  for index in order {
    if gap(goals.test_size(current.development, current.test)) >= 0.0 { break }
    current.move_across(groups, index)
  }

  var lowest = current.cost(goals)
  for _ in 0..base_moves_per_attempt + moves_per_group * groups.size {
    moved = List.filled_by(1 + rng.below(4), _ => rng.below(groups.size))
    for index in moved { current.move_across(groups, index) }
    cost = current.cost(goals)
    if cost.is_below(lowest) {
      lowest = cost
    } else {
      for index in moved { current.move_across(groups, index) }
    }
  }

  current
}

// What's wrong with a deal, with the worst fault first.
data Cost {
  has_empty_tree: Bool,
  size_miss: F64,
  test_miss: F64 = 0.0,
  development_miss: F64 = 0.0,
  distance: F64,  // Breaks ties, by aiming for the middle of each tolerance.
}

fn Cost.is_below(self, other: Cost) -> Bool { @faults() < other.faults() }

fn Cost.faults(self) -> (Bool, F64, F64, F64, F64) {
  (@has_empty_tree, @size_miss, @test_miss, @development_miss, @distance)
}

fn Cost.meets_every_goal(self) -> Bool { @size_miss + @test_miss + @development_miss == 0.0 }

fn Deal.cost(self, goals: Goals) -> Cost {
  size = goals.test_size(@development, @test)
  var cost = Cost {
    has_empty_tree: @test.clips == 0 or @development.clips == 0,
    size_miss: fraction(size.excess(goals.tolerance)),
    distance: gap(size).powi(2),
  }

  for condition in Condition.all {
    in_test = goals.proportion(condition, @test, @development)
    in_development = goals.proportion(condition, @development, @test)
    cost.test_miss += fraction(in_test.excess(goals.tolerance))
    cost.development_miss += fraction(in_development.excess(goals.tolerance))
    cost.distance += gap(in_test).powi(2) + gap(in_development).powi(2)
  }

  cost
}

fn gap(proportion: Proportion) -> F64 { fraction(proportion.actual) - fraction(proportion.wanted) }

fn fraction(share: Share) -> F64 {
  if share.whole == 0 { 0.0 } else { F64(share.part) / F64(share.whole) }
}
