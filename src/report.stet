// Says what's in each tree, and which proportions were missed.
import unicode
import ./assignment { tally }
import ./clips { Condition }
import ./goals { Goals, Proportion, Share, Tally }
import ./ledger { Ledger }
import ./split { Place }

pub fn text(ledger: Ledger) -> Text {
  var rows: List<List<Text>> = [["tree", "clips", "rain", "dark", "crowd"]]
  for place in Place.all {
    tree = count(ledger, place)
    rows.push([place.name, "{tree.clips}", "{tree.rain}", "{tree.dark}", "{tree.crowd}"])
  }

  counts = unicode.format_table(rows, [:left, :right, :right, :right, :right])
  "{counts}\n{proportions(ledger.goals, count(ledger, :development), count(ledger, :test))}"
}

fn count(ledger: Ledger, place: Place) -> Tally {
  claim result.clips == ledger.members(place).size

  tally(ledger.clips, ledger.members(place))
}

fn proportions(goals: Goals, development: Tally, test: Tally) -> Text {
  var measured: List<(Text, Proportion)> = [("clips in test", goals.test_size(development, test))]
  for condition in Condition.all {
    measured.push(("{condition.name} in test", goals.proportion(condition, test, development)))
  }

  for condition in Condition.all {
    measured.push(
      ("{condition.name} in development", goals.proportion(condition, development, test))
    )
  }

  var rows: List<List<Text>> = [["proportion", "actual", "wanted"]], missed = 0
  for (label, proportion) in measured {
    is_missed = proportion.is_missed(goals.tolerance)
    if is_missed { missed += 1 }
    verdict = if is_missed { "MISSED" } else { "met" }
    rows.push([label, percentage(proportion.actual), percentage(proportion.wanted), verdict])
  }

  listing = unicode.format_table(rows, [:left, :right, :right])
  "{listing}\n{missed} of {measured.size} missed, with a tolerance of {goals.tolerance} points.\n"
}

fn percentage(share: Share) -> Text {
  if share.whole == 0 { return "no clips" }
  "{(100.0 * F64(share.part) / F64(share.whole)).to_fixed(1)}%"
}
