// Says what's in each tree, and which proportions were missed.
import unicode
import ./assignment { tally }
import ./clips { Condition }
import ./goals { Goals, Percent, Proportion, Share, Tally }
import ./ledger { Ledger }
import ./rules { forgets_only, keeps_what_binds }
import ./split { Place }
import ./versions { Version }

type Row = List<Text>

pub fn text(ledger: Ledger) -> Text {
  claim any unicode.format_table(rows, _) returned shown {
    result.contains(shown) and states_counts(rows, ledger)
  }

  claim any unicode.format_table(rows, _) returned shown {
    result.contains(shown)
      and states_proportions(rows, ledger.goals, count(ledger, :development), count(ledger, :test))
  }

  counts = unicode.format_table(count_rows(ledger), [:left, :right, :right, :right, :right])
  rows = proportion_rows(ledger.goals, count(ledger, :development), count(ledger, :test))
  proportions = unicode.format_table(rows, [:left, :right, :right])
  "{counts}\n{proportions}\n{summary(rows, ledger.goals.tolerance)}{version_lines(ledger)}"
}

pub fn version_line(ledger: Ledger, name: Str, version: Version) -> Text {
  held = count_held(ledger, version)
  conditions = "{held.rain} rain, {held.dark} dark, {held.crowd} crowd"
  "{name}: {held.clips} of {version.digests.size} clips, {conditions}\n"
}

// The version's line, and one for each clip that it has lost.
pub fn losses(ledger: Ledger, name: Str, version: Version) -> Text {
  lines = version.lost(ledger).map(((clip, loss)) => "{loss.name}: {clip}\n")
  version_line(ledger, name, version) + lines.join("")
}

fn version_lines(ledger: Ledger) -> Text {
  lines = ledger.versions.map((name, version) => version_line(ledger, name, version))
  if lines.is_empty() { "" } else { "\n{lines.join("")}" }
}

// Below its heading, the table has just one row for each tree.
spec fn states_counts(rows: [Row], ledger: Ledger) -> Bool {
  rows.size == 4 and every place: Place {
    any row in rows {
      row is [name, clips, rain, dark, crowd]
        and name == place.name
        and clips == "{count(ledger, place).clips}"
        and rain == "{count(ledger, place).showing(:rain)}"
        and dark == "{count(ledger, place).showing(:dark)}"
        and crowd == "{count(ledger, place).showing(:crowd)}"
    }
  }
}

// Below its heading, the table has just one row for each of the seven proportions.
spec fn states_proportions(rows: [Row], goals: Goals, development: Tally, test: Tally) -> Bool {
  rows.size == 8
    and states(rows, "clips in test", goals.test_size(development, test), goals.tolerance)
    and every condition: Condition {
      states(
        rows,
        "{condition.name} in test",
        goals.proportion(condition, test, development),
        goals.tolerance,
      )
        and states(
          rows,
          "{condition.name} in development",
          goals.proportion(condition, development, test),
          goals.tolerance,
        )
    }
}

spec fn states(rows: [Row], name: Str, proportion: Proportion, tolerance: Percent) -> Bool {
  any row in rows {
    row is [label, actual, wanted, verdict]
      and label == name
      and actual == percentage(proportion.actual)
      and wanted == percentage(proportion.wanted)
      and verdict == if proportion.is_missed(tolerance) { "MISSED" } else { "met" }
  }
}

fn count(ledger: Ledger, place: Place) -> Tally {
  claim result.clips == ledger.members(place).size
  claim every condition: Condition {
    result.showing(condition) == ledger.members(place)
      .count(name => ledger.clips.get(name) is some(clip) and clip.conditions.has(condition))
  }

  tally(ledger.clips, ledger.members(place))
}

fn count_held(ledger: Ledger, version: Version) -> Tally {
  claim result.clips == version.held(ledger).size
  claim every condition: Condition {
    result.showing(condition) == version.held(ledger)
      .count(name => ledger.clips.get(name) is some(clip) and clip.conditions.has(condition))
  }

  tally(ledger.clips, version.held(ledger))
}

fn count_rows(ledger: Ledger) -> List<Row> {
  claim states_counts(result, ledger)

  var rows: List<Row> = [["tree", "clips", "rain", "dark", "crowd"]]
  for place in Place.all {
    tree = count(ledger, place)
    rows.push([place.name, "{tree.clips}", "{tree.rain}", "{tree.dark}", "{tree.crowd}"])
  }

  rows
}

fn proportion_rows(goals: Goals, development: Tally, test: Tally) -> List<Row> {
  claim states_proportions(result, goals, development, test)

  var rows: List<Row> = [["proportion", "actual", "wanted"]]
  rows.push(row_for("clips in test", goals.test_size(development, test), goals.tolerance))
  for condition in Condition.all {
    proportion = goals.proportion(condition, test, development)
    rows.push(row_for("{condition.name} in test", proportion, goals.tolerance))
  }

  for condition in Condition.all {
    proportion = goals.proportion(condition, development, test)
    rows.push(row_for("{condition.name} in development", proportion, goals.tolerance))
  }

  rows
}

fn row_for(label: Str, proportion: Proportion, tolerance: Percent) -> Row {
  verdict = if proportion.is_missed(tolerance) { "MISSED" } else { "met" }
  [label, percentage(proportion.actual), percentage(proportion.wanted), verdict]
}

fn summary(rows: [Row], tolerance: Percent) -> Text {
  missed = rows.count(row => row.last() == "MISSED")
  "{missed} of {rows.size - 1} missed, with a tolerance of {tolerance} points.\n"
}

fn percentage(share: Share) -> Text {
  if share.whole == 0 { return "no clips" }
  "{(100.0 * F64(share.part) / F64(share.whole)).to_fixed(1)}%"
}

// The harm to rule out: a report that's no longer true once clips have been forgotten.
pub proof fn forgetting_keeps_counts(was: Ledger, names: Set<Text>, now: Ledger, place: Place) {
  require forgets_only(was, names, now), keeps_what_binds(was, now)
  claim count(now, place) == count(was, place)

  prove is_permutation(was.members(place), now.members(place))

  prove every condition: Condition {
    count(now, place).showing(condition) == count(was, place).showing(condition)
  } by {
    same_count(was, was.members(place), now, now.members(place), condition)
  }
}

pub proof fn forgetting_keeps_held(was: Ledger, names: Set<Text>, now: Ledger, version: Version) {
  require forgets_only(was, names, now), keeps_what_binds(was, now)
  claim count_held(now, version) == count_held(was, version)

  prove is_permutation(version.held(was), version.held(now))

  prove every condition: Condition {
    count_held(now, version).showing(condition) == count_held(was, version).showing(condition)
  } by {
    same_count(was, version.held(was), now, version.held(now), condition)
  }
}

proof fn same_count(was: Ledger, before: [Text], now: Ledger, after: [Text], condition: Condition) {
  require is_permutation(before, after)
  require every name in after { identical(now.clips.get(name), was.clips.get(name)) }
  claim after.count(name => now.clips.get(name) is some(clip) and clip.conditions.has(condition))
    == before.count(name => was.clips.get(name) is some(clip) and clip.conditions.has(condition))
}
