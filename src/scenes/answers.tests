// What the tests expect the program to print.
import server/scenarios { CommandResult }

pub fn refusal(message: Str) -> CommandResult {
  CommandResult { exit_code: 2, stderr: "holdout: {message}\n" }
}

pub fn in_the_way(name: Str) -> CommandResult {
  refusal("\"{name}\" isn't one of this program's links: move it out of the sets, and run again")
}

// `pairs` has each listed file and its twin in development.
pub fn in_doubt(pairs: [(Str, Str)]) -> CommandResult {
  lines = pairs.map(((file, twin)) => {
    "holdout: {file} has a relative in test, and the bytes of development/{twin} but not its frames\n"
  })

  advice = "take a failed recording out of the manifest, or list a real copy with its twin's frames"
  CommandResult { exit_code: 2, stderr: "{lines.join("")}holdout: {advice}\n" }
}

// `found` has each copy and its clip.
pub fn copied(found: [(Str, Str)]) -> CommandResult {
  lines = found.map(((name, clip)) => {
    "holdout: \"{name}\" is a copy of {clip}, which counts as a development clip\n"
  })

  CommandResult { exit_code: 2, stderr: lines.join("") + in_the_way(found[0].0).stderr }
}

pub fn not_versions(folders: [Str]) -> CommandResult {
  named = folders.map(name => "holdout: \"{name}\" isn't a version in the ledger\n").join("")
  advice = "restore a newer ledger or move the folder out of the sets, and run again"
  CommandResult { exit_code: 2, stderr: named + refusal(advice).stderr }
}

// Each line has a clip and the reason.
pub fn not_forgotten(lines: [Str]) -> CommandResult {
  named = lines.map(line => "holdout: can't forget {line}\n").join("")
  CommandResult { exit_code: 2, stderr: named + refusal("nothing was forgotten").stderr }
}

// What `lost` says of a version that was frozen with two clips.
pub fn lost_from_two(name: Str, lines: [Str]) -> CommandResult {
  CommandResult {
    exit_code: if lines.is_empty() { 0 } else { 1 },
    stdout: "{name}: {2 - lines.size} of 2 clips, 0 rain, 0 dark, 0 crowd\n"
      + lines.map(line => "{line}\n").join(""),
  }
}

// A tree's clips, and how many of them show rain, darkness and a crowd.
pub type Counts = [Int; 4]

// The goals that the updates so far have been given.
pub data Wanted { test: F64, rain: F64? = none, dark: F64? = none, tolerance: F64 = 2 }

// The whole report for development, test and quarantine, worked out with none of the program's
// code.
pub fn report_of(trees: [Counts; 3], wanted: Wanted, missed: Int, versions: [Str] = []) -> Text {
  var report = "tree         clips  rain  dark  crowd\n"
  for index, tree in ["development", "test", "quarantine"] {
    cells = List.filled_by(4, at => "{trees[index][at]}".pad_start([7, 6, 6, 7][at]))
    report.add("{tree.pad_end(11)}{cells.join("")}\n")
  }

  (development, test) = (trees[0], trees[1])
  clips = development[0] + test[0]
  report.add("\nproportion            actual  wanted\n")
  report.add(proportion("clips in test", percent(test[0], clips), wanted.test, wanted.tolerance))
  for (tree, counts) in [("test", test), ("development", development)] {
    for at, (condition, goal) in [("rain", wanted.rain), ("dark", wanted.dark), ("crowd", none)] {
      actual = percent(counts[at + 1], counts[0])
      overall = percent(development[at + 1] + test[at + 1], clips)
      report.add(proportion("{condition} in {tree}", actual, goal else overall, wanted.tolerance))
    }
  }

  report.add("\n{missed} of 7 missed, with a tolerance of {wanted.tolerance.to_fixed(1)} points.\n")
  if versions.is_empty() { report } else { "{report}\n{versions.join("\n")}\n" }
}

fn percent(part: Int, whole: Int) -> F64 { F64(100 * part) / F64(whole) }

fn proportion(name: Str, actual: F64, goal: F64, tolerance: F64) -> Text {
  shares = [actual, goal].map(share => "{share.to_fixed(1)}%".pad_start(8)).join("")
  verdict = if (actual - goal).abs() <= tolerance { "met" } else { "MISSED" }
  "{name.pad_end(20)}{shares}  {verdict}\n"
}
