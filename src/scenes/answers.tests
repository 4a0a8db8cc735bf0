// What the tests expect the program to print.
import server/scenarios { CommandResult }

pub fn refusal(message: Str) -> CommandResult {
  CommandResult { exit_code: 2, stderr: "holdout: {message}\n" }
}

pub fn in_the_way(name: Str) -> CommandResult {
  refusal("\"{name}\" isn't one of this program's links: move it out of the sets, and run again")
}

// `pairs` has each listed file and its twin in development.
pub fn in_doubt(pairs: [(Str, Str)]) -> CommandResult {
  lines = pairs.map(((file, twin)) => {
    "holdout: {file} has a relative in test, and the bytes of development/{twin} but not its frames\n"
  })

  advice = "take a failed recording out of the manifest, or list a real copy with its twin's frames"
  CommandResult { exit_code: 2, stderr: "{lines.join("")}holdout: {advice}\n" }
}

// `found` has each copy and its clip.
pub fn copied(found: [(Str, Str)]) -> CommandResult {
  lines = found.map(((name, clip)) => {
    "holdout: \"{name}\" is a copy of {clip}, which counts as a development clip\n"
  })

  CommandResult { exit_code: 2, stderr: lines.join("") + in_the_way(found[0].0).stderr }
}

pub fn not_versions(folders: [Str]) -> CommandResult {
  named = folders.map(name => "holdout: \"{name}\" isn't a version in the ledger\n").join("")
  advice = "restore a newer ledger or move the folder out of the sets, and run again"
  CommandResult { exit_code: 2, stderr: named + refusal(advice).stderr }
}

// Each line has a clip and the reason.
pub fn not_forgotten(lines: [Str]) -> CommandResult {
  named = lines.map(line => "holdout: can't forget {line}\n").join("")
  CommandResult { exit_code: 2, stderr: named + refusal("nothing was forgotten").stderr }
}

// What `lost` says of a version that was frozen with two clips.
pub fn lost_from_two(name: Str, lines: [Str]) -> CommandResult {
  CommandResult {
    exit_code: if lines.is_empty() { 0 } else { 1 },
    stdout: "{name}: {2 - lines.size} of 2 clips, 0 rain, 0 dark, 0 crowd\n"
      + lines.map(line => "{line}\n").join(""),
  }
}
