// `check` passes only while the trees, the recordings and the manifest are as an update left them.
import io
import server/scenarios { CommandResult, main_host, remove_file, run_command, write_file }
import ../clips { Condition }
import ../samples { Few, Sample, Spelling }
import ./machine { edit_file, succeed, with_holdout }
import ./manifests { record, write_manifest }
import ./setups { with_sets }

test "check prints the report while it's true, and otherwise the differences" with scenarios {
  with_sets(() => {
    expect succeed("check sets rec")
      == main_host().run_function(() => io.read_text("sets/report.txt"))

    main_host().run_function(() => {
      io.rename("sets/development/a", "sets/test/a")
      io.remove("sets/quarantine")
      io.save("sets/test/notes", "mine")
      io.save("sets/.current/report.txt", "all is well")
    })

    remove_file("rec/b")
    expect run_command("check sets rec") == CommandResult {
      exit_code: 1,
      stdout: """
        doesn't belong: test/a
        doesn't belong: test/notes
        missing: development/a
        missing: quarantine
        out of date: report.txt
        recording changed or gone: b

        """,
    }
  })
}

test "check doesn't pass while an unfinished update has left trees behind" with scenarios {
  with_sets(() => {
    main_host().run_function(() => io.make_folders("sets/.trees-a/development"))
    expect run_command("check sets rec")
      == CommandResult { exit_code: 1, stdout: "left by an unfinished update: .trees-a\n" }
    expect succeed("update sets rec") == succeed("check sets rec")
  })
}

test "check fails once the manifest has put a test clip on a development clip's street"
    with scenarios {
  with_sets(() => {
    edit_file("rec/clips.csv", "9,b,", "9,a,")
    expect run_command("check sets rec")
      == CommandResult { exit_code: 1, stdout: "manifest changed: b\n" }
    expect succeed("update sets rec") == succeed("check sets rec")
  })
}

test "check sorts the clips that have been added or removed among its differences" with scenarios {
  with_sets(() => {
    record("cd b")
    remove_file("rec/a")
    remove_file("rec/cd")
    main_host().run_function(() => io.remove("sets/test/b"))
    expect run_command("check sets rec") == CommandResult {
      exit_code: 1,
      stdout: """
        manifest changed: a
        manifest changed: cd
        missing: test/b
        recording changed or gone: a

        """,
    }
  })
}

test "a bad or missing manifest is the same error for check as for update" with scenarios {
  with_sets(() => {
    if each(true, false) {
      remove_file("rec/clips.csv")
    } else {
      write_file("rec/clips.csv", "file")
    }

    outcome = run_command("check sets rec")
    expect outcome.exit_code == 2 and outcome == run_command("update sets rec")
  })
}

data Row { clip: Few, sample: Sample }

fn Row.line(self) -> Text { @sample.row("{@clip}") }

type RowEdit =
  | keep
  | remove
  | replace(Sample)
  | respell(Spelling)
  | shift(by: Few)
  | cut_in_two(after: Few)

fn Row.edited(self, row_edit: RowEdit) -> List<Row> {
  (first, extra) = (@sample.first, @sample.extra_frames)
  samples: List<Sample> = match row_edit {
    :remove => []
    :replace(sample) => [sample]
    :respell(spelling) => [Sample { ..@sample, spelling }]
    :shift(frames) if frames <= first => [Sample { ..@sample, first: first - frames }]
    :cut_in_two(after) if after < extra and first + after < 40 => [
      Sample { ..@sample, extra_frames: after },
      Sample { ..@sample, first: first + after + 1, extra_frames: extra - after - 1 },
    ]
    else => [@sample]
  }

  samples.map(sample => Row { clip: @clip, sample })
}

// The clip's drives, its streets and days, and each of its frames.
fn facts_of(rows: [Row], clip: Few) -> Set<Text> {
  var facts = Set<Text>()
  for Row { sample, .. } in rows.filter(row => row.clip == clip) {
    facts.extend(["drive {sample.drive}", "street {sample.street} {sample.is_next_day}"])
    for frame in sample.first..=sample.first + sample.extra_frames {
      _ = facts.add("frame {sample.is_rear_camera} {frame}")
    }
  }

  facts
}

fn conditions_of(rows: [Row], clip: Few) -> Set<Condition> {
  Set.of(rows.filter(row => row.clip == clip).filter_map(row => row.sample.condition))
}

test "however the manifest is edited, check names just the clips that have changed" (
  edits: List<(Row, RowEdit)>,
  added: Row?,
) with scenarios {
  before = edits.map(((row, _)) => row)
  var after = edits.flat_map(((row, row_edit)) => row.edited(row_edit)).reversed()
  if added is some(row) { after.push(row) }

  with_holdout(() => {
    for row in before { write_file("rec/{row.clip}", "video of {row.clip}") }
    write_manifest(before.map(row => row.line()))
    _ = succeed("init sets")
    report = succeed("update sets rec --test 50")

    var lines = ""
    for clip in 0..=5 {
      (was, now) = (facts_of(before, clip), facts_of(after, clip))
      if was.is_empty() != now.is_empty()
          or not was.has_all(now)
          or conditions_of(before, clip) != conditions_of(after, clip) {
        lines.add("manifest changed: {clip}\n")
      }
    }

    write_manifest(after.map(row => row.line()))
    expect run_command("check sets rec")
      == if lines.is_empty() {
        CommandResult { exit_code: 0, stdout: report }
      } else {
        CommandResult { exit_code: 1, stdout: lines }
      }
  })
}
