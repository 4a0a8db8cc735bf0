// A ledger that is missing, damaged, restored from a backup or saved by an older program.
import server/scenarios { read_file, remove_file, run_command, write_file }
import ./answers { refusal }
import ./machine { edit_file, saved_ledger, succeed, tree_contents, version_contents }
import ./manifests { record }
import ./setups { with_sets }

test "the history is never started afresh by accident" with scenarios {
  with_sets(() => {
    expect run_command("init sets") == refusal("\"sets\" isn't empty")
    expect run_command("update typo rec") == refusal("\"typo\": no such file or folder")

    write_file("sets/ledger.json", "\{}")
    expect run_command("update sets rec").stderr.contains("is damaged")
    expect read_file("sets/ledger.json") == "\{}"

    remove_file("sets/ledger.json")
    expect run_command("update sets rec")
      == refusal("\"sets\" has no ledger.json: restore it, or start new sets with init")
  })
}

test "a ledger whose parts disagree is refused" with scenarios {
  with_sets(() => {
    record("b")
    _ = succeed("update sets rec")
    (part, damaged) = each(
      (`"a":"development",`, ""),
      (`"places":{`, `"places":{"z":"test",`),
      (`"fingerprints":{`, `"fingerprints":{"../z":{"stamp":""},`),
    )

    saved = saved_ledger()
    write_file("sets/ledger.json", saved.replace(part, damaged))
    record("a b")
    outcome = run_command(each("update sets rec", "check sets rec"))
    expect outcome.exit_code == 2 and outcome.stderr.contains("is damaged")
  })
}

test "an older ledger catches up from the trees" with scenarios {
  with_sets(() => {
    backup = saved_ledger()
    record("a b c")
    _ = succeed("update sets rec --test 0")
    write_file("sets/ledger.json", backup)
    _ = succeed("update sets rec --test 100")
    expect tree_contents() == ["a c", "b", ""]
  })
}

test "a ledger from before there were versions needs no update" with scenarios {
  with_sets(() => {
    edit_file("sets/ledger.json", `,"versions":{}`, "")
    expect succeed("check sets rec").ends_with("points.\n")
    _ = succeed("freeze sets rec v1")
    expect version_contents("v1") == "b"
  })
}
