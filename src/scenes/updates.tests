// An ordinary update: its goals, where it puts new clips, and what stops or interrupts it.
import server/scenarios {
  check_concurrent, main_host, read_file, remove_file, run_command, write_file,
}
import ./answers { refusal }
import ./machine { succeed, tree_contents }
import ./manifests { record }
import ./setups { with_sets }

test "new clips join their relatives' trees, and a bridge is quarantined" with scenarios {
  with_sets(() => {
    expect tree_contents() == ["a", "b", ""]

    record("a b x/a x/y/z bc ab")
    _ = succeed("update sets rec")
    expect tree_contents() == ["a x/a x/y/z", "b bc", "ab"]

    record("z c")
    _ = succeed("update sets rec")
    expect tree_contents() == ["z", "c", ""]
  })
}

test "why names the clips that a quarantined one would connect" with scenarios {
  with_sets(() => {
    record("a b ab")
    _ = succeed("update sets rec")
    expect succeed("why sets ab") == """
      ab: quarantine
        related to development/a: a on 2027-01-04
        related to test/b: b on 2027-01-04

      """
    expect run_command("why sets z") == refusal("there's no clip called z")
  })
}

test "goals are remembered until they're changed" with scenarios {
  with_sets(() => {
    changed = succeed("update sets rec --rain 12.5 --dark 30 --crowd 40 --tolerance 15")
    expect changed.contains("clips in test          50.0%  100.0%  MISSED")
    expect changed.contains("rain in test            0.0%   12.5%  met")
    expect changed.contains("dark in test            0.0%   30.0%  MISSED")
    expect changed.contains("crowd in test           0.0%   40.0%  MISSED")
    expect succeed("update sets rec") == changed
    expect run_command("update sets rec --rain 101").exit_code == 2
  })
}

test "a dry run prints what the real one will, and saves nothing" with scenarios {
  with_sets(() => {
    record("a b c")
    before = read_file("sets/ledger.json")
    preview = succeed("update sets rec --dry-run")
    expect read_file("sets/ledger.json") == before
    expect succeed("update sets rec") == preview
  })
}

test "a mistake in the manifest is reported with its line" with scenarios {
  with_sets(() => {
    write_file("rec/clips.csv", "file\n")
    expect run_command("update sets rec")
      == refusal("clips.csv: line 1: there's no column called drive")
  })
}

test "a listed clip that isn't there stops the update" with scenarios {
  with_sets(() => {
    record("a b c d")
    remove_file("rec/d")
    expect run_command("update sets rec") == refusal("\"rec/d\": no such file or folder")
    expect tree_contents() == ["a", "b", ""]
  })
}

test "whatever fails, the trees match their report, and what was shown is remembered"
    with scenarios {
  with_sets(() => {
    record("a b ab c")
    outcome = simulate(() => run_command("update sets rec --test 0"))
    shown = tree_contents()
    expect shown == ["a c", "b", "ab"] or (outcome.exit_code != 0 and shown == ["a", "b", ""])

    // Were "c" forgotten, this would deal it to the test side.
    main_host().power_loss()
    _ = succeed("update sets rec --test 100")
    expect tree_contents() == ["a c", "b", "ab"]
      or (shown[0] == "a" and tree_contents() == ["a", "b c", "ab"])
  })
}

table Concurrent | arguments: Str {
  to_development | "update sets rec --test 0"
  to_test        | "update sets rec --test 100"
  checking       | "check sets rec"
}

test "two commands at once act as if one ran after the other" (
  first: Concurrent,
  second: Concurrent,
) with scenarios {
  with_sets(() => {
    record("a b c")
    check_concurrent(first.arguments, second.arguments)
  })
}
