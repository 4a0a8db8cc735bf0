// `freeze` makes a whole version of the test tree, or none.
import file_details
import io
import sim
import server/scenarios { check_concurrent, main_host, remove_file, run_command }
import ./answers { in_the_way, refusal }
import ./machine { run_harmlessly, succeed, tree_contents, version_contents }
import ./manifests { record }
import ./setups { with_sets, with_version }

test "a version stays as it was frozen while the test tree grows, and ends every report"
    with scenarios {
  with_version(() => {
    expect version_contents("v1") == "b x/c" and tree_contents() == ["a", "b x/c", ""]

    record("a b x/c d")
    _ = succeed("update sets rec")
    _ = succeed("freeze sets rec V1")
    expect version_contents("v1") == "b x/c" and version_contents("V1") == "b d x/c"

    report = main_host().run_function(() => io.read_text("sets/report.txt"))
    expect report.ends_with("""
      points.

      v1: 2 of 2 clips, 0 rain, 0 dark, 0 crowd
      V1: 3 of 3 clips, 0 rain, 0 dark, 0 crowd

      """)
    expect succeed(each("check sets rec", "update sets rec", "update sets rec --dry-run")) == report
  })
}

test "freeze refuses a bad or used name, then what check would, and then an empty test tree"
    with scenarios {
  with_version(() => {
    record("a")
    _ = succeed("update sets rec")
    expect run_harmlessly("freeze sets rec v2") == refusal("the test tree is empty")

    if each(true, false) { record("a b") } else { remove_file("rec/clips.csv") }
    checked = run_command("check sets rec")
    expect checked.exit_code != 0 and run_harmlessly("freeze sets rec v2") == checked

    name = each("v1", "../v2", ".v2", "-v2", "_v2", "vé", "v".repeat(41))
    outcome = run_harmlessly("freeze sets rec {name}")
    expect (outcome.exit_code, outcome.stdout) == (2, "") and outcome.stderr.contains(name)
  })
}

test "until there's a version, someone's own sets/frozen only stops freeze" with scenarios {
  with_sets(() => {
    expect not main_host().run_function(() => io.list_names("sets")).has("frozen")
    main_host().run_function(() => {
      io.make_folders("sets/frozen")
      io.save("sets/frozen/notes", "mine")
      io.make_folders("sets/frozen/v0")
      file_details.make_symlink("/here/rec/b", "sets/frozen/v0/b")
    })

    record("a b c")
    expect succeed("update sets rec") == succeed("check sets rec")
    expect run_harmlessly("freeze sets rec v1") == in_the_way("frozen")
  })
}

test "whatever fails in freeze, the version either doesn't exist or is whole after an update"
    with scenarios {
  set_time_limit(120s)
  with_sets(() => {
    if each(false, true) { _ = succeed("freeze sets rec v0") }
    record("a b x/c")
    _ = succeed("update sets rec")

    outcome = simulate(() => run_command("freeze sets rec v1"))
    main_host().power_loss()
    is_shown = main_host().run_function(() => io.exists("sets/frozen/v1"))
    expect is_shown or outcome.exit_code != 0
    if is_shown { expect version_contents("v1") == "b x/c" }

    expect succeed("update sets rec") == succeed("check sets rec")
    if not is_shown and run_command("lost sets v1").exit_code == 2 {
      _ = succeed("freeze sets rec v1")
    }

    expect version_contents("v1") == "b x/c" and tree_contents() == ["a", "b x/c", ""]
  })
}

test "freeze and another command at once act as if one ran after the other" with scenarios {
  set_time_limit(120s)
  with_sets(() => {
    other =
      each("freeze sets rec v1", "freeze sets rec v2", "update sets rec --test 5", "check sets rec")
    (first, second) = each(("freeze sets rec v1", other), (other, "freeze sets rec v1"))
    check_concurrent(first, second)
  })
}

const last_operation_of_freeze = 400

test "whenever a link is moved out of a version during freeze, the next update takes that in"
    with scenarios {
  set_time_limit(120s)
  with_sets(() => {
    _ = succeed("freeze sets rec v1")
    (operation, is_killed) = (each(1..=last_operation_of_freeze), each(false, true))
    (_, is_made) = sim.pause_at_file_operation(
      operation,
      1m,
      () => run_command("freeze sets rec v2"),
      caller => {
        main_host().run_function(() => io.rename("sets/frozen/v1/b", "sets/development/b"))
        if is_killed { sim.kill(caller) }
        true
      },
    )

    if operation == last_operation_of_freeze { expect is_made is none }
    if is_made is none { return }

    expect succeed("why sets b") == "b: test\n"
    expect run_command("check sets rec").exit_code == 1
    _ = succeed("update sets rec")
    expect tree_contents() == ["a b", "", ""] and version_contents("v1") == ""
    if run_command("lost sets v2").exit_code != 2 { expect version_contents("v2") == "" }
  })
}
