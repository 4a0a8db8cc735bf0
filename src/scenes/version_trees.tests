// A version's tree is checked, mended and switched together with the test tree.
import file_details
import io
import server/scenarios { CommandResult, main_host, run_command }
import ./answers { in_the_way, lost_from_two, not_versions }
import ./machine {
  Mode, edit_file, in_sets, run_harmlessly, succeed, tree_contents, version_contents,
}
import ./manifests { record }
import ./setups { with_version }

test "check names a version's differences, and an update mends them" with scenarios {
  with_version(() => {
    (from, to, lines) = each(
      ("frozen/v1/b", "frozen/v1/z", "doesn't belong: frozen/v1/z\nmissing: frozen/v1/b\n"),
      ("frozen/v1/b", "test/z", "doesn't belong: test/z\nmissing: frozen/v1/b\n"),
      ("test/b", "frozen/v1/z", "doesn't belong: frozen/v1/z\nmissing: test/b\n"),
      ("development/a", "frozen/a", "doesn't belong: frozen/a\nmissing: development/a\n"),
      ("development/a", "frozen/v1/b", "leads elsewhere: frozen/v1/b\nmissing: development/a\n"),
      ("quarantine/ab", "frozen/v1/ab", "doesn't belong: frozen/v1/ab\nmissing: quarantine/ab\n"),
    )

    record("a ab b x/c")
    report = succeed("update sets rec")
    main_host().run_function(() => io.rename(in_sets(from), in_sets(to)))
    expect run_command("check sets rec") == CommandResult { exit_code: 1, stdout: lines }

    expect succeed("update sets rec") == report and succeed("check sets rec") == report
    expect tree_contents() == ["a", "b x/c", "ab"] and version_contents("v1") == "b x/c"
  })
}

test "a deleted version is made again, even an empty one" with scenarios {
  with_version(() => {
    is_empty = each(false, true)
    if is_empty { record("a") }
    _ = succeed("update sets rec")

    (name, missing) =
      each(("frozen", "frozen"), ("frozen/v1", "frozen/v1"), (".current/frozen", "frozen/v1"))

    main_host().run_function(() => io.remove_tree(in_sets(name)))
    expect run_command("check sets rec").stdout.starts_with("missing: {missing}\n")
    _ = succeed("update sets rec")
    expect version_contents("v1") == if is_empty { "" } else { "b x/c" }
  })
}

test "a version's links follow the recordings when they move" with scenarios {
  with_version(() => {
    main_host().run_function(() => io.rename("rec", "moved"))
    expect succeed("update sets moved") == succeed("check sets moved")
    expect version_contents("v1") == "b x/c"
  })
}

test "a link that's moved out of a version counts as moved from test" with scenarios {
  with_version(() => {
    record("a b bd x/c")
    _ = succeed("update sets rec")
    (tree, trees) =
      each(("development", ["a b", "x/c", "bd"]), ("quarantine", ["a", "bd x/c", "b"]))
    main_host().run_function(() => io.rename("sets/frozen/v1/b", in_sets("{tree}/look")))
    _ = succeed("update sets rec")
    expect tree_contents() == trees.map(names => "{names}") and version_contents("v1") == "x/c"
    expect run_command("lost sets v1") == lost_from_two("v1", ["withdrawn: b"])
  })
}

test "a link that's put in a version doesn't place a new clip" with scenarios {
  with_version(() => {
    record("a b x/c d")
    main_host().run_function(() => file_details.make_symlink("/here/rec/d", "sets/frozen/v1/d"))
    _ = succeed("update sets rec --test 0")
    expect tree_contents() == ["a d", "b x/c", ""] and version_contents("v1") == "b x/c"
  })
}

test "someone's own file or link among the versions stops the update, and is kept" with scenarios {
  with_version(() => {
    name = each("frozen/mine", "frozen/v1/x/mine", "frozen/old/mine", "frozen/report.txt")
    is_link = each(false, true)
    main_host().run_function(() => {
      io.make_folders("sets/frozen/old")
      if is_link {
        file_details.make_symlink("/here/sets/frozen/v1", in_sets(name))
      } else {
        io.save(in_sets(name), "video of b")
      }
    })

    expect run_command("check sets rec")
      == CommandResult { exit_code: 1, stdout: "doesn't belong: {name}\n" }
    expect run_harmlessly("update sets rec")
      == if is_link and name == "frozen/old/mine" {
        not_versions(["frozen/old"])
      } else {
        in_the_way(name)
      }
  })
}

fn owner_and_mode(tree: Path) -> (Int, Int, Int) {
  found = main_host().run_function(() => file_details.metadata(tree, follow: true))
    else panic("there's no such tree")
  (found.user, found.group, found.mode)
}

test "a version has the test tree's mode, even if the update has nothing else to do" (drawn: Mode)
    with scenarios {
  with_version(() => {
    mode = drawn | 0o700
    (user, group, before) = owner_and_mode("sets/test")
    if mode == before { return }

    is_test_changed = each(true, false)
    tree: Path = if is_test_changed { "sets/test" } else { "sets/frozen/v1" }
    main_host()
      .run_function(() => file_details.set_metadata(io.Folder.open_to_edit(tree), mode: mode))
    expect run_command("check sets rec")
      == CommandResult { exit_code: 1, stdout: "other permissions than test: frozen/v1\n" }

    _ = succeed("update sets rec")
    _ = succeed("freeze sets rec v2")
    expect owner_and_mode(each("sets/test", "sets/frozen/v1", "sets/frozen/v2"))
      == (user, group, if is_test_changed { mode } else { before })
  })
}

test "whatever fails in an update, a version switches together with the test tree" with scenarios {
  with_version(() => {
    edit_file("rec/clips.csv", "9,b,", "9,a,")
    outcome = simulate(() => run_command("update sets rec"))
    if each(false, true) { main_host().power_loss() }
    shown = version_contents("v1")
    expect shown == tree_contents()[1]
    expect shown == "x/c" or (outcome.exit_code != 0 and shown == "b x/c")

    _ = succeed("update sets rec")
    expect version_contents("v1") == "x/c"
  })
}
