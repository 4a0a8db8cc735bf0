// Writing the trees mends their links, keeps their permissions and deletes nobody's files.
import file_details
import io
import tasks
import server/scenarios { main_host, read_file, run_command, start_command, write_file }
import ./answers { in_the_way }
import ./machine { Mode, in_sets, succeed, tree_contents }
import ./manifests { record }
import ./setups { with_sets }

test "trees that are already right are left alone" with scenarios {
  with_sets(() => {
    before = main_host().run_function(() => io.real_path("sets/test"))
    _ = succeed("update sets rec")
    expect main_host().run_function(() => io.real_path("sets/test")) == before
  })
}

test "deleted trees are made again from the ledger" with scenarios {
  with_sets(() => {
    name = each("development", ".current", ".trees-b")
    main_host().run_function(() => io.remove_tree("sets/{name}"))
    expect run_command("check sets rec").exit_code == 1
    _ = succeed("update sets rec")
    expect tree_contents() == ["a", "b", ""]
  })
}

test "the links follow recordings that move up out of their folder" with scenarios {
  with_sets(() => {
    main_host().run_function(() => {
      io.make_folders("top")
      io.rename("rec", "top/rec")
    })

    _ = succeed("update sets top/rec")
    main_host().run_function(() => {
      for name in io.list_names("top/rec") { io.rename("top/rec/{name}", "top/{name}") }
    })

    _ = succeed("update sets top")
    expect tree_contents() == ["a", "b", ""]
  })
}

test "whatever mode a tree has been given, its replacement has the same" (drawn: Mode)
    with scenarios {
  with_sets(() => {
    mode = drawn | 0o700  // The user who updates has to be able to write there.
    main_host().run_function(
      () => file_details.set_metadata(io.Folder.open_to_edit("sets/test"), mode: mode)
    )
    record("a b c")
    _ = succeed("update sets rec")
    expect main_host().run_function(() => file_details.metadata("sets/test", follow: true))?.mode
      == mode
  })
}

test "someone's own file or link in a tree stops the update, and is kept" with scenarios {
  with_sets(() => {
    is_link = each(false, true)
    main_host().run_function(() => if is_link {
      file_details.make_symlink("/here/sets/ledger.json", "sets/development/mine")
    } else {
      io.save("sets/development/mine", "labels")
    })

    record("a b c")
    expect run_command("update sets rec") == in_the_way("development/mine")
    expect main_host().run_function(() => io.exists("sets/development/mine"))
  })
}

test "a link to a recording that was never listed stops the update, and is kept" with scenarios {
  with_sets(() => {
    write_file("rec/z", "video of z")
    main_host().run_function(() => {
      file_details.make_symlink("/here/rec/z", "sets/development/z")
    })

    expect run_command("update sets rec") == in_the_way("development/z")
    expect main_host().run_function(() => io.exists("sets/development/z"))
  })
}

test "a file beside the trees, or in place of one, stops the update, and is kept" with scenarios {
  with_sets(() => {
    name = each("quarantine", "report.txt", ".current/notes")
    path = in_sets(name)
    main_host().run_function(() => {
      io.remove(path)
      io.save(path, "mine")
    })

    record("a b c")
    expect run_command("update sets rec") == in_the_way(name)
    expect main_host().run_function(() => io.read_text(path)) == "mine"
  })
}

test "a file that's saved in a tree during an update is kept" with scenarios {
  with_sets(() => {
    record("a b c")
    updating = start_command("update sets rec")
    main_host().run_function(() => {
      while not io.exists("sets/.trees-a") { _ = tasks.sleep(100us) }
      io.save("sets/.trees-b/development/mine", "labels", durable: false)
    })

    expect updating.wait_for_exit(1m) == 2
    expect updating.stderr().contains(".trees-b/development/mine")
    expect read_file("sets/.trees-b/development/mine") == "labels"
    expect tree_contents() == ["a", "b c", ""]
  })
}
