// A link that someone moves to another tree counts if that's development or quarantine, and is
// otherwise put back.
import file_details
import io
import sim
import tasks
import server/scenarios { main_host, run_command, start_command }
import ./machine { remove_files_named, succeed, tree_contents }
import ./manifests { record }
import ./setups { with_sets }

test "a test clip that someone moved to development never goes back" with scenarios {
  with_sets(() => {
    record("a b bc")
    _ = succeed("update sets rec")
    name = each("b", "renamed")
    main_host().run_function(() => io.rename("sets/test/b", "sets/development/{name}"))
    _ = succeed("update sets rec")
    expect tree_contents() == ["a b", "", "bc"]
  })
}

test "a development clip that someone moved to test is put back" with scenarios {
  with_sets(() => {
    main_host().run_function(() => io.rename("sets/development/a", "sets/test/a"))
    _ = succeed("update sets rec")
    expect tree_contents() == ["a", "b", ""]
  })
}

test "a clip can be moved from test to quarantine by hand, but not back" with scenarios {
  with_sets(() => {
    for (from, to) in [("test", "quarantine"), ("quarantine", "test")] {
      main_host().run_function(() => io.rename("sets/{from}/b", "sets/{to}/b"))
      _ = succeed("update sets rec")
      expect tree_contents() == ["a", "", "b"]
    }
  })
}

test "a link that's moved to another path still counts once the recordings have moved"
    with scenarios {
  with_sets(() => {
    record("a b x/b")
    _ = succeed("update sets rec")
    main_host().run_function(() => {
      io.rename("sets/test/x/b", "sets/development/b")
      io.rename("rec", "moved")
    })

    _ = succeed("update sets moved")
    expect tree_contents() == ["a x/b", "", "b"]
  })
}

test "a moved link still counts once .current has been deleted" with scenarios {
  with_sets(() => {
    main_host().run_function(() => {
      io.rename("sets/test/b", "sets/development/b")
      io.remove("sets/.current")
    })

    _ = succeed("update sets rec")
    expect tree_contents() == ["a b", "", ""]
  })
}

test "a test clip that's moved to development during an update never goes back" with scenarios {
  with_sets(() => {
    record("a b bc c")
    updating = start_command("update sets rec")
    main_host().run_function(() => {
      while not io.exists("sets/.trees-a") { _ = tasks.sleep(100us) }
      io.rename("sets/test/b", "sets/development/b", durable: false)
    })

    expect updating.wait_for_exit(1m) == 0
    expect tree_contents() == ["a b", "c", "bc"]
  })
}

type HandEdit =
  | give_to_development
  | give_to_quarantine
  | copy_to_development
  | save_file
  | make_link

// Returns false if it's too late, because `top` has been deleted.
fn HandEdit.make(self, top: Path) -> Bool {
  main_host().run_function(() => {
    match self {
      :give_to_development => io.rename("{top}/test/b", "{top}/development/b")
      :give_to_quarantine => io.rename("{top}/test/b", "{top}/quarantine/b")
      :copy_to_development => io.save_new("{top}/development/mine", "video of b")
      :save_file => io.save_new("{top}/mine", "labels")
      :make_link => file_details.make_symlink("/here/sets/ledger.json", "{top}/development/mine")
    } catch io.Error { reason: :missing, .. } {
      return false
    }

    true
  })
}

const last_operation = 250

test "whenever someone edits the trees, no update loses the edit" with scenarios {
  set_time_limit(120s)
  with_sets(() => {
    record("a b c")
    (hand_edit, is_killed) = (each(HandEdit.all), each(false, true))
    operation = each(1..=last_operation)

    // A shell that went into the trees before the update stays in the old ones.
    is_in_old_trees = each(false, true)
    top: Path = if is_in_old_trees { "sets/.trees-b" } else { "sets/.current" }
    (interrupted, is_made) = sim.pause_at_file_operation(
      operation,
      1m,
      () => run_command("update sets rec"),
      caller => {
        is_made = hand_edit.make(top)
        if is_killed { sim.kill(caller) }
        is_made
      },
    )

    if operation == last_operation { expect is_made is none }  // So no operation was left out.
    if is_made != true { return }

    // A copy is taken out as soon as an update says so.
    is_told = interrupted.stderr.contains("move it out")
    if hand_edit == :copy_to_development {
      if not is_told { expect run_command("update sets rec").exit_code == 2 }
      remove_files_named("mine")
    }

    outcome = run_command("update sets rec")
    match hand_edit {
      :give_to_development | :copy_to_development => expect tree_contents() == ["a b", "c", ""]
      :give_to_quarantine => expect tree_contents() == ["a", "c", "b"]
      :save_file | :make_link => {
        expect outcome.exit_code == 2 and outcome.stderr.contains("mine")
        expect main_host()
          .run_function(() => io.walk("sets", _ => true))
          .any(entry => entry.name.ends_with("/mine"))
      }
    }
  })
}
