// A clip whose copy is left in development counts as a development clip.
import io
import server/scenarios { main_host, read_file, run_command, write_file }
import ./answers { copied }
import ./machine {
  edit_file, in_sets, remove_files_named, rename_recording, succeed, tree_contents,
  unused_generation,
}
import ./manifests { record }
import ./setups { with_sets }

test "a test clip that someone copied to development never goes back" with scenarios {
  with_sets(() => {
    record("a b bc")
    _ = succeed("update sets rec")
    main_host().run_function(() => io.save("sets/development/look", "video of b"))
    expect run_command("update sets rec") == copied([("development/look", "b")])
    expect succeed("why sets b").starts_with("b: development\n")
    expect succeed("why sets bc") == "bc: quarantine\n  related to development/b: b on 2027-01-04\n"

    main_host().run_function(() => {
      expect io.list_names("sets/development") == ["a", "look"]
      expect io.list_names("sets/test") == ["b", "bc"]
      io.remove("sets/development/look")
    })

    _ = succeed("update sets rec")
    expect tree_contents() == ["a b", "", "bc"]
  })
}

// What has happened to a clip by the time that its copy is found.
type Past = nothing | unlisted | quarantined | recorded_again | renamed | overwritten | just_listed

test "whatever a clip's past, and wherever in development its copy is, the copy counts as a move"
    with scenarios {
  with_sets(() => {
    past = each(Past.all)
    record(if past == :just_listed { "a b bc" } else { "a b bc c" })
    _ = succeed("update sets rec")
    match past {
      :nothing => {}
      :unlisted => record("a b bc")
      :quarantined => main_host().run_function(() => io.rename("sets/test/c", "sets/quarantine/c"))
      :recorded_again => write_file("rec/c", "another take")
      :renamed => {
        rename_recording("c", "cc")
        record("a b bc cc")
      }
      :overwritten | :just_listed => {}
    }

    _ = succeed("update sets rec")
    bytes = if past == :overwritten { "another take" } else { "video of c" }
    if past == :overwritten { write_file("rec/c", bytes) }
    if past == :just_listed { record("a b bc c") }

    unused = unused_generation()
    (folder, name) = each(
      ("development", "c"),
      ("development", "a"),
      ("development/x/y", ".look"),
      ("{unused}/development", "look"),
    )

    is_real_folder = each(false, true)
    main_host().run_function(() => {
      path = in_sets(folder)
      if is_real_folder { io.remove("sets/development") }
      io.make_folders(path)
      io.remove("{path}/{name}")
      io.save("{path}/{name}", bytes)
      io.save("{path}/notes", "labels")
    })

    outcome = run_command("update sets rec")
    expect outcome.exit_code == 2
    expect outcome.stderr.contains("\"{folder}/{name}\" is a copy of c,")
    expect succeed("why sets c").lines()[0].ends_with(": development")
    expect succeed("why sets bc").starts_with("bc: quarantine\n")

    remove_files_named(name)
    remove_files_named("notes")
    if is_real_folder {
      main_host().run_function(() => io.remove_tree("sets/development"))
    }

    record("a b bc c cx")
    _ = succeed("update sets rec")
    expect tree_contents() == ["a c cx", "b", "bc"]
  })
}

test "a copy withdraws relatives by their latest rows, but no other row or goal is taken in"
    with scenarios {
  with_sets(() => {
    record("a b c d")
    _ = succeed("update sets rec")

    // The new clip "az" would stop the update by itself.
    write_file("rec/az", "video of a")
    record("a b c d az")
    edit_file("rec/clips.csv", "9,c,", "9,b,")
    edit_file("rec/clips.csv", "9,z,", "9,d,")
    main_host().run_function(() => io.save("sets/development/look", "video of b"))

    preview = run_command("update sets rec --dry-run")
    expect preview.stderr.contains("copy of b,") and preview.stderr.contains("records nothing")
    expect run_command("update sets rec --test 0") == copied([("development/look", "b")])
    expect succeed("why sets c") == "c: quarantine\n  related to development/b: b on 2027-01-04\n"
    expect run_command("why sets az").exit_code == 2

    remove_files_named("look")
    record("a b c d e")
    _ = succeed("update sets rec")
    expect tree_contents() == ["a b", "d e", "c"]
  })
}

test "a file that isn't a test clip's copy in development, or is found by a dry run, moves nothing"
    with scenarios {
  with_sets(() => {
    for name in ["ax", "y"] { write_file("rec/{name}", "") }
    record("a ax b y z")
    _ = succeed("update sets rec")

    // Now "z" is a failed recording in quarantine, and "ax" is one in development.
    for name in ["ax", "z"] { write_file("rec/{name}", "header only") }
    _ = succeed("update sets rec")
    before = read_file("sets/ledger.json")

    (tree, bytes, option) = each(
      ("development", "", ""),
      ("development", "video of b, cut", ""),
      ("development", "header only", ""),
      ("quarantine", "video of b", ""),
      ("test", "video of b", ""),
      ("development", "video of b", "--dry-run"),
    )

    main_host().run_function(() => io.save("sets/{tree}/look", bytes))
    outcome = run_command("update sets rec --test 5 {option}")
    expect outcome.exit_code == 2 and outcome.stderr.contains("/look")
    expect read_file("sets/ledger.json") == before
  })
}

test "whatever fails, an update doesn't say to take a copy out until it has recorded it"
    with scenarios {
  with_sets(() => {
    main_host().run_function(() => io.save("sets/development/look", "video of b"))
    outcome = simulate(() => run_command("update sets rec"))
    main_host().power_loss()

    if outcome.stderr.contains("move it out") { expect succeed("why sets b") == "b: development\n" }
    expect run_command("update sets rec") == copied([("development/look", "b")])
  })
}
