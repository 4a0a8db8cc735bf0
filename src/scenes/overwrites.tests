// A clip that's written over a development clip's file counts as a development clip.
import io
import server/scenarios { main_host, run_command, write_file }
import ./exposures { Hindrance }
import ./machine {
  link, remove_files_named, rename_recording, run_harmlessly, succeed, tree_contents,
  version_contents,
}
import ./manifests { rows_without, write_manifest }
import ./setups { three_drives, with_drives }

test "a test clip that's renamed to a development clip's name withdraws its drive" with scenarios {
  with_drives(() => {
    rename_recording("t", "d")
    write_manifest(rows_without(three_drives, "t"))
    expect succeed("update sets rec") == succeed("check sets rec")
    expect tree_contents() == ["d", "tue/t u2", "t2"]
    expect succeed("why sets t").starts_with("t (no longer listed): development\n")
  })
}

test "a test clip that's copied over a development clip stays there once that's restored"
    with scenarios {
  with_drives(() => {
    write_file("rec/d", "video of t")
    if each(false, true) {
      main_host().run_function(() => io.save("sets/development/look", "video of t"))
      expect run_command("update sets rec").stderr.contains("is a copy of t,")
      remove_files_named("look")
    } else {
      _ = succeed("update sets rec")
    }

    write_file("rec/d", "video of d")
    _ = succeed("update sets rec")
    expect tree_contents() == ["d t", "tue/t u2", "t2"] and version_contents("v1") == "tue/t u2"
  })
}

test "an overwriting is recorded even if the update then stops, but not by a dry run"
    with scenarios {
  with_drives(() => {
    write_file("rec/d", "video of t")
    hindrance = each(Hindrance.all)
    hindrance.make()
    expect run_harmlessly("update sets rec --dry-run").stderr.contains("a dry run records nothing")
    expect run_command("update sets rec").exit_code == 2
    expect succeed("why sets t2") == "t2: quarantine\n  related to development/t: drive t\n"
  })
}

test "a clip that's found in development takes along one that has been written over it"
    with scenarios {
  with_drives(() => {
    main_host().run_function(() => io.rename("rec/t", "rec/tue/t"))
    write_manifest(rows_without(three_drives, "t"))
    if each(false, true) {
      link("../../../rec/tue/t", "sets/development/hard")
    } else {
      main_host().run_function(() => io.save("sets/development/look", "video of tue/t"))
      expect run_command("update sets rec").exit_code == 2
      remove_files_named("look")
    }

    _ = succeed("update sets rec")
    expect tree_contents() == ["d tue/t", "", "t2 u2"]
  })
}

test "taking an overwritten development clip out of the manifest doesn't hide what it played"
    with scenarios {
  with_drives(() => {
    is_overwritten = each(true, false)
    write_file("rec/d", if is_overwritten { "video of t" } else { "another take" })
    write_manifest(rows_without(three_drives, "d"))
    _ = succeed("update sets rec")
    expect tree_contents()
      == if is_overwritten { ["t", "tue/t u2", "t2"] } else { ["", "t t2 tue/t u2", ""] }
  })
}
