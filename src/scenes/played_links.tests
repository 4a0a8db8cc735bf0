// A link in development counts for the clip whose file it leads to, however it's written or named.
import io
import server/scenarios { main_host, run_command, write_file }
import ./answers { in_the_way }
import ./exposures { Exposure, Hindrance }
import ./machine { link, run_harmlessly, succeed, tree_contents }
import ./manifests { record, write_manifest }
import ./setups { three_drives, with_drives, with_sets }

test "a relative link in development, or one by way of test, moves its clip there" with scenarios {
  with_drives(() => {
    link(each("../../../rec/t", "/here/sets/test/t"), "sets/development/hard")
    expect succeed("update sets rec") == succeed("check sets rec")
    expect tree_contents() == ["d t", "tue/t u2", "t2"]
  })
}

test "a link in development doesn't count for the clip that only has its name" with scenarios {
  with_drives(() => {
    link("../../../rec/tue/t", "sets/development/t")
    _ = succeed("update sets rec")
    expect tree_contents() == ["d tue/t", "t t2", "u2"]
  })
}

test "a link counts for each clip that's a name for its file" with scenarios {
  with_drives(() => {
    link("tue/t", "rec/z")
    write_manifest(three_drives.lines() + ["z,z,log-z,0,9,Ash Lane,2027-01-04,no,no,no"])
    _ = succeed("update sets rec")
    link(each("/here/rec/z", "/here/rec/tue/t"), "sets/development/hard")
    _ = succeed("update sets rec")
    expect tree_contents() == ["d tue/t z", "t t2", "u2"]
  })
}

test "a link that leads to no clip's file moves no clip" with scenarios {
  with_drives(() => {
    write_file("mine/copy", "video of t")
    target = each("/here/rec/tue", "/here/sets/test", "/here/mine/copy", "/here/gone", "hard")
    link(target, "sets/development/hard")
    expect run_harmlessly("update sets rec") == in_the_way("development/hard")
  })
}

test "a link in development is recorded even if the update then stops" with scenarios {
  with_drives(() => {
    main_host().run_function(() => {
      if each(false, true) { io.remove("sets/development") }
      io.make_folders("sets/development/hard")
      io.save("sets/development/hard/notes.txt", "labels")
      io.rename("sets/test/t", "sets/development/hard/t")
    })

    outcome = run_command("update sets rec")
    expect outcome.exit_code == 2
    expect outcome.stderr.starts_with(
      "holdout: t can be played in development, and so counts as a development clip\n"
    )

    expect succeed("why sets t2") == "t2: quarantine\n  related to development/t: drive t\n"
  })
}

test "however a link in development is written or named, an update records just its clip" (
  exposure: Exposure,
  hindrance: Hindrance?,
) with scenarios {
  set_time_limit(120s)
  with_drives(() => {
    exposure.make()
    if hindrance is some(present) { present.make() }
    stops = hindrance is not none or exposure.spot == :in_real_folder

    // Nobody is told to take the link out without hearing that it hasn't been recorded.
    preview = run_harmlessly("update sets rec --dry-run")
    expect preview.stderr.contains("a dry run records nothing") == stops

    outcome = run_command("update sets rec")
    exposure.expect_recorded()
    if stops {
      expect (outcome.exit_code, outcome.stdout) == (2, "")
    } else {
      expect outcome == preview and outcome.stdout == succeed("check sets rec")
    }
  })
}

test "whatever fails, an update doesn't say to take anything out until it has recorded the links"
    with scenarios {
  with_sets(() => {
    link("../../../rec/b", "sets/development/hard")
    main_host().run_function(() => io.save("sets/development/notes", "labels"))
    outcome = simulate(() => run_command("update sets rec"))
    main_host().power_loss()

    if outcome.stderr.contains("move it out") { expect succeed("why sets b") == "b: development\n" }
    expect run_command("update sets rec").stderr.ends_with(in_the_way("development/notes").stderr)
    expect succeed("why sets b") == "b: development\n"
  })
}

test "whatever fails, a link by way of test isn't left leading nowhere, or taken for another clip"
    with scenarios {
  set_time_limit(120s)
  with_sets(() => {
    record("a b x/b")
    _ = succeed("update sets rec")
    link("/here/sets/test/x/b", "sets/development/b")
    _ = simulate(() => run_command("update sets rec"))
    if each(false, true) { main_host().power_loss() }
    _ = succeed("update sets rec")
    expect tree_contents() == ["a x/b", "", "b"]
  })
}
