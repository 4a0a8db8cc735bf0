// `forget` drops only unlisted test clips that developers can't have had, and either all or none.
import file_details
import io
import server/scenarios { check_concurrent, main_host, read_file, run_command }
import ./answers { not_forgotten, refusal }
import ./exposures { Exposure }
import ./machine {
  edit_file, in_sets, link, remove_files_named, run_harmlessly, saved_ledger, state_of_sets,
  succeed, tree_contents, unused_generation, version_contents,
}
import ./manifests { record, rows_without, write_manifest }
import ./setups { three_drives, with_drives, with_sets, with_version }

// Adds the test clips "c" and "d" to sets with a version, and then takes them out of the manifest.
fn with_unlisted(scene: fn()) {
  with_sets(() => {
    record("a b c d")
    _ = succeed("update sets rec")
    _ = succeed("freeze sets rec v1")
    record("a b")
    _ = succeed("update sets rec")
    scene()
  })
}

test "why no longer knows a forgotten clip, and the clip that it cost stays in quarantine"
    with scenarios {
  with_unlisted(() => {
    record("a b acd")
    report = succeed("update sets rec")

    // Only the ledger changes, and the recordings aren't needed.
    (files, _) = state_of_sets()
    main_host().run_function(() => io.rename("rec", "away"))
    expect succeed("forget sets c") == "forgotten: c\n"
    main_host().run_function(() => io.rename("away", "rec"))
    expect state_of_sets().0 == files and succeed("check sets rec") == report

    expect run_command("why sets c") == refusal("there's no clip called c")
    expect succeed("why sets acd") == """
      acd: quarantine
        related to development/a: a on 2027-01-04
        related to test/d (no longer listed): d on 2027-01-04

      """
    expect run_harmlessly("forget sets c") == not_forgotten(["c: there's no such clip"])

    _ = succeed("forget sets d")
    expect succeed("update sets rec") == report and tree_contents() == ["a", "b", "acd"]
  })
}

test "forget names every clip that it can't forget, and forgets none" with scenarios {
  with_unlisted(() => {
    record("a b ab")
    _ = succeed("update sets rec")
    record("b")
    _ = succeed("update sets rec")
    expect run_harmlessly("forget sets z c b ab a z ../c -c") == not_forgotten([
      "-c: there's no such clip",
      "../c: there's no such clip",
      "a: it has been in development, so it and its relatives must stay out of test",
      "ab: it's in quarantine, so it and its copies must stay out of test",
      "b: the last update listed it",
      "z: there's no such clip",
    ])

    outcome = run_harmlessly(each("forget sets", "forget typo c"))
    expect (outcome.exit_code, outcome.stdout) == (2, "")
  })
}

test "forget goes by the last update, and not by the manifest" with scenarios {
  with_unlisted(() => {
    record("a c")
    expect run_harmlessly("forget sets b") == not_forgotten(["b: the last update listed it"])
    _ = succeed("forget sets c")
    _ = succeed("update sets rec --test 0")
    expect tree_contents() == ["a c", "", ""]
  })
}

test "forget waits for an update to withdraw a leak that an older program saved" with scenarios {
  with_unlisted(() => {
    edit_file("sets/ledger.json", `{"visit":["c"`, `{"visit":["á","2027-01-04"]},{"visit":["c"`)
    name = each("c", "d")
    expect run_harmlessly("forget sets {name}") == not_forgotten([
      "{name}: the ledger has a test clip that's related to development: run update first",
    ])

    _ = succeed("update sets rec")
    expect run_command("forget sets {name}").exit_code == if name == "d" { 0 } else { 2 }
  })
}

test "a clip whose copy or link is in development isn't forgotten before an update has seen that"
    with scenarios {
  with_unlisted(() => {
    unused = unused_generation()
    folder = in_sets(each("development", "{unused}/development"))
    is_link = each(false, true)
    main_host().run_function(() => {
      io.make_folders(folder)
      if is_link {
        file_details.make_symlink("/here/rec/c", "{folder}/look")
      } else {
        io.save("{folder}/look", "video of c")
      }
    })

    reason = if is_link {
      "a link in the trees may lead to it"
    } else {
      "there's a copy of it in development"
    }

    expect run_harmlessly("forget sets c d") == not_forgotten(["c: {reason}: run update first"])
    _ = succeed("forget sets d")

    _ = run_command("update sets rec")
    remove_files_named("look")
    expect run_harmlessly("forget sets c").stderr.contains("it has been in development")
    record("a b cx")
    _ = succeed("update sets rec")
    expect tree_contents() == ["a cx", "b", ""]
  })
}

test "forget refuses a clip that's linked in a real folder in place of development" with scenarios {
  with_drives(() => {
    write_manifest(rows_without(three_drives, "t"))
    _ = succeed("update sets rec")
    main_host().run_function(() => io.remove("sets/development"))
    link("/here/rec/t", "sets/development/hard")
    expect run_harmlessly("forget sets t")
      == not_forgotten(["t: a link in the trees may lead to it: run update first"])
  })
}

test "however a link in development is written or named, forget refuses just its clip" (
  drawn: Exposure,
) with scenarios {
  with_drives(() => {
    exposure = Exposure { ..drawn, is_listed: false }
    exposure.make()
    expect run_harmlessly("forget sets t tue/t")
      == not_forgotten(["{exposure.clip()}: a link in the trees may lead to it: run update first"])
  })
}

test "forget follows a link in development even if the recordings have moved" with scenarios {
  with_drives(() => {
    write_manifest(rows_without(three_drives, "t"))
    _ = succeed("update sets rec")
    main_host().run_function(() => io.rename("rec", "moved"))
    link("../moved/t", "mine/favorite")
    link("/here/mine/favorite", "sets/development/hard")
    expect run_harmlessly("forget sets t")
      == not_forgotten(["t: a link in the trees may lead to it: run update first"])
  })
}

// `faults` are tried in the update that takes the clip out of the trees, or all are if it's empty.
fn forget_after_faults(faults: Str) {
  with_version(() => {
    record("a b")
    updated = simulate(replay: faults, () => run_command("update sets rec"))
    forgotten = run_command("forget sets x/c")
    expect updated.exit_code != 0 or forgotten.exit_code == 0

    expect succeed("update sets rec") == succeed("check sets rec")
    if forgotten.exit_code != 0 { _ = succeed("forget sets x/c") }
    expect run_command("why sets x/c") == refusal("there's no clip called x/c")
    expect tree_contents() == ["a", "b", ""] and version_contents("v1") == "b"
  })
}

test "whatever failed in the update that unlisted a clip, forgetting it stops no later update"
    with scenarios {
  set_time_limit(120s)
  forget_after_faults("")
}

test "a power cut doesn't bring back a forgotten clip's link that a killed update had removed"
    with scenarios {
  forget_after_faults("crash(FileControl.remove_in, 7), power_loss(end_of_command, 1)")
}

test "whatever fails in forget, it forgets all its clips or none, and check still passes"
    with scenarios {
  with_unlisted(() => {
    report = succeed("check sets rec")
    before = saved_ledger()
    _ = succeed("forget sets c d")
    after = read_file("sets/ledger.json")
    main_host().run_function(() => io.save("sets/ledger.json", before))

    outcome = simulate(() => run_command("forget sets c d"))
    if each(false, true) { main_host().power_loss() }
    now = read_file("sets/ledger.json")
    expect now == after or (now == before and outcome.exit_code != 0 and outcome.stdout == "")
    expect succeed("check sets rec") == report
  })
}

test "forget and another command at once act as if one ran after the other" with scenarios {
  set_time_limit(120s)
  with_unlisted(() => {
    other =
      each("forget sets c d", "forget sets d", "update sets rec --test 0", "freeze sets rec v2")
    if other.starts_with("update") { record("a b c") }
    (first, second) = each(("forget sets c", other), (other, "forget sets c"))
    check_concurrent(first, second)
  })
}
