// These tests run the real main on a simulated machine.
import file_details
import io
import server/scenarios {
  CommandResult, check_concurrent, main_host, read_file, run_command, write_file,
}
import ./clips { Condition }
import ./samples { Few, Sample }
import ./scenes/answers {
  Wanted, copied, in_doubt, lost_from_two, not_forgotten, not_versions, refusal, report_of,
}
import ./scenes/exposures { Exposure }
import ./scenes/machine {
  edit_file, in_sets, link, remove_files_named, run_harmlessly, saved_ledger, state_of_sets,
  succeed, tree_contents, unused_generation, version_contents, with_holdout,
}
import ./scenes/manifests { make_recordings, record, rows_of, rows_without, write_manifest }
import ./scenes/setups { three_drives, with_drives, with_sets, with_version }

const four_drives = """
  a1.mp4,a,log-a,0,99,O'Neil St,2027-01-04,no,no,no
  a2.mp4,a,log-a,100,199,Elm Street,2027-01-04,no,no,no
  a3.mp4,a,log-a,200,299,Elm Street,2027-01-04,no,no,no
  a4.mp4,a,log-a,300,399,Elm Street,2027-01-04,no,no,no
  a5.mp4,a,log-a,400,499,Elm Street,2027-01-04,no,no,no
  a6.mp4,a,log-a,500,599,Elm Street,2027-01-04,no,no,no
  b1.mp4,b,log-b,0,99,Oak Road,2027-01-04,no,no,no
  c1.mp4,c,log-c,0,99,Pine Hill,2027-01-04,no,no,no
  d1.mp4,d,log-d,0,99,Mill Lane,2027-01-04,no,no,no
  d2.mp4,d,log-d,100,199,Quay Side,2027-01-04,no,no,no
  """

test "four drives go through a corrected street, a twin and a copy" with scenarios {
  with_holdout(() => {
    make_recordings(four_drives.lines())
    write_file("rec/a6.mp4", "header only\n")
    write_manifest(four_drives.lines())
    expect succeed("init sets") == ""
    expect succeed("update sets rec --test 40")
      == report_of([[6, 0, 0, 0], [4, 0, 0, 0], [0, 0, 0, 0]], Wanted { test: 40 }, missed: 0)

    corrected = four_drives.replace("Pine Hill", "Ó’Neil St.")
    rows = corrected.lines()
    write_manifest(rows[8..] + [rows[7], rows[6]] + rows[..6])
    expect run_command("check sets rec")
      == CommandResult { exit_code: 1, stdout: "manifest changed: c1.mp4\n" }
    expect succeed("update sets rec")
      == report_of([[6, 0, 0, 0], [3, 0, 0, 0], [1, 0, 0, 0]], Wanted { test: 40 }, missed: 1)

    write_file("rec/twin.mp4", "header only\n")
    write_manifest(
      rows[..5] + rows[6..] + ["twin.mp4,b,log-b,100,199,Oak Road,2027-01-04,no,no,no"]
    )
    expect run_command("update sets rec") == in_doubt([("twin.mp4", "a6.mp4")])
    write_manifest(rows + ["twin.mp4,b,log-a,510,599,Oak Road,2027-01-04,no,no,no"])
    expect succeed("update sets rec")
      == report_of([[7, 0, 0, 0], [2, 0, 0, 0], [2, 0, 0, 0]], Wanted { test: 40 }, missed: 1)

    main_host().run_function(() => io.save("sets/development/look.mp4", "video d1\n"))
    expect run_command("update sets rec") == copied([("development/look.mp4", "d1.mp4")])
    expect succeed("why sets d2.mp4")
      == "d2.mp4: quarantine\n  related to development/d1.mp4: drive d\n"
  })
}

test "a version that has lost every clip stays, with an empty tree" with scenarios {
  with_version(() => {
    record("a")
    expect succeed("update sets rec").ends_with("\nv1: 0 of 2 clips, 0 rain, 0 dark, 0 crowd\n")
    expect version_contents("v1") == ""
  })
}

test "lost goes by the last update, and refuses an unknown name" with scenarios {
  with_version(() => {
    record("a b")
    _ = succeed("update sets rec --dry-run")
    expect run_harmlessly("lost sets v1") == lost_from_two("v1", [])
    _ = succeed("update sets rec")
    expect run_harmlessly("lost sets v1") == lost_from_two("v1", ["unlisted: x/c"])
    expect run_harmlessly("lost sets V1") == refusal("there's no version called V1")
  })
}

test "lost at once shows what a stopped update has recorded" with scenarios {
  with_version(() => {
    write_file("rec/x/c", "another take")
    main_host().run_function(() => io.save("sets/development/look", "video of b"))
    expect run_command("update sets rec") == copied([("development/look", "b")])
    expect run_harmlessly("lost sets v1") == lost_from_two("v1", ["withdrawn: b"])

    remove_files_named("look")
    _ = succeed("update sets rec")
    expect run_command("lost sets v1") == lost_from_two("v1", ["withdrawn: b", "replaced: x/c"])
    expect version_contents("v1") == ""
  })
}

const rainy_drives = """
  a1.mp4,a,log-a,0,99,Elm Street,2027-01-04,yes,no,no
  a2.mp4,a,log-a,100,199,Elm Street,2027-01-04,yes,no,no
  a3.mp4,a,log-a,200,299,Elm Street,2027-01-04,yes,no,no
  a4.mp4,a,log-a,300,399,Elm Street,2027-01-04,no,no,no
  a5.mp4,a,log-a,400,499,Elm Street,2027-01-04,no,no,no
  a6.mp4,a,log-a,500,599,Elm Street,2027-01-04,no,no,no
  b1.mp4,b,log-b,0,99,Oak Road,2027-01-04,no,no,no
  c1.mp4,c,log-c,0,99,Pine Hill,2027-01-04,no,no,no
  d/1.mp4,d,log-d,0,99,Mill Lane,2027-01-04,yes,no,no
  d/2.mp4,d,log-d,100,199,Quay Side,2027-01-04,yes,yes,no
  d/3.mp4,d,log-d,200,299,Quay Side,2027-01-04,no,no,no
  """

test "a version loses a clip for each reason, and gets two of them back" with scenarios {
  with_holdout(() => {
    rows = rainy_drives.lines()
    make_recordings(rows)
    write_manifest(rows[..10])
    expect succeed("init sets") == ""
    expect succeed("update sets rec --test 40")
      == report_of([[6, 3, 0, 0], [4, 2, 1, 0], [0, 0, 0, 0]], Wanted { test: 40 }, missed: 2)
    expect succeed("freeze sets rec v1") == "v1: 4 of 4 clips, 2 rain, 1 dark, 0 crowd\n"

    write_file("rec/d/1.mp4", "video d/1, with faces blurred\n")
    write_manifest(rows_without(rainy_drives, "b1"))
    edit_file("rec/clips.csv", "Pine Hill", "Elm Street")
    expect run_command("freeze sets rec v2") == CommandResult {
      exit_code: 1,
      stdout: """
        manifest changed: b1.mp4
        manifest changed: c1.mp4
        manifest changed: d/3.mp4
        recording changed or gone: d/1.mp4

        """,
    }

    expect succeed("update sets rec")
      == report_of(
        [[6, 3, 0, 0], [3, 2, 1, 0], [1, 0, 0, 0]],
        Wanted { test: 40 },
        missed: 5,
        versions: ["v1: 1 of 4 clips, 1 rain, 1 dark, 0 crowd"],
      )
    expect run_command("lost sets v1") == CommandResult {
      exit_code: 1,
      stdout: """
        v1: 1 of 4 clips, 1 rain, 1 dark, 0 crowd
        unlisted: b1.mp4
        withdrawn: c1.mp4
        replaced: d/1.mp4

        """,
    }

    write_file("rec/d/1.mp4", "video d/1\n")
    write_manifest(rows)
    edit_file("rec/clips.csv", "Oak Road,2027-01-04,no,no,no", "Oak Road,2027-01-04,no,no,yes")
    expect succeed("update sets rec")
      == report_of(
        [[6, 3, 0, 0], [4, 2, 1, 1], [1, 0, 0, 0]],
        Wanted { test: 40 },
        missed: 4,
        versions: ["v1: 3 of 4 clips, 2 rain, 1 dark, 1 crowd"],
      )
    expect version_contents("v1") == "b1.mp4 d/1.mp4 d/2.mp4"
    expect run_command("freeze sets rec v1") == refusal("there's already a version called v1")
  })
}

// A clip has only a few takes, so that its old bytes often come back. Take 0 is an empty file.
type Take = Int where 0 <= it <= 2

type Event =
  | list(Sample)
  | unlist
  | retake(Take)
  | hand_over(to_development: Bool)
  | freeze
  | forget(other: Few, unlists_first: Bool)

// A slow model of the versions, from the ticket's words. It asks `why` where a clip is assigned.
type History {
  rows: Map<Few, Sample> = Map(),
  takes: Map<Few, Take> = Map(),
  versions: List<Map<Few, Take>> = [],
  known: Set<Few> = Set(),
  withdrawn: Set<Few> = Set(),
}

fn History.take_of(self, clip: Few) -> Take { @takes.get(clip) else 1 }

fn History.apply(edit self, clip: Few, event: Event) {
  in_test = tree_contents()[1].words().map(name => Few(name.to_int() else panic("it's a number")))
  match event {
    :list(sample) => @rows[clip] = sample
    :unlist => _ = @rows.swap_remove(clip)
    :retake(number) => @takes[clip] = number
    :hand_over(to_development) => if in_test.has(clip) {
      tree = if to_development { "development" } else { "quarantine" }
      main_host().run_function(() => io.rename("sets/test/{clip}", "sets/{tree}/{clip}"))
    }
    :freeze => {
      outcome = run_command("freeze sets rec v{@versions.size}")
      expect outcome.exit_code == if in_test.is_empty() { 2 } else { 0 }
      if not in_test.is_empty() {
        @versions.push(Map.of(in_test, name => (name, @take_of(name))))
      }
    }
    :forget(other, unlists_first) => {
      if unlists_first {
        @rows.retain((name, _) => name != clip and name != other)
        @update()
      }

      @forget(clip, other)
    }
  }
}

fn History.forget(edit self, one: Few, other: Few) {
  named = Set.of([one, other]).keys().sorted()
  refused = named.filter(clip => not @known.has(clip) or @rows.has(clip) or @withdrawn.has(clip))
  report = succeed("check sets rec")
  outcome = run_command("forget sets {one} {other}")
  expect succeed("check sets rec") == report
  if refused.is_empty() {
    lines = named.map(clip => "forgotten: {clip}\n")
    expect outcome == CommandResult { exit_code: 0, stdout: lines.join("") }
    @known = @known.difference(Set.of(named))
  } else {
    expect (outcome.exit_code, outcome.stdout) == (2, "")
    expect named.filter(clip => outcome.stderr.contains("forget {clip}:")) == refused
  }
}

fn History.update(edit self) {
  for clip, _ in @rows {
    write_file("rec/{clip}", "video of {clip}".repeat(@take_of(clip)))
  }

  write_manifest(@rows.map((clip, sample) => sample.row("{clip}")))
  report = succeed("update sets rec --test 100")
  @known.extend(@rows.keys())
  for clip in 0..=5 {
    place = run_command("why sets {clip}").stdout.cut('\n').0
    expect place.is_empty() == not @known.has(clip)
    if not place.is_empty() and not place.ends_with(": test") { _ = @withdrawn.add(clip) }
  }

  lines = List.filled_by(@versions.size, index => @check_version(index))
  expect report.ends_with(
    if lines.is_empty() { "points.\n" } else { "points.\n\n{lines.join("")}" }
  )
}

// Returns the version's line.
fn History.check_version(self, index: Int) -> Text {
  frozen = @versions[index]
  var held = List<Few>(), lost = ""
  for clip in frozen.keys().sorted() {
    if @withdrawn.has(clip) {
      lost.add("withdrawn: {clip}\n")
    } else if not @rows.has(clip) {
      lost.add("unlisted: {clip}\n")
    } else if frozen.get(clip) != @take_of(clip) {
      lost.add("replaced: {clip}\n")
    } else {
      held.push(clip)
    }
  }

  conditions = Condition.all.map(condition => {
    "{held.count(clip => @rows.get(clip)?.condition == condition)} {condition.name}"
  })

  line = "v{index}: {held.size} of {frozen.size} clips, {conditions.join(", ")}\n"
  expect version_contents("v{index}") == held.map(clip => "{clip}").join(" ")
  expect run_command("lost sets v{index}")
    == CommandResult { exit_code: if lost.is_empty() { 0 } else { 1 }, stdout: line + lost }
  line
}

type Events = List<(Few, Event)> where it.size <= 16

test "whatever happens to the clips, the versions' trees, lines and losses match a model" (
  first_rows: [Sample; 4],
  events: Events,
) with scenarios {
  set_time_limit(120s)
  with_holdout(() => {
    _ = succeed("init sets")
    var history = History {}
    for clip, sample in first_rows { history.rows[clip] = sample }
    history.update()
    history.apply(0, :freeze)
    for (clip, event) in events {
      history.apply(clip, event)
      history.update()
    }
  })
}

const fogged_drives = """
  a1.mp4,a,log-a,0,99,Elm Street,2027-01-04,yes,no,no
  a2.mp4,a,log-a,100,199,Elm Street,2027-01-04,no,no,no
  b1.mp4,b,log-b,0,99,Oak Road,2027-01-04,yes,no,no
  b2.mp4,b,log-b,100,199,Pine Hill,2027-01-04,no,no,no
  b3.mp4,b,log-b,200,299,Pine Hill,2027-01-04,no,no,no
  a3.mp4,a,log-a,200,299,Pine Hill,2027-01-04,no,no,no
  """

test "two fogged clips are forgotten, and their street no longer costs a new clip" with scenarios {
  with_holdout(() => {
    rows = fogged_drives.lines()
    make_recordings(rows)
    write_manifest(rows[..5])
    expect succeed("init sets") == ""
    expect succeed("update sets rec --test 60")
      == report_of([[2, 1, 0, 0], [3, 1, 0, 0], [0, 0, 0, 0]], Wanted { test: 60 }, missed: 2)
    expect succeed("freeze sets rec v1") == "v1: 3 of 3 clips, 1 rain, 0 dark, 0 crowd\n"

    write_manifest(rows[..3])
    expect succeed("update sets rec")
      == report_of(
        [[2, 1, 0, 0], [1, 1, 0, 0], [0, 0, 0, 0]],
        Wanted { test: 60 },
        missed: 3,
        versions: ["v1: 1 of 3 clips, 1 rain, 0 dark, 0 crowd"],
      )
    expect run_harmlessly("forget sets b2.mp4 b1.mp4")
      == not_forgotten(["b1.mp4: the last update listed it"])
    expect succeed("forget sets b3.mp4 b2.mp4 b3.mp4") == "forgotten: b2.mp4\nforgotten: b3.mp4\n"

    write_manifest([rows[0], rows[1], rows[5], rows[2]])
    expect succeed("update sets rec")
      == report_of(
        [[3, 1, 0, 0], [1, 1, 0, 0], [0, 0, 0, 0]],
        Wanted { test: 60 },
        missed: 3,
        versions: ["v1: 1 of 3 clips, 1 rain, 0 dark, 0 crowd"],
      )
    expect run_command("lost sets v1") == CommandResult {
      exit_code: 1,
      stdout: "v1: 1 of 3 clips, 1 rain, 0 dark, 0 crowd\nunlisted: b2.mp4\nunlisted: b3.mp4\n",
    }
  })
}

// Adds the test clips "c" and "d" to sets with a version, and then takes them out of the manifest.
fn with_unlisted(scene: fn()) {
  with_sets(() => {
    record("a b c d")
    _ = succeed("update sets rec")
    _ = succeed("freeze sets rec v1")
    record("a b")
    _ = succeed("update sets rec")
    scene()
  })
}

test "why no longer knows a forgotten clip, and the clip that it cost stays in quarantine"
    with scenarios {
  with_unlisted(() => {
    record("a b acd")
    report = succeed("update sets rec")

    // Only the ledger changes, and the recordings aren't needed.
    (files, _) = state_of_sets()
    main_host().run_function(() => io.rename("rec", "away"))
    expect succeed("forget sets c") == "forgotten: c\n"
    main_host().run_function(() => io.rename("away", "rec"))
    expect state_of_sets().0 == files and succeed("check sets rec") == report

    expect run_command("why sets c") == refusal("there's no clip called c")
    expect succeed("why sets acd") == """
      acd: quarantine
        related to development/a: a on 2027-01-04
        related to test/d (no longer listed): d on 2027-01-04

      """
    expect run_harmlessly("forget sets c") == not_forgotten(["c: there's no such clip"])

    _ = succeed("forget sets d")
    expect succeed("update sets rec") == report and tree_contents() == ["a", "b", "acd"]
  })
}

test "forget names every clip that it can't forget, and forgets none" with scenarios {
  with_unlisted(() => {
    record("a b ab")
    _ = succeed("update sets rec")
    record("b")
    _ = succeed("update sets rec")
    expect run_harmlessly("forget sets z c b ab a z ../c -c") == not_forgotten([
      "-c: there's no such clip",
      "../c: there's no such clip",
      "a: it has been in development, so it and its relatives must stay out of test",
      "ab: it's in quarantine, so it and its copies must stay out of test",
      "b: the last update listed it",
      "z: there's no such clip",
    ])

    outcome = run_harmlessly(each("forget sets", "forget typo c"))
    expect (outcome.exit_code, outcome.stdout) == (2, "")
  })
}

test "forget goes by the last update, and not by the manifest" with scenarios {
  with_unlisted(() => {
    record("a c")
    expect run_harmlessly("forget sets b") == not_forgotten(["b: the last update listed it"])
    _ = succeed("forget sets c")
    _ = succeed("update sets rec --test 0")
    expect tree_contents() == ["a c", "", ""]
  })
}

test "forget waits for an update to withdraw a leak that an earlier version saved" with scenarios {
  with_unlisted(() => {
    edit_file("sets/ledger.json", `{"visit":["c"`, `{"visit":["á","2027-01-04"]},{"visit":["c"`)
    name = each("c", "d")
    expect run_harmlessly("forget sets {name}") == not_forgotten([
      "{name}: the ledger has a test clip that's related to development: run update first",
    ])

    _ = succeed("update sets rec")
    expect run_command("forget sets {name}").exit_code == if name == "d" { 0 } else { 2 }
  })
}

test "a clip whose copy or link is in development isn't forgotten before an update has seen that"
    with scenarios {
  with_unlisted(() => {
    unused = unused_generation()
    folder = in_sets(each("development", "{unused}/development"))
    is_link = each(false, true)
    main_host().run_function(() => {
      io.make_folders(folder)
      if is_link {
        file_details.make_symlink("/here/rec/c", "{folder}/look")
      } else {
        io.save("{folder}/look", "video of c")
      }
    })

    reason = if is_link {
      "a link in the trees may lead to it"
    } else {
      "there's a copy of it in development"
    }

    expect run_harmlessly("forget sets c d") == not_forgotten(["c: {reason}: run update first"])
    _ = succeed("forget sets d")

    _ = run_command("update sets rec")
    remove_files_named("look")
    expect run_harmlessly("forget sets c").stderr.contains("it has been in development")
    record("a b cx")
    _ = succeed("update sets rec")
    expect tree_contents() == ["a cx", "b", ""]
  })
}

// `faults` are tried in the update that takes the clip out of the trees, or all are if it's empty.
fn forget_after_faults(faults: Str) {
  with_version(() => {
    record("a b")
    updated = simulate(replay: faults, () => run_command("update sets rec"))
    forgotten = run_command("forget sets x/c")
    expect updated.exit_code != 0 or forgotten.exit_code == 0

    expect succeed("update sets rec") == succeed("check sets rec")
    if forgotten.exit_code != 0 { _ = succeed("forget sets x/c") }
    expect run_command("why sets x/c") == refusal("there's no clip called x/c")
    expect tree_contents() == ["a", "b", ""] and version_contents("v1") == "b"
  })
}

test "whatever failed in the update that unlisted a clip, forgetting it stops no later update"
    with scenarios {
  set_time_limit(120s)
  forget_after_faults("")
}

test "a power cut doesn't bring back a forgotten clip's link that a killed update had removed"
    with scenarios {
  forget_after_faults("crash(FileControl.remove_in, 7), power_loss(end_of_command, 1)")
}

test "whatever fails in forget, it forgets all its clips or none, and check still passes"
    with scenarios {
  with_unlisted(() => {
    report = succeed("check sets rec")
    before = saved_ledger()
    _ = succeed("forget sets c d")
    after = read_file("sets/ledger.json")
    main_host().run_function(() => io.save("sets/ledger.json", before))

    outcome = simulate(() => run_command("forget sets c d"))
    if each(false, true) { main_host().power_loss() }
    now = read_file("sets/ledger.json")
    expect now == after or (now == before and outcome.exit_code != 0 and outcome.stdout == "")
    expect succeed("check sets rec") == report
  })
}

test "forget and another command at once act as if one ran after the other" with scenarios {
  set_time_limit(120s)
  with_unlisted(() => {
    other =
      each("forget sets c d", "forget sets d", "update sets rec --test 0", "freeze sets rec v2")
    if other.starts_with("update") { record("a b c") }
    (first, second) = each(("forget sets c", other), (other, "forget sets c"))
    check_concurrent(first, second)
  })
}

test "forget refuses a clip that's linked in a real folder in place of development" with scenarios {
  with_drives(() => {
    write_manifest(rows_without(three_drives, "t"))
    _ = succeed("update sets rec")
    main_host().run_function(() => io.remove("sets/development"))
    link("/here/rec/t", "sets/development/hard")
    expect run_harmlessly("forget sets t")
      == not_forgotten(["t: a link in the trees may lead to it: run update first"])
  })
}

test "however a link in development is written or named, forget refuses just its clip" (
  drawn: Exposure,
) with scenarios {
  with_drives(() => {
    exposure = Exposure { ..drawn, is_listed: false }
    exposure.make()
    expect run_harmlessly("forget sets t tue/t")
      == not_forgotten(["{exposure.clip()}: a link in the trees may lead to it: run update first"])
  })
}

test "forget follows a link in development even if the recordings have moved" with scenarios {
  with_drives(() => {
    write_manifest(rows_without(three_drives, "t"))
    _ = succeed("update sets rec")
    main_host().run_function(() => io.rename("rec", "moved"))
    link("../moved/t", "mine/favorite")
    link("/here/mine/favorite", "sets/development/hard")
    expect run_harmlessly("forget sets t")
      == not_forgotten(["t: a link in the trees may lead to it: run update first"])
  })
}

const izmir_drives = """
  a.mp4,\u{130}\u{307}zmir,log-a,0,99,Ash Lane,2027-01-04,no,no,no
  b.mp4,\u{130}\u{307}zmir,log-b,0,99,Fir Walk,2027-01-04,no,no,no
  d.mp4,d,log-d,0,99,Elm Street,2027-01-04,no,no,no
  t.mp4,t,log-t,0,99,Oak Road,2027-01-04,yes,no,no
  t2.mp4,t,log-t,50,199,Oak Road,2027-01-04,yes,no,no
  u.mp4,u,log-u,0,99,Pine Hill,2027-01-04,yes,no,no
  u2.mp4,u,log-u,100,199,Pine Hill,2027-01-04,yes,no,no
  v.mp4,v,log-v,0,99,Birch Way,2027-01-04,yes,no,no
  x.mp4,v,log-x,0,99,Elm Street,2027-01-04,no,no,no
  y.mp4,y,log-x,10,99,Cedar Row,2027-01-04,no,no,no
  """

test "a dotted drive, two overwritings, a bridge's copy and an older ledger come in turn"
    with scenarios {
  with_holdout(() => {
    make_recordings(rows_without(izmir_drives, "x y"))
    write_manifest(rows_of(izmir_drives, "a d t t2 u u2 v"))
    expect succeed("init sets") == ""
    expect succeed("update sets rec --test 71 --rain 100") == report_of(
      [[2, 0, 0, 0], [5, 5, 0, 0], [0, 0, 0, 0]],
      Wanted { test: 71, rain: 100 },
      missed: 1,
    )
    expect succeed("freeze sets rec v1") == "v1: 5 of 5 clips, 5 rain, 0 dark, 0 crowd\n"

    write_manifest(rows_of(izmir_drives, "b d t t2 u u2 v"))
    expect succeed("update sets rec --test 100")
      == report_of(
        [[2, 0, 0, 0], [5, 5, 0, 0], [0, 0, 0, 0]],
        Wanted { test: 100, rain: 100 },
        missed: 2,
        versions: ["v1: 5 of 5 clips, 5 rain, 0 dark, 0 crowd"],
      )

    write_file("rec/d.mp4", "video t\n")
    write_manifest(rows_of(izmir_drives, "b d t2 u u2 v"))
    expect succeed("update sets rec")
      == report_of(
        [[2, 0, 0, 0], [3, 3, 0, 0], [1, 1, 0, 0]],
        Wanted { test: 100, rain: 100 },
        missed: 2,
        versions: ["v1: 3 of 5 clips, 3 rain, 0 dark, 0 crowd"],
      )

    write_file("rec/b.mp4", "video u\n")
    report = succeed("update sets rec")
    expect report
      == report_of(
        [[3, 1, 0, 0], [1, 1, 0, 0], [2, 2, 0, 0]],
        Wanted { test: 100, rain: 100 },
        missed: 2,
        versions: ["v1: 1 of 5 clips, 1 rain, 0 dark, 0 crowd"],
      )

    for clip in ["x", "y"] { write_file("rec/{clip}.mp4", "video x\n") }
    write_manifest(rows_of(izmir_drives, "b d t2 u u2 v x y"))
    expect succeed("update sets rec") == report.replace("quarantine       2", "quarantine       4")

    write_file(
      "sets/ledger.json",
      `{"goals":{"test":20.0,"tolerance":2.0},"clips":{},"places":{},"fingerprints":{},"versions":{}}`,
    )
    expect run_harmlessly("update sets rec") == not_versions(["frozen/v1"])
  })
}
