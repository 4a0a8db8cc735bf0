// Every frozen clip is either held by its version or named by `lost`.
import io
import server/scenarios { CommandResult, main_host, run_command, write_file }
import ../clips { Condition }
import ../samples { Few, Sample }
import ./answers { copied, lost_from_two, refusal }
import ./machine {
  remove_files_named, run_harmlessly, succeed, tree_contents, version_contents, with_holdout,
}
import ./manifests { record, write_manifest }
import ./setups { with_version }

test "lost goes by the last update, and refuses an unknown name" with scenarios {
  with_version(() => {
    record("a b")
    _ = succeed("update sets rec --dry-run")
    expect run_harmlessly("lost sets v1") == lost_from_two("v1", [])
    _ = succeed("update sets rec")
    expect run_harmlessly("lost sets v1") == lost_from_two("v1", ["unlisted: x/c"])
    expect run_harmlessly("lost sets V1") == refusal("there's no version called V1")
  })
}

test "lost at once shows what a stopped update has recorded" with scenarios {
  with_version(() => {
    write_file("rec/x/c", "another take")
    main_host().run_function(() => io.save("sets/development/look", "video of b"))
    expect run_command("update sets rec") == copied([("development/look", "b")])
    expect run_harmlessly("lost sets v1") == lost_from_two("v1", ["withdrawn: b"])

    remove_files_named("look")
    _ = succeed("update sets rec")
    expect run_command("lost sets v1") == lost_from_two("v1", ["withdrawn: b", "replaced: x/c"])
    expect version_contents("v1") == ""
  })
}

test "a version that has lost every clip stays, with an empty tree" with scenarios {
  with_version(() => {
    record("a")
    expect succeed("update sets rec").ends_with("\nv1: 0 of 2 clips, 0 rain, 0 dark, 0 crowd\n")
    expect version_contents("v1") == ""
  })
}

// A clip has only a few takes, so that its old bytes often come back. Take 0 is an empty file.
type Take = Int where 0 <= it <= 2

type Event =
  | list(Sample)
  | unlist
  | retake(Take)
  | hand_over(to_development: Bool)
  | freeze
  | forget(other: Few, unlists_first: Bool)

// A slow model of the versions, from README.md's words. It asks `why` where a clip is assigned.
type History {
  rows: Map<Few, Sample> = Map(),
  takes: Map<Few, Take> = Map(),
  versions: List<Map<Few, Take>> = [],
  known: Set<Few> = Set(),
  withdrawn: Set<Few> = Set(),
}

fn History.take_of(self, clip: Few) -> Take { @takes.get(clip) else 1 }

fn History.apply(edit self, clip: Few, event: Event) {
  in_test = tree_contents()[1].words().map(name => Few(name.to_int() else panic("it's a number")))
  match event {
    :list(sample) => @rows[clip] = sample
    :unlist => _ = @rows.swap_remove(clip)
    :retake(number) => @takes[clip] = number
    :hand_over(to_development) => if in_test.has(clip) {
      tree = if to_development { "development" } else { "quarantine" }
      main_host().run_function(() => io.rename("sets/test/{clip}", "sets/{tree}/{clip}"))
    }
    :freeze => {
      outcome = run_command("freeze sets rec v{@versions.size}")
      expect outcome.exit_code == if in_test.is_empty() { 2 } else { 0 }
      if not in_test.is_empty() {
        @versions.push(Map.of(in_test, name => (name, @take_of(name))))
      }
    }
    :forget(other, unlists_first) => {
      if unlists_first {
        @rows.retain((name, _) => name != clip and name != other)
        @update()
      }

      @forget(clip, other)
    }
  }
}

fn History.forget(edit self, one: Few, other: Few) {
  named = Set.of([one, other]).keys().sorted()
  refused = named.filter(clip => not @known.has(clip) or @rows.has(clip) or @withdrawn.has(clip))
  report = succeed("check sets rec")
  outcome = run_command("forget sets {one} {other}")
  expect succeed("check sets rec") == report
  if refused.is_empty() {
    lines = named.map(clip => "forgotten: {clip}\n")
    expect outcome == CommandResult { exit_code: 0, stdout: lines.join("") }
    @known = @known.difference(Set.of(named))
  } else {
    expect (outcome.exit_code, outcome.stdout) == (2, "")
    expect named.filter(clip => outcome.stderr.contains("forget {clip}:")) == refused
  }
}

fn History.update(edit self) {
  for clip, _ in @rows {
    write_file("rec/{clip}", "video of {clip}".repeat(@take_of(clip)))
  }

  write_manifest(@rows.map((clip, sample) => sample.row("{clip}")))
  report = succeed("update sets rec --test 100")
  @known.extend(@rows.keys())
  for clip in 0..=5 {
    place = run_command("why sets {clip}").stdout.cut('\n').0
    expect place.is_empty() == not @known.has(clip)
    if not place.is_empty() and not place.ends_with(": test") { _ = @withdrawn.add(clip) }
  }

  lines = List.filled_by(@versions.size, index => @check_version(index))
  expect report.ends_with(
    if lines.is_empty() { "points.\n" } else { "points.\n\n{lines.join("")}" }
  )
}

// Returns the version's line.
fn History.check_version(self, index: Int) -> Text {
  frozen = @versions[index]
  var held = List<Few>(), lost = ""
  for clip in frozen.keys().sorted() {
    if @withdrawn.has(clip) {
      lost.add("withdrawn: {clip}\n")
    } else if not @rows.has(clip) {
      lost.add("unlisted: {clip}\n")
    } else if frozen.get(clip) != @take_of(clip) {
      lost.add("replaced: {clip}\n")
    } else {
      held.push(clip)
    }
  }

  conditions = Condition.all.map(condition => {
    "{held.count(clip => @rows.get(clip)?.condition == condition)} {condition.name}"
  })

  line = "v{index}: {held.size} of {frozen.size} clips, {conditions.join(", ")}\n"
  expect version_contents("v{index}") == held.map(clip => "{clip}").join(" ")
  expect run_command("lost sets v{index}")
    == CommandResult { exit_code: if lost.is_empty() { 0 } else { 1 }, stdout: line + lost }
  line
}

type Events = List<(Few, Event)> where it.size <= 16

test "whatever happens to the clips, the versions' trees, lines and losses match a model" (
  first_rows: [Sample; 4],
  events: Events,
) with scenarios {
  set_time_limit(120s)
  with_holdout(() => {
    _ = succeed("init sets")
    var history = History {}
    for clip, sample in first_rows { history.rows[clip] = sample }
    history.update()
    history.apply(0, :freeze)
    for (clip, event) in events {
      history.apply(clip, event)
      history.update()
    }
  })
}
