// holdout: divides recorded drives into development and test trees of links.
import cli
import error
import file_trees
import io
import printf
import ./changes { changed_clips }
import ./clips { counts_alike }
import ./explanation { explain }
import ./goals { Goals }
import ./ledger { InDoubt, Ledger }
import ./leftovers
import ./links { linked_clips, obscure_links }
import ./listing { Listing }
import ./manifest
import ./obstacles
import ./options { Command, UpdateOptions }
import ./playback { Plays }
import ./recordings { list_clips, read_manifest }
import ./report
import ./rules {
  adds_version, follows_overwrites, forgets_only, holds_frozen_bytes, is_update, keeps_versions,
  keeps_what_binds, records_copies, records_played, remembers_development,
}
import ./same_bytes/copies { Stray, digests_of }
import ./same_bytes/holders { has_had, holders_of }
import ./same_bytes/overwrites
import ./split { is_leak_free }
import ./store
import ./survey { Survey, Surveys }
import ./trees
import ./versions { is_version_name }

// No ledger with a leak is ever saved.
claim before store.save(_, saved) { is_leak_free(saved.clips, saved.places) }

// A new command can't save without claims such as update, freeze and forget have.
claim never uses store.save except [init, update, freeze, forget]

// The trees only ever show a ledger that has been saved.
claim before trees.publish(_, shown, _) {
  last store.save(_, saved) returned _ and identical(saved, shown)
}

// Nothing is deleted unseen, and a link is only deleted once the saved ledger has taken it in.
claim never uses io.Folder.remove_tree
claim never uses trees.remove_unused except [leftovers.remove]
claim never uses trees.remove_links except [update]

claim before leftovers.remove(_, informed, _) {
  last store.save(_, saved) returned _ and identical(saved, informed)
}

// New trees are never built on top of old ones.
claim before trees.publish(_, _, _) { last leftovers.remove returned true }

claim never uses files except [
  files.read,
  io.Folder.open_or_create,
  io.Folder.open_to_edit,
  io.Folder.lock,
  store.save,
  trees.publish,
  trees.remove_links,
  trees.remove_unused,
  trees.sync_removals,
]

fn main() -> u8 {
  command = cli.read<Command>("holdout") catch e { return cli.report(e) }
  run(command) catch e { io.report(2, "holdout: {e}") }
}

fn run(command: Command) -> u8 {
  match command {
    :init(sets) => init(sets.path())
    :update(sets, recordings, options) => update(sets.path(), recordings.path(), options)
    :check(sets, recordings) => if not check(sets.path(), recordings.path()) { return 1 }
    :freeze(sets, recordings, name) => if not freeze(sets.path(), recordings.path(), name.text()) {
      return 1
    }
    :lost(sets, name) => if list_lost(sets.path(), name.text()) { return 1 }
    :forget(sets, names) => forget(sets.path(), Set.of(names.map(name => name.text())))
    :why(sets, clip) => why(sets.path(), clip)
  }

  0
}

fn init(path: Path) {
  sets = io.Folder.open_or_create(path)
  _lock = sets.lock()
  if not sets.list_names().all(name => file_trees.is_unfinished(name)) {
    fail error.other("{sets.name} isn't empty")
  }

  store.save(sets, Ledger(Goals {}))
}

fn update(path: Path, recordings: Path, options: UpdateOptions) {
  claim before store.save(_, now) { is_leak_free(now.clips, now.places) }

  claim before store.save(_, now) {
    last store.load returned was and remembers_development(was, now)
  }

  claim before store.save(_, now) { last store.load returned was and keeps_versions(was, now) }

  claim if succeeds and not options.dry_run {
    last store.save(_, saved) returned _
      and last list_clips returned listed
      and holds_frozen_bytes(listed, saved)
  }

  // The clips that developers can play are recorded first, by themselves. What's saved after that
  // adds the other links that were found, and then the listing. An update that stops for the files
  // in development adds just their clips' moves.
  claim before store.save(_, now) {
    last store.load returned loaded
      and last list_clips returned listed
      and last Survey.of returned current
      and last Survey.of_unused returned unused
      and last played_clips returned played
      and (records_played(loaded, listed, played, now)
        or (last record_played returned (recorded, _)
          and (identical(recorded, loaded) or records_played(loaded, listed, played, recorded))
          and ((last copies.read(_, files) returned found
              and files == unused.strays + current.strays
              and records_copies(recorded, listed, digests_of(found), now))
            or (last Survey.places(asked, _, _, _) returned current_places
              and identical(asked, current)
              and last leftovers.places(asked_first, _, _, _) returned unused_places
              and identical(asked_first, unused)
              and is_update(
                recorded.observing(unused_places).observing(current_places),
                options,
                listed,
                now,
              )))))
  }

  // The harm to rule out: losing what developers could play, because the update then stops.
  claim before take_in(_, recorded, _, _, _, _, _) {
    last store.load returned loaded
      and last list_clips returned listed
      and last played_clips returned played
      and (every name in played { recorded.places.get(name) == :development })
      and follows_overwrites(loaded, listed, recorded)
      and (options.dry_run
        or identical(recorded, loaded)
        or (last store.save(_, saved) returned _ and identical(saved, recorded)))
  }

  claim before trees.remove_links(_, links) {
    last played_clips(_, _, _, plays) returned _
      and last store.save(_, saved) returned _
      and every link in links {
        plays.get(link.location()) is some(clips)
          and every clip in clips { saved.places.get(clip) == :development }
      }
  }

  claim if succeeds { copies.read never called }

  claim if succeeds and not options.dry_run {
    last store.save(_, saved) returned _ and io.printed() == report.text(saved).bytes
  }

  // The trees are only left alone if they already show the saved ledger.
  claim if succeeds and not options.dry_run {
    last store.save(_, saved) returned _
      and ((last trees.publish(_, shown, _) returned _ and identical(shown, saved))
        or (last Survey.of returned current
          and last io.real_path returned real
          and current.shows(saved, real)))
  }

  claim if options.dry_run {
    store.save never called
      and trees.publish never called
      and trees.remove_links never called
      and trees.remove_unused never called
  }

  sets = io.Folder.open_to_edit(path)
  _lock = sets.lock()
  loop {
    ledger = try_update(sets, recordings, options) else continue
    io.write_stdout(report.text(ledger))
    return
  }
}

// Returns none if someone has edited the trees meanwhile, so that it has to be done again.
fn try_update(sets: io.Folder, recordings: Path, options: UpdateOptions) -> Ledger? {
  loaded = store.load(sets)
  refuse_unknown_versions(sets, loaded)
  listing = list_clips(recordings, loaded.fingerprints)
  root = io.real_path(recordings)
  surveys = Surveys.of(sets, loaded)
  plays = surveys.follow_development(sets, root, loaded, listing.clips)
  played = played_clips(loaded, listing, root, plays)
  (recorded, moved) = record_played(sets, loaded, listing, played, options.dry_run)
  ledger = take_in(sets, recorded, listing, surveys, root, plays, options) catch e {
    name_moves(moved, options.dry_run)
    fail e
  }

  if options.dry_run { return ledger }

  // The ledger goes first, so that no crash can lose the record of a clip that was shown.
  store.save(sets, ledger)
  if not leftovers.remove(sets, ledger, root) { return none }
  if surveys.current.differences(ledger, root).is_empty() { return ledger }
  trees.remove_links(sets, obscure_links(surveys.current.links, plays))
  trees.publish(sets, ledger, root)
  if leftovers.remove(sets, ledger, root) { ledger } else { none }
}

// Returns the ledger that the trees, the listing and the options call for, or stops the update.
fn take_in(
  sets: io.Folder,
  take recorded: Ledger,
  take listing: Listing,
  surveys: Surveys,
  root: Str,
  plays: Plays,
  options: UpdateOptions,
) -> Ledger {
  var ledger = recorded
  if surveys.first_foreign() is some(name) {
    record_copies(sets, ledger, listing, surveys.strays(), options.dry_run)
    fail trees.in_the_way(name)
  }

  unused_places = leftovers.places(
    surveys.unused,
    root,
    plays,
    name => listing.clips.has(name) or ledger.clips.has(name),
  )
  current_places =
    surveys.current.places(root, plays, name => listing.clips.has(name) or ledger.clips.has(name))
  ledger = ledger.observing(unused_places).observing(current_places)
  ledger.goals = options.applied_to(ledger.goals)
  ledger.update(listing) catch e { fail refuse_doubts(e) }
  ledger
}

// Their links may be the last record of what a score was measured on.
fn refuse_unknown_versions(sets: io.Folder, ledger: Ledger) {
  folders = trees.unknown_versions(sets, ledger)
  for folder in folders {
    line: LogLine = "{folder} isn't a version in the ledger"
    Log.line("holdout: {line}")
  }

  if not folders.is_empty() {
    fail error.other("restore a newer ledger or move the folder out of the sets, and run again")
  }
}

// The clips that these links lead to, and any that developers can play through an unlisted file.
fn played_clips(ledger: Ledger, listing: Listing, root: Str, plays: Plays) -> Set<Text> {
  claim if succeeds {
    every _, clips in plays {
      every clip in clips { result.has(clip) }
    }
  }

  linked = playback.clips_of(plays)
  files = playback.unlisted_files(root, ledger, listing.clips, linked)
  linked.union(overwrites.written_over(ledger.clips, ledger.places, listing, files))
}

// A clip that developers can play is saved as theirs at once, so that nothing that stops the update
// can lose that. Also returns the clips that have moved.
fn record_played(
  sets: io.Folder,
  take loaded: Ledger,
  listing: Listing,
  played: Set<Text>,
  is_dry_run: Bool,
) -> (Ledger, List<Text>) {
  var ledger = loaded
  moved = ledger.record_played(listing, played)
  if not moved.is_empty() and not is_dry_run { store.save(sets, ledger) }
  (ledger, moved)
}

// An update that stops leaves the trees as they were, so they don't show these moves.
fn name_moves(clips: [Text], is_dry_run: Bool) {
  for clip in clips {
    io.print_error(
      "holdout: {clip} can be played in development, and so counts as a development clip"
    )
  }

  if is_dry_run and not clips.is_empty() {
    io.print_error("holdout: a dry run records nothing: run a real update before you mend anything")
  }
}

// A clip's copy in development counts as a move. That's saved before anyone is told to take it out.
fn record_copies(
  sets: io.Folder,
  take loaded: Ledger,
  listing: Listing,
  files: [Stray],
  is_dry_run: Bool,
) {
  claim if succeeds {
    last copies.read returned found
      and (store.save returned _ or every name: Text {
        not copies.is_moved(loaded.clips, loaded.places, listing, digests_of(found), name)
      })
  }

  found = copies.read(sets, files)
  digests = digests_of(found)
  var ledger = loaded
  has_moved = ledger.record_copies(listing, digests)
  if has_moved and not is_dry_run { store.save(sets, ledger) }

  holders = holders_of(ledger.clips, listing, digests)
  for (name, digest) in found {
    for clip in holders.get(digest) else continue {
      if ledger.places.get(clip) != :development { continue }
      line: LogLine = "{name} is a copy of {clip}, which counts as a development clip"
      Log.line("holdout: {line}")
    }
  }

  if has_moved and is_dry_run {
    fail error.other("a dry run records nothing: run a real update before you take a copy out")
  }
}

// Names each file, and returns the error to stop with.
fn refuse_doubts(doubts: InDoubt) -> error.Error {
  for file, twin in doubts.twins {
    io.print_error(
      "holdout: {file} has a relative in test, and the bytes of development/{twin} but not its frames"
    )
  }

  error.other(
    "take a failed recording out of the manifest, or list a real copy with its twin's frames"
  )
}

// Prints the report only if it's true of the trees and the manifest.
fn check(path: Path, recordings: Path) -> Bool {
  claim if succeeds and result {
    last store.load returned loaded
      and last Survey.of returned current
      and last io.real_path returned real
      and current.shows(loaded, real)
      and is_leak_free(loaded.clips, loaded.places)
      and io.printed() == report.text(loaded).bytes
  }

  // It doesn't pass while the manifest relates the two sides, or would be counted differently.
  claim if succeeds and result {
    last store.load returned loaded
      and last manifest.parse returned rows
      and is_leak_free(rows, loaded.places)
      and counts_alike(loaded.clips, rows)
  }

  sets = io.Folder.open_to_read(path)
  _lock = sets.lock(shared: true)
  ledger = store.load(sets)
  if not verify(sets, ledger, recordings, io.real_path(recordings)) { return false }
  io.write_stdout(report.text(ledger))
  true
}

// Returns false if anything isn't as the last update left it, and prints what differs.
fn verify(sets: io.Folder, ledger: Ledger, recordings: Path, root: Str) -> Bool {
  var differences = Survey.of(sets, ledger).differences(ledger, root)
  for name in trees.unused(sets) { differences.push("left by an unfinished update: {name}") }
  for clip in changed_clips(ledger.clips, read_manifest(recordings)) {
    differences.push("manifest changed: {clip}")
  }

  for clip in split.leaks(ledger.clips, ledger.places) {
    differences.push("related to development: {clip}")
  }

  for clip, fingerprint in ledger.fingerprints {
    if not fingerprint.is_current(recordings, clip) {
      differences.push("recording changed or gone: {clip}")
    }
  }

  if differences.is_empty() { return true }
  lines = differences.sorted().map(line => "{printf.replace_control_chars(line)}\n")
  io.write_stdout(lines.join(""))
  false
}

// Returns false if check would.
fn freeze(path: Path, recordings: Path, name: Str) -> Bool {
  claim before store.save(_, now) { is_leak_free(now.clips, now.places) }

  claim before store.save(_, now) {
    last store.load returned was
      and last verify(_, verified, _, _) returned true
      and identical(verified, was)
      and adds_version(was, name, now)
  }

  claim if succeeds and result {
    last store.save(_, saved) returned _
      and last trees.publish(_, shown, _) returned _
      and identical(shown, saved)
      and saved.versions.get(name) is some(version)
      and io.printed() == report.version_line(saved, name, version).bytes
  }

  if not is_version_name(name) {
    fail error.other(
      "{name} can't be a version's name: use 1 to 40 ASCII letters, digits, dots, dashes or underscores, and start with a letter or digit"
    )
  }

  sets = io.Folder.open_to_edit(path)
  _lock = sets.lock()
  var ledger = store.load(sets)
  if ledger.versions.has(name) { fail error.other("there's already a version called {name}") }
  root = io.real_path(recordings)
  if not verify(sets, ledger, recordings, root) { return false }
  if ledger.members(:test).is_empty() { fail error.other("the test tree is empty") }

  // Until there's a version, check pays no attention to this name.
  if sets.exists(trees.frozen) and not trees.is_entrance(sets, trees.frozen) {
    fail trees.in_the_way(trees.frozen)
  }

  // Once the ledger is saved, any update can finish the work.
  version = ledger.freeze(name)
  store.save(sets, ledger)
  if not leftovers.remove(sets, ledger, root) { fail edited_meanwhile(name) }
  trees.publish(sets, ledger, root)
  if not leftovers.remove(sets, ledger, root) { fail edited_meanwhile(name) }
  io.write_stdout(report.version_line(ledger, name, version))
  true
}

// Taking the edit in could move a clip, so that's left to an update.
fn edited_meanwhile(name: Str) -> error.Error {
  error.other("{name} is frozen, but the trees were edited meanwhile: run update")
}

// Returns true if the version has lost any clip.
fn list_lost(path: Path, name: Str) -> Bool {
  claim never uses files except [files.read]
  claim if succeeds {
    last store.load returned loaded
      and loaded.versions.get(name) is some(frozen)
      and io.printed() == report.losses(loaded, name, frozen).bytes
      and result == any clip, _ in frozen.digests { not frozen.holds(loaded, clip) }
  }

  ledger = store.load(io.Folder.open_to_read(path))
  version = ledger.versions.get(name) else fail error.other("there's no version called {name}")
  io.write_stdout(report.losses(ledger, name, version))
  not version.lost(ledger).is_empty()
}

// One save forgets them all. None of them is in a tree or the report, so those stay as they are.
fn forget(path: Path, names: Set<Text>) {
  require not names.is_empty()
  claim never uses files except [
    files.read,
    io.Folder.open_to_edit,
    io.Folder.lock,
    store.save,
    trees.sync_removals,
  ]
  claim store.save.calls.size <= 1
  claim if succeeds { store.save returned _ }
  claim before store.save(_, now) { is_leak_free(now.clips, now.places) }
  claim before store.save(_, now) {
    last store.load returned was and forgets_only(was, names, now) and keeps_what_binds(was, now)
  }

  // The harm to rule out: forgetting a clip that developers have a copy of.
  claim before store.save(_, _) {
    last store.load returned was
      and last Survey.of returned current
      and last Survey.of_unused returned unused
      and last copies.read(_, files) returned found_copies
      and files == unused.strays + current.strays
      and every name in names {
        every digest in digests_of(found_copies) { not has_had(was.clips, name, digest) }
      }
  }

  sets = io.Folder.open_to_edit(path)
  _lock = sets.lock()
  var ledger = store.load(sets)
  surveys = Surveys.of(sets, ledger)
  copied = digests_of(copies.read(sets, surveys.strays()))
  sorted = names.keys().sorted()
  refused = obstacles.find(ledger, linked_clips(sets, ledger, surveys), copied, sorted)
  for name, obstacle in refused {
    io.print_error("holdout: can't forget {printf.replace_control_chars(name)}: {obstacle.reason}")
  }

  if not refused.is_empty() { fail error.other("nothing was forgotten") }
  prove names.has(sorted[0]) and not refused.has(sorted[0])
  prove is_leak_free(ledger.clips, ledger.places)
  ledger.forget(names)
  trees.sync_removals(sets)
  store.save(sets, ledger)
  io.write_stdout(sorted.map(name => "forgotten: {name}\n").join(""))
}

fn why(path: Path, clip: Str) {
  ledger = store.load(io.Folder.open_to_read(path))
  text = explain(ledger, clip) else fail error.other("there's no clip called {clip}")
  io.write_stdout(text)
}
