// holdout: divides recorded drives into development and test trees of links.
import cli
import error
import file_trees
import io
import printf
import ./changes { changed_clips }
import ./clips { counts_alike }
import ./explanation { explain }
import ./goals { Goals }
import ./ledger { InDoubt, Ledger }
import ./leftovers
import ./manifest
import ./options { Command, UpdateOptions }
import ./recordings { list_clips, read_manifest }
import ./report
import ./rules { places_fairly, protects_test_tree, records_listing, remembers_development }
import ./split { is_leak_free }
import ./store
import ./survey { Survey }
import ./trees

// No ledger with a leak is ever saved.
claim before store.save(_, saved) { is_leak_free(saved.clips, saved.places) }

// A new command can't save without the claims that update has.
claim never uses store.save except [init, update]

// The trees only ever show a ledger that has been saved.
claim before trees.publish(_, shown, _) {
  last store.save(_, saved) returned _ and identical(saved, shown)
}

// Nothing is deleted unseen, and a link is only deleted once the saved ledger has taken it in.
claim never uses io.Folder.remove_tree
claim never uses trees.remove_unused except [leftovers.remove]

claim before leftovers.remove(_, informed, _) {
  last store.save(_, saved) returned _ and identical(saved, informed)
}

// New trees are never built on top of old ones.
claim before trees.publish(_, _, _) { last leftovers.remove returned true }

claim never uses files except [
  files.read,
  io.Folder.open_or_create,
  io.Folder.open_to_edit,
  io.Folder.lock,
  store.save,
  trees.publish,
  trees.remove_unused,
]

fn main() -> u8 {
  command = cli.read<Command>("holdout") catch e { return cli.report(e) }
  run(command) catch e { io.report(2, "holdout: {e}") }
}

fn run(command: Command) -> u8 {
  match command {
    :init(sets) => init(sets.path())
    :update(sets, recordings, options) => update(sets.path(), recordings.path(), options)
    :check(sets, recordings) => if not check(sets.path(), recordings.path()) { return 1 }
    :why(sets, clip) => why(sets.path(), clip)
  }

  0
}

fn init(path: Path) {
  sets = io.Folder.open_or_create(path)
  _lock = sets.lock()
  if not sets.list_names().all(name => file_trees.is_unfinished(name)) {
    fail error.other("{sets.name} isn't empty")
  }

  store.save(sets, Ledger(Goals {}))
}

fn update(path: Path, recordings: Path, options: UpdateOptions) {
  claim before store.save(_, now) {
    last store.load returned was and remembers_development(was, now)
  }

  // What's saved is what was loaded, after the links that were found and then the listing.
  claim before store.save(_, now) {
    last store.load returned loaded
      and last leftovers.places returned left
      and last Survey.of returned surveyed
      and last Survey.places(asked, _, _) returned linked
      and identical(asked, surveyed)
      and last list_clips returned listed
      and records_listing(loaded.observing(left).observing(linked), listed, now)
      and protects_test_tree(loaded.observing(left).observing(linked), listed, now)
      and places_fairly(loaded.observing(left).observing(linked), listed, now)
      and now.goals == options.applied_to(loaded.goals)
  }

  claim if succeeds and not options.dry_run {
    last store.save(_, saved) returned _ and io.printed() == report.text(saved).bytes
  }

  // The trees are only left alone if they already show the saved ledger.
  claim if succeeds and not options.dry_run {
    last store.save(_, saved) returned _
      and ((last trees.publish(_, shown, _) returned _ and identical(shown, saved))
        or (last Survey.of returned surveyed
          and last io.real_path returned real
          and surveyed.shows(saved, real)))
  }

  claim if options.dry_run {
    store.save never called and trees.publish never called and trees.remove_unused never called
  }

  sets = io.Folder.open_to_edit(path)
  _lock = sets.lock()
  loop {
    ledger = try_update(sets, recordings, options) else continue
    io.write_stdout(report.text(ledger))
    return
  }
}

// Returns none if someone has moved a link meanwhile, so that it has to be done again.
fn try_update(sets: io.Folder, recordings: Path, options: UpdateOptions) -> Ledger? {
  var ledger = store.load(sets)
  listing = list_clips(recordings, ledger.fingerprints)
  root = io.real_path(recordings)
  old_links =
    leftovers.places(sets, root, name => listing.clips.has(name) or ledger.clips.has(name))
  found = Survey.of(sets)
  links = found.places(root, name => listing.clips.has(name) or ledger.clips.has(name))
  ledger = ledger.observing(old_links).observing(links)
  ledger.goals = options.applied_to(ledger.goals)
  ledger.update(listing) catch e { fail refuse_doubts(e) }
  if options.dry_run { return ledger }

  // The ledger goes first, so that no crash can lose the record of a clip that was shown.
  store.save(sets, ledger)
  if not leftovers.remove(sets, ledger, root) { return none }
  if found.differences(ledger, root).is_empty() { return ledger }
  trees.publish(sets, ledger, root)
  if leftovers.remove(sets, ledger, root) { ledger } else { none }
}

// Names each file, and returns the error to stop with.
fn refuse_doubts(doubts: InDoubt) -> error.Error {
  for file, twin in doubts.twins {
    io.print_error(
      "holdout: {file} has a relative in test, and the bytes of development/{twin} but not its frames"
    )
  }

  error.other(
    "take a failed recording out of the manifest, or list a real copy with its twin's frames"
  )
}

// Prints the report only if it's true of the trees and the manifest.
fn check(path: Path, recordings: Path) -> Bool {
  claim if succeeds and result {
    last store.load returned loaded
      and last Survey.of returned surveyed
      and last io.real_path returned real
      and surveyed.shows(loaded, real)
      and is_leak_free(loaded.clips, loaded.places)
      and io.printed() == report.text(loaded).bytes
  }

  // It doesn't pass while the manifest relates the two sides, or would be counted differently.
  claim if succeeds and result {
    last store.load returned loaded
      and last manifest.parse returned rows
      and is_leak_free(rows, loaded.places)
      and counts_alike(loaded.clips, rows)
  }

  sets = io.Folder.open_to_read(path)
  _lock = sets.lock(shared: true)
  ledger = store.load(sets)
  var differences = Survey.of(sets).differences(ledger, io.real_path(recordings))
  for name in trees.unused(sets) { differences.push("left by an unfinished update: {name}") }
  for clip in changed_clips(ledger.clips, read_manifest(recordings)) {
    differences.push("manifest changed: {clip}")
  }

  for clip in split.leaks(ledger.clips, ledger.places) {
    differences.push("related to development: {clip}")
  }

  for clip, fingerprint in ledger.fingerprints {
    if not fingerprint.is_current(recordings, clip) {
      differences.push("recording changed or gone: {clip}")
    }
  }

  lines = differences.sorted().map(line => "{printf.replace_control_chars(line)}\n")
  io.write_stdout(if lines.is_empty() { report.text(ledger) } else { lines.join("") })
  lines.is_empty()
}

fn why(path: Path, clip: Str) {
  ledger = store.load(io.Folder.open_to_read(path))
  text = explain(ledger, clip) else fail error.other("there's no clip called {clip}")
  io.write_stdout(text)
}
