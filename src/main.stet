// holdout: divides recorded drives into development and test trees of links. This file has the
// commands, apart from the longest, which is in update.stet.
import cli
import error
import file_trees
import io
import printf
import ./changes { changed_clips }
import ./clips { counts_alike }
import ./explanation { explain }
import ./goals { Goals }
import ./ledger { Ledger }
import ./leftovers
import ./links { linked_clips }
import ./manifest
import ./obstacles
import ./options { Command }
import ./recordings { read_manifest }
import ./report
import ./rules { adds_version, forgets_only, keeps_what_binds }
import ./same_bytes/copies { digests_of }
import ./same_bytes/holders { has_had }
import ./split { is_leak_free }
import ./store
import ./survey { Survey, Surveys }
import ./trees
import ./update
import ./versions { is_version_name }

// No ledger with a leak is ever saved.
claim before store.save(_, saved) { is_leak_free(saved.clips, saved.places) }

// A new command can't save without claims such as update, freeze and forget have.
claim never uses store.save except [init, update.run, freeze, forget]

// The trees only ever show a ledger that has been saved.
claim before trees.publish(_, shown, _) {
  last store.save(_, saved) returned _ and identical(saved, shown)
}

// Nothing is deleted unseen, and a link is only deleted once the saved ledger has taken it in.
claim never uses io.Folder.remove_tree
claim never uses trees.remove_unused except [leftovers.remove]
claim never uses trees.remove_links except [update.run]

claim before leftovers.remove(_, informed, _) {
  last store.save(_, saved) returned _ and identical(saved, informed)
}

// New trees are never built on top of old ones.
claim before trees.publish(_, _, _) { last leftovers.remove returned true }

claim never uses files except [
  files.read,
  io.Folder.open_or_create,
  io.Folder.open_to_edit,
  io.Folder.lock,
  store.save,
  trees.publish,
  trees.remove_links,
  trees.remove_unused,
  trees.sync_removals,
]

fn main() -> u8 {
  command = cli.read<Command>("holdout") catch e { return cli.report(e) }
  run(command) catch e { io.report(2, "holdout: {e}") }
}

fn run(command: Command) -> u8 {
  match command {
    :init(sets) => init(sets.path())
    :update(sets, recordings, options) => update.run(sets.path(), recordings.path(), options)
    :check(sets, recordings) => if not check(sets.path(), recordings.path()) { return 1 }
    :freeze(sets, recordings, name) => if not freeze(sets.path(), recordings.path(), name.text()) {
      return 1
    }
    :lost(sets, name) => if list_lost(sets.path(), name.text()) { return 1 }
    :forget(sets, names) => forget(sets.path(), Set.of(names.map(name => name.text())))
    :why(sets, clip) => why(sets.path(), clip)
  }

  0
}

fn init(path: Path) {
  sets = io.Folder.open_or_create(path)
  _lock = sets.lock()
  if not sets.list_names().all(name => file_trees.is_unfinished(name)) {
    fail error.other("{sets.name} isn't empty")
  }

  store.save(sets, Ledger(Goals {}))
}

// Prints the report only if it's true of the trees and the manifest.
fn check(path: Path, recordings: Path) -> Bool {
  claim if succeeds and result {
    last store.load returned loaded
      and last Survey.of returned current
      and last io.real_path returned real
      and current.shows(loaded, real)
      and is_leak_free(loaded.clips, loaded.places)
      and io.printed() == report.text(loaded).bytes
  }

  // It doesn't pass while the manifest relates the two sides, or would be counted differently.
  claim if succeeds and result {
    last store.load returned loaded
      and last manifest.parse returned rows
      and is_leak_free(rows, loaded.places)
      and counts_alike(loaded.clips, rows)
  }

  sets = io.Folder.open_to_read(path)
  _lock = sets.lock(shared: true)
  ledger = store.load(sets)
  if not verify(sets, ledger, recordings, io.real_path(recordings)) { return false }
  io.write_stdout(report.text(ledger))
  true
}

// Returns false if anything isn't as the last update left it, and prints what differs.
fn verify(sets: io.Folder, ledger: Ledger, recordings: Path, root: Str) -> Bool {
  var differences = Survey.of(sets, ledger).differences(ledger, root)
  for name in trees.unused(sets) { differences.push("left by an unfinished update: {name}") }
  for clip in changed_clips(ledger.clips, read_manifest(recordings)) {
    differences.push("manifest changed: {clip}")
  }

  for clip in split.leaks(ledger.clips, ledger.places) {
    differences.push("related to development: {clip}")
  }

  for clip, fingerprint in ledger.fingerprints {
    if not fingerprint.is_current(recordings, clip) {
      differences.push("recording changed or gone: {clip}")
    }
  }

  if differences.is_empty() { return true }
  lines = differences.sorted().map(line => "{printf.replace_control_chars(line)}\n")
  io.write_stdout(lines.join(""))
  false
}

// Returns false if check would.
fn freeze(path: Path, recordings: Path, name: Str) -> Bool {
  claim before store.save(_, now) { is_leak_free(now.clips, now.places) }

  claim before store.save(_, now) {
    last store.load returned was
      and last verify(_, verified, _, _) returned true
      and identical(verified, was)
      and adds_version(was, name, now)
  }

  claim if succeeds and result {
    last store.save(_, saved) returned _
      and last trees.publish(_, shown, _) returned _
      and identical(shown, saved)
      and saved.versions.get(name) is some(version)
      and io.printed() == report.version_line(saved, name, version).bytes
  }

  if not is_version_name(name) {
    fail error.other(
      "{name} can't be a version's name: use 1 to 40 ASCII letters, digits, dots, dashes or underscores, and start with a letter or digit"
    )
  }

  sets = io.Folder.open_to_edit(path)
  _lock = sets.lock()
  var ledger = store.load(sets)
  if ledger.versions.has(name) { fail error.other("there's already a version called {name}") }
  root = io.real_path(recordings)
  if not verify(sets, ledger, recordings, root) { return false }
  if ledger.members(:test).is_empty() { fail error.other("the test tree is empty") }

  // Until there's a version, check pays no attention to this name.
  if sets.exists(trees.frozen) and not trees.is_entrance(sets, trees.frozen) {
    fail trees.in_the_way(trees.frozen)
  }

  // Once the ledger is saved, any update can finish the work.
  version = ledger.freeze(name)
  store.save(sets, ledger)
  if not leftovers.remove(sets, ledger, root) { fail edited_meanwhile(name) }
  trees.publish(sets, ledger, root)
  if not leftovers.remove(sets, ledger, root) { fail edited_meanwhile(name) }
  io.write_stdout(report.version_line(ledger, name, version))
  true
}

// Taking the edit in could move a clip, so that's left to an update.
fn edited_meanwhile(name: Str) -> error.Error {
  error.other("{name} is frozen, but the trees were edited meanwhile: run update")
}

// Returns true if the version has lost any clip.
fn list_lost(path: Path, name: Str) -> Bool {
  claim never uses files except [files.read]
  claim if succeeds {
    last store.load returned loaded
      and loaded.versions.get(name) is some(frozen)
      and io.printed() == report.losses(loaded, name, frozen).bytes
      and result == any clip, _ in frozen.digests { not frozen.holds(loaded, clip) }
  }

  ledger = store.load(io.Folder.open_to_read(path))
  version = ledger.versions.get(name) else fail error.other("there's no version called {name}")
  io.write_stdout(report.losses(ledger, name, version))
  not version.lost(ledger).is_empty()
}

// One save forgets them all. None of them is in a tree or the report, so those stay as they are.
fn forget(path: Path, names: Set<Text>) {
  require not names.is_empty()
  claim never uses files except [
    files.read,
    io.Folder.open_to_edit,
    io.Folder.lock,
    store.save,
    trees.sync_removals,
  ]
  claim store.save.calls.size <= 1
  claim if succeeds { store.save returned _ }
  claim before store.save(_, now) { is_leak_free(now.clips, now.places) }
  claim before store.save(_, now) {
    last store.load returned was and forgets_only(was, names, now) and keeps_what_binds(was, now)
  }

  // The harm to rule out: forgetting a clip that developers have a copy of.
  claim before store.save(_, _) {
    last store.load returned was
      and last Survey.of returned current
      and last Survey.of_unused returned unused
      and last copies.read(_, files) returned found_copies
      and files == unused.strays + current.strays
      and every name in names {
        every digest in digests_of(found_copies) { not has_had(was.clips, name, digest) }
      }
  }

  sets = io.Folder.open_to_edit(path)
  _lock = sets.lock()
  var ledger = store.load(sets)
  surveys = Surveys.of(sets, ledger)
  copied = digests_of(copies.read(sets, surveys.strays()))
  sorted = names.keys().sorted()
  refused = obstacles.find(ledger, linked_clips(sets, ledger, surveys), copied, sorted)
  for name, obstacle in refused {
    io.print_error("holdout: can't forget {printf.replace_control_chars(name)}: {obstacle.reason}")
  }

  if not refused.is_empty() { fail error.other("nothing was forgotten") }
  prove names.has(sorted[0]) and not refused.has(sorted[0])
  prove is_leak_free(ledger.clips, ledger.places)
  ledger.forget(names)
  trees.sync_removals(sets)
  store.save(sets, ledger)
  io.write_stdout(sorted.map(name => "forgotten: {name}\n").join(""))
}

fn why(path: Path, clip: Str) {
  ledger = store.load(io.Folder.open_to_read(path))
  text = explain(ledger, clip) else fail error.other("there's no clip called {clip}")
  io.write_stdout(text)
}
