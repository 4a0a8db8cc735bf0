// holdout: divides recorded drives into development and test trees of links.
import cli
import error
import file_trees
import io
import ./goals { Goals }
import ./ledger { Ledger }
import ./options { Command, UpdateOptions }
import ./recordings { list_clips }
import ./report
import ./store
import ./trees

fn main() -> u8 {
  command = cli.read<Command>("holdout") catch e { return cli.report(e) }
  run(command) catch e { io.report(2, "holdout: {e}") }
}

fn run(command: Command) -> u8 {
  match command {
    :init(sets) => init(sets.path())
    :update(sets, recordings, options) => update(sets.path(), recordings.path(), options)
  }

  0
}

fn init(path: Path) {
  sets = io.Folder.open_or_create(path)
  _lock = sets.lock()
  if not sets.list_names().all(name => file_trees.is_unfinished(name)) {
    fail error.other("{sets.name} isn't empty")
  }

  store.save(sets, Ledger(Goals {}))
}

fn update(path: Path, recordings: Path, options: UpdateOptions) {
  sets = io.Folder.open_to_edit(path)
  _lock = sets.lock()
  var ledger = store.load(sets)
  ledger.goals = options.applied_to(ledger.goals)
  listed = list_clips(recordings, edit ledger.fingerprints)
  ledger.update(listed)
  if not options.dry_run {
    // The ledger goes first, so that no crash can lose the record of a clip that was shown.
    store.save(sets, ledger)
    trees.publish(sets, ledger, io.real_path(recordings))
    trees.remove_unused(sets)
  }

  io.write_stdout(report.text(ledger))
}
