// The tests in this folder run the real main on a simulated machine, and each file has those of one
// rule or command. This one has the helpers that run the program, and that look at its files or
// change them. The others that tests share are in manifests, setups and answers.
import file_details
import io
import system
import server/scenarios { CommandResult, main_host, read_file, run_command, write_file }
import ../main as holdout

pub fn with_holdout(scene: fn()) { scenarios.run(holdout.main, autostart: false, scene) }

pub fn succeed(arguments: Str) -> Text {
  outcome = run_command(arguments)
  expect (outcome.exit_code, outcome.stderr) == (0, "")
  outcome.stdout
}

// Runs a command that mustn't change anything in the sets.
pub fn run_harmlessly(arguments: Str) -> CommandResult {
  before = state_of_sets()
  outcome = run_command(arguments)
  expect state_of_sets() == before
  outcome
}

pub fn state_of_sets() -> (List<Text>, Text?) {
  names = main_host().run_function(() => io.walk("sets", _ => true).map(entry => entry.name))
  (names, read_file("sets/ledger.json"))
}

pub fn saved_ledger() -> Text {
  read_file("sets/ledger.json") else panic("there's no ledger")
}

// The clips in the development, test and quarantine trees, as a user finds them. It also expects
// that report.txt has counted each tree.
pub fn tree_contents() -> List<Text> {
  main_host().run_function(() => {
    report = io.read_text("sets/report.txt")
    ["development", "test", "quarantine"].map(tree => {
      links = io.walk("sets/{tree}", _ => true).filter(entry => entry.stat.kind != :folder)
      row = report.lines().first_where(line => line.starts_with(tree)) else panic("no row")
      expect row.words().get(1) == "{links.size}"
      links.map(link => link.name).join(" ")
    })
  })
}

// The clips in a version's tree. It also expects that report.txt has counted them, and that each
// link is one of the test tree's.
pub fn version_contents(name: Str) -> Text {
  main_host().run_function(() => {
    links = io.walk("sets/frozen/{name}", _ => true).filter(entry => entry.stat.kind != :folder)
    expect io.read_text("sets/report.txt").contains("\n{name}: {links.size} of ")
    (tree, test) =
      (io.Folder.open_to_read("sets/frozen/{name}"), io.Folder.open_to_read("sets/test"))
    for link in links {
      expect file_details.link_target_in(tree, link.name)
        == file_details.link_target_in(test, link.name)
    }

    links.map(link => link.name).join(" ")
  })
}

pub fn in_sets(name: Str) -> Path {
  sets: Path = "sets"
  sets.inside(name) else panic("it's below the sets")
}

// The name of the hidden folder that the next trees will be built in.
pub fn unused_generation() -> Str {
  in_use = main_host().run_function(() => io.real_path("sets/.current"))
  if in_use.ends_with("a") { ".trees-b" } else { ".trees-a" }
}

// Replaces some text in a file that has it.
pub fn edit_file(path: Str, from: Str, to: Str) {
  text = read_file(path) else panic("there's no such file")
  expect text.contains(from)
  write_file(path, text.replace(from, to))
}

pub fn rename_recording(from: Str, to: Str) {
  main_host().run_function(() => io.rename("rec/{from}", "rec/{to}"))
}

// Replaces any link that's there.
pub fn link(target: Str, at: Str) {
  main_host().run_function(() => {
    io.make_folders(system.any_path(at.cut_last('/').0))
    io.remove(system.any_path(at))
    file_details.make_symlink(system.any_path(target), system.any_path(at))
    io.sync_parent(system.any_path(at))
  })
}

pub fn remove_files_named(name: Str) {
  main_host().run_function(() => {
    sets = io.Folder.open_to_edit("sets")
    for entry in sets.walk("", _ => true) {
      if entry.stat.kind == :file and entry.name.ends_with("/{name}") { sets.remove(entry.name) }
    }
  })
}

pub type Mode = Int where 0 <= it <= 0o7777
