// Helpers for tests that run the whole program on a simulated machine.
import file_details
import io
import server/scenarios { main_host, read_file, write_file }

pub const header = "file,drive,source,first_frame,last_frame,street,day,rain,dark,crowd\n"

// Lists a clip for each word, and makes its file if it's new. Two clips are related if their names
// have a letter in common.
pub fn record(names: Str) {
  var manifest = copy header
  for name in names.words() {
    if read_file("rec/{name}") is none { write_file("rec/{name}", "video of {name}") }
    for letter in name.replace("/", "").chars {
      manifest.add("{name},{name},{name},0,9,{letter},2027-01-04,no,no,no\n")
    }
  }

  write_file("rec/clips.csv", manifest)
}

// Replaces some text in a file that has it.
pub fn edit_file(path: Str, from: Str, to: Str) {
  text = read_file(path) else panic("there's no such file")
  expect text.contains(from)
  write_file(path, text.replace(from, to))
}

pub fn rename_recording(from: Str, to: Str) {
  main_host().run_function(() => io.rename("rec/{from}", "rec/{to}"))
}

// The clips in the development, test and quarantine trees, as a user finds them. It also expects
// that report.txt has counted each tree.
pub fn tree_contents() -> List<Text> {
  main_host().run_function(() => {
    report = io.read_text("sets/report.txt")
    ["development", "test", "quarantine"].map(tree => {
      links = io.walk("sets/{tree}", _ => true).filter(entry => entry.stat.kind != :folder)
      row = report.lines().first_where(line => line.starts_with(tree)) else panic("no row")
      expect row.words().get(1) == "{links.size}"
      links.map(link => link.name).join(" ")
    })
  })
}

// The clips in a version's tree. It also expects that report.txt has counted them, and that each
// link is one of the test tree's.
pub fn version_contents(name: Str) -> Text {
  main_host().run_function(() => {
    links = io.walk("sets/frozen/{name}", _ => true).filter(entry => entry.stat.kind != :folder)
    expect io.read_text("sets/report.txt").contains("\n{name}: {links.size} of ")
    (tree, test) =
      (io.Folder.open_to_read("sets/frozen/{name}"), io.Folder.open_to_read("sets/test"))
    for link in links {
      expect file_details.link_target_in(tree, link.name)
        == file_details.link_target_in(test, link.name)
    }

    links.map(link => link.name).join(" ")
  })
}
