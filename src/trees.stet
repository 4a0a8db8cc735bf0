// Writes the trees of links.
//
// The three trees, those of the versions and their report are built in a hidden folder, a
// generation. The names that people use all lead through the link .current, so one rename switches
// them together.
import error
import file_details
import io
import system
import unix { FileControl }
import ./access
import ./ledger { Ledger }
import ./links { Link }
import ./report
import ./split { Place }

pub const current = ".current"
pub const report_name = "report.txt"
pub const frozen = "frozen"
const generations = [".trees-a", ".trees-b"]
const next_current = ".current-next"

// Where a link can be. A loose one is among the versions, but in none of them.
pub type Tree = main(Place) | version(Text) | loose

// The tree's path in a generation.
pub fn Tree.path(self) -> Text {
  match self {
    :main(place) => place.name
    :version(name) => "{frozen}/{name}"
    :loose => frozen
  }
}

// The links at the top of the folder of sets. Each leads to the same name in the current
// generation.
pub fn entrances(ledger: Ledger) -> List<Text> {
  names = Place.all.map(place => "{place.name}") + [report_name]
  if ledger.versions.is_empty() { names } else { names + [frozen] }
}

// `root` is the absolute path of the recordings.
pub fn link_target(root: Str, clip: Str) -> Text { "{root}/{clip}" }

// The unused generations have to be removed first, since this builds in one of them.
pub fn publish(sets: io.Folder, ledger: Ledger, root: Str) {
  name = if generation_in_use(sets) == generations[0] { generations[1] } else { generations[0] }
  sets.make_folders(name)
  generation = sets.subfolder(name)
  for place in Place.all {
    fill(new_tree(sets, generation, place), ledger.members(place), root)
  }

  for version_name, version in ledger.versions {
    fill(new_version_tree(generation, version_name), version.held(ledger), root)
  }

  // A save could leave a temporary file here in a crash, which would pass for someone's own.
  report_file = generation.create_new(report_name, replacing: none)
  report_file.add(report.text(ledger))
  generation.sync_tree()

  for entrance in entrances(ledger) {
    if not sets.exists(entrance) {
      file_details.make_symlink_below(sets, entrance, "{current}/{entrance}")
    }
  }

  sets.remove(next_current)
  file_details.make_symlink_below(sets, next_current, name)
  sets.sync()
  sets.rename(next_current, current, durable: false)
  sets.sync()
}

// The generation that was replaced, or that a crash left unfinished.
pub fn unused(sets: io.Folder) -> List<Text> {
  in_use = generation_in_use(sets)
  generations.filter(name => in_use != name and sets.exists(name)).map(name => "{name}")
}

// The folders of links among the versions that the ledger lacks, as after restoring a backup.
pub fn unknown_versions(sets: io.Folder, ledger: Ledger) -> List<Text> {
  in_use = generation_in_use(sets)
  var names = List<Text>(), folders = unused(sets)
  if in_use is some(name) { folders.insert(0, name) }
  for generation in folders {
    path = "{generation}/{frozen}"
    if sets.stat(path)?.kind != :folder { continue }
    shown = if generation == in_use and is_entrance(sets, frozen) { frozen } else { path[..] }
    for entry in sets.list(path) {
      if entry.stat.kind != :folder or ledger.versions.has(entry.name) { continue }
      if sets.walk("{path}/{entry.name}", _ => true).any(below => below.stat.kind == :link) {
        names.push("{shown}/{entry.name}")
      }
    }
  }

  names
}

// Removes these links from the current trees, unless someone has replaced them since.
pub fn remove_links(sets: io.Folder, links: [Link]) {
  if links.is_empty() { return }
  generation = open_current(sets) else return
  var folders = Set<Text>()
  for link in links {
    path = link.name()
    if generation.stat(path)?.kind != :link or read_link(generation, path) != link.target {
      continue
    }

    generation.remove(path, durable: false)
    _ = folders.add(path.cut_last('/').0)
  }

  generation.sync_all(folders.keys())
}

// Removes these links, and then the unused generations. Fails if they hold anything else but their
// folders and reports.
pub fn remove_unused(sets: io.Folder, links: [Text]) {
  for link in links { sets.remove(link, durable: false) }

  for name in unused(sets) {
    generation = sets.subfolder(name)
    for entry in reverse generation.walk("", _ => true) {
      if entry.stat.kind != :folder and entry.name != report_name {
        fail error.other("{name}/{entry.name} appeared while the trees were replaced: run again")
      }

      generation.remove(entry.name, durable: false)
    }

    sets.remove(name)
  }
}

// Makes sure that no power cut brings back links that an unfinished update has replaced or removed.
pub fn sync_removals(sets: io.Folder) {
  claim never uses files except [files.read, io.Folder.sync, io.Folder.sync_tree]

  for name in unused(sets) { sets.subfolder(name).sync_tree() }
  sets.sync()
}

pub fn in_the_way(name: Str) -> error.Error {
  error.other("{name} isn't one of this program's links: move it out of the sets, and run again")
}

// A tree gets its predecessor's permissions while it's still empty, so that a test tree that was
// closed to developers is never open.
fn new_tree(sets: io.Folder, generation: io.Folder, place: Place) -> io.Folder {
  generation.make_folders(place.name, durable: false)
  tree = generation.subfolder(place.name)
  if open_current(sets) is some(previous) and previous.exists(place.name) {
    access.carry_over(previous.subfolder(place.name), tree)
  }

  tree
}

fn new_version_tree(generation: io.Folder, name: Str) -> io.Folder {
  path = Tree.version(name).path()
  generation.make_folders(path, durable: false)
  tree = generation.subfolder(path)
  access.carry_over(generation.subfolder(Place.test.name), tree)
  tree
}

// Returns none if there are no trees yet, or they have been deleted.
fn open_current(sets: io.Folder) -> io.Folder? {
  name = try generation_in_use(sets)
  if sets.exists(name) { sets.subfolder(name) } else { none }
}

pub fn generation_in_use(sets: io.Folder) -> Text? {
  if sets.exists(current) { read_link(sets, current) } else { none }
}

pub fn is_entrance(sets: io.Folder, name: Str) -> Bool {
  sets.stat(name)?.kind == :link and read_link(sets, name) == "{current}/{name}"
}

pub fn read_link(folder: io.Folder, path: Str) -> Text {
  system.decode_file_name(file_details.link_target_in(folder, path))
}

fn fill(tree: io.Folder, clips: [Text], root: Str) {
  var folders = Set<Text>()
  for clip in clips {
    if clip.cut_last('/') is (folder, some(_)) and folders.add(folder) {
      tree.make_folders(folder, durable: false)
    }

    // The usual call would need limits that let this program edit the recordings.
    target = system.raw_name_bytes(link_target(root, clip))
    tree.with_parent(clip, (parent, name) => {
      made = FileControl.any_link_in(target, parent.handle, system.raw_name_bytes(name))
      if made is :failed(reason) { fail reason }
    })
  }
}
