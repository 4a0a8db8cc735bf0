// Writes the trees of links.
//
// The three trees and their report are built in a hidden folder, a generation. The names that
// people use all lead through the link .current, so one rename switches them together.
import error
import file_details
import io
import system
import unix { FileControl }
import ./ledger { Ledger }
import ./report
import ./split { Place }

pub const current = ".current"
pub const report_name = "report.txt"
const generations = [".trees-a", ".trees-b"]
const next_current = ".current-next"

// The links at the top of the folder of sets. Each leads to the same name in the current
// generation.
pub fn entrances() -> List<Text> { Place.all.map(place => "{place.name}") + [report_name] }

// `root` is the absolute path of the recordings.
pub fn link_target(root: Str, clip: Str) -> Text { "{root}/{clip}" }

pub fn publish(sets: io.Folder, ledger: Ledger, root: Str) {
  remove_unused(sets)
  name = if generation_in_use(sets) == generations[0] { generations[1] } else { generations[0] }
  sets.make_folders(name)
  generation = sets.subfolder(name)
  for place in Place.all {
    fill(new_tree(sets, generation, place), ledger.members(place), root)
  }

  generation.save(report_name, report.text(ledger), durable: false)
  generation.sync_tree()

  for entrance in entrances() {
    if not sets.exists(entrance) {
      file_details.make_symlink_below(sets, entrance, "{current}/{entrance}")
    }
  }

  sets.remove(next_current)
  file_details.make_symlink_below(sets, next_current, name)
  sets.sync()
  sets.rename(next_current, current, durable: false)
  sets.sync()
}

// Removes the generation that was replaced, or that a crash left unfinished.
pub fn remove_unused(sets: io.Folder) {
  for name in generations {
    if generation_in_use(sets) == name or not sets.exists(name) { continue }

    // Someone may have saved a file in a tree while it was being replaced.
    for entry in sets.walk(name, _ => true) {
      is_in_tree = entry.name.has('/')
      if is_in_tree and entry.stat.kind is not :link | :folder {
        fail in_the_way("{name}/{entry.name}")
      }
    }

    sets.remove_tree(name)
  }
}

pub fn in_the_way(name: Str) -> error.Error {
  error.other("{name} isn't one of this program's links: move it out of the sets, and run again")
}

// A tree gets its predecessor's permissions while it's still empty, so that a test tree that was
// closed to developers is never open.
fn new_tree(sets: io.Folder, generation: io.Folder, place: Place) -> io.Folder {
  generation.make_folders(place.name, durable: false)
  tree = generation.subfolder(place.name)
  if open_current(sets) is some(previous) and previous.exists(place.name) {
    if not file_details.copy_permissions(previous.subfolder(place.name), tree) {
      fail sets.error(place.name, :denied)
    }
  }

  tree
}

// Returns none if there are no trees yet, or they have been deleted.
pub fn open_current(sets: io.Folder) -> io.Folder? {
  name = try generation_in_use(sets)
  if sets.exists(name) { sets.subfolder(name) } else { none }
}

fn generation_in_use(sets: io.Folder) -> Text? {
  if sets.exists(current) { read_link(sets, current) } else { none }
}

pub fn read_link(folder: io.Folder, path: Str) -> Text {
  system.decode_file_name(file_details.link_target_in(folder, path))
}

fn fill(tree: io.Folder, clips: [Text], root: Str) {
  var folders = Set<Text>()
  for clip in clips {
    if clip.cut_last('/') is (folder, some(_)) and folders.add(folder) {
      tree.make_folders(folder, durable: false)
    }

    // The usual call would need limits that let this program edit the recordings.
    target = system.raw_name_bytes(link_target(root, clip))
    tree.with_parent(clip, (parent, name) => {
      made = FileControl.any_link_in(target, parent.handle, system.raw_name_bytes(name))
      if made is :failed(reason) { fail reason }
    })
  }
}
