// Finds which clip a link in development really plays, by asking the system where it leads.
//
// A link may go by way of any folder, so this module looks outside the sets and the recordings.
import file_details
import io
import system
import unix { Metadata }
import ./clips { Clips }
import ./fingerprints { Fingerprint, Fingerprints }
import ./ledger { Ledger }
import ./links { Link }

// Maps a link's location to the clip whose file it leads to. Several clips may be names for one
// file.
pub type Plays = Map<Text, List<Text>>

// Leaves out the links that lead to no clip's file. A clip counts whether it's known or listed.
pub fn follow(sets: io.Folder, links: [Link], root: Str, known: Clips, listed: Clips) -> Plays {
  var plays = Plays(), waiting = Map<FileId, List<Text>>()
  for link in links {
    file = id_of(path_of(sets, link)) else continue

    // Most links have their clip's path, and then no other file has to be looked at.
    if (known.has(link.path) or listed.has(link.path)) and id_of("{root}/{link.path}") == file {
      plays[link.location()] = [copy link.path]
    } else {
      waiting.get_or_insert(file, []).push(link.location())
    }
  }

  if waiting.is_empty() { return plays }
  for clip in known.keys() + listed.keys().filter(name => not known.has(name)) {
    file = id_of("{root}/{clip}") else continue
    for location in waiting.get(file) else continue { plays.get_or_insert(location, []).push(clip) }
  }

  plays
}

// An update doesn't otherwise read a file that the manifest doesn't list, but a link in development
// still shows it if it's among `played`, or has only just left the manifest.
pub fn unlisted_files(root: Str, ledger: Ledger, listed: Clips, played: Set<Text>) -> Fingerprints {
  dropped = ledger.fingerprints.filter_map((name, _) => {
    if not listed.has(name) and ledger.places.get(name) == :development { copy name } else { none }
  })

  var changed = Fingerprints()
  for name in dropped + played.keys().filter(clip => not listed.has(clip)) {
    path = "{root}/{name}"
    file = file_at(path) else continue
    if ledger.fingerprints.get(name) is some(earlier) and earlier.matches(file) { continue }
    opened = file_details.open_regular_file(
      system.any_path(path)
    ) catch io.Error { reason: :denied, .. } {
      continue
    }

    changed[name] = fingerprints.read(opened)
  }

  changed
}

// Whether the path leads to the file that this fingerprint was taken of.
pub fn leads_to(path: Str, fingerprint: Fingerprint) -> Bool {
  file_at(path) is some(file) and fingerprint.is_of(file)
}

// The links that lead to a file, each with the file's real path as its target.
pub fn resolved(sets: io.Folder, links: [Link]) -> List<Link> {
  links.filter_map(link => {
    path = path_of(sets, link)
    _ = try file_at(path)
    Link { ..link, target: io.real_path(system.any_path(path)) }
  })
}

pub fn clips_of(plays: Plays) -> Set<Text> {
  claim every name: Text {
    result.has(name) == any _, clips in plays { clips.has(name) }
  }

  var names = Set<Text>()
  for _, clips in plays { names.extend(clips) }
  names
}

fn path_of(sets: io.Folder, link: Link) -> Text { "{sets.name}/{link.location()}" }

data FileId { device: Int, inode: Int }

fn id_of(path: Str) -> FileId? {
  file = try file_at(path)
  FileId { device: file.device, inode: file.inode }
}

// Returns none unless the path leads to a regular file. Links that form a loop are `invalid`.
fn file_at(path: Str) -> Metadata? {
  found = file_details.metadata(system.any_path(path), follow: true) catch io.Error {
    reason: :denied | :invalid,
    ..,
  } {
    none
  }

  if found?.kind == :file { found } else { none }
}
