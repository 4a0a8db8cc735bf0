// Clears away the generations that aren't in use, because they were replaced or left unfinished.
// People can edit the trees until the moment that they're replaced, and from a shell even later. So
// the links there count like any others, and none is deleted until the ledger has taken it in.
import io
import ./ledger { Ledger, overrules }
import ./playback { Plays }
import ./split { Places }
import ./survey { Survey }
import ./trees

// Claims tell this call from the one for the current trees by its name.
pub fn places(unused: Survey, root: Str, plays: Plays, is_clip: fn(Str) -> Bool) -> Places {
  unused.places(root, plays, is_clip)
}

// Returns false, and deletes nothing, if the ledger has yet to take in one of their links or lacks
// one of their versions, or they hold something else, which may be a clip's copy.
pub fn remove(sets: io.Folder, ledger: Ledger, root: Str) -> Bool {
  claim before trees.remove_unused(_, names) {
    last Survey.of_unused returned unused
      and last Survey.places(asked, _, _, _) returned linked
      and identical(asked, unused)
      and names == unused.links.map(link => link.name())
      and every clip, place in linked {
        place == :test
          or ledger.places.get(clip) == place
          or ledger.places.get(clip) == :development
      }
  }

  // The harm to rule out: deleting the last record of a version.
  claim before trees.remove_unused(_, _) {
    last Survey.of_unused returned unused and every link in unused.links {
      if link.tree is :version(name) { ledger.versions.has(name) }
    }
  }

  unused = Survey.of_unused(sets)
  if not unused.foreign.is_empty() { return false }
  if unused.links.any(link => link.tree is :version(name) and not ledger.versions.has(name)) {
    return false
  }

  links = unused.other_development_links(ledger, root)
  plays = playback.follow(sets, links, root, ledger.clips, Map())
  for clip, place in unused.places(root, plays, name => ledger.clips.has(name)) {
    recorded = ledger.places.get(clip)
    if recorded != place and overrules(place, recorded) { return false }
  }

  trees.remove_unused(sets, unused.links.map(link => link.name()))
  true
}
