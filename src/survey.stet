// Finds what the trees really hold, and compares that with the ledger.
import io
import ./ledger { Ledger, overrules }
import ./report
import ./split { Place, Places }
import ./trees

pub data Link { place: Place, path: Text, target: Text }

pub fn Link.name(self) -> Text { "{@place.name}/{@path}" }

pub data Survey {
  links: List<Link> = [],
  report: Text? = none,
  missing_entrances: List<Text> = [],
  foreign: List<Text> = [],  // Whatever else has been put among the trees.
}

pub fn Survey.of(sets: io.Folder) -> Survey {
  var found = Survey {}
  for name in trees.entrances() {
    match sets.stat(name)?.kind {
      none => found.missing_entrances.push(name)
      some(:link) if trees.read_link(sets, name) == "{trees.current}/{name}" => {}
      some(_) => found.foreign.push(name)
    }
  }

  generation = trees.open_current(sets) else return found
  for entry in generation.list() {
    if entry.stat.kind == :folder and Place.from_name(entry.name) is some(place) {
      found.add_tree(generation.subfolder(entry.name), place)
    } else if entry.stat.kind == :file and entry.name == trees.report_name {
      found.report = generation.read(entry.name).utf8_lossy()
    } else {
      found.foreign.push("{trees.current}/{entry.name}")
    }
  }

  found
}

fn Survey.add_tree(edit self, tree: io.Folder, place: Place) {
  for entry in tree.walk("", _ => true) {
    path = entry.name
    match entry.stat.kind {
      :folder => {}
      :link => @links.push(Link { place, path, target: trees.read_link(tree, path) })
      else => @foreign.push("{place.name}/{path}")
    }
  }
}

// Returns a line for each way in which the trees or their report aren't what the ledger calls for.
pub fn Survey.differences(self, ledger: Ledger, root: Str) -> List<Text> {
  var wanted = Map<(Place, Text), Text>()
  for place in Place.all {
    for clip in ledger.members(place) { wanted[(place, clip)] = trees.link_target(root, clip) }
  }

  var lines = @missing_entrances.map(name => "missing: {name}")
  for name in @foreign { lines.push("doesn't belong: {name}") }
  for link in @links {
    match wanted.swap_remove((link.place, link.path)) {
      none => lines.push("doesn't belong: {link.name()}")
      some(target) => if target != link.target { lines.push("leads elsewhere: {link.name()}") }
    }
  }

  for (place, clip), _ in wanted { lines.push("missing: {place.name}/{clip}") }
  if @report != report.text(ledger) { lines.push("out of date: {trees.report_name}") }
  lines
}

// Returns the tree that each clip is really in. Fails if the trees hold anything but links to
// clips, since replacing them would delete it.
pub fn Survey.places(self, root: Str, is_clip: fn(Str) -> Bool) -> Places {
  if @foreign.first() is some(name) { fail trees.in_the_way(name) }

  var places = Places()
  for link in @links {
    clip = link.clip(root) else fail trees.in_the_way(link.name())
    if not is_clip(clip) { fail trees.in_the_way(link.name()) }
    if overrules(link.place, places.get(clip)) { places[clip] = link.place }
  }

  places
}

// If the recordings have moved since the link was made, only its own path names the clip.
fn Link.clip(self, root: Str) -> Text? {
  if @target.strip_prefix("{root}/") is some(clip) { return clip }
  if @target.ends_with("/{@path}") { @path } else { none }
}
