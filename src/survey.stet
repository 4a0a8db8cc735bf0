// Finds what the trees really hold, and compares that with the ledger.
import io
import ./ledger { Ledger, overrules }
import ./report
import ./split { Place, Places }
import ./strays { Stray }
import ./trees

// `prefix` leads from the folder of sets to the link's tree, and is empty for the current trees.
pub data Link { prefix: Text, place: Place, path: Text, target: Text }

pub fn Link.name(self) -> Text { "{@prefix}{@place.name}/{@path}" }

pub data Survey {
  links: List<Link> = [],
  report: Text? = none,
  missing_entrances: List<Text> = [],
  foreign: List<Text> = [],  // Whatever else has been put among the trees.
  strays: List<Stray> = [],  // The regular files in development.
}

pub fn Survey.of(sets: io.Folder) -> Survey {
  var found = Survey {}
  for name in trees.entrances() {
    match sets.stat(name)?.kind {
      none => found.missing_entrances.push(name)
      some(:link) if trees.read_link(sets, name) == "{trees.current}/{name}" => {}
      some(_) => found.foreign.push(name)
    }
  }

  // A real folder that has taken the tree's place is still where developers look.
  if sets.stat("development")?.kind == :folder {
    for entry in sets.subfolder("development").walk("", _ => true) {
      name = "development/{entry.name}"
      if entry.stat.kind == :file { found.strays.push(Stray { name, path: name }) }
    }
  }

  if trees.generation_in_use(sets) is some(folder) and sets.exists(folder) {
    found.add(sets, folder, trees.current)
  }

  found
}

// What's in the generations that aren't in use.
pub fn Survey.of_unused(sets: io.Folder) -> Survey {
  var found = Survey {}
  for name in trees.unused(sets) { found.add(sets, name, name) }
  found
}

// Adds the generation in `folder`, which messages call `name`.
fn Survey.add(edit self, sets: io.Folder, folder: Str, name: Str) {
  generation = sets.subfolder(folder)
  prefix = if name == trees.current { "" } else { "{name}/" }
  for entry in generation.list() {
    if entry.stat.kind == :folder and Place.from_name(entry.name) is some(place) {
      @add_tree(generation.subfolder(entry.name), folder, prefix, place)
    } else if entry.stat.kind == :file and entry.name == trees.report_name {
      @report = generation.read(entry.name).utf8_lossy()
    } else {
      @foreign.push("{name}/{entry.name}")
    }
  }
}

fn Survey.add_tree(edit self, tree: io.Folder, folder: Str, prefix: Str, place: Place) {
  for entry in tree.walk("", _ => true) {
    path = entry.name
    match entry.stat.kind {
      :folder => {}
      :link => @links.push(Link { prefix, place, path, target: trees.read_link(tree, path) })
      else => {
        name = "{prefix}{place.name}/{path}"
        @foreign.push(name)
        if entry.stat.kind == :file and place == :development {
          @strays.push(Stray { name, path: "{folder}/{place.name}/{path}" })
        }
      }
    }
  }
}

// Returns a line for each way in which the trees or their report aren't what the ledger calls for.
pub fn Survey.differences(self, ledger: Ledger, root: Str) -> List<Text> {
  claim if result.is_empty() { @shows(ledger, root) }

  var lines = @missing_entrances.map(name => "missing: {name}")
  for name in @foreign { lines.push("doesn't belong: {name}") }
  lines.append(link_differences(@links, targets_for(ledger, root)))
  if @report != report.text(ledger) { lines.push("out of date: {trees.report_name}") }
  lines
}

// The trees hold a link to each of their listed clips and nothing else, beside the ledger's report.
pub spec fn Survey.shows(self, ledger: Ledger, root: Str) -> Bool {
  @missing_entrances.is_empty()
    and @foreign.is_empty()
    and @report == report.text(ledger)
    and (every link in @links {
      belongs(ledger, link.place, link.path) and link.target == trees.link_target(root, link.path)
    })
    and every clip, place in ledger.places {
      if belongs(ledger, place, clip) {
        any link in @links { link.place == place and link.path == clip }
      }
    }
}

spec fn belongs(ledger: Ledger, place: Place, name: Text) -> Bool {
  ledger.places.get(name) == place and ledger.clips.get(name) is some(clip) and clip.is_listed
}

// Where each link of each tree should lead.
type Targets = Map<(Place, Text), Text>

fn targets_for(ledger: Ledger, root: Str) -> Targets {
  claim every place: Place {
    every clip: Text { result.has((place, clip)) == belongs(ledger, place, clip) }
  }

  claim every (_, clip), target in result { target == trees.link_target(root, clip) }

  var targets = Targets()
  for name, clip in ledger.clips {
    invariant every place: Place {
      every other: Text {
        targets.has((place, other)) == (not _rest.has(other) and belongs(ledger, place, other))
      }
    }

    place = ledger.places.get(name) else continue
    if clip.is_listed { targets[(place, name)] = trees.link_target(root, name) }
  }

  targets
}

fn link_differences(links: [Link], take targets: Targets) -> List<Text> {
  claim if result.is_empty() {
    (every link in links { targets.get((link.place, link.path)) == link.target })
      and every key, _ in targets {
        any link in links { (link.place, link.path) == key }
      }
  }

  spec all = targets
  var lines = List<Text>(), wanted = targets
  for at, link in links {
    invariant every key, _ in all {
      wanted.has(key) or any done in links[..at] { (done.place, done.path) == key }
    }

    match wanted.swap_remove((link.place, link.path)) {
      none => lines.push("doesn't belong: {link.name()}")
      some(target) => if target != link.target { lines.push("leads elsewhere: {link.name()}") }
    }
  }

  lines + wanted.keys().map(((place, clip)) => "missing: {place.name}/{clip}")
}

// Returns the tree that each clip is really in. Fails if the trees hold anything but links to
// clips, since replacing them would delete it.
pub fn Survey.places(self, root: Str, is_clip: fn(Str) -> Bool) -> Places {
  claim if succeeds { @foreign.is_empty() }

  // No link outside the test tree is overlooked, and a clip only gets a place where it has a link.
  claim if succeeds {
    every link in @links {
      link.clip(@former_root(root, is_clip), root, is_clip) is some(clip)
        and result.has(clip)
        and (link.place == :test
          or result.get(clip) == link.place
          or result.get(clip) == :development)
    }
  }

  claim if succeeds {
    every clip, place in result {
      any link in @links {
        link.place == place and link.clip(@former_root(root, is_clip), root, is_clip) == clip
      }
    }
  }

  if @foreign.first() is some(name) { fail trees.in_the_way(name) }

  former_root = @former_root(root, is_clip)
  var places = Places()
  for link in @links {
    clip = link.clip(former_root, root, is_clip) else fail trees.in_the_way(link.name())
    if overrules(link.place, places.get(clip)) { places[clip] = link.place }
  }

  places
}

// Where the recordings were when the trees were written. It's the folder that explains the most
// links, and in a tie, the recordings haven't moved.
fn Survey.former_root(self, root: Str, is_clip: fn(Str) -> Bool) -> Text {
  var votes = Map<Text, Int>()
  votes[root] = @links.count(link => link.clip_below(root, is_clip) is not none)
  for link in @links {
    folder = link.target.strip_suffix("/{link.path}") else continue
    if folder != root and is_clip(link.path) { votes.increment(folder) }
  }

  winner = votes.entry_list().min_by(entry => -entry.value) else panic("root has been entered")
  winner.key
}

// A link that leads below neither root may be older still, and only its own path names the clip.
fn Link.clip(self, former_root: Str, root: Str, is_clip: fn(Str) -> Bool) -> Text? {
  by_target = @clip_below(former_root, is_clip) else @clip_below(root, is_clip)
  if by_target is none and @target.ends_with("/{@path}") and is_clip(@path) {
    @path
  } else {
    by_target
  }
}

fn Link.clip_below(self, root: Str, is_clip: fn(Str) -> Bool) -> Text? {
  clip = try @target.strip_prefix("{root}/")
  if is_clip(clip) { clip } else { none }
}
