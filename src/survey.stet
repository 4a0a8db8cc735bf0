// Finds what the trees really hold, and compares that with the ledger.
import io
import ./access { Permissions }
import ./clips { Clips }
import ./ledger { Ledger, overrules }
import ./links { Link, Site, likeliest_root }
import ./playback { Plays }
import ./report
import ./rules { forgets_only, keeps_what_binds }
import ./same_bytes/copies { Stray }
import ./split { Place, Places }
import ./trees { Tree }

pub data Survey {
  links: List<Link> = [],
  versions: Map<Text, Permissions> = Map(),  // The folders in frozen.
  test_permissions: Permissions? = none,
  report: Text? = none,
  missing_entrances: List<Text> = [],
  foreign: List<Text> = [],      // Whatever else has been put among the trees.
  strays: List<Stray> = [],      // The regular files in development.
  stray_links: List<Link> = [],  // The links in a real folder that has taken its place.
}

// The ledger only says which entrances to look for.
pub fn Survey.of(sets: io.Folder, ledger: Ledger) -> Survey {
  var found = Survey {}
  for name in trees.entrances(ledger) {
    if trees.is_entrance(sets, name) { continue }
    if sets.exists(name) { found.foreign.push(name) } else { found.missing_entrances.push(name) }
  }

  // A real folder that has taken the tree's place is still where developers look.
  if sets.stat("development")?.kind == :folder {
    top = sets.subfolder("development")
    for entry in top.walk("", _ => true) {
      name = "development/{entry.name}"
      if entry.stat.kind == :file { found.strays.push(Stray { name, path: name }) }
      if entry.stat.kind == :link {
        target = trees.read_link(top, entry.name)
        found.stray_links.push(Link {
          site: :real_folder,
          tree: :main(:development),
          path: entry.name,
          target,
        })
      }
    }
  }

  if trees.generation_in_use(sets) is some(folder) and sets.exists(folder) {
    found.add(sets, folder, :current)
  }

  found
}

// What's in the generations that aren't in use.
pub fn Survey.of_unused(sets: io.Folder) -> Survey {
  var found = Survey {}
  for name in trees.unused(sets) { found.add(sets, name, :unused(name)) }
  found
}

// Adds the generation in `folder`.
fn Survey.add(edit self, sets: io.Folder, folder: Str, site: Site) {
  generation = sets.subfolder(folder)
  name = if site == :current { trees.current } else { folder }
  for entry in generation.list() {
    if entry.stat.kind == :folder and Place.from_name(entry.name) is some(place) {
      if place == :test {
        @test_permissions = Permissions.of(generation.subfolder(entry.name))
      }

      @add_tree(generation, folder, site, :main(place))
    } else if entry.stat.kind == :folder and entry.name == trees.frozen {
      @add_versions(generation, folder, site)
    } else if entry.stat.kind == :file and entry.name == trees.report_name {
      @report = generation.read(entry.name).utf8_lossy()
    } else {
      @foreign.push("{name}/{entry.name}")
    }
  }
}

fn Survey.add_versions(edit self, generation: io.Folder, folder: Str, site: Site) {
  frozen = generation.subfolder(trees.frozen)
  for entry in frozen.list() {
    if entry.stat.kind == :folder {
      @versions[entry.name] = Permissions.of(frozen.subfolder(entry.name))
      @add_tree(generation, folder, site, :version(entry.name))
    } else {
      @add_entry(frozen, entry, folder, site, :loose)
    }
  }
}

fn Survey.add_tree(edit self, generation: io.Folder, folder: Str, site: Site, tree: Tree) {
  top = generation.subfolder(tree.path())
  for entry in top.walk("", _ => true) { @add_entry(top, entry, folder, site, tree) }
}

fn Survey.add_entry(
  edit self,
  top: io.Folder,
  entry: io.Entry,
  folder: Str,
  site: Site,
  tree: Tree,
) {
  path = entry.name
  match entry.stat.kind {
    :folder => {}
    :link => @links.push(Link { site, tree, path, target: trees.read_link(top, path) })
    else => {
      name = site.name_of(tree, path)
      @foreign.push(name)
      if entry.stat.kind == :file and tree == :main(:development) {
        @strays.push(Stray { name, path: "{folder}/{tree.path()}/{path}" })
      }
    }
  }
}

// Returns a line for each way in which the trees or their report aren't what the ledger calls for.
pub fn Survey.differences(self, ledger: Ledger, root: Str) -> List<Text> {
  claim if result.is_empty() { @shows(ledger, root) }

  var lines = @missing_entrances.map(name => "missing: {name}")
  for name in @foreign { lines.push("doesn't belong: {name}") }
  lines.append(ledger.versions.keys().filter_map(name => @folder_difference(name)))
  lines.append(link_differences(@links, targets_for(ledger, root)))
  if @report != report.text(ledger) { lines.push("out of date: {trees.report_name}") }
  lines
}

fn Survey.folder_difference(self, version: Str) -> Text? {
  path = Tree.version(version).path()
  permissions = @versions.get(version) else return "missing: {path}"
  if permissions == @test_permissions { none } else { "other permissions than test: {path}" }
}

// The trees hold a link to each of their clips and nothing else, beside the ledger's report.
// Each version has a folder with the test tree's permissions.
pub spec fn Survey.shows(self, ledger: Ledger, root: Str) -> Bool {
  @missing_entrances.is_empty()
    and @foreign.is_empty()
    and @report == report.text(ledger)
    and (every name, _ in ledger.versions {
      @versions.has(name) and @versions.get(name) == @test_permissions
    })
    and (every link in @links {
      belongs(ledger, link.tree, link.path) and link.target == trees.link_target(root, link.path)
    })
    and every tree: Tree {
      every clip: Text {
        if belongs(ledger, tree, clip) {
          any link in @links { link.tree == tree and link.path == clip }
        }
      }
    }
}

spec fn belongs(ledger: Ledger, tree: Tree, name: Text) -> Bool {
  match tree {
    :main(place) =>
      ledger.places.get(name) == place and ledger.clips.get(name) is some(clip) and clip.is_listed
    :version(of) => ledger.versions.get(of) is some(version) and version.holds(ledger, name)
    :loose => false
  }
}

// The harm to rule out: a version with a link that the test tree doesn't have.
pub proof fn versions_are_within_test(found: Survey, ledger: Ledger, root: Str) {
  require found.shows(ledger, root)
  claim every link in found.links {
    link.tree is :main(_) or any other in found.links {
      other.tree == :main(:test) and other.path == link.path and other.target == link.target
    }
  }

  prove every link in found.links {
    link.tree is :main(_) or belongs(ledger, :main(:test), link.path)
  }
}

// The harm to rule out: trees that are no longer right once clips have been forgotten.
pub proof fn forgetting_keeps_trees(
  found: Survey,
  was: Ledger,
  names: Set<Text>,
  now: Ledger,
  root: Str,
) {
  require forgets_only(was, names, now), keeps_what_binds(was, now)
  claim every tree: Tree {
    every clip: Text { belongs(now, tree, clip) == belongs(was, tree, clip) }
  }

  claim if found.shows(was, root) and report.text(now) == report.text(was) {
    found.shows(now, root)
  }
}

// Where each link of each tree should lead.
type Targets = Map<(Tree, Text), Text>

fn targets_for(ledger: Ledger, root: Str) -> Targets {
  claim every tree: Tree {
    every clip: Text { result.has((tree, clip)) == belongs(ledger, tree, clip) }
  }

  claim every (_, clip), target in result { target == trees.link_target(root, clip) }

  var targets = Targets()
  for place in Place.all {
    add_targets(edit targets, :main(place), ledger.members(place), root)
  }

  for name, version in ledger.versions {
    invariant every tree: Tree {
      every clip: Text {
        targets.has((tree, clip))
          == (belongs(ledger, tree, clip) and not (tree is :version(of) and _rest.has(of)))
      }
    }

    add_targets(edit targets, :version(name), version.held(ledger), root)
  }

  targets
}

fn add_targets(edit targets: Targets, tree: Tree, clips: [Text], root: Str) {
  claim every other: Tree {
    every clip: Text {
      targets.get((other, clip))
        == if other == tree and clips.has(clip) {
          trees.link_target(root, clip)
        } else {
          (old targets).get((other, clip))
        }
    }
  }

  for clip in clips { targets[(tree, clip)] = trees.link_target(root, clip) }
}

fn link_differences(links: [Link], take targets: Targets) -> List<Text> {
  claim if result.is_empty() {
    (every link in links { targets.get((link.tree, link.path)) == link.target })
      and every key, _ in targets {
        any link in links { (link.tree, link.path) == key }
      }
  }

  spec all = targets
  var lines = List<Text>(), wanted = targets
  for at, link in links {
    invariant every key, _ in all {
      wanted.has(key) or any done in links[..at] { (done.tree, done.path) == key }
    }

    invariant every key, target in wanted { all.get(key) == target }
    invariant if lines.is_empty() {
      every done in links[..at] { all.get((done.tree, done.path)) == done.target }
    }

    match wanted.swap_remove((link.tree, link.path)) {
      none => lines.push("doesn't belong: {link.name()}")
      some(target) => if target != link.target { lines.push("leads elsewhere: {link.name()}") }
    }
  }

  lines + wanted.keys().map(((tree, clip)) => "missing: {tree.path()}/{clip}")
}

// The links in development, apart from those that this program made there for its clips.
pub fn Survey.other_development_links(self, ledger: Ledger, root: Str) -> List<Link> {
  @links.filter(link => {
    link.tree == :main(:development)
      and not (ledger.places.get(link.path) == :development
        and link.target == trees.link_target(root, link.path))
  }) + @stray_links
}

// Returns the tree that each clip is really in, which no link in a version has a say in. A link
// counts for the clips that it plays, and otherwise for the one that its text names. Fails if the
// trees hold anything but links to clips, since replacing them would delete it.
pub fn Survey.places(self, root: Str, plays: Plays, is_clip: fn(Str) -> Bool) -> Places {
  claim if succeeds { @foreign.is_empty() }

  // No link outside the test tree is overlooked, and a clip only gets a place where it has a link.
  claim if succeeds {
    every link in @links {
      link.clips(plays, likeliest_root(@links, root, is_clip), root, is_clip) is some(clips)
        and every clip in clips {
          if link.tree is :main(place) {
            result.has(clip)
              and (place == :test or result.get(clip) == place or result.get(clip) == :development)
          }
        }
    }
  }

  claim if succeeds {
    every clip, place in result {
      any link in @links {
        link.tree == :main(place)
          and link.clips(plays, likeliest_root(@links, root, is_clip), root, is_clip) is some(clips)
          and clips.has(clip)
      }
    }
  }

  if @foreign.first() is some(name) { fail trees.in_the_way(name) }

  former_root = likeliest_root(@links, root, is_clip)
  var places = Places()
  for link in @links {
    clips = link.clips(plays, former_root, root, is_clip) else fail trees.in_the_way(link.name())
    :main(place) = link.tree else continue
    for clip in clips {
      if overrules(place, places.get(clip)) { places[clip] = place }
    }
  }

  places
}

// Everything in the sets. The two surveys stay apart, since only the current trees have to match
// the ledger, and the recordings may have moved between one generation and the next.
pub data Surveys { unused: Survey, current: Survey }

pub fn Surveys.of(sets: io.Folder, ledger: Ledger) -> Surveys {
  unused = Survey.of_unused(sets)
  Surveys { unused, current: Survey.of(sets, ledger) }
}

pub fn Surveys.first_foreign(self) -> read Text? {
  @unused.foreign.first() else @current.foreign.first()
}

pub fn Surveys.strays(self) -> List<Stray> { @unused.strays + @current.strays }

pub fn Surveys.links(self) -> List<Link> { @unused.links + @current.links + @current.stray_links }

// The clips that development's links play, apart from the links that this program made there.
pub fn Surveys.follow_development(
  self,
  sets: io.Folder,
  root: Str,
  ledger: Ledger,
  listed: Clips,
) -> Plays {
  others =
    @unused.other_development_links(ledger, root) + @current.other_development_links(ledger, root)
  playback.follow(sets, others, root, ledger.clips, listed)
}
