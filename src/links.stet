// Works out which clip a link in the sets leads to.
//
// For a link in development, playback.stet first asks the system. Any other link, and one that
// plays no clip, goes by its target, which this program writes as ROOT/CLIP. Both parts can have
// slashes, the ledger doesn't record the root, and links and recordings may have been moved. So the
// root has to be guessed, and there are three guesses, since each answers another question:
// - `likeliest_root` is for an update. It's told where the recordings are now, but needs where they
//   were, and has to place every link. So it takes the best guess.
// - `confirmed_root` is for `forget`, which isn't told, and needs where they are now to ask the
//   system about development's links. So it only takes a root where it finds a listed clip's file.
// - `agreed_root` is for `forget` to rule the other links out. A mistake there loses a record for
//   good, and a refusal only costs an update. So it only takes a root that no link disputes.
import io
import ./ledger { Ledger }
import ./playback { Plays }
import ./survey { Surveys }
import ./trees { Tree }

// Where a link's tree lies.
pub type Site =
  | current                   // In the generation that's in use.
  | unused(generation: Text)  // In one that has been replaced, or was left unfinished.
  | real_folder               // In a folder that someone has put in place of the tree's entrance.

// The name that messages give to something at this path in the site's trees.
pub fn Site.name_of(self, tree: Tree, path: Str) -> Text {
  match self {
    :current | :real_folder => "{tree.path()}/{path}"
    :unused(generation) => "{generation}/{tree.path()}/{path}"
  }
}

pub data Link { site: Site, tree: Tree, path: Text, target: Text }

pub fn Link.name(self) -> Text { @site.name_of(@tree, @path) }

// Its path below the folder of sets, even if its tree's entrance has been replaced. Two links may
// then have one name, but never one location.
pub fn Link.location(self) -> Text {
  match @site {
    :current => "{trees.current}/{@tree.path()}/{@path}"
    :unused(_) | :real_folder => @name()
  }
}

// Where the recordings were, if this link is still at the path that this program gave it.
fn Link.root(self) -> Str? { @target.strip_suffix("/{@path}") }

// ---- For an update ----

// The folder that explains the most links. In a tie, the recordings haven't moved from `root`.
pub fn likeliest_root(links: [Link], root: Str, is_clip: fn(Str) -> Bool) -> Text {
  var votes = Map<Text, Int>()
  votes[root] = links.count(link => link.clip_below(root, is_clip) is not none)
  for link in links {
    folder = link.root() else continue
    if folder != root and is_clip(link.path) { votes.increment(folder) }
  }

  winner = votes.entry_list().min_by(entry => -entry.value) else panic("root has been entered")
  winner.key
}

// The clips that the link plays, or else the one that its target names.
pub fn Link.clips(
  self,
  plays: Plays,
  former_root: Str,
  root: Str,
  is_clip: fn(Str) -> Bool,
) -> List<Text>? {
  if plays.get(@location()) is some(clips) { return copy clips }
  [try @named_clip(former_root, root, is_clip)]
}

// A link that leads below neither root may be older still, and only its own path names the clip.
fn Link.named_clip(self, former_root: Str, root: Str, is_clip: fn(Str) -> Bool) -> Text? {
  by_target = @clip_below(former_root, is_clip) else @clip_below(root, is_clip)
  if by_target is none and @root() is not none and is_clip(@path) { @path } else { by_target }
}

fn Link.clip_below(self, root: Str, is_clip: fn(Str) -> Bool) -> Text? {
  clip = try @target.strip_prefix("{root}/")
  if is_clip(clip) { clip } else { none }
}

// The links that play a clip, but whose targets don't show which. One that goes by way of the
// trees, such as sets/test, may lead nowhere once those are replaced.
pub fn obscure_links(links: [Link], plays: Plays) -> List<Link> {
  claim every link in result { plays.has(link.location()) }

  if plays.is_empty() { return [] }
  links.filter(link => {
    plays.get(link.location()) is some(clips) and (clips != [link.path] or link.root() is none)
  })
}

// ---- For forget ----

// The clips that a link in development plays, and the unlisted ones that any other may lead to.
pub fn linked_clips(sets: io.Folder, ledger: Ledger, surveys: Surveys) -> Set<Text> {
  var links = surveys.links()
  root = confirmed_root(ledger, links) else {
    resolved = playback.resolved(sets, links.filter(link => link.tree == :main(:development)))
    return unlisted_targets(ledger, links + resolved)
  }

  plays = surveys.follow_development(sets, root, ledger, Map())
  links.retain(link => not plays.has(link.location()))
  unlisted_targets(ledger, links).union(playback.clips_of(plays))
}

// Returns none if the recordings have been moved, or no clip is listed.
fn confirmed_root(ledger: Ledger, links: [Link]) -> Text? {
  for link in links {
    root = link.root() else continue
    fingerprint = ledger.fingerprints.get(link.path) else continue
    if root.starts_with("/") and playback.leads_to(link.target, fingerprint) { return root }
  }

  none
}

// The folder that all the links at listed clips' paths lead into, if there's just one.
fn agreed_root(ledger: Ledger, links: [Link]) -> Text? {
  var roots = Set<Text>()
  for link in links {
    if link.listed_root(ledger) is some(root) { _ = roots.add(root) }
  }

  if roots.size == 1 { roots.key_at(0) } else { none }
}

fn Link.listed_root(self, ledger: Ledger) -> Str? {
  if ledger.clips.get(@path)?.is_listed == true { @root() } else { none }
}

// Has each unlisted clip that a link may lead to. Any ending of a link's target may be its clip,
// unless it's a listed clip's own link into the agreed root.
pub fn unlisted_targets(ledger: Ledger, links: [Link]) -> Set<Text> {
  agreed = agreed_root(ledger, links)
  var names = Set<Text>()
  for link in links {
    if agreed is some(root) and link.listed_root(ledger) == root { continue }
    var rest = link.target[..]
    while rest.cut('/') is (_, some(ending)) {
      if ledger.clips.get(ending)?.is_listed == false { _ = names.add(ending) }
      rest = ending
    }
  }

  names
}
