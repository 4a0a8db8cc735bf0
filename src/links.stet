// A link that has been found in the sets.
import ./playback { Plays }
import ./trees { Tree }

// Where a link's tree lies.
pub type Site =
  | current                   // In the generation that's in use.
  | unused(generation: Text)  // In one that has been replaced, or was left unfinished.
  | real_folder               // In a folder that someone has put in place of the tree's entrance.

// The name that messages give to something at this path in the site's trees.
pub fn Site.name_of(self, tree: Tree, path: Str) -> Text {
  match self {
    :current | :real_folder => "{tree.path()}/{path}"
    :unused(generation) => "{generation}/{tree.path()}/{path}"
  }
}

pub data Link { site: Site, tree: Tree, path: Text, target: Text }

pub fn Link.name(self) -> Text { @site.name_of(@tree, @path) }

// Its path below the folder of sets, even if its tree's entrance has been replaced. Two links may
// then have one name, but never one location.
pub fn Link.location(self) -> Text {
  match @site {
    :current => "{trees.current}/{@tree.path()}/{@path}"
    :unused(_) | :real_folder => @name()
  }
}

pub fn Link.clips(
  self,
  plays: Plays,
  former_root: Str,
  root: Str,
  is_clip: fn(Str) -> Bool,
) -> List<Text>? {
  if plays.get(@location()) is some(clips) { return copy clips }
  [try @clip(former_root, root, is_clip)]
}

// A link that leads below neither root may be older still, and only its own path names the clip.
fn Link.clip(self, former_root: Str, root: Str, is_clip: fn(Str) -> Bool) -> Text? {
  by_target = @clip_below(former_root, is_clip) else @clip_below(root, is_clip)
  if by_target is none and @target.ends_with("/{@path}") and is_clip(@path) {
    @path
  } else {
    by_target
  }
}

pub fn Link.clip_below(self, root: Str, is_clip: fn(Str) -> Bool) -> Text? {
  clip = try @target.strip_prefix("{root}/")
  if is_clip(clip) { clip } else { none }
}
