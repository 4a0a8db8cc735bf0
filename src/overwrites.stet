// A link shows its file as it is now. So once a development clip's file has been overwritten with
// another clip, developers can play that one.
import ./clips { Clips }
import ./fingerprints { Fingerprints, digest_of }
import ./listing { Listing }
import ./split { Places }
import ./strays { Holders, holders_of, is_holder }

// Adds the clips that can be played through the files of `played` or of development clips. Those
// join development too, so their own files are followed in turn.
pub fn spread(known: Clips, places: Places, listing: Listing, played: Set<Text>) -> Set<Text> {
  var reached = copy played
  changed = new_bytes(known, listing.fingerprints)
  var waiting = changed.keys().filter(file => played.has(file) or places.get(file) == :development)
  if waiting.is_empty() { return reached }

  var sources = sources_of(known, places, listing, Set.of(changed.values()))
  while waiting.pop() is some(file) {
    digest = changed.get(file) else continue
    for name in sources.swap_remove(digest) else continue {
      if reached.add(name) { waiting.push(name) }
    }
  }

  reached
}

// The clips that have been written over these files, which the listing doesn't have.
pub fn written_over(
  known: Clips,
  places: Places,
  listing: Listing,
  files: Fingerprints,
) -> Set<Text> {
  var names = Set<Text>()
  if files.is_empty() { return names }
  digests = Set.of(new_bytes(known, files).values())
  for _, holders in sources_of(known, places, listing, digests) { names.add_all(holders) }
  names
}

// Maps each known clip whose file has bytes that it has never had to their digest.
fn new_bytes(known: Clips, files: Fingerprints) -> Map<Text, Text> {
  var changed = Map<Text, Text>()
  for name, clip in known {
    digest = digest_of(files, name) else continue
    if not clip.traces.has(:contents(digest)) { changed[name] = digest }
  }

  changed
}

// The holders of just those bytes that earlier updates have recorded, and only outside development.
fn sources_of(known: Clips, places: Places, listing: Listing, digests: Set<Text>) -> Holders {
  var holders = holders_of(known, listing, digests)
  holders.retain((digest, names) => {
    recorded = names.filter(name => {
      known.get(name) is some(clip) and clip.traces.has(:contents(digest))
    })

    not recorded.is_empty() and not recorded.any(name => places.get(name) == :development)
  })

  holders
}
