// A link shows its file as it is now. So once a development clip's file has been overwritten with
// another clip, developers can play that one.
import ../clips { Clips }
import ../fingerprints { Fingerprints, digest_of }
import ../listing { Listing }
import ../split { Places }
import ./holders { Holders, has_been_in, has_had, holders_of, holds, is_holder }

// Whether the file of the known clip `file` has been given bytes of the clip `name`, which earlier
// updates recorded only outside development.
pub spec fn is_written_over(
  known: Clips,
  places: Places,
  listing: Listing,
  name: Text,
  file: Text,
) -> Bool {
  opaque
  known.has(file)
    and digest_of(listing.fingerprints, file) is some(digest)
    and not has_had(known, file, digest)
    and is_source(known, places, listing, name, digest)
}

spec fn is_source(
  known: Clips,
  places: Places,
  listing: Listing,
  name: Text,
  digest: Text,
) -> Bool {
  opaque
  is_holder(known, listing, name, digest)
    and (any earlier, _ in known { has_had(known, earlier, digest) })
    and not has_been_in(known, places, :development, digest)
}

pub spec fn is_spread(
  known: Clips,
  places: Places,
  listing: Listing,
  played: Set<Text>,
  reached: Set<Text>,
) -> Bool {
  opaque
  every name: Text {
    reached.has(name)
      == (played.has(name) or any file: Text {
        (reached.has(file) or places.get(file) == :development)
          and is_written_over(known, places, listing, name, file)
      })
  }
}

// Adds the clips that can be played through the files of `played` or of development clips. Those
// join development too, so their own files are followed in turn.
pub fn spread(known: Clips, places: Places, listing: Listing, played: Set<Text>) -> Set<Text> {
  claim is_spread(known, places, listing, played, result)

  var reached = copy played
  changed = new_bytes(known, listing.fingerprints)
  var waiting = changed.keys().filter(file => played.has(file) or places.get(file) == :development)
  if waiting.is_empty() { return reached }

  var sources = sources_of(known, places, listing, Set.of(changed.values()))
  spec all = sources
  prove every file: Text {
    every name: Text {
      is_written_over(known, places, listing, name, file)
        == (changed.get(file) is some(digest) and holds(all, name, digest))
    }
  }

  while waiting.pop() is some(file) {
    invariant every name in played { reached.has(name) }
    invariant every name in waiting { reached.has(name) or places.get(name) == :development }
    invariant every name in reached {
      played.has(name) or any over: Text {
        (reached.has(over) or places.get(over) == :development)
          and is_written_over(known, places, listing, name, over)
      }
    }

    invariant every bytes: Text {
      every name: Text {
        if sources.has(bytes) {
          holds(sources, name, bytes) == holds(all, name, bytes)
        } else {
          reached.has(name) or not holds(all, name, bytes)
        }
      }
    }

    invariant is_settled(places, changed, reached, waiting, sources)

    digest = changed.get(file) else continue
    names = sources.swap_remove(digest) else continue
    prove is_settled(places, changed, reached, waiting, sources)
    spec earlier = waiting
    spec was_reached = reached
    waiting.append(names.keys())
    reached.add_all(names)
    prove every name: Text { waiting.has(name) == (earlier.has(name) or names.has(name)) }
    prove every name: Text {
      reached.has(name) == (was_reached.has(name) or names.has(name))
    }
  }

  reached
}

// Each changed file that's in development, or has been reached, is waiting or has been followed.
spec fn is_settled(
  places: Places,
  changed: Map<Text, Text>,
  reached: Set<Text>,
  waiting: [Text],
  sources: Holders,
) -> Bool {
  opaque
  every file: Text {
    if changed.get(file) is some(digest)
        and (reached.has(file) or places.get(file) == :development) {
      waiting.has(file) or not sources.has(digest)
    }
  }
}

// The clips that have been written over these files, which the listing doesn't have.
pub fn written_over(
  known: Clips,
  places: Places,
  listing: Listing,
  files: Fingerprints,
) -> Set<Text> {
  var names = Set<Text>()
  if files.is_empty() { return names }
  digests = Set.of(new_bytes(known, files).values())
  for _, holders in sources_of(known, places, listing, digests) { names.add_all(holders) }
  names
}

// Maps each known clip whose file has bytes that it has never had to their digest.
fn new_bytes(known: Clips, files: Fingerprints) -> Map<Text, Text> {
  claim every name: Text {
    every digest: Text {
      (result.get(name) == digest)
        == (known.has(name)
          and digest_of(files, name) == digest
          and not has_had(known, name, digest))
    }
  }

  var changed = Map<Text, Text>()
  for name, clip in known {
    digest = digest_of(files, name) else continue
    if not clip.traces.has(:contents(digest)) { changed[name] = digest }
  }

  changed
}

// The holders of just those bytes that earlier updates have recorded, and only outside development.
fn sources_of(known: Clips, places: Places, listing: Listing, digests: Set<Text>) -> Holders {
  claim every digest: Text {
    every name: Text {
      holds(result, name, digest)
        == (digests.has(digest) and is_source(known, places, listing, name, digest))
    }
  }

  var holders = holders_of(known, listing, digests)
  holders.retain((digest, names) => is_only_outside(known, places, digest, names))
  holders
}

fn is_only_outside(known: Clips, places: Places, digest: Text, holders: Set<Text>) -> Bool {
  claim if every name: Text { holders.has(name) or not has_had(known, name, digest) } {
    result
      == ((any earlier, _ in known { has_had(known, earlier, digest) })
        and not has_been_in(known, places, :development, digest))
  }

  var is_recorded = false
  for name in holders {
    invariant is_recorded
      == any done in holders { not _rest.has(done) and has_had(known, done, digest) }
    invariant every done in holders {
      _rest.has(done) or places.get(done) != :development or not has_had(known, done, digest)
    }

    if not (known.get(name) is some(clip) and clip.traces.has(:contents(digest))) { continue }
    if places.get(name) == :development { return false }
    is_recorded = true
  }

  is_recorded
}
