// A file in the development tree may be a copy of a clip, which developers have then seen.
import io
import ../clips { Clips }
import ../fingerprints
import ../listing { Listing }
import ../split { Places }
import ../traces { Trace }
import ./renames { has_had }

// `name` is what people call the file, and `path` reaches it from the sets through no link.
pub data Stray { name: Text, path: Text }

// The name and the digest of each file that isn't empty.
pub fn read(sets: io.Folder, files: [Stray]) -> List<(Text, Text)> {
  files.filter_map(file => {
    fingerprint = fingerprints.read(sets.open(file.path))
    (copy file.name, try fingerprint.sha256)
  })
}

pub fn digests_of(found: [(Text, Text)]) -> Set<Text> { Set.of(found.map(((_, digest)) => digest)) }

// A link shows its file as it is now, so bytes count even before an update has taken them in.
pub spec fn is_holder(known: Clips, listing: Listing, name: Text, digest: Text) -> Bool {
  has_had(known, name, digest) or has_had(listing.clips, name, digest)
}

// Maps each of these digests to all the clips that have had those bytes.
pub fn holders_of(known: Clips, listing: Listing, digests: Set<Text>) -> Holders {
  claim every digest: Text {
    every name: Text {
      holds(result, name, digest)
        == (digests.has(digest) and is_holder(known, listing, name, digest))
    }
  }

  var holders = Holders()
  note_holders(edit holders, known, digests)
  note_holders(edit holders, listing.clips, digests)
  holders
}

pub type Holders = Map<Text, Set<Text>>

pub spec fn holds(holders: Holders, name: Text, digest: Text) -> Bool {
  holders.get(digest) is some(names) and names.has(name)
}

fn note_holders(edit holders: Holders, clips: Clips, digests: Set<Text>) {
  claim every digest: Text {
    every name: Text {
      holds(holders, name, digest)
        == (holds(old holders, name, digest)
          or (digests.has(digest) and has_had(clips, name, digest)))
    }
  }

  for name, clip in clips {
    invariant every digest: Text {
      every other: Text {
        holds(holders, other, digest)
          == (holds(old holders, other, digest)
            or (not _rest.has(other) and digests.has(digest) and has_had(clips, other, digest)))
      }
    }

    note_holder(edit holders, name, clip.traces, digests)
  }
}

pub fn note_holder(edit holders: Holders, name: Text, traces: [Trace], digests: Set<Text>) {
  claim every digest: Text {
    every other: Text {
      holds(holders, other, digest)
        == (holds(old holders, other, digest)
          or (other == name and digests.has(digest) and traces.has(:contents(digest))))
    }
  }

  for trace in traces {
    if trace is :contents(digest) and digests.has(digest) {
      holders.get_or_insert(digest, Set()).add(name)
    }
  }
}

// A copy moves each clip that has had its bytes, unless a development clip has had them too.
pub spec fn is_moved(
  known: Clips,
  places: Places,
  listing: Listing,
  digests: Set<Text>,
  name: Text,
) -> Bool {
  opaque
  any digest in digests {
    is_holder(known, listing, name, digest)
      and not is_in_development(known, places, listing, digest)
  }
}

spec fn is_in_development(known: Clips, places: Places, listing: Listing, digest: Text) -> Bool {
  opaque
  any seen, place in places {
    place == :development and is_holder(known, listing, seen, digest)
  }
}

pub fn moved_clips(
  known: Clips,
  places: Places,
  listing: Listing,
  digests: Set<Text>,
) -> List<Text> {
  claim every name: Text {
    result.has(name) == is_moved(known, places, listing, digests, name)
  }

  holders = holders_of(known, listing, digests)
  var moved = Set<Text>()
  for digest in digests {
    invariant every name: Text {
      moved.has(name) == any done in digests {
        not _rest.has(done)
          and is_holder(known, listing, name, done)
          and not is_in_development(known, places, listing, done)
      }
    }

    names = holders.get(digest) else continue
    prove every name: Text { names.has(name) == is_holder(known, listing, name, digest) }
    prove is_in_development(known, places, listing, digest)
      == names.any(name => places.get(name) == :development)
    if not names.any(name => places.get(name) == :development) { moved.add_all(names) }
  }

  moved.keys()
}
