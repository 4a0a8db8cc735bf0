// A stray is a regular file that someone has left in the development tree. One that has a clip's
// bytes is a copy, and developers have then seen that clip.
import io
import ../clips { Clips }
import ../fingerprints
import ../listing { Listing }
import ../split { Places }
import ./holders { holders_of, is_holder }

// `name` is what people call the file, and `path` reaches it from the sets through no link.
pub data Stray { name: Text, path: Text }

// The name and the digest of each file that isn't empty.
pub fn read(sets: io.Folder, files: [Stray]) -> List<(Text, Text)> {
  files.filter_map(file => {
    fingerprint = fingerprints.read(sets.open(file.path))
    (copy file.name, try fingerprint.sha256)
  })
}

pub fn digests_of(found: [(Text, Text)]) -> Set<Text> { Set.of(found.map(((_, digest)) => digest)) }

// A copy moves each clip that has had its bytes, unless a development clip has had them too.
pub spec fn is_moved(
  known: Clips,
  places: Places,
  listing: Listing,
  digests: Set<Text>,
  name: Text,
) -> Bool {
  opaque
  any digest in digests {
    is_holder(known, listing, name, digest)
      and not is_in_development(known, places, listing, digest)
  }
}

spec fn is_in_development(known: Clips, places: Places, listing: Listing, digest: Text) -> Bool {
  opaque
  any seen, place in places {
    place == :development and is_holder(known, listing, seen, digest)
  }
}

pub fn moved_clips(
  known: Clips,
  places: Places,
  listing: Listing,
  digests: Set<Text>,
) -> List<Text> {
  claim every name: Text {
    result.has(name) == is_moved(known, places, listing, digests, name)
  }

  holders = holders_of(known, listing, digests)
  var moved = Set<Text>()
  for digest in digests {
    invariant every name: Text {
      moved.has(name) == any done in digests {
        not _rest.has(done)
          and is_holder(known, listing, name, done)
          and not is_in_development(known, places, listing, done)
      }
    }

    names = holders.get(digest) else continue
    prove every name: Text { names.has(name) == is_holder(known, listing, name, digest) }
    prove is_in_development(known, places, listing, digest)
      == names.any(name => places.get(name) == :development)
    if not names.any(name => places.get(name) == :development) { moved.add_all(names) }
  }

  moved.keys()
}
