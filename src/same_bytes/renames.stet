// Follows a quarantined clip's bytes from one name to another, so that renaming a file undoes
// nothing. A development clip's are followed in twins.stet.
import ../clips { Clips, traces_of }
import ../fingerprints { Fingerprints, digest_of }
import ../listing { Listing }
import ../split { Place, Places }
import ../traces { Trace }

pub spec fn has_had(clips: Clips, name: Str, digest: Text) -> Bool {
  traces_of(clips, name).has(:contents(digest))
}

// Whether a clip in that place has ever had these bytes.
pub spec fn has_been_in(clips: Clips, places: Places, place: Place, digest: Text) -> Bool {
  any name, its_place in places { its_place == place and has_had(clips, name, digest) }
}

// Whether the clip's file holds bytes from quarantine that it didn't hold in the last run. Bytes
// that have also been in development follow that side, where quarantine protects nothing.
pub spec fn takes_quarantined_bytes(
  known: Clips,
  places: Places,
  last_run: Fingerprints,
  listing: Listing,
  name: Text,
) -> Bool {
  listing.clips.has(name)
    and digest_of(listing.fingerprints, name) is some(digest)
    and digest_of(last_run, name) != digest
    and has_been_in(known, places, :quarantine, digest)
    and not has_been_in(known, places, :development, digest)
}

// Returns the clips that have to be quarantined because a quarantined file has been renamed or
// copied to them.
pub fn follow_quarantine(
  known: Clips,
  places: Places,
  last_run: Fingerprints,
  listing: Listing,
) -> List<Text> {
  claim every name: Text {
    result.has(name) == takes_quarantined_bytes(known, places, last_run, listing, name)
  }

  quarantined = owners_in(known, places, :quarantine)
  seen = owners_in(known, places, :development)
  listing.clips.keys().filter(name => {
    digest_of(listing.fingerprints, name) is some(digest)
      and digest_of(last_run, name) != digest
      and quarantined.has(digest)
      and not seen.has(digest)
  })
}

// Maps a digest to a clip that has had those bytes.
pub type Owners = Map<Text, Text>

pub fn owners_in(known: Clips, places: Places, place: Place) -> Owners {
  claim every digest: Text {
    result.has(digest) == has_been_in(known, places, place, digest)
  }

  claim every digest, name in result { places.get(name) == place and has_had(known, name, digest) }

  var owners = Owners()
  for name, clip in known {
    invariant every digest, owner in owners {
      places.get(owner) == place and has_had(known, owner, digest)
    }

    invariant every other: Text {
      every digest: Text {
        if not _rest.has(other) and places.get(other) == place and has_had(known, other, digest) {
          owners.has(digest)
        }
      }
    }

    if places.get(name) == place { note_owner(edit owners, name, clip.traces) }
  }

  owners
}

fn note_owner(edit owners: Owners, name: Text, traces: [Trace]) {
  claim every digest: Text {
    owners.get(digest)
      == if traces.has(:contents(digest)) { name } else { (old owners).get(digest) }
  }

  for trace in traces {
    if trace is :contents(digest) { owners[digest] = name }
  }
}
