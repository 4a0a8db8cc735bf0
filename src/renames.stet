// Follows a quarantined clip's bytes from one name to another, so that renaming a file undoes
// nothing. A development clip's are followed in twins.stet.
import ./clips { Clips, traces_in, traces_of }
import ./fingerprints { Fingerprints, digest_of }
import ./listing { Listing }
import ./split { Place, Places, footprint_of }
import ./traces { Footprint, Trace }

pub spec fn has_had(clips: Clips, name: Str, digest: Text) -> Bool {
  traces_of(clips, name).has(:contents(digest))
}

// Whether a clip in that place has ever had these bytes.
pub spec fn has_been_in(clips: Clips, places: Places, place: Place, digest: Text) -> Bool {
  any name, its_place in places { its_place == place and has_had(clips, name, digest) }
}

// Whether the clip's file holds bytes from quarantine that it didn't hold in the last run. Bytes
// that have also been in development follow that side, where quarantine protects nothing.
pub spec fn takes_quarantined_bytes(
  known: Clips,
  places: Places,
  last_run: Fingerprints,
  listing: Listing,
  name: Text,
) -> Bool {
  listing.clips.has(name)
    and digest_of(listing.fingerprints, name) is some(digest)
    and digest_of(last_run, name) != digest
    and has_been_in(known, places, :quarantine, digest)
    and not has_been_in(known, places, :development, digest)
}

// Returns the clips that have to be quarantined because a quarantined file has been renamed or
// copied to them.
pub fn follow_quarantine(
  known: Clips,
  places: Places,
  last_run: Fingerprints,
  listing: Listing,
) -> List<Text> {
  claim every name: Text {
    result.has(name) == takes_quarantined_bytes(known, places, last_run, listing, name)
  }

  quarantined = owners_in(known, places, :quarantine)
  seen = owners_in(known, places, :development)
  listing.clips.keys().filter(name => {
    digest_of(listing.fingerprints, name) is some(digest)
      and digest_of(last_run, name) != digest
      and quarantined.has(digest)
      and not seen.has(digest)
  })
}

// The same for a clip that's only quarantined in `proposed`. Returns the new clips with its bytes,
// which have to be quarantined together, or nothing if the proposal can stand.
pub fn follow_new_quarantine(
  known: Clips,
  before: Places,
  proposed: Places,
  listing: Listing,
) -> List<Text> {
  quarantined = owners_in(known, proposed, :quarantine)
  var arrivals = Map<Text, Text>()
  for name, _ in listing.clips {
    digest = digest_of(listing.fingerprints, name) else continue
    if quarantined.has(digest) and not before.has(name) { arrivals[name] = digest }
  }

  if arrivals.all((name, _) => proposed.get(name) == :quarantine) { return [] }
  seen = owners_in(known, before, :development)
  arrivals.retain((_, digest) => not seen.has(digest))

  development = footprint_of(known, before, :development)
  var others = Footprint()
  for name, clip in known {
    if proposed.get(name) == :development and not arrivals.has(name) { others.add(clip.traces) }
  }

  // A new clip that only its own copies tie to development is left to twins.stet.
  var bridges = Set<Text>()
  for name, digest in arrivals {
    if proposed.get(name) == :quarantine and others.touches(traces_in(known, name)) {
      _ = bridges.add(digest)
    }
  }

  // A withdrawn clip's copy may only stay out of quarantine if it has to join development anyway.
  var followed = Set<Text>()
  for name, digest in arrivals {
    original = quarantined.get(digest) else panic("only quarantined bytes have arrived")
    is_dealt = before.has(original) and not development.touches(traces_in(known, name))
    place = proposed.get(name)
    if place == :test or (place == :development and (bridges.has(digest) or is_dealt)) {
      _ = followed.add(digest)
    }
  }

  arrivals.retain((_, digest) => followed.has(digest))
  arrivals.keys()
}

// Maps a digest to a clip that has had those bytes.
pub type Owners = Map<Text, Text>

pub fn owners_in(known: Clips, places: Places, place: Place) -> Owners {
  claim every digest: Text {
    result.has(digest) == has_been_in(known, places, place, digest)
  }

  claim every digest, name in result { places.get(name) == place and has_had(known, name, digest) }

  var owners = Owners()
  for name, clip in known {
    invariant every digest, owner in owners {
      places.get(owner) == place and has_had(known, owner, digest)
    }

    invariant every other: Text {
      every digest: Text {
        if not _rest.has(other) and places.get(other) == place and has_had(known, other, digest) {
          owners.has(digest)
        }
      }
    }

    if places.get(name) == place { note_owner(edit owners, name, clip.traces) }
  }

  owners
}

fn note_owner(edit owners: Owners, name: Text, traces: [Trace]) {
  claim every digest: Text {
    owners.get(digest)
      == if traces.has(:contents(digest)) { name } else { (old owners).get(digest) }
  }

  for trace in traces {
    if trace is :contents(digest) { owners[digest] = name }
  }
}
