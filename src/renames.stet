// Follows a clip's bytes from one name to another, so that renaming a file undoes nothing.
import ./clips { Clips, changes_only_traces, knows, knows_all, traces_of }
import ./fingerprints { Fingerprints, digest_of }
import ./listing { Listing }
import ./split { Place, Places }
import ./traces { Trace }

pub spec fn has_had(clips: Clips, name: Str, digest: Text) -> Bool {
  traces_of(clips, name).has(:contents(digest))
}

// Whether a clip in that place has ever had these bytes.
pub spec fn has_been_in(clips: Clips, places: Places, place: Place, digest: Text) -> Bool {
  any name, its_place in places { its_place == place and has_had(clips, name, digest) }
}

// Whether a development clip had these bytes in the last run, and still has them.
pub spec fn stays_in_development(
  places: Places,
  last_run: Fingerprints,
  listing: Listing,
  digest: Text,
) -> Bool {
  any name, place in places {
    place == :development
      and digest_of(last_run, name) == digest
      and digest_of(listing.fingerprints, name) == digest
  }
}

// When a development clip's bytes have moved, the rows that list them now describe what developers
// have seen. So the development clip gains their traces, as if its own rows had been corrected.
//
// Bytes that stay in development are left out. Failed recordings can be identical, and one in
// development would otherwise cost every test drive that has another.
pub fn follow_development(
  edit known: Clips,
  places: Places,
  last_run: Fingerprints,
  listing: Listing,
) {
  claim knows_all(known, old known)
  claim changes_only_traces(old known, known)
  claim every name, clip in listing.clips {
    if digest_of(listing.fingerprints, name) is some(digest)
        and has_been_in(old known, places, :development, digest)
        and not stays_in_development(places, last_run, listing, digest) {
      any seen, place in places { place == :development and knows(known, seen, clip.traces) }
    }
  }

  claim every seen, clip in known {
    every trace in clip.traces {
      traces_of(old known, seen).has(trace) or any name, rows in listing.clips {
        rows.traces.has(trace)
          and digest_of(listing.fingerprints, name) is some(digest)
          and places.get(seen) == :development
          and has_had(old known, seen, digest)
          and not stays_in_development(places, last_run, listing, digest)
      }
    }
  }

  moved = moved_from_development(known, places, last_run, listing)
  add_rows(edit known, moved, listing)

  // Repeats are dropped afterwards, since thousands of files may have the same bytes.
  drop_repeats(edit known, moved.values())
}

// Whether the clip's file holds bytes from quarantine that it didn't hold in the last run. Bytes
// that have also been in development follow that side, where quarantine protects nothing.
pub spec fn takes_quarantined_bytes(
  known: Clips,
  places: Places,
  last_run: Fingerprints,
  listing: Listing,
  name: Text,
) -> Bool {
  listing.clips.has(name)
    and digest_of(listing.fingerprints, name) is some(digest)
    and digest_of(last_run, name) != digest
    and has_been_in(known, places, :quarantine, digest)
    and not has_been_in(known, places, :development, digest)
}

// Returns the clips that have to be quarantined because a quarantined file has been renamed or
// copied to them.
pub fn follow_quarantine(
  known: Clips,
  places: Places,
  last_run: Fingerprints,
  listing: Listing,
) -> List<Text> {
  claim every name: Text {
    result.has(name) == takes_quarantined_bytes(known, places, last_run, listing, name)
  }

  quarantined = owners_in(known, places, :quarantine)
  seen = owners_in(known, places, :development)
  listing.clips.keys().filter(name => {
    digest_of(listing.fingerprints, name) is some(digest)
      and digest_of(last_run, name) != digest
      and quarantined.has(digest)
      and not seen.has(digest)
  })
}

// Maps a digest to a clip that has had those bytes.
type Owners = Map<Text, Text>

fn moved_from_development(
  known: Clips,
  places: Places,
  last_run: Fingerprints,
  listing: Listing,
) -> Owners {
  claim every digest: Text {
    result.has(digest)
      == (has_been_in(known, places, :development, digest)
        and not stays_in_development(places, last_run, listing, digest))
  }

  claim every digest, seen in result {
    places.get(seen) == :development and has_had(known, seen, digest)
  }

  var moved = owners_in(known, places, :development)
  spec all = moved
  for name, place in places {
    invariant every digest, seen in moved { all.get(digest) == seen }
    invariant every digest, _ in all {
      moved.has(digest) != any other, its_place in places {
        not _rest.has(other)
          and its_place == :development
          and digest_of(last_run, other) == digest
          and digest_of(listing.fingerprints, other) == digest
      }
    }

    digest = digest_of(last_run, name) else continue
    if place == :development and digest_of(listing.fingerprints, name) == digest {
      _ = moved.swap_remove(digest)
    }
  }

  moved
}

fn owners_in(known: Clips, places: Places, place: Place) -> Owners {
  claim every digest: Text {
    result.has(digest) == has_been_in(known, places, place, digest)
  }

  claim every digest, name in result { places.get(name) == place and has_had(known, name, digest) }

  var owners = Owners()
  for name, clip in known {
    invariant every digest, owner in owners {
      places.get(owner) == place and has_had(known, owner, digest)
    }

    invariant every other: Text {
      every digest: Text {
        if not _rest.has(other) and places.get(other) == place and has_had(known, other, digest) {
          owners.has(digest)
        }
      }
    }

    if places.get(name) == place { note_owner(edit owners, name, clip.traces) }
  }

  owners
}

fn note_owner(edit owners: Owners, name: Text, traces: [Trace]) {
  claim every digest: Text {
    owners.get(digest)
      == if traces.has(:contents(digest)) { name } else { (old owners).get(digest) }
  }

  for trace in traces {
    if trace is :contents(digest) { owners[digest] = name }
  }
}

spec fn owner_of(owners: Owners, listing: Listing, name: Text) -> Text? {
  owners.get(try digest_of(listing.fingerprints, name))
}

// Gives each listed clip's traces to the owner of its bytes.
fn add_rows(edit known: Clips, owners: Owners, listing: Listing) {
  claim changes_only_traces(old known, known)
  claim knows_all(known, old known)
  claim every name, rows in listing.clips {
    if owner_of(owners, listing, name) is some(owner) { knows(known, owner, rows.traces) }
  }

  claim every owner, clip in known {
    every trace in clip.traces {
      traces_of(old known, owner).has(trace) or any name, rows in listing.clips {
        rows.traces.has(trace) and owner_of(owners, listing, name) == owner
      }
    }
  }

  for name, rows in listing.clips {
    digest = digest_of(listing.fingerprints, name) else continue
    owner = owners.get(digest) else continue
    edit clip = known.get(owner) else panic("an owner is a known clip")
    clip.traces.extend(rows.traces)
  }
}

fn drop_repeats(edit known: Clips, names: [Text]) {
  claim changes_only_traces(old known, known)
  claim every name: Text {
    every trace: Trace {
      traces_of(known, name).has(trace) == traces_of(old known, name).has(trace)
    }
  }

  for name in names {
    edit clip = known.get(name) else panic("an owner is a known clip")
    clip.traces = Set.of(clip.traces).keys()
  }
}
