// Follows a clip's bytes from one name to another, so that renaming a file undoes nothing.
import ./clips { Clip, Clips, changes_only_traces, knows, knows_all, traces_of }
import ./fingerprints { Fingerprints, digest_of }
import ./listing { Listing }
import ./split { Place, Places }
import ./traces { Trace, new_traces }

pub spec fn has_had(clips: Clips, name: Str, digest: Text) -> Bool {
  traces_of(clips, name).has(:contents(digest))
}

// Whether a clip in that place has ever had these bytes.
pub spec fn has_been_in(clips: Clips, places: Places, place: Place, digest: Text) -> Bool {
  any name, its_place in places { its_place == place and has_had(clips, name, digest) }
}

// Whether a development clip that has had these bytes is still listed with them.
pub spec fn stays_in_development(
  known: Clips,
  places: Places,
  listing: Listing,
  digest: Text,
) -> Bool {
  any name, rows in listing.clips {
    digest_of(listing.fingerprints, name) == digest
      and is_development_clip(known, places, name, rows, digest)
  }
}

spec fn is_development_clip(
  known: Clips,
  places: Places,
  name: Text,
  rows: Clip,
  digest: Text,
) -> Bool {
  any seen, place in places {
    place == :development and has_had(known, seen, digest) and is_same(known, seen, name, rows)
  }
}

// A listed file is a known clip if it has that clip's name, or its rows say nothing new of it.
fn is_same(known: Clips, seen: Str, name: Str, rows: Clip) -> Bool {
  claim if known.has(seen) { result == (name == seen or knows(known, seen, rows.traces)) }

  name == seen
    or (known.get(seen) is some(clip) and new_traces(clip.traces, rows.traces).is_empty())
}

// `known` is what was known before this listing.
pub fn staying_digests(known: Clips, places: Places, listing: Listing) -> Set<Text> {
  claim every digest: Text {
    result.has(digest) == stays_in_development(known, places, listing, digest)
  }

  holders = development_holders(known, places)
  var staying = Set<Text>()
  for name, rows in listing.clips {
    invariant every digest: Text {
      staying.has(digest) == any done, its_rows in listing.clips {
        not _rest.has(done)
          and digest_of(listing.fingerprints, done) == digest
          and is_development_clip(known, places, done, its_rows, digest)
      }
    }

    digest = digest_of(listing.fingerprints, name) else continue
    if staying.has(digest) { continue }
    names = holders.get(digest) else continue
    if names.any(seen => is_same(known, seen, name, rows)) { staying.add(digest) }
  }

  staying
}

// Maps a digest to all the clips that have had those bytes.
type Holders = Map<Text, List<Text>>

spec fn is_holder(holders: Holders, name: Text, digest: Text) -> Bool {
  holders.get(digest) is some(names) and names.has(name)
}

fn development_holders(known: Clips, places: Places) -> Holders {
  claim every name: Text {
    every digest: Text {
      is_holder(result, name, digest)
        == (places.get(name) == :development and has_had(known, name, digest))
    }
  }

  var holders = Holders()
  for name, clip in known {
    invariant every other: Text {
      every digest: Text {
        is_holder(holders, other, digest)
          == (not _rest.has(other)
            and places.get(other) == :development
            and has_had(known, other, digest))
      }
    }

    if places.get(name) == :development { note_holder(edit holders, name, clip.traces) }
  }

  holders
}

fn note_holder(edit holders: Holders, name: Text, traces: [Trace]) {
  claim every other: Text {
    every digest: Text {
      is_holder(holders, other, digest)
        == (is_holder(old holders, other, digest)
          or (other == name and traces.has(:contents(digest))))
    }
  }

  for trace in traces {
    if trace is :contents(digest) { holders.get_or_insert(digest, []).push(name) }
  }
}

// When a development clip's bytes have moved, the rows that list them now describe what developers
// have seen. So the development clip gains their traces, as if its own rows had been corrected.
//
// Bytes that stay in development are left out. Failed recordings can be identical, and one in
// development would otherwise cost every test drive that has another.
pub fn follow_development(edit known: Clips, places: Places, staying: Set<Text>, listing: Listing) {
  claim knows_all(known, old known)
  claim changes_only_traces(old known, known)
  claim every name, clip in listing.clips {
    if digest_of(listing.fingerprints, name) is some(digest)
        and has_been_in(old known, places, :development, digest)
        and not staying.has(digest) {
      any seen, place in places { place == :development and knows(known, seen, clip.traces) }
    }
  }

  claim every seen, clip in known {
    every trace in clip.traces {
      traces_of(old known, seen).has(trace) or any name, rows in listing.clips {
        rows.traces.has(trace)
          and digest_of(listing.fingerprints, name) is some(digest)
          and places.get(seen) == :development
          and has_had(old known, seen, digest)
          and not staying.has(digest)
      }
    }
  }

  var moved = owners_in(known, places, :development)
  moved.retain((digest, _) => not staying.has(digest))
  add_rows(edit known, moved, listing)

  // Repeats are dropped afterwards, since thousands of files may have the same bytes.
  drop_repeats(edit known, moved.values())
}

// Whether the clip's file holds bytes from quarantine that it didn't hold in the last run. Bytes
// that have also been in development follow that side, where quarantine protects nothing.
pub spec fn takes_quarantined_bytes(
  known: Clips,
  places: Places,
  last_run: Fingerprints,
  listing: Listing,
  name: Text,
) -> Bool {
  listing.clips.has(name)
    and digest_of(listing.fingerprints, name) is some(digest)
    and digest_of(last_run, name) != digest
    and has_been_in(known, places, :quarantine, digest)
    and not has_been_in(known, places, :development, digest)
}

// Returns the clips that have to be quarantined because a quarantined file has been renamed or
// copied to them.
pub fn follow_quarantine(
  known: Clips,
  places: Places,
  last_run: Fingerprints,
  listing: Listing,
) -> List<Text> {
  claim every name: Text {
    result.has(name) == takes_quarantined_bytes(known, places, last_run, listing, name)
  }

  quarantined = owners_in(known, places, :quarantine)
  seen = owners_in(known, places, :development)
  listing.clips.keys().filter(name => {
    digest_of(listing.fingerprints, name) is some(digest)
      and digest_of(last_run, name) != digest
      and quarantined.has(digest)
      and not seen.has(digest)
  })
}

// Maps a digest to a clip that has had those bytes.
type Owners = Map<Text, Text>

fn owners_in(known: Clips, places: Places, place: Place) -> Owners {
  claim every digest: Text {
    result.has(digest) == has_been_in(known, places, place, digest)
  }

  claim every digest, name in result { places.get(name) == place and has_had(known, name, digest) }

  var owners = Owners()
  for name, clip in known {
    invariant every digest, owner in owners {
      places.get(owner) == place and has_had(known, owner, digest)
    }

    invariant every other: Text {
      every digest: Text {
        if not _rest.has(other) and places.get(other) == place and has_had(known, other, digest) {
          owners.has(digest)
        }
      }
    }

    if places.get(name) == place { note_owner(edit owners, name, clip.traces) }
  }

  owners
}

fn note_owner(edit owners: Owners, name: Text, traces: [Trace]) {
  claim every digest: Text {
    owners.get(digest)
      == if traces.has(:contents(digest)) { name } else { (old owners).get(digest) }
  }

  for trace in traces {
    if trace is :contents(digest) { owners[digest] = name }
  }
}

spec fn owner_of(owners: Owners, listing: Listing, name: Text) -> Text? {
  owners.get(try digest_of(listing.fingerprints, name))
}

// Gives each listed clip's traces to the owner of its bytes.
fn add_rows(edit known: Clips, owners: Owners, listing: Listing) {
  claim changes_only_traces(old known, known)
  claim knows_all(known, old known)
  claim every name, rows in listing.clips {
    if owner_of(owners, listing, name) is some(owner) { knows(known, owner, rows.traces) }
  }

  claim every owner, clip in known {
    every trace in clip.traces {
      traces_of(old known, owner).has(trace) or any name, rows in listing.clips {
        rows.traces.has(trace) and owner_of(owners, listing, name) == owner
      }
    }
  }

  for name, rows in listing.clips {
    digest = digest_of(listing.fingerprints, name) else continue
    owner = owners.get(digest) else continue
    edit clip = known.get(owner) else panic("an owner is a known clip")
    clip.traces.extend(rows.traces)
  }
}

fn drop_repeats(edit known: Clips, names: [Text]) {
  claim changes_only_traces(old known, known)
  claim every name: Text {
    every trace: Trace {
      traces_of(known, name).has(trace) == traces_of(old known, name).has(trace)
    }
  }

  for name in names {
    edit clip = known.get(name) else panic("an owner is a known clip")
    clip.traces = Set.of(clip.traces).keys()
  }
}
