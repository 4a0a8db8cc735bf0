// Says which clips have had which bytes. The rest of this folder follows a clip's bytes to other
// files, with a module for each way that they turn up:
// - duplicates.stet: in two listed files that start at the same frame, which are then one clip.
// - twins.stet: a development clip's bytes, in a listed file outside development.
// - quarantine.stet: a quarantined clip's bytes, in any other listed file.
// - overwrites.stet: another clip's bytes, in a development clip's own file.
// - copies.stet: any clip's bytes, in a file that someone has left in the development tree.
import ../clips { Clips, traces_of }
import ../listing { Listing }
import ../split { Place, Places }
import ../traces { Trace }

pub spec fn has_had(clips: Clips, name: Str, digest: Text) -> Bool {
  traces_of(clips, name).has(:contents(digest))
}

// A link shows its file as it is now, so bytes count even before an update has taken them in.
pub spec fn is_holder(known: Clips, listing: Listing, name: Text, digest: Text) -> Bool {
  has_had(known, name, digest) or has_had(listing.clips, name, digest)
}

// Whether a clip in that place has ever had these bytes.
pub spec fn has_been_in(clips: Clips, places: Places, place: Place, digest: Text) -> Bool {
  any name, its_place in places { its_place == place and has_had(clips, name, digest) }
}

// The digests of all the bytes that the clips in that place have had.
pub fn digests_in(known: Clips, places: Places, place: Place) -> Set<Text> {
  claim every digest: Text {
    result.has(digest) == has_been_in(known, places, place, digest)
  }

  var digests = Set<Text>()
  for name, clip in known {
    invariant every digest: Text {
      digests.has(digest) == any done, its_place in places {
        its_place == place and not _rest.has(done) and has_had(known, done, digest)
      }
    }

    if places.get(name) == place { note_digests(edit digests, clip.traces) }
  }

  digests
}

fn note_digests(edit digests: Set<Text>, traces: [Trace]) {
  claim every digest: Text {
    digests.has(digest) == ((old digests).has(digest) or traces.has(:contents(digest)))
  }

  for trace in traces {
    if trace is :contents(digest) { digests.add(digest) }
  }
}

// Maps a digest to the clips that have had those bytes, in the order that they became known.
pub type Holders = Map<Text, Set<Text>>

pub spec fn holds(holders: Holders, name: Text, digest: Text) -> Bool {
  holders.get(digest) is some(names) and names.has(name)
}

// All the holders of these digests, by the ledger or by the listing.
pub fn holders_of(known: Clips, listing: Listing, digests: Set<Text>) -> Holders {
  claim every digest: Text {
    every name: Text {
      holds(result, name, digest)
        == (digests.has(digest) and is_holder(known, listing, name, digest))
    }
  }

  var holders = holders_among(known, digests, _ => true)
  note_holders(edit holders, listing.clips, digests, _ => true)
  holders
}

// Those of their known holders for which `counts` is true.
pub fn holders_among(known: Clips, digests: Set<Text>, counts: fn(Str) -> Bool) -> Holders {
  claim every digest: Text {
    every name: Text {
      holds(result, name, digest)
        == (counts(name) and digests.has(digest) and has_had(known, name, digest))
    }
  }

  var holders = Holders()
  note_holders(edit holders, known, digests, counts)
  holders
}

// Of several holders, the latest is likeliest to have the name that people know.
pub fn latest_holder(holders: Holders, digest: Text) -> Text? {
  claim if result is some(name) {
    holds(holders, name, digest)
  } else {
    every name: Text { not holds(holders, name, digest) }
  }

  names = try holders.get(digest)
  if names.is_empty() { none } else { names.key_at(names.size - 1) }
}

fn note_holders(edit holders: Holders, clips: Clips, digests: Set<Text>, counts: fn(Str) -> Bool) {
  claim every digest: Text {
    every name: Text {
      holds(holders, name, digest)
        == (holds(old holders, name, digest)
          or (counts(name) and digests.has(digest) and has_had(clips, name, digest)))
    }
  }

  for name, clip in clips {
    invariant every digest: Text {
      every other: Text {
        holds(holders, other, digest)
          == (holds(old holders, other, digest)
            or (not _rest.has(other)
              and counts(other)
              and digests.has(digest)
              and has_had(clips, other, digest)))
      }
    }

    if counts(name) { note_holder(edit holders, name, clip.traces, digests) }
  }
}

fn note_holder(edit holders: Holders, name: Text, traces: [Trace], digests: Set<Text>) {
  claim every digest: Text {
    every other: Text {
      holds(holders, other, digest)
        == (holds(old holders, other, digest)
          or (other == name and digests.has(digest) and traces.has(:contents(digest))))
    }
  }

  for trace in traces {
    if trace is :contents(digest) and digests.has(digest) {
      holders.get_or_insert(digest, Set()).add(name)
    }
  }
}
