// What an update has to do to the ledger. Only claims use these.
import ./clips { Clips, knows, knows_all, traces_of }
import ./fingerprints { digest_of }
import ./ledger { Ledger }
import ./listing { Listing }
import ./renames { has_been_in, has_had, stays_in_development, takes_quarantined_bytes }
import ./split { Places, has_relative, is_bridge, is_leak_free }
import ./traces { Trace, are_related, share_frames }

// The ledger says what the listing does, and nothing that it doesn't.
pub spec fn records_listing(was: Ledger, listing: Listing, now: Ledger) -> Bool {
  opaque
  knows_all(now.clips, listing.clips)
    and mirrors(now.clips, listing.clips)
    and invents_nothing(was, listing, now.clips)
    and identical(now.fingerprints, listing.fingerprints)
}

pub spec fn protects_test_tree(was: Ledger, listing: Listing, now: Ledger) -> Bool {
  opaque
  remembers_development(was, now)
    and tests_nothing_seen(was, listing, now)
    and follows_development(was, listing, now)
    and tests_no_twin(listing, now)
    and follows_quarantine(was, listing, now)
}

// Without this, an update that dropped or quarantined every clip would protect the test tree.
pub spec fn places_fairly(was: Ledger, listing: Listing, now: Ledger) -> Bool {
  opaque
  moves_only_leaks(was, listing, now)
    and quarantines_for_cause(was, listing, now)
    and gains_only_from_copies(was, listing, now.clips)
    and every name, _ in listing.clips { now.places.has(name) }
}

// The harm to rule out: a test clip that developers had worked with, or a relative of one, by what
// the manifest said of their clip then and says of the test clip now.
pub spec fn tests_nothing_seen(was: Ledger, listing: Listing, now: Ledger) -> Bool {
  every seen, seen_place in was.places {
    every name, place in now.places {
      if seen_place == :development and place == :test {
        name != seen and not are_related(traces_of(was.clips, seen), traces_of(listing.clips, name))
      }
    }
  }
}

// Nothing that developers have seen is forgotten.
pub spec fn remembers_development(was: Ledger, now: Ledger) -> Bool {
  knows_all(now.clips, was.clips) and every name, place in was.places {
    place != :development or now.places.get(name) == :development
  }
}

// The listed clips are just those of the manifest, and show just the conditions that it gives them.
pub spec fn mirrors(known: Clips, listed: Clips) -> Bool {
  (every name, clip in known { clip.is_listed == listed.has(name) })
    and every name, clip in listed {
      known.get(name) is some(entry) and entry.conditions == clip.conditions
    }
}

// Each clip was known before or is listed now, and so is each of its traces. Only a development
// clip whose bytes have moved gains traces that are listed under another name.
pub spec fn invents_nothing(was: Ledger, listing: Listing, now: Clips) -> Bool {
  every name, clip in now {
    (was.clips.has(name) or listing.clips.has(name)) and every trace in clip.traces {
      traces_of(was.clips, name).has(trace)
        or traces_of(listing.clips, name).has(trace)
        or is_listed_for_its_bytes(was, listing, name, trace)
    }
  }
}

spec fn is_listed_for_its_bytes(was: Ledger, listing: Listing, seen: Text, trace: Trace) -> Bool {
  was.places.get(seen) == :development and any name, rows in listing.clips {
    rows.traces.has(trace)
      and digest_of(listing.fingerprints, name) is some(digest)
      and (has_had(was.clips, seen, digest) or has_had(listing.clips, seen, digest))
      and not stays_in_development(was.clips, was.places, listing, digest)
  }
}

// The harm to rule out when a file is renamed: a test clip that's related to bytes that developers
// have had, by what the manifest now says of those bytes.
pub spec fn follows_development(was: Ledger, listing: Listing, now: Ledger) -> Bool {
  every name, rows in listing.clips {
    if has_left_development(was, listing, name) or is_seen(was, rows.traces) {
      is_apart_from_test(now.clips, now.places, rows.traces)
    }
  }
}

// The harm to rule out when files are identical: a test clip that's related to a listed file with a
// development clip's bytes.
pub spec fn tests_no_twin(listing: Listing, now: Ledger) -> Bool {
  every name, rows in listing.clips {
    if digest_of(listing.fingerprints, name) is some(digest)
        and has_been_in(now.clips, now.places, :development, digest) {
      is_apart_from_test(now.clips, now.places, rows.traces)
    }
  }
}

// The opposite harm: test clips that are lost to identical bytes alone. A clip only gains what
// isn't listed for it if a file has both its bytes and some of its frames.
pub spec fn gains_only_from_copies(was: Ledger, listing: Listing, now: Clips) -> Bool {
  every seen, clip in now {
    has_copy(was, listing, seen) or every trace in clip.traces {
      traces_of(was.clips, seen).has(trace) or traces_of(listing.clips, seen).has(trace)
    }
  }
}

spec fn has_copy(was: Ledger, listing: Listing, seen: Text) -> Bool {
  any name, rows in listing.clips {
    name != seen
      and has_bytes_of(was, listing, name, seen)
      and (share_frames(rows.traces, traces_of(was.clips, seen))
        or share_frames(rows.traces, traces_of(listing.clips, seen)))
  }
}

spec fn has_bytes_of(was: Ledger, listing: Listing, name: Text, seen: Text) -> Bool {
  digest_of(listing.fingerprints, name) is some(digest)
    and (has_had(was.clips, seen, digest) or has_had(listing.clips, seen, digest))
}

// Whether the listed clip has bytes that a development clip had, and that none has kept.
pub spec fn has_left_development(was: Ledger, listing: Listing, name: Text) -> Bool {
  digest_of(listing.fingerprints, name) is some(digest)
    and has_been_in(was.clips, was.places, :development, digest)
    and not stays_in_development(was.clips, was.places, listing, digest)
}

pub spec fn is_apart_from_test(clips: Clips, places: Places, traces: [Trace]) -> Bool {
  every held_out, place in places {
    place != :test or not are_related(traces, traces_of(clips, held_out))
  }
}

// Whether the ledger has one development clip with all of these traces.
pub spec fn is_seen(ledger: Ledger, traces: [Trace]) -> Bool {
  any name, place in ledger.places { place == :development and knows(ledger.clips, name, traces) }
}

// Every clip stays where it was, except a test clip that has turned out to be related to a
// development clip, or whose file has been replaced by a quarantined one.
spec fn moves_only_leaks(was: Ledger, listing: Listing, now: Ledger) -> Bool {
  every name, place in was.places {
    now.places.get(name)
      == if place == :test
          and (has_relative(now.clips, was.places, name, :development)
            or is_from_quarantine(was, listing, now, name)) {
              :quarantine
            } else {
              place
            }
  }
}

// A new clip is quarantined only if it's directly related to a clip on each side, or is a
// quarantined one under another name.
spec fn quarantines_for_cause(was: Ledger, listing: Listing, now: Ledger) -> Bool {
  every name, place in now.places {
    if place == :quarantine and not was.places.has(name) {
      is_bridge(now.clips, now.places, name) or is_from_quarantine(was, listing, now, name)
    }
  }
}

pub spec fn is_from_quarantine(was: Ledger, listing: Listing, now: Ledger, name: Text) -> Bool {
  takes_quarantined_bytes(now.clips, was.places, was.fingerprints, listing, name)
}

// Bytes that have been in quarantine never enter the test tree, and only enter development if
// they have been there too, or have been written over one of its clips.
pub spec fn follows_quarantine(was: Ledger, listing: Listing, now: Ledger) -> Bool {
  every name, _ in listing.clips {
    if digest_of(listing.fingerprints, name) is some(digest)
        and has_been_in(was.clips, was.places, :quarantine, digest)
        and digest_of(was.fingerprints, name) != digest {
      now.places.get(name) == :quarantine
        or (now.places.get(name) == :development
          and has_been_in(now.clips, was.places, :development, digest))
    }
  }
}

pub proof fn quarantine_is_followed(was: Ledger, listing: Listing, now: Ledger) {
  require is_leak_free(now.clips, now.places)
  require remembers_development(was, now), knows_all(now.clips, listing.clips)
  require every name, _ in listing.clips {
    now.places.has(name)
      and if is_from_quarantine(was, listing, now, name) { now.places.get(name) == :quarantine }
  }

  claim follows_quarantine(was, listing, now)

  prove every name: Text {
    every digest: Text {
      if has_had(now.clips, name, digest)
          and has_been_in(now.clips, was.places, :development, digest) {
        now.places.get(name) != :test
      }
    }
  }
}
