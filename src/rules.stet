// The rules for how `update`, `freeze` and `forget` may change the ledger. Only claims use them.
// The first rule of all, that no related clips are on opposite sides, is `is_leak_free` in
// split.stet. The rules for the report and the trees are in report.stet and survey.stet.
part proofs/rules

import ./clips { Clips, knows, knows_all, traces_of }
import ./fingerprints { digest_of }
import ./ledger { Ledger }
import ./listing { Listing }
import ./options { UpdateOptions }
import ./same_bytes/copies { is_moved }
import ./same_bytes/holders { has_been_in, has_had }
import ./same_bytes/overwrites { is_spread, is_written_over }
import ./same_bytes/quarantine { shares_quarantined_bytes, takes_quarantined_bytes }
import ./same_bytes/twins {
  gains_only_twins_rows, has_overlapping_twin, is_overlapping_twin, is_twin,
}
import ./split { Places, has_relative, is_apart_from_test, is_bridge, is_leak_free }
import ./traces { Trace, are_related, share_frames }

// ---- Every save that an update makes ----

// Nothing that developers have seen is forgotten.
pub spec fn remembers_development(was: Ledger, now: Ledger) -> Bool {
  knows_all(now.clips, was.clips) and every name, place in was.places {
    place != :development or now.places.get(name) == :development
  }
}

// No version's record changes, and a clip that has been withdrawn stays out of test.
pub spec fn keeps_versions(was: Ledger, now: Ledger) -> Bool {
  identical(now.versions, was.versions) and every name, place in was.places {
    place == :test or now.places.get(name) is some(:development | :quarantine)
  }
}

// ---- What developers have had, which an update saves before it stops ----

// Once developers can play these clips, just they have moved to development, with any that have
// been written over a clip that's now there.
pub spec fn records_played(was: Ledger, listing: Listing, played: Set<Text>, now: Ledger) -> Bool {
  opaque
  records_moves(was, listing, now) and every name: Text {
    (now.places.get(name) == :development)
      == (was.places.get(name) == :development
        or played.has(name)
        or is_written_over_development(was, listing, now, name))
  }
}

// The same for the clips whose bytes have been found in development.
pub spec fn records_copies(was: Ledger, listing: Listing, digests: Set<Text>, now: Ledger) -> Bool {
  opaque
  records_moves(was, listing, now) and every name: Text {
    (now.places.get(name) == :development)
      == (was.places.get(name) == :development
        or is_moved(was.clips, was.places, listing, digests, name)
        or is_written_over_development(was, listing, now, name))
  }
}

spec fn is_written_over_development(
  was: Ledger,
  listing: Listing,
  now: Ledger,
  name: Text,
) -> Bool {
  any file, place in now.places {
    place == :development and is_written_over(was.clips, was.places, listing, name, file)
  }
}

// Apart from the clips that have moved to development, just the test clips that are related to it
// have left their place. No row is invented.
pub spec fn records_moves(was: Ledger, listing: Listing, now: Ledger) -> Bool {
  opaque
  now.goals == was.goals and every name: Text {
    (now.places.get(name) == :development
        or now.places.get(name)
          == if was.places.get(name) == :test
              and has_relative(now.clips, now.places, name, :development) {
                :quarantine
              } else {
                was.places.get(name)
              })
      and every trace in traces_of(now.clips, name) {
        traces_of(was.clips, name).has(trace) or traces_of(listing.clips, name).has(trace)
      }
  }
}

// The harm to rule out: a development clip's file that plays another clip, which isn't recorded as
// developers'. Bytes that development has had before show nothing, since they may be anyone's.
pub spec fn follows_overwrites(was: Ledger, listing: Listing, now: Ledger) -> Bool {
  every file, _ in listing.clips {
    if was.places.get(file) == :development
        and was.clips.has(file)
        and digest_of(listing.fingerprints, file) is some(digest)
        and not has_been_in(was.clips, was.places, :development, digest) {
      every name, _ in was.clips {
        if has_had(was.clips, name, digest) { now.places.get(name) == :development }
      }
    }
  }
}

// ---- An update that places the listed clips ----

// The rules for a whole update, under the goals that its options give.
pub spec fn is_update(
  observed: Ledger,
  options: UpdateOptions,
  listing: Listing,
  now: Ledger,
) -> Bool {
  was = Ledger { ..observed, goals: options.applied_to(observed.goals) }
  records_listing(was, listing, now)
    and protects_test_tree(was, listing, now)
    and places_fairly(was, listing, now)
    and now.goals == was.goals
}

// The ledger says what the listing does, and nothing that it doesn't.
pub spec fn records_listing(was: Ledger, listing: Listing, now: Ledger) -> Bool {
  opaque
  knows_all(now.clips, listing.clips)
    and mirrors(now.clips, listing.clips)
    and invents_nothing(was, listing, now.clips)
    and identical(now.fingerprints, listing.fingerprints)
}

// The listed clips are just those of the manifest, and show just the conditions that it gives them.
pub spec fn mirrors(known: Clips, listed: Clips) -> Bool {
  (every name, clip in known { clip.is_listed == listed.has(name) })
    and every name, clip in listed {
      known.get(name) is some(entry) and entry.conditions == clip.conditions
    }
}

// Each clip was known before or is listed now, and so is each of its traces. Only a development
// clip, or a new one, gains traces that are listed for its bytes under another name.
pub spec fn invents_nothing(was: Ledger, listing: Listing, now: Clips) -> Bool {
  every name, clip in now {
    (was.clips.has(name) or listing.clips.has(name)) and every trace in clip.traces {
      traces_of(was.clips, name).has(trace)
        or traces_of(listing.clips, name).has(trace)
        or is_listed_for_its_bytes(was, listing, name, trace)
    }
  }
}

spec fn is_listed_for_its_bytes(was: Ledger, listing: Listing, seen: Text, trace: Trace) -> Bool {
  was.places.get(seen) is none | some(:development) and any name, rows in listing.clips {
    rows.traces.has(trace) and has_bytes_of(was, listing, name, seen)
  }
}

spec fn has_bytes_of(was: Ledger, listing: Listing, name: Text, seen: Text) -> Bool {
  digest_of(listing.fingerprints, name) is some(digest)
    and (has_had(was.clips, seen, digest) or has_had(listing.clips, seen, digest))
}

pub spec fn protects_test_tree(was: Ledger, listing: Listing, now: Ledger) -> Bool {
  opaque
  remembers_development(was, now)
    and tests_nothing_seen(was, listing, now)
    and follows_development(was, listing, now)
    and tests_no_twin(listing, now)
    and follows_quarantine(was, listing, now)
    and tests_nothing_quarantined(was.places, listing, now)
}

// The harm to rule out: a test clip that developers had worked with, or a relative of one, by what
// the manifest said of their clip then and says of the test clip now.
pub spec fn tests_nothing_seen(was: Ledger, listing: Listing, now: Ledger) -> Bool {
  every seen, seen_place in was.places {
    every name, place in now.places {
      if seen_place == :development and place == :test {
        name != seen and not are_related(traces_of(was.clips, seen), traces_of(listing.clips, name))
      }
    }
  }
}

// The harm to rule out when a file is renamed, even an empty one: a test clip that's related to
// rows that a development clip has had.
pub spec fn follows_development(was: Ledger, listing: Listing, now: Ledger) -> Bool {
  every _, rows in listing.clips {
    if is_seen(was, rows.traces) { is_apart_from_test(now.clips, now.places, rows.traces) }
  }
}

// Whether the ledger has one development clip with all of these traces.
pub spec fn is_seen(ledger: Ledger, traces: [Trace]) -> Bool {
  any name, place in ledger.places { place == :development and knows(ledger.clips, name, traces) }
}

// The harm to rule out when files are identical: a test clip that's related to a listed file with a
// development clip's bytes.
pub spec fn tests_no_twin(listing: Listing, now: Ledger) -> Bool {
  every name, rows in listing.clips {
    if digest_of(listing.fingerprints, name) is some(digest)
        and has_been_in(now.clips, now.places, :development, digest) {
      is_apart_from_test(now.clips, now.places, rows.traces)
    }
  }
}

// Bytes that have been in quarantine never enter the test tree, and only enter development if
// they have been there too, or have been written over one of its clips.
pub spec fn follows_quarantine(was: Ledger, listing: Listing, now: Ledger) -> Bool {
  every name, _ in listing.clips {
    if digest_of(listing.fingerprints, name) is some(digest)
        and has_been_in(was.clips, was.places, :quarantine, digest)
        and digest_of(was.fingerprints, name) != digest {
      now.places.get(name) == :quarantine
        or (now.places.get(name) == :development
          and has_been_in(now.clips, was.places, :development, digest))
    }
  }
}

// The harm to rule out: a new test clip with a quarantined clip's bytes, even if it's this very
// update that quarantines that clip.
pub spec fn tests_nothing_quarantined(before: Places, listing: Listing, now: Ledger) -> Bool {
  every name, _ in listing.clips {
    if not before.has(name)
        and now.places.get(name) == :test
        and digest_of(listing.fingerprints, name) is some(digest) {
      not has_been_in(now.clips, now.places, :quarantine, digest)
    }
  }
}

// Without this, an update that dropped or quarantined every clip would protect the test tree.
pub spec fn places_fairly(was: Ledger, listing: Listing, now: Ledger) -> Bool {
  opaque
  moves_only_leaks(was, listing, now)
    and quarantines_for_cause(was, listing, now)
    and gains_only_from_twins(was, listing, now.clips)
    and every name, _ in listing.clips { now.places.has(name) }
}

// Every clip stays where it was, except a test clip that has turned out to be related to a
// development clip, or whose file has been replaced by a quarantined one.
pub spec fn moves_only_leaks(was: Ledger, listing: Listing, now: Ledger) -> Bool {
  every name, place in was.places {
    now.places.get(name)
      == if place == :test
          and (has_relative(now.clips, was.places, name, :development)
            or is_related_to_overlapped(was, listing, now, name)
            or is_from_quarantine(was, listing, now, name)) {
              :quarantine
            } else {
              place
            }
  }
}

// A clip that only joins development now costs no test clip, unless it has an overlapping twin.
spec fn is_related_to_overlapped(was: Ledger, listing: Listing, now: Ledger, name: Text) -> Bool {
  any seen, place in now.places {
    place == :development
      and is_overlapped_by_twin(was, listing, seen)
      and are_related(traces_of(now.clips, seen), traces_of(now.clips, name))
  }
}

// A new clip is quarantined only if it's directly related to a clip on each side, or another clip
// in quarantine has had its bytes.
pub spec fn quarantines_for_cause(was: Ledger, listing: Listing, now: Ledger) -> Bool {
  every name, place in now.places {
    if place == :quarantine and not was.places.has(name) {
      is_bridge(now.clips, now.places, name)
        or is_from_quarantine(was, listing, now, name)
        or shares_quarantined_bytes(now.clips, now.places, name)
    }
  }
}

pub spec fn is_from_quarantine(was: Ledger, listing: Listing, now: Ledger, name: Text) -> Bool {
  takes_quarantined_bytes(now.clips, was.places, was.fingerprints, listing, name)
}

// The opposite harm: test clips that are lost to identical bytes alone. A clip only gains what
// isn't listed for it if a file has both its bytes and some of its frames.
pub spec fn gains_only_from_twins(was: Ledger, listing: Listing, now: Clips) -> Bool {
  every seen, clip in now {
    is_overlapped_by_twin(was, listing, seen) or every trace in clip.traces {
      traces_of(was.clips, seen).has(trace) or traces_of(listing.clips, seen).has(trace)
    }
  }
}

pub spec fn is_overlapped_by_twin(was: Ledger, listing: Listing, seen: Text) -> Bool {
  opaque
  any name, rows in listing.clips {
    name != seen
      and has_bytes_of(was, listing, name, seen)
      and (share_frames(rows.traces, traces_of(was.clips, seen))
        or share_frames(rows.traces, traces_of(listing.clips, seen)))
  }
}

// An update stops for these files, since a failed recording should cost no test clip, and a real
// copy has to. Each has a twin in development and a relative in test, and shares no frame with any
// twin.
pub spec fn is_in_doubt(listing: Listing, now: Ledger, file: Text) -> Bool {
  not is_apart_from_test(now.clips, now.places, traces_of(listing.clips, file))
    and (any seen, _ in now.places { is_twin(now.clips, now.places, listing, file, seen) })
    and every seen, _ in now.places {
      not is_overlapping_twin(now.clips, now.places, listing, file, seen)
    }
}

// The harm to rule out: a version that holds a clip which is gone, or whose file has other bytes.
pub spec fn holds_frozen_bytes(listing: Listing, now: Ledger) -> Bool {
  every _, version in now.versions {
    every name, digest in version.digests {
      if version.holds(now, name) {
        listing.clips.has(name) and digest_of(listing.fingerprints, name) == digest
      }
    }
  }
}

// ---- Freezing and forgetting ----

// Freezing adds one version, of the test tree, and changes nothing else.
pub spec fn adds_version(was: Ledger, name: Text, now: Ledger) -> Bool {
  identical(now, Ledger { ..was, versions: now.versions })
    and not was.versions.has(name)
    and now.versions.get(name) is some(version)
    and version.is_test_tree(was)
    and every other: Text {
      other == name or identical(now.versions.get(other), was.versions.get(other))
    }
}

// Forgetting drops just these clips, and changes nothing else.
pub spec fn forgets_only(was: Ledger, names: Set<Text>, now: Ledger) -> Bool {
  identical(now, Ledger { ..was, clips: now.clips, places: now.places }) and every name: Text {
    if names.has(name) {
      not now.clips.has(name) and not now.places.has(name)
    } else {
      identical(now.clips.get(name), was.clips.get(name))
        and now.places.get(name) == was.places.get(name)
    }
  }
}

// The harm to rule out: losing the record of a clip that's listed, or that has to stay out of test.
pub spec fn keeps_what_binds(was: Ledger, now: Ledger) -> Bool {
  every name: Text {
    if was.clips.get(name)?.is_listed == true
        or was.places.get(name) is some(:development | :quarantine) {
      identical(now.clips.get(name), was.clips.get(name))
        and now.places.get(name) == was.places.get(name)
    }
  }
}
