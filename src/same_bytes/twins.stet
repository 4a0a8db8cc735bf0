// A listed file outside development and a development clip that has had its bytes are twins. Bytes
// can't tell one recording under two names from two failed recordings, so the frames decide. Twins
// that overlap are one recording, and others stop the update if the file has a relative in test.
part proofs/twins

import ../clips { Clips, changes_only_traces, knows, knows_all, traces_in, traces_of }
import ../fingerprints { digest_of }
import ../listing { Listing }
import ../split { Places, footprint_of, is_apart_from_test }
import ../traces { Trace, new_traces, share_frames }
import ./cuts { Cuts }
import ./holders { has_been_in, has_had, holders_among, latest_holder }

// Maps a listed file to a twin.
pub type Twins = Map<Text, Text>

pub spec fn is_twin(
  known: Clips,
  places: Places,
  listing: Listing,
  file: Text,
  seen: Text,
) -> Bool {
  listing.clips.has(file)
    and places.get(file) != :development
    and places.get(seen) == :development
    and digest_of(listing.fingerprints, file) is some(digest)
    and has_had(known, seen, digest)
}

// Twins overlap if they've been listed with a frame in common.
pub spec fn is_overlapping_twin(
  known: Clips,
  places: Places,
  listing: Listing,
  file: Text,
  seen: Text,
) -> Bool {
  opaque
  is_twin(known, places, listing, file, seen)
    and share_frames(traces_of(listing.clips, file), traces_of(known, seen))
}

// Whether another listed file has the clip's bytes and some of its frames.
pub spec fn has_overlapping_twin(known: Clips, listing: Listing, seen: Text) -> Bool {
  opaque
  any file, rows in listing.clips {
    file != seen
      and digest_of(listing.fingerprints, file) is some(digest)
      and has_had(known, seen, digest)
      and share_frames(rows.traces, traces_of(known, seen))
  }
}

// An overlapping twin's rows describe what developers have seen. So the development clip gains
// their traces, as if its own rows had been corrected. Returns the clips that gained any.
pub fn gain_overlapping_rows(edit known: Clips, places: Places, listing: Listing) -> List<Text> {
  claim adds_overlapping_rows(old known, places, listing, known)
  claim every seen in result {
    any file, _ in listing.clips { is_overlapping_twin(old known, places, listing, file, seen) }
  }

  claim if result.is_empty() {
    identical(known, old known) and every file, rows in listing.clips {
      every seen: Text {
        if is_overlapping_twin(known, places, listing, file, seen) {
          any name, place in places { place == :development and knows(known, name, rows.traces) }
        }
      }
    }
  }

  overlapping = with_new_rows(known, find_overlapping(known, places, listing), listing)
  if overlapping.is_empty() { return [] }
  add_rows(edit known, overlapping, listing)

  // Repeats are dropped afterwards, since thousands of files may have the same bytes.
  gainers = Set.of(overlapping.values()).keys()
  drop_repeats(edit known, gainers)
  gainers
}

// Leaves out the files whose twins have all their rows already.
fn with_new_rows(known: Clips, take twins: Twins, listing: Listing) -> Twins {
  claim every file, seen in result { twins.get(file) == seen }
  claim every file, seen in twins {
    result.get(file) == seen or knows(known, seen, traces_of(listing.clips, file))
  }

  var kept = twins
  kept.retain((file, seen) => {
    not new_traces(traces_in(known, seen), traces_in(listing.clips, file)).is_empty()
  })

  kept
}

// The files that have a twin, and whose rows are related to a test clip.
pub fn near_test(known: Clips, places: Places, listing: Listing) -> Twins {
  claim every file, seen in result { is_twin(known, places, listing, file, seen) }
  claim every file, rows in listing.clips {
    result.has(file)
      == (places.get(file) != :development
        and digest_of(listing.fingerprints, file) is some(digest)
        and has_been_in(known, places, :development, digest)
        and not is_apart_from_test(known, places, rows.traces))
  }

  var twins = find_twins(known, places, listing)
  if twins.is_empty() { return twins }
  test = footprint_of(known, places, :test)

  // The footprint and the claim compare traces in opposite orders.
  prove every one: Trace {
    every other: Trace { one.meets(other) == other.meets(one) }
  }

  twins.retain((file, _) => test.touches(traces_in(listing.clips, file)))
  twins
}

fn find_twins(known: Clips, places: Places, listing: Listing) -> Twins {
  claim every file, seen in result { is_twin(known, places, listing, file, seen) }
  claim every file, _ in listing.clips {
    if places.get(file) != :development
        and digest_of(listing.fingerprints, file) is some(digest)
        and has_been_in(known, places, :development, digest) {
      result.has(file)
    }
  }

  digests = digests_outside_development(places, listing)
  holders = holders_among(known, digests, name => places.get(name) == :development)
  var twins = Twins()
  for file, _ in listing.clips {
    digest = digest_of(listing.fingerprints, file) else continue
    seen = latest_holder(holders, digest) else continue
    if places.get(file) != :development { twins[file] = seen }
  }

  twins
}

fn find_overlapping(known: Clips, places: Places, listing: Listing) -> Twins {
  claim every file, seen in result { is_overlapping_twin(known, places, listing, file, seen) }
  claim every file: Text {
    every seen: Text {
      if is_overlapping_twin(known, places, listing, file, seen) { result.has(file) }
    }
  }

  cuts = development_cuts(known, places, digests_outside_development(places, listing))
  var overlapping = Twins()
  for file, rows in listing.clips {
    invariant every done: Text {
      every seen: Text {
        if not _rest.has(done) and is_overlapping_twin(known, places, listing, done, seen) {
          overlapping.has(done)
        }
      }
    }

    digest = digest_of(listing.fingerprints, file) else continue
    if places.get(file) == :development { continue }
    if cuts.overlapping(digest, rows.traces) is some(seen) { overlapping[file] = seen }
  }

  overlapping
}

fn digests_outside_development(places: Places, listing: Listing) -> Set<Text> {
  claim every file, _ in listing.clips {
    if places.get(file) != :development and digest_of(listing.fingerprints, file) is some(digest) {
      result.has(digest)
    }
  }

  var digests = Set<Text>()
  for file, _ in listing.clips {
    digest = digest_of(listing.fingerprints, file) else continue
    if places.get(file) != :development { digests.add(digest) }
  }

  digests
}

// The frames of the development clips that have had any of these bytes.
fn development_cuts(known: Clips, places: Places, digests: Set<Text>) -> Cuts {
  claim every digest: Text {
    every seen: Text {
      every trace: Trace {
        result.has(digest, seen, trace)
          == (places.get(seen) == :development
            and is_cut(traces_of(known, seen), digests, digest, trace))
      }
    }
  }

  var cuts = Cuts()
  for name, clip in known {
    invariant every digest: Text {
      every seen: Text {
        every trace: Trace {
          cuts.has(digest, seen, trace)
            == (not _rest.has(seen)
              and places.get(seen) == :development
              and is_cut(traces_of(known, seen), digests, digest, trace))
        }
      }
    }

    if places.get(name) == :development { add_cuts(edit cuts, digests, name, clip.traces) }
  }

  cuts
}

spec fn is_cut(traces: [Trace], digests: Set<Text>, digest: Text, trace: Trace) -> Bool {
  digests.has(digest)
    and traces.has(:contents(digest))
    and trace is :frames(_, _)
    and traces.has(trace)
}

fn add_cuts(edit cuts: Cuts, digests: Set<Text>, clip: Text, traces: [Trace]) {
  claim every digest: Text {
    every seen: Text {
      every trace: Trace {
        cuts.has(digest, seen, trace)
          == ((old cuts).has(digest, seen, trace)
            or (seen == clip and is_cut(traces, digests, digest, trace)))
      }
    }
  }

  for at, own in traces {
    invariant every digest: Text {
      every seen: Text {
        every trace: Trace {
          cuts.has(digest, seen, trace)
            == ((old cuts).has(digest, seen, trace)
              or (seen == clip
                and is_cut(traces, digests, digest, trace)
                and traces[..at].has(:contents(digest))))
        }
      }
    }

    if own is :contents(digest) and digests.has(digest) { cuts.add(digest, clip, traces) }
  }
}

// Gives each file's traces to its twin.
fn add_rows(edit known: Clips, twins: Twins, listing: Listing) {
  claim changes_only_traces(old known, known)
  claim knows_all(known, old known)
  claim every file, rows in listing.clips {
    if twins.get(file) is some(seen) { knows(known, seen, rows.traces) }
  }

  claim every seen: Text {
    every trace in traces_of(known, seen) {
      traces_of(old known, seen).has(trace)
        or any file, rows in listing.clips { rows.traces.has(trace) and twins.get(file) == seen }
    }
  }

  for file, rows in listing.clips {
    seen = twins.get(file) else continue
    edit clip = known.get(seen) else panic("a twin is a known clip")
    clip.traces.extend(rows.traces)
  }
}

fn drop_repeats(edit known: Clips, names: [Text]) {
  claim changes_only_traces(old known, known)
  claim every name: Text {
    every trace: Trace {
      traces_of(known, name).has(trace) == traces_of(old known, name).has(trace)
    }
  }

  for name in names {
    edit clip = known.get(name) else panic("a twin is a known clip")
    clip.traces = Set.of(clip.traces).keys()
  }
}

// What one call of `gain_overlapping_rows` does.
spec fn adds_overlapping_rows(was: Clips, places: Places, listing: Listing, now: Clips) -> Bool {
  opaque
  knows_all(now, was) and changes_only_traces(was, now) and every seen: Text {
    every trace in traces_of(now, seen) {
      traces_of(was, seen).has(trace) or any file, rows in listing.clips {
        rows.traces.has(trace) and is_overlapping_twin(was, places, listing, file, seen)
      }
    }
  }
}

// What any number of calls do. A clip only gains what's listed for its bytes, and only if it has an
// overlapping twin, and is in development or new.
pub spec fn gains_only_twins_rows(
  was: Clips,
  places: Places,
  listing: Listing,
  now: Clips,
) -> Bool {
  opaque
  knows_all(now, was) and changes_only_traces(was, now) and every seen, clip in now {
    every trace in clip.traces {
      traces_of(was, seen).has(trace)
        or (places.get(seen) is none | some(:development)
          and has_overlapping_twin(was, listing, seen)
          and any file, rows in listing.clips {
            rows.traces.has(trace)
              and digest_of(listing.fingerprints, file) is some(digest)
              and has_had(was, seen, digest)
          })
    }
  }
}
