// Keeps a quarantined clip's bytes out of test, so that giving its file another name undoes
// nothing. A file that's quarantined for having them is a follower. `later_followers` finds those
// that get the bytes once the clip is in quarantine, and `new_followers` those that arrive in the
// very update that puts it there.
part proofs/quarantine

import ../clips { Clips, knows_all, traces_in }
import ../fingerprints { Fingerprints, digest_of }
import ../listing { Listing }
import ../split { Places, footprint_of, has_relative, is_leak_free, keeps_places }
import ../traces { Footprint }
import ./holders { Holders, digests_in, has_been_in, has_had, holders_among, holds, latest_holder }

// Whether the clip's file holds bytes from quarantine that it didn't hold in the last run. Bytes
// that have also been in development follow that side, where quarantine protects nothing.
pub spec fn takes_quarantined_bytes(
  known: Clips,
  places: Places,
  last_run: Fingerprints,
  listing: Listing,
  name: Text,
) -> Bool {
  listing.clips.has(name)
    and digest_of(listing.fingerprints, name) is some(digest)
    and digest_of(last_run, name) != digest
    and has_been_in(known, places, :quarantine, digest)
    and not has_been_in(known, places, :development, digest)
}

// Returns the clips that have to be quarantined because a quarantined file has been renamed or
// copied to them.
pub fn later_followers(
  known: Clips,
  places: Places,
  last_run: Fingerprints,
  listing: Listing,
) -> List<Text> {
  claim every name: Text {
    result.has(name) == takes_quarantined_bytes(known, places, last_run, listing, name)
  }

  quarantined = digests_in(known, places, :quarantine)
  if quarantined.is_empty() { return [] }
  seen = digests_in(known, places, :development)
  listing.clips.keys().filter(name => {
    digest_of(listing.fingerprints, name) is some(digest)
      and digest_of(last_run, name) != digest
      and quarantined.has(digest)
      and not seen.has(digest)
  })
}

pub spec fn share_bytes(known: Clips, one: Text, other: Text) -> Bool {
  opaque
  one != other and any digest: Text {
    has_had(known, one, digest) and has_had(known, other, digest)
  }
}

pub spec fn shares_quarantined_bytes(known: Clips, places: Places, name: Text) -> Bool {
  any other, place in places { place == :quarantine and share_bytes(known, name, other) }
}

// No clip that has entered test since `before` has had a quarantined clip's bytes.
pub spec fn keeps_quarantined_bytes_from_test(known: Clips, before: Places, now: Places) -> Bool {
  opaque
  every name, place in now {
    every digest: Text {
      if place == :test and not before.has(name) and has_had(known, name, digest) {
        not has_been_in(known, now, :quarantine, digest)
      }
    }
  }
}

// Returns the new clips that have to be quarantined together, or none if `proposed` can stand.
pub fn new_followers(known: Clips, before: Places, proposed: Places) -> List<Text> {
  claim have_cause(known, before, proposed, result)
  claim if result.is_empty() { tests_none_contested(known, before, proposed) }

  quarantined = digests_in(known, proposed, :quarantine)
  arrivals = contested(known, before, proposed, quarantined)
  if arrivals.is_empty() { return [] }

  leaders = holders_among(known, Set.of(arrivals.keys()), name => proposed.get(name) == :quarantine)
  development = footprint_of(known, before, :development)
  others = development_without(known, proposed, arrivals)
  var followed = Set<Text>()
  for digest, names in arrivals {
    invariant every name in followed {
      not before.has(name) and any other: Text {
        share_bytes(known, name, other)
          and (followed.has(other) or (before.has(other) and proposed.get(other) == :quarantine))
      }
    }

    invariant every done: Text {
      every name: Text {
        if not _rest.has(done) and holds(arrivals, name, done) and proposed.get(name) == :test {
          followed.has(name)
        }
      }
    }

    leader = latest_holder(leaders, digest) else panic("only quarantined bytes are contested")
    is_withdrawn = before.has(leader)
    prove every name: Text { names.has(name) == holds(arrivals, name, digest) }
    prove is_withdrawn or names.has(leader)
    prove any name in names { share_bytes(known, leader, name) }
    prove every name in names { name == leader or share_bytes(known, name, leader) }
    if names.any(name => proposed.get(name) == :test)
        or names.any(name => is_cause(known, proposed, development, others, is_withdrawn, name)) {
      followed.add_all(names)
    }
  }

  followed.keys()
}

// Whether this clip is a reason to keep its bytes out of development too. `others` is development
// as it's proposed, but without the contested clips.
fn is_cause(
  known: Clips,
  proposed: Places,
  development: Footprint,
  others: Footprint,
  is_withdrawn: Bool,
  name: Str,
) -> Bool {
  if proposed.get(name) == :quarantine {
    // If only files with its own bytes tie it to development, it's left to twins.stet.
    others.touches(traces_in(known, name))
  } else {
    // A file with a withdrawn clip's bytes only joins development if it would whatever the goals.
    is_withdrawn and not development.touches(traces_in(known, name))
  }
}

// Whether a new clip has bytes that are now in quarantine, and haven't been in development.
spec fn is_contested(
  known: Clips,
  before: Places,
  proposed: Places,
  name: Text,
  digest: Text,
) -> Bool {
  not before.has(name)
    and has_had(known, name, digest)
    and has_been_in(known, proposed, :quarantine, digest)
    and not has_been_in(known, before, :development, digest)
}

// The new clips with such bytes, unless all that have them are quarantined already.
fn contested(known: Clips, before: Places, proposed: Places, quarantined: Set<Text>) -> Holders {
  proved require every digest: Text {
    quarantined.has(digest) == has_been_in(known, proposed, :quarantine, digest)
  }

  claim every digest, names in result {
    (any name in names { proposed.get(name) != :quarantine }) and every name: Text {
      names.has(name) == is_contested(known, before, proposed, name, digest)
    }
  }

  claim every name: Text {
    every digest: Text {
      if is_contested(known, before, proposed, name, digest) and proposed.get(name) == :test {
        holds(result, name, digest)
      }
    }
  }

  var holders = holders_among(known, quarantined, name => not before.has(name))
  holders.retain((_, names) => names.any(name => proposed.get(name) != :quarantine))
  if holders.is_empty() { return holders }
  seen = digests_in(known, before, :development)
  holders.retain((digest, _) => not seen.has(digest))
  holders
}

fn development_without(known: Clips, places: Places, holders: Holders) -> Footprint {
  var left_out = Set<Text>(), footprint = Footprint()
  for _, names in holders { left_out.add_all(names) }
  for name, clip in known {
    if places.get(name) == :development and not left_out.has(name) { footprint.add(clip.traces) }
  }

  footprint
}

// Each of these is new, and has the bytes of another of them, or of an old clip in quarantine.
pub spec fn have_cause(known: Clips, before: Places, proposed: Places, names: [Text]) -> Bool {
  every name in names {
    not before.has(name) and any other: Text {
      share_bytes(known, name, other)
        and (names.has(other) or (before.has(other) and proposed.get(other) == :quarantine))
    }
  }
}

pub spec fn tests_none_contested(known: Clips, before: Places, proposed: Places) -> Bool {
  opaque
  every name: Text {
    every digest: Text {
      proposed.get(name) != :test or not is_contested(known, before, proposed, name, digest)
    }
  }
}

// Each new clip in quarantine has the bytes of another that's there, or will be withdrawn.
pub spec fn followers_have_cause(was: Places, known: Clips, now: Places) -> Bool {
  opaque
  every name, place in now {
    if place == :quarantine and not was.has(name) {
      any other: Text {
        share_bytes(known, name, other) and is_bound_for_quarantine(known, now, other)
      }
    }
  }
}

spec fn is_bound_for_quarantine(known: Clips, places: Places, name: Text) -> Bool {
  opaque
  places.get(name) == :quarantine
    or (places.get(name) == :test and has_relative(known, places, name, :development))
}
