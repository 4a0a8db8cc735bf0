// The memory of every run so far. The trees and the report are made from this alone.
import json { Json }
import ./assignment
import ./clips { Clip, Clips, knows, knows_all, traces_of }
import ./fingerprints { Fingerprints, digest_of }
import ./goals { Goals }
import ./listing { Listing }
import ./renames { has_been_in, has_had, stays_in_development, takes_quarantined_bytes }
import ./split {
  Place, Places, has_relative, is_bridge, is_leak_free, keeps_places, quarantines_only_bridges,
}
import ./traces { Trace, are_related }

pub data Ledger { goals: Goals, clips: Clips, places: Places, fingerprints: Fingerprints = Map() }

pub Ledger is Json { is_saved = true }

pub fn Ledger.new(goals: Goals) -> Ledger { Ledger { goals, clips: Clips(), places: Places() } }

// The names of the clips that belong in one tree.
pub fn Ledger.members(self, place: Place) -> List<Text> {
  assignment.members(@clips, @places, place)
}

// Nothing that developers have seen is forgotten.
pub spec fn remembers_development(was: Ledger, now: Ledger) -> Bool {
  knows_all(now.clips, was.clips) and every name, place in was.places {
    place != :development or now.places.get(name) == :development
  }
}

// The listed clips are just those of the manifest, and show just the conditions that it gives them.
pub spec fn mirrors(known: Clips, listed: Clips) -> Bool {
  (every name, clip in known { clip.is_listed == listed.has(name) })
    and every name, clip in listed {
      known.get(name) is some(entry) and entry.conditions == clip.conditions
    }
}

// Each clip was known before or is listed now, and so is each of its traces. Only a development
// clip whose bytes have moved gains traces that are listed under another name.
pub spec fn invents_nothing(was: Ledger, listing: Listing, now: Clips) -> Bool {
  every name, clip in now {
    (was.clips.has(name) or listing.clips.has(name)) and every trace in clip.traces {
      traces_of(was.clips, name).has(trace)
        or traces_of(listing.clips, name).has(trace)
        or is_listed_for_its_bytes(was, listing, name, trace)
    }
  }
}

spec fn is_listed_for_its_bytes(was: Ledger, listing: Listing, seen: Text, trace: Trace) -> Bool {
  was.places.get(seen) == :development and any name, rows in listing.clips {
    rows.traces.has(trace)
      and digest_of(listing.fingerprints, name) is some(digest)
      and (has_had(was.clips, seen, digest) or has_had(listing.clips, seen, digest))
      and not stays_in_development(was.places, was.fingerprints, listing, digest)
  }
}

// The harm to rule out when a file is renamed: a test clip that's related to bytes that developers
// have had, by what the manifest now says of those bytes.
pub spec fn follows_development(was: Ledger, listing: Listing, now: Ledger) -> Bool {
  every name, rows in listing.clips {
    if has_left_development(was, listing, name) {
      is_apart_from_test(now.clips, now.places, rows.traces)
    }
  }
}

// Whether the listed clip has bytes that a development clip had, and that none has kept.
spec fn has_left_development(was: Ledger, listing: Listing, name: Text) -> Bool {
  digest_of(listing.fingerprints, name) is some(digest)
    and has_been_in(was.clips, was.places, :development, digest)
    and not stays_in_development(was.places, was.fingerprints, listing, digest)
}

spec fn is_apart_from_test(clips: Clips, places: Places, traces: [Trace]) -> Bool {
  every held_out, place in places {
    place != :test or not are_related(traces, traces_of(clips, held_out))
  }
}

// Whether the ledger has one development clip with all of these traces.
spec fn is_seen(ledger: Ledger, traces: [Trace]) -> Bool {
  any name, place in ledger.places { place == :development and knows(ledger.clips, name, traces) }
}

// Every clip stays where it was, except a test clip that has turned out to be related to a
// development clip, or whose file has been replaced by a quarantined one.
pub spec fn moves_only_leaks(was: Ledger, listing: Listing, now: Ledger) -> Bool {
  every name, place in was.places {
    now.places.get(name)
      == if place == :test
          and (has_relative(now.clips, was.places, name, :development)
            or is_from_quarantine(was, listing, now, name)) {
              :quarantine
            } else {
              place
            }
  }
}

// A new clip is quarantined only if it's directly related to a clip on each side, or is a
// quarantined one under another name.
pub spec fn quarantines_for_cause(was: Ledger, listing: Listing, now: Ledger) -> Bool {
  every name, place in now.places {
    if place == :quarantine and not was.places.has(name) {
      is_bridge(now.clips, now.places, name) or is_from_quarantine(was, listing, now, name)
    }
  }
}

spec fn is_from_quarantine(was: Ledger, listing: Listing, now: Ledger, name: Text) -> Bool {
  takes_quarantined_bytes(now.clips, was.places, was.fingerprints, listing, name)
}

// Bytes that have been in quarantine never enter the test tree, and only enter development if
// they have been there too, or have been written over one of its clips.
pub spec fn follows_quarantine(was: Ledger, listing: Listing, now: Ledger) -> Bool {
  every name, _ in listing.clips {
    if digest_of(listing.fingerprints, name) is some(digest)
        and has_been_in(was.clips, was.places, :quarantine, digest)
        and digest_of(was.fingerprints, name) != digest {
      now.places.get(name) == :quarantine
        or (now.places.get(name) == :development
          and has_been_in(now.clips, was.places, :development, digest))
    }
  }
}

// Takes in where clips were found in the trees. That differs from the ledger if someone has moved a
// link, or has restored an older ledger.
pub fn Ledger.observe(edit self, found: Places) {
  claim remembers_development(old self, self)
  claim every name: Text {
    @places.get(name)
      == if found.get(name) is some(place) and overrules(place, (old @places).get(name)) {
        place
      } else {
        (old @places).get(name)
      }
  }

  for name, place in found {
    if overrules(place, @places.get(name)) { @places[name] = place }
  }
}

// Of two places, believe the one where developers are likelier to have seen the clip.
pub fn overrules(found: Place, recorded: Place?) -> Bool {
  found == :development or recorded is none or recorded == :test
}

// Takes in the clips that the manifest lists now, and places the new ones.
pub fn Ledger.update(edit self, take listing: Listing) {
  claim is_leak_free(@clips, @places)
  claim knows_all(@clips, listing.clips)
  claim mirrors(@clips, listing.clips)
  claim invents_nothing(old self, listing, @clips)
  claim every name, _ in listing.clips { @places.has(name) }
  claim remembers_development(old self, self)
  claim follows_development(old self, listing, self)
  claim follows_quarantine(old self, listing, self)
  claim moves_only_leaks(old self, listing, self)
  claim quarantines_for_cause(old self, listing, self)

  // The harm to rule out: a test clip that developers had worked with, or a relative of one, by
  // what the manifest said of their clip then and says of the test clip now.
  claim every seen, seen_place in old @places {
    every name, place in @places {
      if seen_place == :development and place == :test {
        name != seen
          and not are_related(traces_of(old @clips, seen), traces_of(listing.clips, name))
      }
    }
  }

  @learn(listing)
  @quarantine_renamed(listing)
  @place_clips()
  @fingerprints = listing.fingerprints
}

fn Ledger.learn(edit self, listing: Listing) {
  claim identical(self, Ledger { ..old self, clips: @clips })
  claim knows_all(@clips, old @clips)
  claim knows_all(@clips, listing.clips)
  claim mirrors(@clips, listing.clips)
  claim invents_nothing(old self, listing, @clips)
  claim every name, rows in listing.clips {
    if has_left_development(old self, listing, name) { is_seen(self, rows.traces) }
  }

  merge(edit @clips, listing.clips)
  renames.follow_development(edit @clips, @places, @fingerprints, listing)
}

fn Ledger.quarantine_renamed(edit self, listing: Listing) {
  proved require knows_all(@clips, listing.clips)
  claim identical(self, Ledger { ..old self, places: @places })
  claim every name: Text {
    @places.get(name)
      == if is_from_quarantine(old self, listing, self, name) {
        :quarantine
      } else {
        (old @places).get(name)
      }
  }

  claim every name: Text {
    (@places.get(name) == :development) == ((old @places).get(name) == :development)
  }

  renamed = renames.follow_quarantine(@clips, @places, @fingerprints, listing)
  quarantine(edit @places, renamed)
}

fn quarantine(edit places: Places, names: [Text]) {
  claim every name: Text {
    places.get(name) == if names.has(name) { :quarantine } else { (old places).get(name) }
  }

  for name in names { places[name] = :quarantine }
}

fn Ledger.place_clips(edit self) {
  claim identical(self, Ledger { ..old self, places: @places })
  claim is_leak_free(@clips, @places)
  claim every name, _ in @clips { @places.has(name) }
  claim keeps_places(@clips, old @places, @places)
  claim quarantines_only_bridges(@clips, old @places, @places)
  claim every traces: List<Trace> {
    if is_seen(old self, traces) { is_apart_from_test(@clips, @places, traces) }
  }

  @places = assignment.assign(@clips, @places, @goals)
}

// A clip keeps its old traces beside its new ones. If it was cut again under the same name, its
// side has still seen the old frames.
fn merge(edit known: Clips, listed: Clips) {
  claim knows_all(known, old known)
  claim knows_all(known, listed)
  claim mirrors(known, listed)
  claim every name, clip in known {
    ((old known).has(name) or listed.has(name)) and every trace in clip.traces {
      traces_of(old known, name).has(trace) or traces_of(listed, name).has(trace)
    }
  }

  for name, edit clip in known { clip.is_listed = listed.has(name) }

  for name, clip in listed {
    invariant every other, entry in known { entry.is_listed == listed.has(other) }
    invariant every other, facts in listed {
      _rest.has(other) or (known.get(other) is some(entry) and entry.conditions == facts.conditions)
    }

    edit entry = known.get_or_insert(name, Clip {})
    entry.conditions = clip.conditions
    entry.traces.append(clip.traces.filter(trace => not entry.traces.has(trace)))
  }
}
