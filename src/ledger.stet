// The memory of every run so far. The trees and the report are made from this alone.
import json { Json }
import ./assignment
import ./clips { Clip, Clips }
import ./fingerprints { Fingerprints }
import ./goals { Goals }
import ./listing { Listing }
import ./split { Place, Places, is_leak_free, keeps_places, quarantines_only_bridges, traces_of }
import ./traces { are_related }

pub data Ledger { goals: Goals, clips: Clips, places: Places, fingerprints: Fingerprints = Map() }

pub Ledger is Json { is_saved = true }

pub fn Ledger.new(goals: Goals) -> Ledger { Ledger { goals, clips: Clips(), places: Places() } }

// The names of the clips that belong in one tree.
pub fn Ledger.members(self, place: Place) -> List<Text> {
  assignment.members(@clips, @places, place)
}

// Nothing that developers have seen is forgotten.
pub spec fn remembers_development(was: Ledger, now: Ledger) -> Bool {
  knows_all(now.clips, was.clips) and every name, place in was.places {
    place != :development or now.places.get(name) == :development
  }
}

pub spec fn knows_all(known: Clips, facts: Clips) -> Bool {
  every name, clip in facts {
    every trace in clip.traces { traces_of(known, name).has(trace) }
  }
}

// The listed clips are just those of the manifest, and show just the conditions that it gives them.
pub spec fn mirrors(known: Clips, listed: Clips) -> Bool {
  (every name, clip in known { clip.is_listed == listed.has(name) })
    and every name, clip in listed {
      known.get(name) is some(entry) and entry.conditions == clip.conditions
    }
}

// Each clip, and each of its traces, was known before or is listed now.
pub spec fn invents_nothing(was: Clips, listed: Clips, now: Clips) -> Bool {
  every name, clip in now {
    (was.has(name) or listed.has(name)) and every trace in clip.traces {
      traces_of(was, name).has(trace) or traces_of(listed, name).has(trace)
    }
  }
}

// Takes in where clips were found in the trees. That differs from the ledger if someone has moved a
// link, or has restored an older ledger.
pub fn Ledger.observe(edit self, found: Places) {
  claim remembers_development(old self, self)
  claim every name: Text {
    @places.get(name)
      == if found.get(name) is some(place) and overrules(place, (old @places).get(name)) {
        place
      } else {
        (old @places).get(name)
      }
  }

  for name, place in found {
    if overrules(place, @places.get(name)) { @places[name] = place }
  }
}

// Of two places, believe the one where developers are likelier to have seen the clip.
pub fn overrules(found: Place, recorded: Place?) -> Bool {
  found == :development or recorded is none or recorded == :test
}

// Takes in the clips that the manifest lists now, and places the new ones.
pub fn Ledger.update(edit self, take listing: Listing) {
  claim is_leak_free(@clips, @places)
  claim knows_all(@clips, listing.clips)
  claim mirrors(@clips, listing.clips)
  claim invents_nothing(old @clips, listing.clips, @clips)
  claim every name, _ in listing.clips { @places.has(name) }
  claim remembers_development(old self, self)
  claim keeps_places(@clips, old @places, @places)
  claim quarantines_only_bridges(@clips, old @places, @places)

  // The harm to rule out: a test clip that developers had worked with, or a relative of one, by
  // what the manifest said of their clip then and says of the test clip now.
  claim every seen, seen_place in old @places {
    every name, place in @places {
      if seen_place == :development and place == :test {
        name != seen
          and not are_related(traces_of(old @clips, seen), traces_of(listing.clips, name))
      }
    }
  }

  merge(edit @clips, listing.clips)
  @places = assignment.assign(@clips, @places, @goals)
  @fingerprints = listing.fingerprints
}

// A clip keeps its old traces beside its new ones. If it was cut again under the same name, its
// side has still seen the old frames.
fn merge(edit known: Clips, listed: Clips) {
  claim knows_all(known, old known)
  claim knows_all(known, listed)
  claim mirrors(known, listed)
  claim invents_nothing(old known, listed, known)

  for name, edit clip in known { clip.is_listed = listed.has(name) }

  for name, clip in listed {
    invariant every other, entry in known { entry.is_listed == listed.has(other) }
    invariant every other, facts in listed {
      _rest.has(other) or (known.get(other) is some(entry) and entry.conditions == facts.conditions)
    }

    edit entry = known.get_or_insert(name, Clip {})
    entry.conditions = clip.conditions
    entry.traces.append(clip.traces.filter(trace => not entry.traces.has(trace)))
  }
}
