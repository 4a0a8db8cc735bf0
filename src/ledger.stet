// The memory of every run so far. The trees and the report are made from this alone.
import json { Json }
import ./assignment
import ./clips { Clip, Clips, knows_all, traces_of }
import ./fingerprints { Fingerprints }
import ./goals { Goals }
import ./listing { Listing }
import ./renames
import ./rules {
  follows_development, follows_quarantine, has_left_development, invents_nothing,
  is_apart_from_test, is_from_quarantine, is_seen, mirrors, places_fairly, protects_test_tree,
  records_listing, remembers_development, tests_nothing_seen,
}
import ./split { Place, Places, is_leak_free, keeps_places, quarantines_only_bridges }
import ./traces { Trace, new_traces }

pub data Ledger { goals: Goals, clips: Clips, places: Places, fingerprints: Fingerprints = Map() }

pub Ledger is Json { is_saved = true }

pub fn Ledger.new(goals: Goals) -> Ledger { Ledger { goals, clips: Clips(), places: Places() } }

// The names of the clips that belong in one tree.
pub fn Ledger.members(self, place: Place) -> List<Text> {
  assignment.members(@clips, @places, place)
}

// Takes in where clips were found in the trees. That differs from the ledger if someone has moved a
// link, or has restored an older ledger.
pub fn Ledger.observing(take self, found: Places) -> Ledger {
  claim identical(result, Ledger { ..self, places: result.places })
  claim remembers_development(self, result)
  claim every name: Text {
    result.places.get(name)
      == if found.get(name) is some(place) and overrules(place, @places.get(name)) {
        place
      } else {
        @places.get(name)
      }
  }

  // Whatever `overrules` says, a link outside the test tree counts, and none frees a clip for test.
  claim every name, place in found {
    place == :test or result.places.get(name) == place or result.places.get(name) == :development
  }

  claim every name, place in @places { place == :test or result.places.get(name) != :test }

  var ledger = self
  for name, place in found {
    if overrules(place, ledger.places.get(name)) { ledger.places[name] = place }
  }

  ledger
}

// Of two places, believe the one where developers are likelier to have seen the clip.
pub fn overrules(found: Place, recorded: Place?) -> Bool {
  found == :development or recorded is none or recorded == :test
}

// Takes in the clips that the manifest lists now, and places the new ones.
pub fn Ledger.update(edit self, take listing: Listing) {
  claim is_leak_free(@clips, @places)
  claim records_listing(old self, listing, self)
  claim protects_test_tree(old self, listing, self)
  claim places_fairly(old self, listing, self)
  claim @goals == old @goals

  @learn(listing)
  @quarantine_renamed(listing)
  @place_clips()

  // The search is quicker with these taken one at a time.
  prove tests_nothing_seen(old self, listing, self)
  prove follows_development(old self, listing, self)
  prove follows_quarantine(old self, listing, self) by {
    rules.quarantine_is_followed(old self, listing, self)
  }

  @fingerprints = listing.fingerprints
}

fn Ledger.learn(edit self, listing: Listing) {
  claim identical(self, Ledger { ..old self, clips: @clips })
  claim knows_all(@clips, old @clips)
  claim knows_all(@clips, listing.clips)
  claim mirrors(@clips, listing.clips)
  claim invents_nothing(old self, listing, @clips)
  claim every name, rows in listing.clips {
    if has_left_development(old self, listing, name) or is_seen(old self, rows.traces) {
      is_seen(self, rows.traces)
    }
  }

  staying = renames.staying_digests(@clips, @places, listing)
  merge(edit @clips, listing.clips)
  renames.follow_development(edit @clips, @places, staying, listing)
}

fn Ledger.quarantine_renamed(edit self, listing: Listing) {
  proved require knows_all(@clips, listing.clips)
  claim identical(self, Ledger { ..old self, places: @places })
  claim every name: Text {
    @places.get(name)
      == if is_from_quarantine(old self, listing, self, name) {
        :quarantine
      } else {
        (old @places).get(name)
      }
  }

  claim every name: Text {
    (@places.get(name) == :development) == ((old @places).get(name) == :development)
  }

  renamed = renames.follow_quarantine(@clips, @places, @fingerprints, listing)
  quarantine(edit @places, renamed)
}

fn quarantine(edit places: Places, names: [Text]) {
  claim every name: Text {
    places.get(name) == if names.has(name) { :quarantine } else { (old places).get(name) }
  }

  for name in names { places[name] = :quarantine }
}

fn Ledger.place_clips(edit self) {
  claim identical(self, Ledger { ..old self, places: @places })
  claim is_leak_free(@clips, @places)
  claim every name, _ in @clips { @places.has(name) }
  claim keeps_places(@clips, old @places, @places)
  claim quarantines_only_bridges(@clips, old @places, @places)
  claim every traces: List<Trace> {
    if is_seen(old self, traces) { is_apart_from_test(@clips, @places, traces) }
  }

  @places = assignment.assign(@clips, @places, @goals)
}

// A clip keeps its old traces beside its new ones. If it was cut again under the same name, its
// side has still seen the old frames.
fn merge(edit known: Clips, listed: Clips) {
  claim knows_all(known, old known)
  claim knows_all(known, listed)
  claim mirrors(known, listed)
  claim every name, clip in known {
    ((old known).has(name) or listed.has(name)) and every trace in clip.traces {
      traces_of(old known, name).has(trace) or traces_of(listed, name).has(trace)
    }
  }

  for name, edit clip in known { clip.is_listed = listed.has(name) }

  for name, clip in listed {
    invariant every other, entry in known { entry.is_listed == listed.has(other) }

    edit entry = known.get_or_insert(name, Clip {})
    entry.conditions = clip.conditions
    entry.traces.append(new_traces(entry.traces, clip.traces))
  }
}
