// The memory of every run so far. The trees and the report are made from this alone.
import json { Json }
import ./assignment
import ./clips { Clip, Clips, knows_all, traces_in, traces_of }
import ./fingerprints { Fingerprints }
import ./goals { Goals }
import ./listing { Listing }
import ./rules {
  adds_version, follows_overwrites, forgets_only, holds_frozen_bytes, is_from_quarantine,
  is_in_doubt, keeps_versions, mirrors, places_fairly, protects_test_tree, records_copies,
  records_listing, records_moves, records_played, remembers_development,
}
import ./same_bytes/copies { is_moved }
import ./same_bytes/overwrites
import ./same_bytes/quarantine {
  followers_have_cause, keeps_quarantined_bytes_from_test, shares_quarantined_bytes,
}
import ./same_bytes/twins {
  Twins, gains_only_twins_rows, has_overlapping_twin, is_overlapping_twin,
}
import ./split { Place, Places, is_apart_from_test, is_bridge, is_leak_free }
import ./traces { Footprint, Trace, add_new, are_related }
import ./versions { Version, Versions }

pub data Ledger {
  goals: Goals,
  clips: Clips,
  places: Places,
  fingerprints: Fingerprints = Map(),
  versions: Versions = Map(),
}

pub Ledger is Json { is_saved = true }

pub fn Ledger.new(goals: Goals) -> Ledger { Ledger { goals, clips: Clips(), places: Places() } }

// The names of the clips that belong in one tree.
pub fn Ledger.members(self, place: Place) -> List<Text> {
  assignment.members(@clips, @places, place)
}

// Records the test tree as the newest version.
pub fn Ledger.freeze(edit self, name: Str) -> Version {
  require not @versions.has(name)
  claim adds_version(old self, name, self) and identical(@versions.get(name), some(result))

  version = Version.of(self)
  @versions[name] = version
  version
}

// Drops these clips from the record, but not from the versions that froze them.
pub fn Ledger.forget(edit self, names: Set<Text>) {
  claim forgets_only(old self, names, self)
  claim if is_leak_free(old @clips, old @places) { is_leak_free(@clips, @places) }

  // The other clips keep their order, which is the one that `why` names them in.
  @clips.retain((name, _) => not names.has(name))
  @places.retain((name, _) => not names.has(name))
}

// Takes in where clips were found in the trees. That differs from the ledger if someone has moved a
// link, or has restored an older ledger.
pub fn Ledger.observing(take self, found: Places) -> Ledger {
  claim identical(result, Ledger { ..self, places: result.places })
  claim remembers_development(self, result)
  claim every name: Text {
    result.places.get(name)
      == if found.get(name) is some(place) and overrules(place, @places.get(name)) {
        place
      } else {
        @places.get(name)
      }
  }

  // Whatever `overrules` says, a link outside the test tree counts, and none frees a clip for test.
  claim every name, place in found {
    place == :test or result.places.get(name) == place or result.places.get(name) == :development
  }

  claim every name, place in @places { place == :test or result.places.get(name) != :test }

  var ledger = self
  for name, place in found {
    if overrules(place, ledger.places.get(name)) { ledger.places[name] = place }
  }

  ledger
}

// Of two places, believe the one where developers are likelier to have seen the clip.
pub fn overrules(found: Place, recorded: Place?) -> Bool {
  found == :development or recorded is none or recorded == :test
}

// Moves the clips whose bytes have been found in development there. Returns false if none had to.
pub fn Ledger.record_copies(edit self, listing: Listing, digests: Set<Text>) -> Bool {
  claim if result {
    is_leak_free(@clips, @places) and records_copies(old self, listing, digests, self)
  }

  claim result == any name: Text { is_moved(old @clips, old @places, listing, digests, name) }
  claim remembers_development(old self, self)
  claim keeps_versions(old self, self)

  holders = copies.moved_clips(@clips, @places, listing, digests)
  not holders.is_empty() and not @record_played(listing, Set.of(holders)).is_empty()
}

// Moves the clips that developers can play to development, and withdraws their test relatives. They
// are those given, and any that a development clip's file has been overwritten with. Nothing else
// is taken from the listing. Returns the clips that weren't there yet.
pub fn Ledger.record_played(edit self, listing: Listing, played: Set<Text>) -> List<Text> {
  claim if result.is_empty() {
    identical(self, old self)
  } else {
    is_leak_free(@clips, @places) and records_played(old self, listing, played, self)
  }

  claim every name in played { @places.get(name) == :development }
  claim follows_overwrites(old self, listing, self)
  claim remembers_development(old self, self)
  claim keeps_versions(old self, self)

  reached = overwrites.spread(@clips, @places, listing, played)
  moved = reached.keys().filter(name => @places.get(name) != :development)
  proof rules.overwrites_are_followed(self, listing, played, reached)
  if moved.is_empty() { return moved }
  @move_to_development(listing, moved)
  proof rules.played_are_recorded(old self, listing, played, reached, self)
  moved
}

fn Ledger.move_to_development(edit self, listing: Listing, moved: [Text]) {
  claim is_leak_free(@clips, @places) and records_moves(old self, listing, self)
  claim every name: Text {
    (@places.get(name) == :development)
      == ((old @places).get(name) == :development or moved.has(name))
  }

  claim remembers_development(old self, self)
  claim keeps_versions(old self, self)

  put(edit @places, moved, :development)
  @take_in(listing, moved)

  // A test clip may be a relative only by rows that no update has taken in yet.
  var seen = Footprint()
  for name in moved { seen.add(traces_in(@clips, name)) }
  @take_in(listing, listing.clips.keys().filter(name => {
    @places.get(name) == :test
      and listing.clips.get(name) is some(rows)
      and seen.touches(rows.traces)
  }))

  put(edit @places, split.leaks(@clips, @places), :quarantine)
}

// Takes in what the listing says of just these clips.
fn Ledger.take_in(edit self, listing: Listing, names: [Text]) {
  claim identical(self, Ledger { ..old self, clips: @clips, fingerprints: @fingerprints })
  claim every name: Text {
    every trace: Trace {
      traces_of(@clips, name).has(trace)
        == (traces_of(old @clips, name).has(trace)
          or (names.has(name) and traces_of(listing.clips, name).has(trace)))
    }
  }

  for name in names {
    rows = listing.clips.get(name) else continue
    edit clip = @clips.get_or_insert(name, Clip {})
    clip.is_listed = true
    clip.conditions = rows.conditions
    add_new(edit clip.traces, rows.traces)
    @fingerprints[name] =
      listing.fingerprints.get(name) else panic("every listed file has been read")
  }
}

// Files that may be either failed recordings or real copies of development clips.
pub data InDoubt { twins: Twins }

// Takes in the clips that the manifest lists now, and places the new ones. If it fails, the ledger
// is left as it would have been, and mustn't be saved.
pub fn Ledger.update(edit self, take listing: Listing) {
  claim is_leak_free(@clips, @places)
  claim records_listing(old self, listing, self)
  claim if succeeds { protects_test_tree(old self, listing, self) }
  claim places_fairly(old self, listing, self)
  claim @goals == old @goals
  claim keeps_versions(old self, self), holds_frozen_bytes(listing, self)
  claim if fails InDoubt { twins: named } {
    not named.is_empty()
      and every file: Text { named.has(file) == is_in_doubt(listing, self, file) }
  }

  merge(edit @clips, listing.clips)
  @quarantine_later_followers(listing)
  spec learned = self
  @place_clips(listing)

  // The search is quicker with the rules taken one at a time.
  proof twins.gaining_rows_adds_no_bytes(learned.clips, learned.places, listing, @clips)
  prove every name: Text {
    is_from_quarantine(old self, listing, self, name)
      == is_from_quarantine(old self, listing, learned, name)
  }

  proof rules.only_twins_rows_are_gained(old self, listing, learned, @clips)
  prove remembers_development(old self, self) and knows_all(@clips, listing.clips)
  proof rules.seen_rows_are_kept_apart(old self, listing, self)
  prove rules.moves_only_leaks(old self, listing, self)
  prove rules.quarantines_for_cause(old self, listing, self)
  prove rules.follows_quarantine(old self, listing, self) by {
    rules.quarantine_is_followed(old self, listing, self)
  }

  doubts = twins.near_test(@clips, @places, listing)
  prove if doubts.is_empty() { rules.tests_no_twin(listing, self) }
  @fingerprints = listing.fingerprints
  if not doubts.is_empty() { fail InDoubt { twins: doubts } }
}

fn Ledger.quarantine_later_followers(edit self, listing: Listing) {
  proved require knows_all(@clips, listing.clips)
  claim identical(self, Ledger { ..old self, places: @places })
  claim every name: Text {
    @places.get(name)
      == if is_from_quarantine(old self, listing, self, name) {
        :quarantine
      } else {
        (old @places).get(name)
      }
  }

  claim every name: Text {
    (@places.get(name) == :development) == ((old @places).get(name) == :development)
  }

  followers = quarantine.later_followers(@clips, @places, @fingerprints, listing)
  put(edit @places, followers, :quarantine)
}

fn put(edit places: Places, names: [Text], place: Place) {
  claim every name: Text {
    places.get(name) == if names.has(name) { place } else { (old places).get(name) }
  }

  for name in names { places[name] = place }
}

// Proposes places for the new clips, in rounds, until their bytes call for no change. A round that
// finds one fixes the places of just the clips that it concerns, and the next deals the rest again.
fn Ledger.place_clips(edit self, listing: Listing) {
  claim identical(self, Ledger { ..old self, clips: @clips, places: @places })
  claim is_leak_free(@clips, @places)
  claim every name, _ in @clips { @places.has(name) }
  claim gains_only_twins_rows(old @clips, old @places, listing, @clips)
  claim every name, place in @places {
    if place == :quarantine and not (old @places).has(name) {
      is_bridge(@clips, @places, name) or shares_quarantined_bytes(@clips, @places, name)
    }
  }

  claim keeps_quarantined_bytes_from_test(@clips, old @places, @places)
  claim every name, place in old @places {
    @places.get(name) == place
      or (place == :test and @places.get(name) == :quarantine and any seen, side in @places {
        side == :development
          and ((old @places).get(seen) == :development
            or has_overlapping_twin(old @clips, listing, seen))
          and are_related(traces_of(@clips, seen), traces_of(@clips, name))
      })
  }

  claim every file, rows in listing.clips {
    every seen: Text {
      if is_overlapping_twin(@clips, @places, listing, file, seen) {
        is_apart_from_test(@clips, @places, rows.traces)
      }
    }
  }

  _ = twins.gain_overlapping_rows(edit @clips, @places, listing)
  loop {
    invariant identical(self, Ledger { ..old self, clips: @clips, places: @places })
    invariant gains_only_twins_rows(old @clips, old @places, listing, @clips)
    invariant adds_only_followers_and_twins(old self, listing, @places)
    invariant followers_have_cause(old @places, @clips, @places)

    places = assignment.assign(@clips, @places, @goals)

    // New files with the bytes of a clip that would be quarantined go there with it.
    followers = quarantine.new_followers(@clips, @places, places)
    if not followers.is_empty() {
      spec before = @places
      put(edit @places, followers, :quarantine)
      proof quarantine.followers_keep_cause(old @places, @clips, before, places, followers, @places)
      continue
    }

    // A clip that would be in development gains the rows of any twin that overlaps it.
    proof twins.overlap_was_there_at_first(old @clips, old @places, listing, @clips, places)
    spec last = @clips
    gainers = twins.gain_overlapping_rows(edit @clips, places, listing)
    proof twins.gains_stay_twins_rows(old @clips, old @places, listing, last, places, @clips)
    if gainers.is_empty() {
      proof quarantine.settled_places_protect_test(old @places, @clips, @places, places)
      @places = places
      return
    }

    // The rows that they've gained only bind if they stay there.
    spec before = @places
    put(edit @places, gainers, :development)
    proof quarantine.gaining_rows_keeps_cause(old @places, last, before, @clips, @places)
  }
}

spec fn adds_only_followers_and_twins(was: Ledger, listing: Listing, now: Places) -> Bool {
  every name: Text {
    now.get(name) == was.places.get(name)
      or (not was.places.has(name)
        and (now.get(name) == :quarantine
          or (now.get(name) == :development and has_overlapping_twin(was.clips, listing, name))))
  }
}

// A clip keeps its old traces beside its new ones. If it was cut again under the same name, its
// side has still seen the old frames.
fn merge(edit known: Clips, listed: Clips) {
  claim knows_all(known, old known)
  claim knows_all(known, listed)
  claim mirrors(known, listed)
  claim every name, clip in known {
    ((old known).has(name) or listed.has(name)) and every trace in clip.traces {
      traces_of(old known, name).has(trace) or traces_of(listed, name).has(trace)
    }
  }

  for name, edit clip in known { clip.is_listed = listed.has(name) }

  for name, clip in listed {
    invariant every other, entry in known { entry.is_listed == listed.has(other) }

    edit entry = known.get_or_insert(name, Clip {})
    entry.conditions = clip.conditions
    add_new(edit entry.traces, clip.traces)
  }
}
