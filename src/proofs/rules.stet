// Lemmas that lead from the steps in ledger.stet to the rules. They add no rule of their own.
part of rules

pub proof fn overwrites_are_followed(
  was: Ledger,
  listing: Listing,
  played: Set<Text>,
  reached: Set<Text>,
) {
  require is_spread(was.clips, was.places, listing, played, reached)
  claim every name in played { reached.has(name) }
  claim every file, _ in was.clips {
    if was.places.get(file) == :development
        and digest_of(listing.fingerprints, file) is some(digest)
        and not has_been_in(was.clips, was.places, :development, digest) {
      every name, _ in was.clips {
        if has_had(was.clips, name, digest) { reached.has(name) }
      }
    }
  }
}

pub proof fn played_are_recorded(
  was: Ledger,
  listing: Listing,
  played: Set<Text>,
  reached: Set<Text>,
  now: Ledger,
) {
  require is_spread(was.clips, was.places, listing, played, reached)
  require records_moves(was, listing, now)
  require every name: Text {
    (now.places.get(name) == :development)
      == (was.places.get(name) == :development or reached.has(name))
  }

  claim records_played(was, listing, played, now)
}

pub proof fn quarantine_is_followed(was: Ledger, listing: Listing, now: Ledger) {
  require is_leak_free(now.clips, now.places)
  require remembers_development(was, now), knows_all(now.clips, listing.clips)
  require every name, _ in listing.clips {
    now.places.has(name)
      and if is_from_quarantine(was, listing, now, name) { now.places.get(name) == :quarantine }
  }

  claim follows_quarantine(was, listing, now)

  prove every name: Text {
    every digest: Text {
      if has_had(now.clips, name, digest)
          and has_been_in(now.clips, was.places, :development, digest) {
        now.places.get(name) != :test
      }
    }
  }
}

pub proof fn seen_rows_are_kept_apart(was: Ledger, listing: Listing, now: Ledger) {
  require is_leak_free(now.clips, now.places)
  require remembers_development(was, now), knows_all(now.clips, listing.clips)
  claim tests_nothing_seen(was, listing, now), follows_development(was, listing, now)
  claim every name, rows in listing.clips {
    now.places.get(name) != :development or is_apart_from_test(now.clips, now.places, rows.traces)
  }
}

pub proof fn only_twins_rows_are_gained(was: Ledger, listing: Listing, merged: Ledger, now: Clips) {
  require every name, clip in merged.clips {
    (was.clips.has(name) or listing.clips.has(name)) and every trace in clip.traces {
      traces_of(was.clips, name).has(trace) or traces_of(listing.clips, name).has(trace)
    }
  }

  require every name: Text {
    if merged.places.get(name) is none | some(:development) {
      was.places.get(name) == merged.places.get(name)
    }
  }

  require gains_only_twins_rows(merged.clips, merged.places, listing, now)
  claim invents_nothing(was, listing, now), gains_only_from_twins(was, listing, now)
  claim every seen: Text {
    if has_overlapping_twin(merged.clips, listing, seen) {
      is_overlapped_by_twin(was, listing, seen)
    }
  }

  prove every seen: Text {
    if has_overlapping_twin(merged.clips, listing, seen) {
      is_overlapped_by_twin(was, listing, seen)
    }
  }
}
