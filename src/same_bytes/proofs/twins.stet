// Lemmas about the rows that clips gain from their twins, for `Ledger.place_clips` and its caller.
part of twins

pub proof fn gaining_rows_adds_no_bytes(was: Clips, places: Places, listing: Listing, now: Clips) {
  require gains_only_twins_rows(was, places, listing, now)
  claim every name: Text {
    every digest: Text { has_had(now, name, digest) == has_had(was, name, digest) }
  }
}

// Gaining frames gives no clip its first overlapping twin.
pub proof fn overlap_was_there_at_first(
  was: Clips,
  places: Places,
  listing: Listing,
  now: Clips,
  placed: Places,
) {
  require gains_only_twins_rows(was, places, listing, now)
  claim every file: Text {
    every seen: Text {
      if is_overlapping_twin(now, placed, listing, file, seen) {
        has_overlapping_twin(was, listing, seen)
      }
    }
  }
}

// After one more call of `gain_overlapping_rows`, each clip has still gained only its twins' rows.
pub proof fn gains_stay_twins_rows(
  was: Clips,
  places: Places,
  listing: Listing,
  last: Clips,
  placed: Places,
  now: Clips,
) {
  require gains_only_twins_rows(was, places, listing, last)
  require adds_overlapping_rows(last, placed, listing, now)
  require every name, place in placed {
    place != :development or places.get(name) is none | some(:development)
  }

  claim gains_only_twins_rows(was, places, listing, now)

  gaining_rows_adds_no_bytes(was, places, listing, last)
  overlap_was_there_at_first(was, places, listing, last, placed)
}
