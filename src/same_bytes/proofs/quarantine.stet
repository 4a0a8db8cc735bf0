// Lemmas about followers, one for each way that a round of `Ledger.place_clips` can end.
part of quarantine

// Every follower still has a cause once these new ones have been quarantined.
pub proof fn followers_keep_cause(
  was: Places,
  known: Clips,
  before: Places,
  proposed: Places,
  names: [Text],
  now: Places,
) {
  require followers_have_cause(was, known, before)
  require keeps_places(known, before, proposed), have_cause(known, before, proposed, names)
  require every name: Text {
    now.get(name) == if names.has(name) { :quarantine } else { before.get(name) }
  }

  claim followers_have_cause(was, known, now)

  prove every name: Text {
    if names.has(name) or is_bound_for_quarantine(known, before, name) {
      is_bound_for_quarantine(known, now, name)
    }
  }
}

// So it does once clips have gained their twins' rows, and have been fixed in development.
pub proof fn gaining_rows_keeps_cause(
  was: Places,
  last: Clips,
  before: Places,
  known: Clips,
  now: Places,
) {
  require followers_have_cause(was, last, before), knows_all(known, last)
  require every name: Text {
    now.get(name) == before.get(name) or (not before.has(name) and now.get(name) == :development)
  }

  claim followers_have_cause(was, known, now)

  prove every one: Text {
    every other: Text {
      if share_bytes(last, one, other) { share_bytes(known, one, other) }
    }
  }

  prove every name: Text {
    if is_bound_for_quarantine(last, before, name) { is_bound_for_quarantine(known, now, name) }
  }
}

// Once a round finds no more followers, no new test clip has a quarantined clip's bytes, and each
// earlier follower shares its bytes with another clip in quarantine.
pub proof fn settled_places_protect_test(was: Places, known: Clips, before: Places, now: Places) {
  require followers_have_cause(was, known, before), tests_none_contested(known, before, now)
  require keeps_places(known, before, now), is_leak_free(known, now)
  require every name, place in before { was.has(name) or place != :test }
  claim keeps_quarantined_bytes_from_test(known, was, now)
  claim every name, _ in before {
    if now.get(name) == :quarantine and not was.has(name) {
      shares_quarantined_bytes(known, now, name)
    }
  }

  prove every name: Text {
    if is_bound_for_quarantine(known, before, name) { now.get(name) == :quarantine }
  }

  prove every name: Text {
    every digest: Text {
      if has_had(known, name, digest) and has_been_in(known, before, :development, digest) {
        now.get(name) != :test
      }
    }
  }
}
