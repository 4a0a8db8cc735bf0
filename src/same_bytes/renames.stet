// Follows a quarantined clip's bytes from one name to another, so that renaming a file undoes
// nothing. A development clip's are followed in twins.stet.
import ../clips { Clips }
import ../fingerprints { Fingerprints, digest_of }
import ../listing { Listing }
import ../split { Places }
import ./holders { digests_in, has_been_in }

// Whether the clip's file holds bytes from quarantine that it didn't hold in the last run. Bytes
// that have also been in development follow that side, where quarantine protects nothing.
pub spec fn takes_quarantined_bytes(
  known: Clips,
  places: Places,
  last_run: Fingerprints,
  listing: Listing,
  name: Text,
) -> Bool {
  listing.clips.has(name)
    and digest_of(listing.fingerprints, name) is some(digest)
    and digest_of(last_run, name) != digest
    and has_been_in(known, places, :quarantine, digest)
    and not has_been_in(known, places, :development, digest)
}

// Returns the clips that have to be quarantined because a quarantined file has been renamed or
// copied to them.
pub fn follow_quarantine(
  known: Clips,
  places: Places,
  last_run: Fingerprints,
  listing: Listing,
) -> List<Text> {
  claim every name: Text {
    result.has(name) == takes_quarantined_bytes(known, places, last_run, listing, name)
  }

  quarantined = digests_in(known, places, :quarantine)
  if quarantined.is_empty() { return [] }
  seen = digests_in(known, places, :development)
  listing.clips.keys().filter(name => {
    digest_of(listing.fingerprints, name) is some(digest)
      and digest_of(last_run, name) != digest
      and quarantined.has(digest)
      and not seen.has(digest)
  })
}
