// A version is the test set as it was when someone froze it. Its record never changes. Which of its
// clips it still holds is worked out from the rest of the ledger.
import ./fingerprints { digest_of }
import ./ledger { Ledger }

// The bytes that each clip was frozen with. An empty file has no digest.
pub data Version { digests: Map<Text, Text?> }

// By name, and oldest first.
pub type Versions = Map<Text, Version>

pub type Loss = withdrawn | unlisted | replaced

pub fn is_version_name(name: Str) -> Bool {
  1 <= name.size <= 40
    and is_letter_or_digit(name[0])
    and name.bytes.all(byte => is_letter_or_digit(byte) or byte is '.' | '-' | '_')
}

fn is_letter_or_digit(byte: u8) -> Bool { byte is 'a'..='z' | 'A'..='Z' | '0'..='9' }

// The test tree as it is now.
pub fn Version.of(ledger: Ledger) -> Version {
  claim result.is_test_tree(ledger)

  var digests = Map<Text, Text?>()
  for clip in ledger.members(:test) { digests[clip] = digest_of(ledger.fingerprints, clip) }
  Version { digests }
}

// It has just the listed test clips, each with the bytes that it has now.
pub spec fn Version.is_test_tree(self, ledger: Ledger) -> Bool {
  every name: Text {
    @digests.has(name) == is_in_test_tree(ledger, name)
      and if @digests.get(name) is some(digest) { digest_of(ledger.fingerprints, name) == digest }
  }
}

spec fn is_in_test_tree(ledger: Ledger, name: Text) -> Bool {
  ledger.places.get(name) == :test and ledger.clips.get(name) is some(clip) and clip.is_listed
}

pub spec fn Version.holds(self, ledger: Ledger, name: Text) -> Bool {
  @digests.get(name) is some(digest)
    and is_in_test_tree(ledger, name)
    and digest_of(ledger.fingerprints, name) == digest
}

// The clips that belong in its tree.
pub fn Version.held(self, ledger: Ledger) -> List<Text> {
  claim every name: Text { result.has(name) == @holds(ledger, name) }
  claim every j in 0..result.size {
    every i in 0..j { result[i] != result[j] }
  }

  var clips = List<Text>()
  for clip, digest in @digests {
    if loss_of(ledger, clip, digest) is none { clips.push(clip) }
  }

  clips
}

// The other frozen clips, sorted by name.
pub fn Version.lost(self, ledger: Ledger) -> List<(Text, Loss)> {
  claim every name, _ in @digests {
    @holds(ledger, name) or any (named, _) in result { named == name }
  }

  claim every (name, loss) in result {
    @digests.has(name)
      and not @holds(ledger, name)
      and (loss == :withdrawn) == (ledger.places.get(name) is some(:development | :quarantine))
      and (loss == :replaced) == is_in_test_tree(ledger, name)
  }

  var clips = List<(Text, Loss)>()
  for clip, digest in @digests {
    if loss_of(ledger, clip, digest) is some(loss) { clips.push((clip, loss)) }
  }

  clips.sorted_by(((clip, _)) => clip[..])
}

// A withdrawal needs no record of its own, since no clip that has left test is assigned to it
// again, or forgotten.
fn loss_of(ledger: Ledger, clip: Str, frozen_digest: Text?) -> Loss? {
  place = ledger.places.get(clip) else return :unlisted  // It has been forgotten.
  if place != :test { return :withdrawn }
  if ledger.clips.get(clip)?.is_listed != true { return :unlisted }
  if digest_of(ledger.fingerprints, clip) != frozen_digest { return :replaced }
  none
}
