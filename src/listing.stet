// What the manifest and the files themselves say of the clips, in one run.
import ./clips { Clips }
import ./fingerprints { Fingerprints, digest_of }

pub type Listing { pub readonly clips: Clips, pub readonly fingerprints: Fingerprints }
  // A clip's bytes are one of its traces.
  claim every name, clip in @clips {
    if digest_of(@fingerprints, name) is some(digest) { clip.traces.has(:contents(digest)) }
  }

// `rows` is what the manifest says.
pub fn Listing.new(take rows: Clips, take fingerprints: Fingerprints) -> Listing {
  var clips = rows
  for name, edit clip in clips {
    if digest_of(fingerprints, name) is some(digest) { clip.traces.push(:contents(digest)) }
  }

  Listing { clips, fingerprints }
}
