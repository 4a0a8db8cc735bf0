// What the manifest and the files themselves say of the clips, in one run.
import ./clips { Clips, changes_only_traces }
import ./fingerprints { Fingerprints, digest_of }
import ./same_bytes/duplicates { is_said_of }
import ./traces { Trace }

pub type Listing { pub readonly clips: Clips, pub readonly fingerprints: Fingerprints }
  // A clip's bytes are one of its traces, and no other bytes are.
  claim every name, clip in @clips {
    (if digest_of(@fingerprints, name) is some(digest) { clip.traces.has(:contents(digest)) })
      and every trace in clip.traces {
        if trace is :contents(digest) { digest_of(@fingerprints, name) == digest }
      }
  }

// `rows` is what the manifest says.
pub fn Listing.new(take rows: Clips, take fingerprints: Fingerprints) -> Listing {
  require every _, clip in rows {
    every trace in clip.traces { trace is not :contents(_) }
  }

  claim identical(result.fingerprints, fingerprints)
  claim changes_only_traces(rows, result.clips)
  claim every name, clip in result.clips {
    every trace: Trace {
      clip.traces.has(trace)
        == (is_said_of(rows, fingerprints, name, trace)
          or (trace is :contents(digest) and digest_of(fingerprints, name) == digest))
    }
  }

  var clips = rows
  duplicates.share_traces(edit clips, fingerprints)
  for name, edit clip in clips {
    if digest_of(fingerprints, name) is some(digest) { clip.traces.push(:contents(digest)) }
  }

  Listing { clips, fingerprints }
}
