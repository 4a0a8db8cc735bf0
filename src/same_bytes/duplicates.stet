// Two files with the same bytes, listed as starting at the same frame, are duplicates. They're one
// clip, so what the manifest says of either is true of both. The same bytes alone aren't enough,
// since failed recordings from different drives can be identical.
import ../clips { Clip, Clips, changes_only_traces, traces_of }
import ../fingerprints { Fingerprints, digest_of }
import ../traces { Trace, add_new }

data Footage { digest: Text, source: Text, first_frame: Int }

// A clip with several spans starts at the least, so that the order of its rows doesn't matter.
fn footage_of(fingerprints: Fingerprints, name: Str, clip: Clip) -> Footage? {
  claim if result is some(footage) { digest_of(fingerprints, name) == footage.digest }

  digest = try digest_of(fingerprints, name)
  starts = clip.traces.filter_map(trace => {
    if trace is :frames(source, span) { (copy source, span.first) } else { none }
  })

  (source, first_frame) = try starts.min()
  Footage { digest, source, first_frame }
}

// Whether the manifest gives that trace to the clip, or to a duplicate of it.
pub spec fn is_said_of(rows: Clips, fingerprints: Fingerprints, name: Text, trace: Trace) -> Bool {
  rows.get(name) is some(clip)
    and (clip.traces.has(trace) or any other, duplicate in rows {
      footage_of(fingerprints, name, clip) is some(footage)
        and footage_of(fingerprints, other, duplicate) == footage
        and duplicate.traces.has(trace)
    })
}

// Gives each clip the traces of its duplicates.
pub fn share_traces(edit rows: Clips, fingerprints: Fingerprints) {
  claim changes_only_traces(old rows, rows)
  claim every name: Text {
    every trace: Trace {
      traces_of(rows, name).has(trace) == is_said_of(old rows, fingerprints, name, trace)
    }
  }

  pool = pool_of(rows, fingerprints, repeated_digests(fingerprints))
  draw_from(pool, edit rows, fingerprints)
}

type Pool = Map<Footage, List<Trace>>

spec fn holds(pool: Pool, footage: Footage, trace: Trace) -> Bool {
  pool.get(footage) is some(pooled) and pooled.has(trace)
}

fn draw_from(pool: Pool, edit rows: Clips, fingerprints: Fingerprints) {
  claim changes_only_traces(old rows, rows)
  claim every name, clip in old rows {
    every trace: Trace {
      traces_of(rows, name).has(trace)
        == (clip.traces.has(trace)
          or (footage_of(fingerprints, name, clip) is some(footage)
            and holds(pool, footage, trace)))
    }
  }

  for name, edit clip in rows {
    invariant every other, before in old rows {
      if _rest.has(other) {
        identical(rows.get(other), some(before))
      } else {
        every trace: Trace {
          traces_of(rows, other).has(trace)
            == (before.traces.has(trace)
              or (footage_of(fingerprints, other, before) is some(footage)
                and holds(pool, footage, trace)))
        }
      }
    }

    footage = footage_of(fingerprints, name, clip) else continue
    if pool.get(footage) is some(pooled) { add_new(edit clip.traces, pooled) }
  }
}

// All the traces that are listed for each footage whose digest is one of those given.
fn pool_of(rows: Clips, fingerprints: Fingerprints, digests: Set<Text>) -> Pool {
  claim every footage: Footage {
    every trace: Trace {
      holds(result, footage, trace) == any name, clip in rows {
        digests.has(footage.digest)
          and footage_of(fingerprints, name, clip) == footage
          and clip.traces.has(trace)
      }
    }
  }

  var pool = Pool()
  for name, clip in rows {
    invariant every footage: Footage {
      every trace: Trace {
        holds(pool, footage, trace) == any other, done in rows {
          not _rest.has(other)
            and digests.has(footage.digest)
            and footage_of(fingerprints, other, done) == footage
            and done.traces.has(trace)
        }
      }
    }

    footage = footage_of(fingerprints, name, clip) else continue
    if digests.has(footage.digest) { add_new(edit pool.get_or_insert(footage, []), clip.traces) }
  }

  pool
}

// Most files have no duplicate, and the pool leaves those out to save memory.
fn repeated_digests(fingerprints: Fingerprints) -> Set<Text> {
  claim every one, first in fingerprints {
    every other, second in fingerprints {
      if one != other and first.sha256 is some(digest) and second.sha256 == digest {
        result.has(digest)
      }
    }
  }

  var seen = Set<Text>(), repeated = Set<Text>()
  for _, fingerprint in fingerprints {
    invariant every one, first in fingerprints {
      if not _rest.has(one) and first.sha256 is some(digest) {
        seen.has(digest) and every other, second in fingerprints {
          if not _rest.has(other) and one != other and second.sha256 == digest {
            repeated.has(digest)
          }
        }
      }
    }

    if fingerprint.sha256 is some(digest) and not seen.add(digest) { repeated.add(digest) }
  }

  repeated
}
