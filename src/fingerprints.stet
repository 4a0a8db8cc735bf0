// Recognizes a clip by its bytes, so that renaming or copying it doesn't make it new.
import codec
import cores
import file_details
import io
import sha256
import unix { Metadata }
import ./stamps { Stamp }

// An empty file has no frames to share, and so no digest.
pub data Fingerprint { stamp: Stamp, sha256: Text? }

pub type Fingerprints = Map<Text, Fingerprint>

pub fn digest_of(fingerprints: Fingerprints, clip: Str) -> read Text? {
  fingerprint = try fingerprints.get(clip)
  try fingerprint.sha256
}

// Fails unless each of the clips is a regular file.
pub fn refresh(recordings: Path, clips: [Text], known: Fingerprints) -> Fingerprints {
  Map.of_pairs(cores.map(clips, clip => {
    if known.get(clip) is some(earlier) and earlier.is_current(recordings, clip) {
      return (copy clip, copy earlier)
    }

    (copy clip, read(file_details.open_regular_file(path_of(recordings, clip))))
  }))
}

pub fn Fingerprint.is_current(self, recordings: Path, clip: Str) -> Bool {
  file_details.metadata(path_of(recordings, clip), follow: true) is some(now) and @matches(now)
}

pub fn Fingerprint.matches(self, file: Metadata) -> Bool { Stamp.of(file) == @stamp }

// Whether it was taken of this file, which may have changed since.
pub fn Fingerprint.is_of(self, file: Metadata) -> Bool { @stamp.inode == file.inode }

pub fn read(file: io.File) -> Fingerprint {
  file.fail_if_changed(() => {
    metadata = file_details.metadata_of(file)
    var hash = sha256.Sha256.new()
    file.read_with(chunk => hash.add(chunk))
    Fingerprint {
      stamp: Stamp.of(metadata),
      sha256: if metadata.size == 0 { none } else { codec.hex(hash.digest()) },
    }
  })
}

fn path_of(recordings: Path, clip: Str) -> Path {
  recordings.inside(clip) else panic("the manifest only accepts plain relative paths")
}
