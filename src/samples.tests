// Small worlds for generated tests, and a slow model of what relates their clips.
import time
import ./clips { Clip, Clips, Condition }
import ./fingerprints { Fingerprint, Fingerprints }
import ./goals { Goals }
import ./ledger { Ledger }
import ./listing { Listing }
import ./spans { Span }
import ./split { Place, Places }
import ./stamps { Stamp }
import ./traces { Trace }

// There are few of each thing, so that clips often share one.
pub type Few = Int where 0 <= it <= 5
pub type Frame = Int where 0 <= it <= 40

// Ways to write one street's name. Each is followed by the street's number.
pub table Spelling | start: Str {
  plain            | "st elie "
  punctuated       | "st.-elie’"
  accented         | "st élie "
  unspaced         | "stelie"
}

pub data Sample {
  drive: Few,
  is_rear_camera: Bool,
  first: Frame,
  extra_frames: Few,
  street: Few,
  spelling: Spelling,
  is_next_day: Bool,
  condition: Condition?,
}

pub fn Sample.clip(self) -> Clip {
  day = time.Date { year: 2027, month: 1, day: if @is_next_day { 5 } else { 4 } }
  span = Span { first: @first, last: @first + @extra_frames }
  street = "{@spelling.start}{@street}"
  Clip {
    traces: [:drive("{@drive}"), :frames("{@is_rear_camera}", span), :visit(street, day)],
    conditions: if @condition is some(condition) { [condition] } else { [] },
  }
}

// The manifest's row for it.
pub fn Sample.row(self, file: Str) -> Text {
  frames = "{@is_rear_camera},{@first},{@first + @extra_frames}"
  visit = "{@spelling.start}{@street},2027-01-0{if @is_next_day { 5 } else { 4 }}"
  conditions = Condition.all.map(condition => "{@condition == condition}").join(",")
  "{file},{@drive},{frames},{visit},{conditions}"
}

// This follows the spec's words, and uses none of the program's code.
pub fn Sample.is_related_to(self, other: Sample) -> Bool {
  @drive == other.drive
    or @shares_frame_with(other)
    or (@street == other.street and @is_next_day == other.is_next_day)
}

pub fn Sample.shares_frame_with(self, other: Sample) -> Bool {
  @is_rear_camera == other.is_rear_camera and any frame in @first..=@first + @extra_frames {
    other.first <= frame <= other.first + other.extra_frames
  }
}

// Each clip is named by its position.
pub fn clips_of(samples: [Sample]) -> Clips {
  var clips = Clips()
  for index, sample in samples { clips["{index}"] = sample.clip() }
  clips
}

// Makes a clip of each word. Two are related if their names have a letter in common.
pub fn lettered(names: Str) -> Clips {
  var clips = Clips()
  for name in names.words() { clips[name] = Clip { traces: letters_of(name) } }
  clips
}

fn letters_of(name: Str) -> List<Trace> { name.char_list().map(letter => :drive("{letter}")) }

// The same for words such as "ab=x", which is the clip "ab" in a file that holds "x", and is listed
// with frames of "x". A file with no "=" holds its own name, and "ab~x" has frames of its own.
pub fn lettered_files(files: Str) -> Listing {
  var rows = Clips(), fingerprints = Fingerprints()
  for position, file in files.words().list() {
    (name, bytes) = file.cut(if file.has('~') { '~' } else { '=' })
    source = if file.has('~') { name } else { bytes else name }
    var traces = letters_of(name)

    // No two start at the same frame, so none is given another's rows by the listing itself.
    traces.push(:frames(source, Span { first: position, last: 99 }))
    rows[name] = Clip { traces }
    fingerprints[name] = Fingerprint { stamp: Stamp {}, sha256: bytes else name }
  }

  Listing(rows, fingerprints)
}

pub fn a_and_b_apart() -> Places { Map.of_pairs([("a", Place.development), ("b", Place.test)]) }

// Has the clips of `first` in development, and those that `second` adds in test. Any later clip
// that's free to will go to test too.
pub fn ledger_with_sides(take first: Listing, take second: Listing) -> Ledger {
  var ledger = Ledger(Goals { test: 0 })
  ledger.update(first)
  ledger.goals.test = 100
  ledger.update(second)
  ledger
}

// The same with "a" in development, and these lettered files in test.
pub fn ledger_testing(files: Str) -> Ledger {
  ledger_with_sides(lettered_files("a"), lettered_files("a {files}"))
}

// The clips in the development, test and quarantine trees.
pub fn trees_of(ledger: Ledger) -> List<Text> {
  Place.all.map(place => ledger.members(place).join(" "))
}
