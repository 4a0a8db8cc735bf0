// Reads the manifest, which lists the clips and says where and when each was recorded.
import csv
import time
import ./clips { Clip, Clips, Condition }
import ./spans { Span }
import ./traces { name_key, new_traces }

pub const file_name = "clips.csv"

pub data Invalid { line: Int, problem: Text }

data Row {
  file: Text,
  drive: Text,
  source: Text,
  first_frame: Int,
  last_frame: Int,
  street: Text,
  day: time.Date,
  rain: Text,
  dark: Text,
  crowd: Text,
}

Row is csv.Csv

// A clip may have several rows, as when it turns a corner or runs past midnight.
pub fn parse(text: Str) -> Clips {
  var clips = Clips()
  var reader = csv.named_reader(text, ',')

  // Without this, a manifest that was cut off at its start would empty both trees.
  for column in csv.column_names<Row>() {
    if not reader.names.has(column) {
      fail Invalid { line: 1, problem: "there's no column called {column}" }
    }
  }

  while reader.next() {
    row = reader.decode<Row>()
    row.add_to(edit clips.get_or_insert(row.file, Clip {})) catch e {
      fail Invalid { line: reader.line, problem: e.problem }
    }
  }

  for _, edit clip in clips { clip.traces = new_traces([], clip.traces) }
  clips
}

data BadCell { problem: Text }

fn Row.add_to(self, edit clip: Clip) {
  if not is_clip_name(@file) {
    fail BadCell { problem: "file must be a plain relative path, such as monday/001.mp4" }
  }

  if not (0 <= @first_frame <= @last_frame) {
    fail BadCell { problem: "first_frame must be from 0 to last_frame" }
  }

  span = Span { first: @first_frame, last: @last_frame }
  clip.traces.push(:drive(key_of("drive", @drive)))
  clip.traces.push(:frames(key_of("source", @source), span))
  clip.traces.push(:visit(key_of("street", @street), @day))

  for condition in Condition.all {
    if @shows(condition) { _ = clip.conditions.push_unique(condition) }
  }
}

// A path has just one accepted spelling, and can't lead out of its folder.
pub fn is_clip_name(name: Str) -> Bool {
  name.split('/').all(part => part != "" and part != "." and part != "..") and is_printable(name)
}

fn is_printable(text: Str) -> Bool {
  for character in text.chars {
    if character.is_unsafe_to_print() { return false }
  }

  true
}

fn key_of(column: Str, cell: Str) -> Text {
  key = name_key(cell)
  if key.is_empty() { fail BadCell { problem: "{column} can't be blank" } }
  if not is_printable(key) { fail BadCell { problem: "{column} has a control character" } }
  key
}

fn Row.shows(self, condition: Condition) -> Bool {
  cell = match condition {
    :rain => @rain
    :dark => @dark
    :crowd => @crowd
  }

  match cell.trim().lower_ascii() {
    "yes" | "true" | "1" => true
    "no" | "false" | "0" => false
    else => fail BadCell { problem: "{condition.name} must be yes or no" }
  }
}
