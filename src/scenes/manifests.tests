// Helpers that write the manifest.
import server/scenarios { read_file, write_file }

pub const header = "file,drive,source,first_frame,last_frame,street,day,rain,dark,crowd\n"

pub fn write_manifest<Row: Shown>(rows: [Row]) {
  write_file("rec/clips.csv", header + rows.map(row => "{row}\n").join(""))
}

// Lists a clip for each word, and makes its file if it's new. Two clips are related if their names
// have a letter in common.
pub fn record(names: Str) {
  var rows = List<Text>()
  for name in names.words() {
    if read_file("rec/{name}") is none { write_file("rec/{name}", "video of {name}") }
    for letter in name.replace("/", "").chars {
      rows.push("{name},{name},{name},0,9,{letter},2027-01-04,no,no,no")
    }
  }

  write_manifest(rows)
}

// Makes the file of each row. That of "a.mp4" holds the line "video a".
pub fn make_recordings(rows: [Str]) {
  for row in rows { write_file("rec/{row.cut(',').0}", "video {stem_of(row)}\n") }
}

// The rows of the clips that these words name, each without its extension.
pub fn rows_of(rows: Str, clips: Str) -> List<Str> {
  rows.lines().filter(row => clips.words().has(stem_of(row)))
}

pub fn rows_without(rows: Str, clips: Str) -> List<Str> {
  rows.lines().filter(row => not clips.words().has(stem_of(row)))
}

fn stem_of(row: Str) -> Str { row.cut(',').0.cut('.').0 }
