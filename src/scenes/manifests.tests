// Helpers that write the manifest.
import server/scenarios { read_file, write_file }

pub const header = "file,drive,source,first_frame,last_frame,street,day,rain,dark,crowd\n"

// Lists a clip for each word, and makes its file if it's new. Two clips are related if their names
// have a letter in common.
pub fn record(names: Str) {
  var manifest = copy header
  for name in names.words() {
    if read_file("rec/{name}") is none { write_file("rec/{name}", "video of {name}") }
    for letter in name.replace("/", "").chars {
      manifest.add("{name},{name},{name},0,9,{letter},2027-01-04,no,no,no\n")
    }
  }

  write_file("rec/clips.csv", manifest)
}
