// Reads the folder of recordings.
import error
import io
import system
import ./clips { Clips }
import ./manifest

pub fn list_clips(recordings: Path) -> Clips {
  text = io.read_text("{recordings}/{manifest.file_name}")
  manifest.parse(text) catch e {
    problem = match e {
      manifest.Invalid(invalid) => "line {invalid.line}: {invalid.problem}"
      else => "{e}"
    }

    fail error.other("clips.csv: {system.unquoted_line(problem)}")
  }
}
