// The file that keeps answers between runs.
import io
import ./knowledge { Readings }
import ./saved_form { Flaw, Hashes }

pub type SavedFile { pub readonly readings: Readings }

pub fn open(path: Path, hashes: Hashes) -> SavedFile {
  contents = io.read(path) catch e {
    if e.reason is :missing { return SavedFile { readings: Readings.new() } }
    fail Flaw { message: "{e.reason}" }
  }

  SavedFile { readings: saved_form.decode(contents, hashes) }
}
