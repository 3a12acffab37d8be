// The file that keeps answers between runs.
import io
import ./knowledge { Readings }
import ./saved_form { Flaw, Hashes }

// `readings` is what this run found in the file, or last saved there.
pub type SavedFile { path: Path, hashes: Hashes, pub readonly readings: Readings }

pub fn open(path: Path, hashes: Hashes) -> SavedFile {
  contents = io.read(path) catch e {
    if e.reason is :missing { return SavedFile { path, hashes, readings: Readings.new() } }
    fail Flaw { message: "{e.reason}" }
  }

  SavedFile { path, hashes, readings: saved_form.decode(contents, hashes) }
}

// Writes nothing if nothing has changed.
pub fn SavedFile.save(edit self, take now: Readings) {
  if now == @readings { return }
  io.save(@path, saved_form.encode(now, @hashes)) catch e { fail Flaw { message: "{e.reason}" } }
  @readings = now
}
