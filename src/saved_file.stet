// The file that keeps answers between runs. Several runs may use it at once.
import io
import ./knowledge { Readings }
import ./reading { Reading }
import ./saved_form { Flaw, Hashes }

// `readings` is what this run found in the file, or last saved there.
pub type SavedFile { path: Path, hashes: Hashes, pub readonly readings: Readings }

pub fn open(path: Path, hashes: Hashes) -> SavedFile {
  contents = io.read(path) catch e {
    if e.reason is :missing { return SavedFile { path, hashes, readings: Readings.new() } }
    fail Flaw { message: "{e.reason}" }
  }

  SavedFile { path, hashes, readings: saved_form.decode(contents, hashes) }
}

// Saves what has changed since this run last looked, and keeps what others have saved meanwhile.
pub fn SavedFile.save(edit self, take now: Readings) {
  // It waits for other runs just once, and for at most 30 s.
  claim never uses files except [io.update]
  claim before io.update(_, _, wait, _) { wait <= 30s and io.update never called }

  if now == @readings { return }
  io.update(@path, contents => {
    var held = if contents is some(bytes) {
      saved_form.decode(bytes, @hashes)
    } else {
      Readings.new()
    }

    held.quality = merged(held.quality, @readings.quality, now.quality)
    held.punctuality = merged(held.punctuality, @readings.punctuality, now.punctuality)
    saved_form.encode(held, @hashes).into_bytes()
  }) catch io.Error(e) {
    fail Flaw { message: "{e.reason}" }
  }

  @readings = now
}

// Returns what to save of a ranking that this run has taken from `was` to `now`, when the file has
// `held`.
fn merged(take held: Reading, was: Reading, now: Reading) -> Reading {
  if now == was { return held }

  // Dropping one edition is no reason to drop another.
  if now.edition is none {
    return if held.edition == was.edition { now } else { held }
  }

  // If the two can't both be kept, the later answers win.
  held.joined_with(now) catch _ { now }
}
