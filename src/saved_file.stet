// The file that keeps answers between runs. Several runs may use it at once.
import io
import ./knowledge { Readings }
import ./reading { Reading }
import ./saved_form { Flaw, Hashes }

// How long a save waits for its turn, at each try. The clock runs on while a run is suspended, so
// the try that it was in may run out of time, though nothing is wrong once it's resumed. One wait
// of 30 s would leave no time to try again, so half is kept for a second try, which may find
// another run saving. The run could be suspended in that one instead, so there's a third. The 30 s
// are spent by then, so it only takes a turn that's free.
const waits: [Duration; 3] = [15s, 15s, 0s]

// Stet gives each file operation this long.
const disk_time_limit: Duration = 30s

// `readings` is what this run found in the file, or last saved there.
pub type SavedFile { path: Path, hashes: Hashes, pub readonly readings: Readings }

// How one try at writing the file ended. Only one that ran out of time is worth repeating.
type Attempt = written | out_of_time(Flaw) | failed(Flaw)

pub fn open(path: Path, hashes: Hashes) -> SavedFile {
  contents = io.read(path) catch e {
    if e.reason is :missing {
      return SavedFile { path, hashes, readings: knowledge.nothing_read() }
    }

    fail Flaw { message: "{e.reason}" }
  }

  SavedFile { path, hashes, readings: saved_form.decode(contents, hashes) }
}

// Saves what has changed since this run last looked, and keeps what others have saved meanwhile.
pub fn SavedFile.save(edit self, take now: Readings) {
  // Its waits for other runs add up to at most 30 s.
  claim never uses files except [io.update]
  claim before io.update(_, _, wait, _) { wait == 0s or (wait <= 15s and io.update.calls.size < 2) }

  if now == @readings { return }
  for at, wait in waits {
    match @try_to_write(now, wait) {
      :written => break
      :out_of_time(_) if at < waits.size - 1 => continue
      :out_of_time(flaw) | :failed(flaw) => fail flaw
    }
  }

  @readings = now
}

fn SavedFile.try_to_write(self, now: Readings, wait: Duration) -> Attempt {
  start = Clock.monotonic()
  var got_turn = false
  io.update(@path, wait: wait, contents => {
    got_turn = true
    var held = if contents is some(bytes) {
      saved_form.decode(bytes, @hashes)
    } else {
      knowledge.nothing_read()
    }

    held.quality = merged(held.quality, @readings.quality, now.quality)
    held.punctuality = merged(held.punctuality, @readings.punctuality, now.punctuality)
    saved_form.encode(held, @hashes).into_bytes()
  }) catch failure {
    return match failure {
      Flaw(flaw) => :failed(flaw)
      io.Error(e) if e.reason is :busy and not got_turn =>
        :out_of_time(Flaw { message: "another run is using it" })
      io.Error(e) => {
        flaw = Flaw { message: "{e.reason}" }
        if Clock.monotonic() - start >= disk_time_limit {
          :out_of_time(flaw)
        } else {
          :failed(flaw)
        }
      }
    }
  }

  :written
}

// Returns what to save of a ranking that this run has taken from `was` to `now`, when the file has
// `held`.
fn merged(take held: Reading, was: Reading, now: Reading) -> Reading {
  if now == was { return held }

  // Dropping one edition is no reason to drop another.
  if now.edition is none {
    return if held.edition == was.edition { now } else { held }
  }

  // If the two can't both be kept, the later answers win.
  held.joined_with(now) catch _ { now }
}
