import system { FakeDisk, FsError }
import tasks
import ./model
import ./reading { Answers, Entry, Lookup, Millionths }

with Fs, Disk, FileInfo, FileControl = FakeDisk.new()

fn opened(quality_url: Str = "q") -> SavedFile { open("read.json", Hashes.of(quality_url, "p")) }

// Returns a reading of a ranking of nine, from pages of these sizes and lookups of these places.
fn read_of(edition: Str, sizes: [Size], looked_up: [Int] = [], best: Int = 9) -> Reading {
  entries = List.filled_by(9, n => Entry { id: "s{n}", score: Millionths(best - n) })
  var read = Reading.new()
  for size in sizes {
    read.add_page(model.page(entries, edition, read.depth(), size))
  }

  for n in looked_up {
    read.add_lookup(Lookup { edition, id: entries[n].id, score: entries[n].score })
  }

  read
}

fn SavedFile.save_quality(edit self, quality: Reading) { @save(Readings { ..@readings, quality }) }

// Two runs begin on a file that has Monday's first page, and then save in turn.
fn after_both_save(first: Reading, second: Reading) -> Answers {
  io.remove("read.json")
  var earlier = opened()
  earlier.save_quality(read_of("mon", [2]))
  var one = opened(), other = opened()
  one.save_quality(first)
  other.save_quality(second)
  opened().readings.quality.answers()
}

test "two runs' answers from one edition are both kept, with no entry paged twice" {
  (short, long) = (read_of("mon", [2, 1], [7, 8]), read_of("mon", [2, 3], [6, 7]))
  expect after_both_save(short, long) == read_of("mon", [2, 1, 2], [7, 8, 6]).answers()
  expect after_both_save(long, short) == read_of("mon", [2, 3], [6, 7, 8]).answers()
}

test "if two runs' editions differ or their answers disagree, the last to save wins" {
  last = read_of("mon", [2, 1])
  expect after_both_save(each(read_of("tue", [5]), read_of("mon", [5], best: 10)), last)
    == last.answers()
}

test "a run that drops a ranking drops all of that edition, and no other" {
  expect after_both_save(read_of("mon", [2, 2]), Reading.new()) == Answers {}
  expect after_both_save(read_of("tue", [2]), Reading.new()) == read_of("tue", [2]).answers()
}

test "saving one ranking doesn't undo what another run did to the other" {
  var earlier = opened()
  earlier.save_quality(read_of("mon", [2]))
  var one = opened(), other = opened()
  changed = each(Reading.new(), read_of("tue", [1]))
  one.save_quality(changed)
  other.save(Readings { ..other.readings, punctuality: read_of("wed", [3]) })
  expect opened().readings.quality.answers() == changed.answers()
  expect opened().readings.punctuality.answers() == read_of("wed", [3]).answers()
}

test "a run doesn't add to a file that another has begun from a different URL" {
  var one = opened(), other = opened("elsewhere")
  one.save_quality(read_of("mon", [2]))
  before = io.read("read.json")
  expect other.save(Readings { ..other.readings, punctuality: read_of("wed", [3]) }) fails Flaw {
    message: "its quality ranking was saved from another URL",
  }

  expect io.read("read.json") == before
}

test "runs that save at the same moment lose nothing, in whatever order" {
  simulate(only: [], () => {
    _ = tasks.map_index(3, run => {
      var file = opened()
      file.save_quality(read_of("mon", [run + 1], [run + 5]))
    })
  })

  kept = opened().readings.quality
  expect kept.depth() == 3 and ["s5", "s6", "s7"].all(id => kept.known_score(id) is not none)
}

test "a disk that fails at once isn't tried again, or taken for another run" {
  (reason, message): (FsError, Text) =
    each((:busy, "it's busy"), (:other, "the system reported an error"))
  var file = opened()
  file.save_quality(read_of("mon", [2]))
  Disk.publish.answer_next(:failed(reason))
  expect file.save_quality(read_of("mon", [2, 2])) fails Flaw { message: said } and said == message
}
