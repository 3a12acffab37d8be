// Runs the command inside `with_services`, and reads the file that it saves.
import codec
import json { Json }
import sha256
import server/scenarios {
  CommandResult, main_host, peer_address, read_file, run_command, write_file,
}
import ../knowledge { Thousandths }
import ../reading { Lookup, Page }
import ./sample_files { closed_ports, half_read }

pub fn best(options: Str) -> CommandResult {
  run_command(
    "--quality {peer_address("quality")} --punctuality {peer_address("punctuality")} {options}"
  )
}

// `weights` are in thousandths.
pub fn weight_options(weights: (Int, Int)) -> Text {
  (quality, punctuality) = (Thousandths.units(weights.0), Thousandths.units(weights.1))
  "--quality-weight {quality} --punctuality-weight {punctuality}"
}

pub fn saving(options: Str) -> CommandResult { best("--saved read.json {options}") }

// Runs the command on a file that has these contents, or is missing, and expects it to stay so.
pub fn offline(
  options: Str,
  contents: Str? = half_read,
  urls: Str = closed_ports,
) -> CommandResult {
  if contents is some(text) { write_file("read.json", text) }
  run = run_command("{urls} --saved read.json {options}")
  expect read_file("read.json") == contents
  run
}

pub fn fill_disk() { main_host().edit_disk(disk => disk.free_bytes = 0) }

// The file, as README.md describes it.
pub data SavedRanking is Json { service: Text, pages: List<Page>, lookups: List<Lookup> }

pub data Saved is Json { quality: SavedRanking?, punctuality: SavedRanking? }

pub fn saved() -> Saved { json.decode_strict<Saved>(read_file("read.json") else "\{}") }

// Names each saved answer, with those of the quality service first.
pub fn saved_answers() -> List<Text> {
  var names = List<Text>()
  for (peer, held) in [("quality", saved().quality), ("punctuality", saved().punctuality)] {
    ranking = held else continue
    expect ranking.service == codec.hex(sha256.sha256(peer_address(peer)))
    names += ranking.pages.map(page => "{peer} {page.offset} {page.edition}")
    names += ranking.lookups.map(lookup => "{peer} {lookup.id} {lookup.edition}")
  }

  names
}
