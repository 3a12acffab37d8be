// Reads and writes the JSON that keeps answers between runs. README.md describes it.
import codec
import json { Json }
import sha256
import ./knowledge { Readings }
import ./reading { Answers, Lookup, Page, Reading }

// `service` is the hash of the URL that these came from.
data Ranking { service: Text, pages: List<Page>, lookups: List<Lookup>, others: json.Unknown }
data Rankings { quality: Ranking?, punctuality: Ranking?, others: json.Unknown }

Rankings is Json {
  is_saved = true
  null_is_none = false
}

// Stands for the two services' URLs, which mustn't be saved, since they may hold a key.
pub type Hashes { quality: Text, punctuality: Text }

// Why a file was refused, or why a save failed.
pub data Flaw { message: Text }

pub fn Hashes.of(quality_url: Str, punctuality_url: Str) -> Hashes {
  Hashes {
    quality: codec.hex(sha256.sha256(quality_url)),
    punctuality: codec.hex(sha256.sha256(punctuality_url)),
  }
}

pub fn decode(contents: [u8], hashes: Hashes) -> Readings {
  // An answer may have other names, as a service's may. Elsewhere they mean that this is some other
  // file, which saving would erase.
  rankings = json.decode_strict<Rankings>(contents, ignores_unknown_names: true) catch e {
    fail Flaw { message: "it isn't a file of saved answers: {e}" }
  }

  if rankings.others != json.Unknown.empty() {
    fail Flaw { message: "it has a name other than quality and punctuality" }
  }

  Readings {
    quality: reading_of(rankings.quality, "quality", hashes.quality),
    punctuality: reading_of(rankings.punctuality, "punctuality", hashes.punctuality),
  }
}

fn reading_of(saved: Ranking?, name: Str, service: Str) -> Reading {
  ranking = saved else return Reading.new()
  if ranking.others != json.Unknown.empty() {
    fail Flaw { message: "its {name} ranking has a name other than service, pages and lookups" }
  }

  if ranking.service != service {
    fail Flaw { message: "its {name} ranking was saved from another URL" }
  }

  Reading.of(Answers { pages: ranking.pages, lookups: ranking.lookups }) catch found {
    fail Flaw { message: "its {name} ranking can't be right: {found.message}" }
  }
}

pub fn encode(readings: Readings, hashes: Hashes) -> Text {
  json.encode(Rankings {
    quality: ranking_of(readings.quality, hashes.quality),
    punctuality: ranking_of(readings.punctuality, hashes.punctuality),
    others: json.Unknown.empty(),
  }) + "\n"
}

fn ranking_of(read: Reading, service: Str) -> Ranking? {
  if read.edition is none { return none }
  Answers { pages, lookups } = read.answers()
  Ranking { service, pages, lookups, others: json.Unknown.empty() }
}
