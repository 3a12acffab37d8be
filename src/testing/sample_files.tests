// Files that an earlier run might have saved, from two services that are now down.

pub const closed_ports: Str =
  "--quality http://127.0.0.1:9/quality --punctuality http://127.0.0.1:9/punctuality"

// These are the SHA-256 hashes of those two URLs.
const quality_hash: Str = "88eddcd906c1eeb2d190e669c950c31b483282d6ddb097049d396f8d085af063"
const punctuality_hash: Str = "a47f08328790ae0baf294d1c2b2fca55d7a92f9b51977f1efa97d938dccab047"

// What was read of a ranking that has `total` entries. Each page is written as "acme 99, bolt 5",
// and so are the lookups.
pub data Part { total: Size, pages: List<Text>, lookups: Text = "" }

// Ids and scores go into the JSON just as they're spelled, so a test can try `80.50` or an escape.
pub fn file_with(quality: Part, punctuality: Part? = none) -> Text {
  var members = quality.as_member("quality", quality_hash, "2027-01")
  if punctuality is some(part) {
    members += ",\n" + part.as_member("punctuality", punctuality_hash, "week-1")
  }

  "\{{members}}"
}

fn Part.as_member(self, name: Str, service: Str, edition: Str) -> Text {
  var pages = List<Text>(), offset = 0
  for page in @pages {
    entries = scores_in(page).map(score => "\{{score}}")
    pages.push("""
      \{"edition": "{edition}", "total": {@total}, "offset": {offset},
        "entries": [{entries.join(", ")}]}
      """)
    offset += entries.size
  }

  lookups = scores_in(@lookups).map(score => "\{\"edition\": \"{edition}\", {score}}")
  """
    "{name}": \{
      "service": "{service}",
      "pages": [{pages.join(", ")}],
      "lookups": [{lookups.join(", ")}]
    }
    """
}

// Returns each id and its score, as two members of a JSON object.
fn scores_in(listed: Str) -> List<Text> {
  listed.split_text(", ").filter_map(entry => {
    (id, score) = entry.cut_last(' ')
    "\"id\": \"{id}\", \"score\": {try score}"
  })
}

// This settles the best two, but not the best four.
pub const half_read: Text = file_with(
  quality: Part { total: 6, pages: ["acme 90, bolt 80", "cogs 70"] },
  punctuality: Part { total: 6, pages: ["bolt 95, cogs 90, echo 60"], lookups: "acme 50" },
)
