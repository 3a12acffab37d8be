import ./reading { Entry, Id, Score }

fn hashes() -> Hashes {
  Hashes.of("http://127.0.0.1:9/quality", "http://127.0.0.1:9/punctuality")
}

const sample: Str = """
  \{"quality": \{
    "service": "88eddcd906c1eeb2d190e669c950c31b483282d6ddb097049d396f8d085af063",
    "pages": [
      \{"edition": "mon", "total": 6, "offset": 0, "entries": [\{"id": "acme", "score": 90}]},
      \{"edition": "mon", "total": 6, "offset": 1, "entries": [\{"id": "bolt", "score": 80.5}]}
    ],
    "lookups": [\{"id": "cogs", "edition": "mon", "score": 7}]
  }}
  """

test "a ranking is read from its answers, and one that's left out is unread" {
  readings = decode(sample, hashes())
  expect readings.quality.edition == "mon" and readings.quality.ceiling() == 80.5
  expect readings.quality.known_score("cogs") == 7
  expect readings.punctuality == Reading.new()
}

test "what's written is what was read, less an answer's other names" {
  noted = sample.replace(`"score"`, `"next": "?key=secret", "score"`)
  expected = sample
    .replace(" ", "")
    .replace("\n", "")
    .replace(`"id":"cogs","edition":"mon"`, `"edition":"mon","id":"cogs"`)
  written = encode(decode(noted, hashes()), hashes())
  expect written.replace(".000000", "").replace("500000", "5") == expected + "\n"
  expect encode(knowledge.nothing_read(), hashes()) == "\{}\n"
    and decode("\{}", hashes()) == knowledge.nothing_read()
}

test "any id, edition and score reads back exactly" (edition: Id, id: Id, other: Id, score: Score) {
  answers = Answers {
    pages: [Page { edition, total: 2, offset: 0, entries: [Entry { id, score }] }],
    lookups: [Lookup { edition, id: other, score }],
  }

  readings = Readings { quality: Reading.new(), punctuality: Reading.of(answers) }
  expect decode(encode(readings, hashes()), hashes()) == readings
}

fn flaw_in(contents: Str) -> Text {
  _ = decode(contents, hashes()) catch flaw { return flaw.message }
  panic("the file was accepted")
}

test "a file in another form is refused" {
  expect flaw_in(each("", "[]", "null", `{"quality": null}`, `{"quality": {}}`, `{} {}`))
    .starts_with("it isn't a file of saved answers")
  expect flaw_in(`{"name": "shop"}`) == "it has a name other than quality and punctuality"
}

test "a damaged file is refused, with the reason" {
  (part, damaged, reason) = each(
    (`"lookups"`, `"note": 1, "lookups"`, "a name other than service, pages and lookups"),
    (`"lookups"`, `"lookups": [], "lookups"`, "isn't a file of saved answers"),
    (`"lookups"`, `"looked_up"`, "quality.lookups"),
    ("80.5", "80.1234567", "quality.pages[1].entries[0].score"),
    ("80.5", "-1", "quality.pages[1].entries[0].score"),
    (`"cogs"`, `""`, "quality.lookups[0].id"),
    (`"cogs"`, `"\udcfc"`, "isn't a file of saved answers"),
    ("80.5", "91", "aren't in descending order"),
    (`"bolt"`, `"acme"`, "lists a supplier twice"),
    (`"cogs"`, `"acme"`, "doesn't fit its pages"),
    (`"offset": 1`, `"offset": 2`, "doesn't start where"),
    (`"mon", "score"`, `"tue", "score"`, "more than one edition"),
    ("88ed", "88ED", "its quality ranking was saved from another URL"),
    ("quality", "punctuality", "its punctuality ranking was saved from another URL"),
  )

  expect flaw_in(sample.replace(part, damaged)).contains(reason)
}
