import ./model { Drawn, Small }

fn page_of(offset: Size, entries: [(Str, Score)], edition: Str = "mon", total: Size = 4) -> Page {
  Page { edition, total, offset, entries: entries.map(((id, score)) => Entry { id, score }) }
}

fn first_two() -> Reading {
  var reading = Reading.new()
  reading.add_page(page_of(0, [("a", 9), ("b", 7.5)]))
  reading
}

test "each page narrows the range of the suppliers that it doesn't show" {
  expect Reading.new().range("c") == (0, 1_000_000)

  var reading = first_two()
  expect reading.range("a") == (9, 9) and reading.range("c") == (0, 7.5)
  expect not reading.is_complete()

  reading.add_page(page_of(2, [("c", 7.5), ("d", 2)]))
  expect reading.is_complete()
  expect reading.range("c") == (7.5, 7.5) and reading.range("unlisted") == (0, 0)
}

test "an empty ranking is complete after one page" {
  var reading = Reading.new()
  reading.add_page(page_of(0, [], total: 0))
  expect reading.is_complete()
}

test "a lookup fixes one score, and a page can then confirm it" {
  var reading = first_two()
  reading.add_lookup(Lookup { edition: "mon", id: "d", score: 2 })
  expect reading.range("d") == (2, 2) and reading.range("c") == (0, 7.5)

  reading.add_page(page_of(2, [("c", 3), ("d", 2)]))
  expect reading.is_complete()
}

test "an answer from another edition empties the reading" {
  var paged = first_two(), looked_up = first_two()
  paged.add_page(page_of(2, [("c", 3)], edition: "tue"))
  looked_up.add_lookup(Lookup { edition: "tue", id: "c", score: 3 })
  expect paged == Reading.new() and looked_up == Reading.new()
}

fn refusal_of(page: Page) -> Contradiction? {
  var reading = first_two()
  reading.add_lookup(Lookup { edition: "mon", id: "d", score: 2 })
  reading.add_page(page) catch e {
    expect reading == Reading.new()
    return e
  }

  none
}

test refusal_of {
  page_of(2, [("c", 3)])                     => none
  page_of(3, [("d", 2)])                     => :wrong_offset
  page_of(2, [("c", 3)], total: 5)           => :wrong_total
  page_of(2, [])                             => :wrong_total
  page_of(2, [("c", 3), ("d", 2), ("e", 1)]) => :wrong_total
  page_of(2, [("c", 8)])                     => :out_of_order
  page_of(2, [("c", 1), ("d", 2)])           => :out_of_order
  page_of(2, [("a", 3)])                     => :repeated
  page_of(2, [("c", 3), ("c", 3)])           => :repeated
  page_of(2, [("d", 3)])                     => :lookup_differs
  page_of(2, [("c", 1)])                     => :lookup_differs
}

test "a lookup can't be above the pages that left it out" {
  var reading = first_two()
  expect reading.add_lookup(Lookup { edition: "mon", id: "c", score: 8 }) fails :lookup_differs
  expect reading == Reading.new()
}

fn lookup_of(id: Str, score: Score, edition: Str = "mon") -> Lookup {
  Lookup { edition, id, score }
}

test "a reading gives back its answers, and can be rebuilt from them" {
  var reading = first_two()
  reading.add_lookup(lookup_of("d", 2))
  reading.add_page(page_of(2, [("c", 3)]))
  answers = reading.answers()
  expect answers.pages == [page_of(0, [("a", 9), ("b", 7.5)]), page_of(2, [("c", 3)])]
  expect answers.lookups == [lookup_of("d", 2)]
  expect Reading.of(answers) == Reading { ..reading, reused_pages: 2, reused_lookups: 1 }
}

test "an empty ranking's one page is an answer too" {
  answers = Answers { pages: [page_of(0, [], total: 0)] }
  expect Reading.of(answers).answers() == answers
}

fn flaw_in(pages: [Page], lookups: [Lookup]) -> Contradiction? {
  _ = Reading.of(Answers { pages, lookups }) catch e { return e }
  none
}

test flaw_in {
  [page_of(0, [("a", 9)])], [lookup_of("a", 9), lookup_of("b", 1), lookup_of("b", 1)] => none
  [page_of(0, [("a", 9)])], [lookup_of("b", 1), lookup_of("b", 2)] => :two_scores
  [page_of(0, [("a", 9)])], [lookup_of("b", 10)]              => :lookup_differs
  [page_of(0, [("a", 9)])], [lookup_of("b", 1, "tue")]        => :mixed_editions
  [page_of(0, [("a", 9)]), page_of(1, [("b", 1)], "tue")], [] => :mixed_editions
  [page_of(0, [("a", 9)]), page_of(0, [("a", 9)])], []        => :wrong_offset
  [page_of(1, [("b", 1)])], []                                => :wrong_offset
  [], [lookup_of("b", 1)]                                     => :no_pages
}

fn saved_three() -> Reading {
  pages = [page_of(0, [("a", 9), ("b", 7)]), page_of(2, [("c", 7)])]
  Reading.of(Answers { pages, lookups: [lookup_of("d", 2)] })
}

test "a check of any size within the saved pages leaves them as they are" {
  entries: [(Str, Score)] = [("a", 9), ("b", 7), ("c", 7)]
  expect saved_three().checked_by(page_of(0, entries[..each(1..=3)])) == saved_three()
}

test "a check that goes further than the saved pages adds just the rest" {
  checked = saved_three().checked_by(page_of(0, [("a", 9), ("b", 7), ("c", 7), ("d", 2)]))
  expect checked.answers().pages == saved_three().answers().pages + [page_of(3, [("d", 2)])]
  expect checked.is_complete() and checked.reused_pages == 2 and checked.reused_lookups == 1
}

test "a check from another edition starts the ranking anew" {
  first = page_of(0, [("z", 1)], "tue")
  checked = saved_three().checked_by(first)
  expect checked.answers() == Answers { pages: [first] }
  expect checked.reused_pages == 0 and checked.reused_lookups == 0
}

test "an empty ranking passes its check" {
  first = page_of(0, [], total: 0)
  saved = Reading.of(Answers { pages: [first] })
  expect saved.checked_by(first) == saved
}

fn refusal_of_check(first: Page) -> Contradiction? {
  _ = saved_three().checked_by(first) catch e { return e }
  none
}

test refusal_of_check {
  page_of(1, [("b", 7)])                               => :wrong_offset
  page_of(0, [("a", 9)], total: 5)                     => :wrong_total
  page_of(0, [])                                       => :wrong_total
  page_of(0, [("a", 8)])                               => :page_differs
  page_of(0, [("z", 9)])                               => :page_differs
  page_of(0, [("a", 9), ("c", 7)])                     => :page_differs
  page_of(0, [("a", 9), ("b", 7), ("c", 6)])           => :page_differs
  page_of(0, [("a", 9), ("b", 7), ("c", 7), ("d", 3)]) => :lookup_differs
  page_of(0, [("a", 9), ("b", 7), ("c", 7), ("a", 2)]) => :repeated
  page_of(0, [("a", 1), ("b", 7)], "tue")              => :out_of_order
}

// An answer from a service that needn't be honest. Each entry is an id's number and a score.
type AnyAnswer = page(List<(Small, Small)>) | lookup(Small, Small)

test "whatever answers were accepted, in whatever order, they're accepted again" (
  total: Small,
  steps: List<AnyAnswer>,
) {
  var reading = Reading.new()
  for step in steps {
    {
      match step {
        :page(drawn) => {
          entries =
            drawn.first_items(2).map(((n, score)) => Entry { id: "s{n}", score: Millionths(score) })
          reading.add_page(Page { edition: "mon", total, offset: reading.depth(), entries })
        }
        :lookup(n, score) => reading.add_lookup(lookup_of("s{n}", Millionths(score)))
      }
    } catch _ {}

    if reading.edition is not none {
      expect Reading { ..Reading.of(reading.answers()), reused_pages: 0, reused_lookups: 0 }
        == reading
    }
  }
}

type Offset = Int where 0 <= it <= 9
type PageSize = Int where 1 <= it <= 3

// The claims only speak of honest services. If none met these terms, they would say nothing.
test "a plain service is honest in the claims' terms, at any offset" (
  drawn: List<Drawn>,
  offset: Offset,
  page_size: PageSize,
) {
  ranking = model.ranking(model.suppliers_of(drawn.first_items(8)), each => each.quality)
  page = model.page(ranking, "mon", offset, page_size)
  claim is_ranking(ranking) and page.is_from(ranking, offset)
  claim every entry in ranking { score_in(ranking, entry.id) == entry.score }
  claim score_in(ranking, "unlisted") == 0
}
