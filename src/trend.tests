import ./reading { Entry, Lookup, Page, Score }

// Returns the trend of a ranking of 40, after one page that has these scores.
fn after_page(scores: [Score], looked_up: Score? = none) -> Trend {
  var entries = List<Entry>(), read = Reading.new()
  for at, score in scores { entries.push(Entry { id: "s{at}", score }) }
  read.add_page(Page { edition: "mon", total: 40, offset: 0, entries })
  if looked_up is some(score) {
    read.add_lookup(Lookup { edition: "mon", id: "late", score })
  }

  of(read, 0.5)
}

test "the later half of the scores sets the trend" {
  expect after_page([900, 90, 88, 86])
    == Trend { pages_left: 9.0, fall_per_page: 4.0, flat_pages: 0.0, ceiling: 43.0 }
}

test "a run of ties is expected to go on for as long again" {
  trend = after_page([90, 90, 90, 90])
  expect trend.fall_after(0.75) == 0.0 and trend.fall_after(1.75) == 5.0
  expect trend.fall_to_end() == 45.0
}

test "a lookup shows that scores fall further than the pages suggest" {
  crowded: [Score] = [100, 99.75, 99.5, 99.25]
  expect after_page(crowded).fall_to_end() == 4.5 and after_page(crowded, 99).fall_to_end() == 4.5
  expect after_page(crowded, 19.25).fall_to_end() == 20.0
}

test "a fall that's too steep to last is expected to level off above 0" {
  trend = after_page([100, 90, 80, 70])
  expect trend.fall_after(1.0) < trend.fall_after(2.0) < trend.fall_after(8.0) < 35.0
  expect trend.fall_to_end() == 35.0
}

test "an unread ranking has no trend" { expect of(Reading.new(), 1).fall_to_end() == 0.0 }
