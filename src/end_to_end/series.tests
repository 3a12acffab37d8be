// Runs that follow one another on the same file.
import server/scenarios { Peers }
import ../main { with_services }
import ../model { Drawn, Small }
import ../testing/command { best, saved, saved_answers, saving, weight_options }
import ../testing/fake_services { Rankings, Revision }
import ../testing/reports { check_both_scores, expect_all_that_was_told, expect_no_harm, rows }
import ../testing/samples {
  Change, Early, Few, late_leaders, revisions_of, up_to_twelve, weights_of,
}

with scenarios
with Peers = Rankings {}

// ## One search, split over several runs

fn expect_same_when_split(options: Str, allowances: [Small]) {
  whole = best(options)
  asked = Peers.asked
  Peers.rewind()
  for allowance in allowances { _ = saving("{options} --as-saved --allowance {allowance}") }
  last = saving("{options} --as-saved")
  expect last.exit_code == 0 and rows(last) == rows(whole)
  expect Peers.asked == asked and saved_answers().size == asked.size
}

test "a search that's split over several runs makes just the requests that one run would" (
  drawn: List<Drawn>,
  weights: (Small, Few),
  places: Few,
  page_size: Few,
  allowances: List<Small>,
) with Peers = Rankings { suppliers: up_to_twelve(drawn), page_size } {
  options = "--quality-weight {weights.0} --punctuality-weight {weights.1} --top {places}"
  with_services(() => expect_same_when_split(options, allowances.first_items(5)))
}

test "a search with pages and lookups can be split at every request"
    with Peers = Rankings { suppliers: late_leaders() } {
  with_services(() => expect_same_when_split("--top {each(2, 6)}", [1; 12]))
}

// ## Different searches, each checked against the model

data Visit {
  thirds: (Small, Small),
  places: Few,
  allowance: Early,
  as_saved: Bool,
  both_scores: Bool,
  page_size: Few,
}

// Makes one more run on the file, and expects its report and the file to match the model.
fn check_visit(visit: Visit, more_requests: Size = 0) {
  allowance = visit.allowance + more_requests
  weights = weights_of(visit.thirds)
  options = "--top {visit.places} --allowance {allowance} {weight_options(weights)}"
    + (if visit.both_scores { " --both-scores" } else { "" })

  at_start = saved()
  Peers.page_size = visit.page_size
  Peers.go_on(visit.as_saved)
  var run = saving(if visit.as_saved { "{options} --as-saved" } else { options })
  if visit.both_scores { run = check_both_scores(run) }
  if Peers.changes.find(5) is some(side) {
    name = if side == 0 { "quality" } else { "punctuality" }
    expect run.exit_code == 3 and run.stdout.starts_with("Not final: the {name} service failed.")
    expect run.stderr == "best-ten: the {name} service: its edition keeps changing\n"
  } else {
    expect run.exit_code == 0 or Peers.requests - Peers.earlier_requests == allowance
    expect run.stderr == ""
  }

  expect Peers.repeats == 0
  expect_no_harm(run, weights, visit.places)
  expect_all_that_was_told(run, weights, visit.places)

  var pages = 0, lookups = 0
  for side, had in [at_start.quality, at_start.punctuality] {
    if Peers.told[side].began_earlier and had is some(ranking) {
      pages += ranking.pages.size
      lookups += ranking.lookups.size
    }
  }

  reused = "Reused: {pages.with_noun("page", "pages")}, {lookups.with_noun("lookup", "lookups")}"
  expect run.stdout.ends_with(
    if visit.as_saved { "{reused} (editions not checked)\n" } else { "{reused}\n" }
  )

  for side, has in [saved().quality, saved().punctuality] {
    told = if Peers.told[side].edition is none { Peers.unchecked[side] } else { Peers.told[side] }
    expect has?.pages[0].edition == told.edition
    ranking = has else continue
    expect ranking.pages.flat_map(page => page.entries) == told.top
    expect ranking.lookups.map(each => (each.id, each.score))
      == told.looked_up.map(each => (each.id, each.score))
  }
}

test "whatever the runs ask and whenever editions change, the reports and the file match the model" (
  drawn: List<Drawn>,
  changes: List<Change>,
  keeps_old_editions: Bool,
  visits: List<Visit>,
)
    with Peers = Rankings {
      suppliers: up_to_twelve(drawn),
      revisions: revisions_of(changes.first_items(3), stretch: 2),
      keeps_old_editions,
      point: 1.111111,
    } {
  with_services(() => {
    for visit in visits.first_items(5) { check_visit(visit) }
  })
}

test "saved lookups are reused under other weights, until their edition changes"
    with Peers = Rankings { suppliers: late_leaders() } {
  Peers.revisions = [
    Revision { peer: "punctuality", after: each(4, 6, 9, 99), suppliers: late_leaders() },
  ]
  (as_saved, both_scores) = (each(false, true), each(false, true))
  with_services(() => {
    for (thirds, places) in [((1, 1), 2), ((3, 1), 4), ((1, 1), 2)] {
      check_visit(Visit { thirds, places, allowance: 9, as_saved, both_scores, page_size: 2 })
    }
  })
}

test "whichever edition gives each answer, a run fails just at a ranking's fifth change" (
  editions: [[Drawn; 9]; 4],
  turns: ([Small; 5], [Small; 7]),
  visits: [Visit; 2],
  more_requests: Early,
) with Peers = Rankings { suppliers: model.suppliers_of(editions[0]), point: 1.111111 } {
  Peers.spare_editions = editions[1..].map(drawn => model.suppliers_of(drawn))
  Peers.turns["quality"] = turns.0.map(number => "e{number}")
  Peers.turns["punctuality"] = turns.1.map(number => "e{number}")
  with_services(() => {
    for visit in visits { check_visit(visit, 3 * more_requests) }
  })
}
