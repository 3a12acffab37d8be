// Rankings whose editions change during a run.
import server/scenarios { CommandResult, FakeResponse, Peers }
import ../main { with_services }
import ../model { Drawn, Small, Supplier }
import ../testing/command { best, saving, weight_options }
import ../testing/fake_services { Rankings, Revision }
import ../testing/reports { bounds_in, expect_all_that_was_told, expect_no_harm, places_in, rows }
import ../testing/samples {
  Change, Few, acme_slips, late_leaders, revisions_of, six, slipped, up_to_twelve, weights_of,
}

with scenarios
with Peers = Rankings {}

test "a new edition is read from its top"
    with Peers = Rankings { suppliers: six(), revisions: [acme_slips(2)] } {
  with_services(() => {
    run = best("--top 2")
    expect places_in(run) == ["1 bolt", "1 cogs"]
    expect run.stdout.contains("Editions: quality e1, punctuality e0")
  })
}

test "a service that keeps old editions is asked to stay with the first"
    with Peers = Rankings {
      suppliers: six(),
      revisions: [acme_slips(2)],
      keeps_old_editions: true,
    } {
  with_services(() => {
    run = best("--top 2")
    expect places_in(run) == ["1 acme", "2 bolt", "2 cogs"] and Peers.requests == 4
    expect run.stdout.contains("Editions: quality e0, punctuality e0")
  })
}

test "a lookup from a new edition isn't added to the old one's pages"
    with Peers = Rankings { suppliers: late_leaders() } {
  // Both leaders are now far more punctual than the top of the old edition.
  suppliers = late_leaders().map(each => match each.id[..] {
    "acme" => Supplier { ..each, punctuality: 500 }
    "bolt" => Supplier { ..each, punctuality: 400 }
    else => each
  })

  Peers.revisions.push(Revision { peer: "punctuality", after: 4, suppliers })
  with_services(() => {
    run = best("--top 2")
    expect rows(run) == [["1", "acme", "700"], ["2", "bolt", "645"]]
    expect run.stdout.contains("punctuality e1") and run.stdout.contains("2 lookups")
  })
}

// ## Stopping at every request

// Runs to the final list. Then it stops at each request on the way, once for want of an allowance
// and once because that request fails. None of those lists may be settled already.
fn check_every_ending(weights: (Int, Int), places: Int) {
  options = "--top {places} {weight_options(weights)}"
  check_run(options, 0, weights, places)

  needed = Peers.requests
  for answered in 0..needed {
    Peers.rewind()
    check_run("{options} --allowance {answered}", 1, weights, places)
    expect Peers.requests == answered

    Peers.rewind()
    Peers.refused[answered] = FakeResponse { status: 404 }
    check_run(options, 3, weights, places)
    expect Peers.requests == answered + 1
  }
}

fn check_run(options: Str, exit_code: Int, weights: (Int, Int), places: Int) {
  run = best(options)
  expect run.exit_code == exit_code
  expect_no_harm(run, weights, places)
  expect_all_that_was_told(run, weights, places)

  // A ranking with no weight is only asked while a score of 0 could still get on the list.
  for (name, weight) in [("quality", weights.0), ("punctuality", weights.1)] {
    if weight == 0 and run.stderr.contains("the {name} service") {
      expect bounds_in(run).count(row => row.low > 0) < places
    }
  }
}

test "whenever editions change and wherever it stops, the report is that of the editions it names" (
  drawn: List<Drawn>,
  changes: List<Change>,
  keeps_old_editions: Bool,
  thirds: (Small, Small),
  places: Few,
)
    with Peers = Rankings {
      suppliers: up_to_twelve(drawn),
      revisions: revisions_of(changes.first_items(4)),
      keeps_old_editions,
      point: 1.111111,
    } {
  weights = weights_of(thirds)
  with_services(() => check_every_ending(weights, places))
}

test "the report is right however soon after a change it stops"
    with Peers = Rankings { suppliers: six(), point: 1.111111 } {
  Peers.revisions = [Revision { ..acme_slips(each(1..5)), peer: each("quality", "punctuality") }]
  with_services(() => check_every_ending((667, 333), 2))
}

// ## Editions that keep changing

test "a ranking that never holds still ends the search before the allowance does"
    with Peers = Rankings { suppliers: six() } {
  Peers.revisions = List.filled_by(20, after => acme_slips(after))
  with_services(() => {
    expect best("--allowance 20").exit_code == 3 and Peers.requests == 11
  })
}

test "a service that answers from two editions in turn fails at the fifth change"
    with Peers = Rankings { suppliers: six(), spare_editions: [slipped()] } {
  Peers.turns["quality"] = ["e0", "e1"]
  allowance = each(11, 500)
  with_services(() => {
    expected = """
      Not final: the quality service failed. These could be among the best 10.

      contender              score
      bolt                   45.5 or more
      acme                   45 or more
      (anyone not yet seen)  any

      Editions: quality (unread), punctuality e0
      Requests: 11 of {allowance} (11 pages, 0 lookups)

      """
    expect best("--allowance {allowance}") == CommandResult {
      exit_code: 3,
      stdout: expected,
      stderr: "best-ten: the quality service: its edition keeps changing\n",
    }
  })
}

test "each ranking may change four times in each run, besides at its check"
    with Peers = Rankings { suppliers: six(), spare_editions: [slipped(), slipped()] } {
  with_services(() => {
    for first in ["e1", "e2"] {
      for peer in ["quality", "punctuality"] {
        editions: List<Text> = [first, "e0", "e0", "e1", "e1", "e0", "e1"]
        Peers.turns[peer] = editions + List.filled(50, Text("e0"))
      }

      Peers.go_on(false)
      expect saving("").exit_code == 0 and Peers.changes == [4, 4]
    }
  })
}

test "changes count when lookups find them, and across failed tries"
    with Peers = Rankings { suppliers: late_leaders(), dropped: Set.of([6]) } {
  Peers.spare_editions = [late_leaders()]
  Peers.turns["punctuality"] = ["e0", "e1"]
  with_services(() => {
    run = best("--top 2")
    expect run.exit_code == 3 and run.stdout.ends_with("13 of 500 (8 pages, 5 lookups)\n")
    expect run.stderr == "best-ten: the punctuality service: its edition keeps changing\n"
  })
}
