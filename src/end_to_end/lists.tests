// What the command lists, whether or not the list is final.
import server/scenarios { Behavior, CommandResult, Peers, set_peer_behavior }
import ../main { with_services }
import ../model { Drawn, Small, Supplier }
import ../testing/command { best, offline }
import ../testing/fake_services { Rankings }
import ../testing/reports { expect_no_harm, model_places, places_in, rows }
import ../testing/sample_files { Part, file_with }
import ../testing/samples { Few, six, up_to_twelve }

with scenarios
with Peers = Rankings {}

test "it lists the winners and their ties without reading everything"
    with Peers = Rankings { suppliers: six() } {
  with_services(() => {
    expected = """
      Final: the best 2, with ties.

      place  supplier  score
          1  acme      92.5
          2  bolt      85.5
          2  cogs      85.5

      Editions: quality e0, punctuality e0
      Requests: 4 of 500 (3 pages, 1 lookup)

      """
    expect best("--top 2") == CommandResult { stdout: expected }
    expect Peers.requests == 4
  })
}

test "when the allowance runs out, it lists the contenders"
    with Peers = Rankings { suppliers: six() } {
  with_services(() => {
    expected = """
      Not final: the allowance ran out. These could be among the best 2.

      contender              score
      acme                   92.5
      bolt                   45.5 to 91
      cogs                   45.5 to 90.5
      (anyone not yet seen)  up to 90.5

      Editions: quality e0, punctuality e0
      Requests: 2 of 2 (2 pages, 0 lookups)

      """
    expect best("--top 2 --allowance 2") == CommandResult { exit_code: 1, stdout: expected }
    expect best("--allowance 1").stdout.contains("acme                   47.5 or more\n")
    expect best("--allowance 0").stdout.contains("(anyone not yet seen)  any\n")
    expect Peers.requests == 3
  })
}

test "a list that the last allowed request settles is final"
    with Peers = Rankings { suppliers: six() } {
  with_services(() => { expect best("--top 2 --allowance 4").exit_code == 0 })
}

test "a final list matches the model, and one request fewer leaves every winner in contention" (
  drawn: List<Drawn>,
  weights: (Small, Few),
  places: Few,
  page_size: Few,
) with Peers = Rankings { suppliers: up_to_twelve(drawn), page_size } {
  options = "--quality-weight {weights.0} --punctuality-weight {weights.1} --top {places}"
  with_services(() => {
    run = best(options)
    requests = Peers.requests
    expect run.exit_code == 0 and run.stdout.contains("Requests: {requests} of 500")
    expect places_in(run) == model_places(Peers.suppliers, weights, places)

    Peers.rewind()
    short = best("{options} --allowance {requests - 1}")
    expect short.exit_code == 1 and Peers.requests == requests - 1
    expect_no_harm(short, (weights.0 * 1000, weights.1 * 1000), places)
  })
}

// ## From a file, while the services are down

test "a list that the saved answers settle costs nothing, whatever its weights" {
  with_services(() => {
    even = """
      Final: the best 2, with ties.

      place  supplier  score
          1  bolt      87.5
          2  cogs      80

      Editions: quality 2027-01, punctuality week-1
      Requests: 0 of 500 (0 pages, 0 lookups)
      Reused: 3 pages, 1 lookup (editions not checked)

      """
    expect offline("--as-saved --top 2") == CommandResult { stdout: even }

    uneven = """
      Final: the best 2, with ties.

      place  supplier  score
          1  acme      86
          2  bolt      81.5

      Editions: quality 2027-01, punctuality week-1
      Requests: 0 of 500 (0 pages, 0 lookups)
      Reused: 3 pages, 1 lookup (editions not checked)

      """
    expect offline("--as-saved --top 2 --quality-weight 0.9 --punctuality-weight 0.1")
      == CommandResult { stdout: uneven }
  })
}

test "saved answers that leave the list open give its contenders" {
  with_services(() => {
    expected = """
      Not final: the allowance ran out. These could be among the best 4.

      contender              score
      bolt                   87.5
      cogs                   80
      acme                   70
      echo                   30 to 65
      (anyone not yet seen)  up to 65

      Editions: quality 2027-01, punctuality week-1
      Requests: 0 of 0 (0 pages, 0 lookups)
      Reused: 3 pages, 1 lookup (editions not checked)

      """
    expect offline("--as-saved --top 4 --allowance 0")
      == CommandResult { exit_code: 1, stdout: expected }
  })
}

test "two newcomers are the only contenders, and two lookups settle their list" {
  options = "--as-saved --quality-weight 0.8 --punctuality-weight 0.2 --top 1"
  quality = Part { total: 5002, pages: ["new0 100, new1 100, s47 49.99"] }
  punctuality = Part { total: 5000, pages: ["s0 100, s1 99.8, s2 99.6004"] }
  with_services(() => {
    open = """
      Not final: the allowance ran out. These could be among the best 1.

      contender  score
      new0       80 to 99.92008
      new1       80 to 99.92008

      Editions: quality 2027-01, punctuality week-1
      Requests: 0 of 0 (0 pages, 0 lookups)
      Reused: 2 pages, 0 lookups (editions not checked)

      """
    before = file_with(quality, punctuality)
    expect offline("{options} --allowance 0", before)
      == CommandResult { exit_code: 1, stdout: open }

    settled = """
      Final: the best 1, with ties.

      place  supplier  score
          1  new0      80
          1  new1      80

      Editions: quality 2027-01, punctuality week-1
      Requests: 0 of 500 (0 pages, 0 lookups)
      Reused: 2 pages, 2 lookups (editions not checked)

      """
    after = file_with(quality, Part { ..punctuality, lookups: "new0 0, new1 0" })
    expect offline(options, after) == CommandResult { stdout: settled }
  })
}

test "one contender's score is a range, and a ranking's last page settles the list" {
  quality = Part { total: 5, pages: ["s4 80, s3 60", "s2 40, s1 20"] }
  pages: List<Text> = ["s0 100, s1 99.2", "s2 93.6, s3 78.4", "s4 48.8"]
  with_services(() => {
    open = """
      Not final: the allowance ran out. These could be among the best 2.

      contender  score
      s3         69.2
      s2         66.8
      s4         40 to 79.2

      Editions: quality 2027-01, punctuality week-1
      Requests: 0 of 0 (0 pages, 0 lookups)
      Reused: 4 pages, 0 lookups (editions not checked)

      """
    before = file_with(quality, Part { total: 5, pages: pages[..2] })
    expect offline("--as-saved --top 2 --allowance 0", before)
      == CommandResult { exit_code: 1, stdout: open }

    settled = """
      Final: the best 2, with ties.

      place  supplier  score
          1  s3        69.2
          2  s2        66.8

      Editions: quality 2027-01, punctuality week-1
      Requests: 0 of 500 (0 pages, 0 lookups)
      Reused: 5 pages, 0 lookups (editions not checked)

      """
    after = file_with(quality, Part { total: 5, pages })
    expect offline("--as-saved --top 2", after) == CommandResult { stdout: settled }
  })
}

test "contenders have no upper bound while a ranking is unread, whatever stopped the search" {
  file = file_with(quality: Part { total: 3, pages: ["acme 90, bolt 80"] })
  with_services(() => {
    spent = """
      Not final: the allowance ran out. These could be among the best 1.

      contender              score
      acme                   45 or more
      bolt                   40 or more
      (anyone not yet seen)  any

      Editions: quality 2027-01, punctuality (unread)
      Requests: 0 of 0 (0 pages, 0 lookups)
      Reused: 1 page, 0 lookups (editions not checked)

      """
    expect offline("--as-saved --top 1 --allowance 0", file)
      == CommandResult { exit_code: 1, stdout: spent }

    down = """
      Not final: the punctuality service failed. These could be among the best 1.

      contender              score
      acme                   45 or more
      bolt                   40 or more
      (anyone not yet seen)  any

      Editions: quality 2027-01, punctuality (unread)
      Requests: 3 of 500 (3 pages, 0 lookups)
      Reused: 1 page, 0 lookups (editions not checked)

      """
    run = offline("--as-saved --top 1", file)
    expect run.exit_code == 3 and run.stdout == down and run.stderr.contains("punctuality")
  })
}

test "a supplier that only a ranking with no weight lists can tie for the last place" {
  file = file_with(quality: Part { total: 2, pages: ["acme 5, bolt 0"] }, punctuality: Part {
    total: 1,
    pages: ["cogs 99"],
  })

  // Other names in an answer make no difference.
  noted = file
    .replace(`"score"`, `"note": "ignored", "score"`)
    .replace(`"total"`, `"note": "ignored", "total"`)
  with_services(() => {
    expected = """
      Final: the best 2, with ties.

      place  supplier  score
          1  acme      5
          2  bolt      0
          2  cogs      0

      Editions: quality 2027-01, punctuality week-1
      Requests: 0 of 500 (0 pages, 0 lookups)
      Reused: 2 pages, 0 lookups (editions not checked)

      """
    expect offline("--as-saved --top 2 --quality-weight 1 --punctuality-weight 0", noted)
      == CommandResult { stdout: expected }
  })
}

test "the largest and smallest scores are exact, and a long id sticks out of its column" {
  file = file_with(
    quality: Part { total: 2, pages: ["acme 1000000, {"x".repeat(51)} 0.000001"] },
    punctuality: Part { total: 2, pages: ["acme 1000000, bolt 0.000001"] },
  )

  with_services(() => {
    expected = """
      Final: the best 10, with ties.

      place  supplier  score
          1  acme      1000001000
          2  xxxxxxxxxxxxxxxxxxxxxxxxxxxxxxxxxxxxxxxxxxxxxxxxxxx  0.001
          3  bolt      0.000000001

      Editions: quality 2027-01, punctuality week-1
      Requests: 0 of 500 (0 pages, 0 lookups)
      Reused: 2 pages, 0 lookups (editions not checked)

      """
    expect offline("--as-saved --quality-weight 1000 --punctuality-weight 0.001", file)
      == CommandResult { stdout: expected }
  })
}

// ## Ids that could be misread

test "a winner isn't shown under another supplier's id" with Peers = Rankings {} {
  Peers.suppliers = [
    Supplier { id: "acme\u{200e}", quality: 60, punctuality: 60 },
    Supplier { id: "acme", quality: 5, punctuality: 5 },
  ]

  with_services(() => {
    expect rows(best("--top 1")) == [["1", `"acme\u200e"`, "60"]]
  })
}

test "a service can't put control characters on the terminal" with Peers = Rankings {} {
  with_services(() => {
    page =
      `{"edition": "\u001b[2J", "total": 1, "offset": 0, "entries": [{"id": "a\nb", "score": 1}]}`
    set_peer_behavior("quality", Behavior { body: page })
    run = best("")
    expect run.exit_code == 0 and rows(run).size == 1 and not run.stdout.has(27)
  })
}

test "odd ids and editions are quoted, and ties are listed by the bytes of their ids" {
  file = file_with(
    quality: Part { total: 4, pages: [`acme  90, acme\u200e 80, acme 80, Zeta 80`] },
    punctuality: Part { total: 0, pages: [""] },
  )

  with_services(() => {
    expected = """
      Final: the best 2, with ties.

      place  supplier      score
          1  "acme "       45
          2  Zeta          40
          2  acme          40
          2  "acme\\u200e"  40

      Editions: quality "2027-01 ", punctuality week-1
      Requests: 0 of 500 (0 pages, 0 lookups)
      Reused: 2 pages, 0 lookups (editions not checked)

      """
    expect offline("--as-saved --top 2", file.replace("2027-01", "2027-01 "))
      == CommandResult { stdout: expected }
  })
}
