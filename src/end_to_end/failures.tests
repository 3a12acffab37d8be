// Services that fail, or whose answers can't be used.
import server/scenarios { Behavior, FakeResponse, Peers, checkpoint, set_peer, set_peer_behavior }
import ../main { with_services }
import ../testing/command { best }
import ../testing/fake_services { Rankings }
import ../testing/reports { places_in, rows }
import ../testing/samples { late_leaders, six }

with scenarios
with Peers = Rankings {}

test "a service that fails leaves the list open" with Peers = Rankings { suppliers: six() } {
  with_services(() => {
    set_peer("punctuality", :status(404))
    run = best("")
    expect run.exit_code == 3
    expect run.stderr == "best-ten: the punctuality service: it answered with status 404\n"
    expect run.stdout.starts_with("Not final: the punctuality service failed.")
    expect run.stdout.contains("acme") and run.stdout.contains("Requests: 2 of 500")
  })
}

test "any other failure ends the search at once" with Peers = Rankings { suppliers: six() } {
  Peers.refused[2] = each(
    FakeResponse { status: 302 },
    FakeResponse { status: 400 },
    FakeResponse { body: "<html>" },
  )
  with_services(() => {
    expect best("--top 2").exit_code == 3 and pauses(Peers.arrivals) == [0, 0]
  })
}

test "slow answers are waited for, up to the timeout" with Peers = Rankings { suppliers: six() } {
  with_services(() => {
    set_peer("quality", :slow(20s))
    expect best("--top 2").exit_code == 0
    expect best("--top 2 --timeout 10s").exit_code == 3

    set_peer("quality", :slow(29s))
    expect best("--top 2").exit_code == 0
    set_peer("quality", :slow(31s))
    expect best("--top 2").exit_code == 3
  })
}

test "an answer that stalls partway is tried again, and is said not to have finished in time"
    with Peers = Rankings { suppliers: six() } {
  (allowance, tries) = each((1, 1), (500, 3))
  with_services(() => {
    set_peer_behavior("quality", Behavior { send_duration: 1s })
    run = best("--allowance {allowance} --timeout 500ms")
    expect run.exit_code == 3 and run.stdout.contains("Requests: {tries} of")
    expect run.stderr == "best-ten: the quality service: its answer didn't finish in time\n"
  })
}

test "whatever fails, a final list is right and the allowance is kept"
    with Peers = Rankings { suppliers: late_leaders() } {
  with_services(() => {
    run = simulate(() => best("--top 2 --allowance 7"))
    expect Peers.requests <= 7
    expect (run.exit_code == 0) == run.stdout.starts_with("Final")
    if run.exit_code == 0 { expect places_in(run) == ["1 bolt", "2 acme"] }
  })
}

// ## Trying again

test "a failure that may pass is tried three times, and each try is counted"
    with Peers = Rankings { suppliers: six() } {
  with_services(() => {
    set_peer("punctuality", each(:status(503), :status(429), :stall, :drop, :down))
    run = best("")
    expect run.exit_code == 3 and run.stdout.contains("Requests: 4 of 500")
  })
}

test "retries stay within the allowance" with Peers = Rankings { suppliers: six() } {
  with_services(() => {
    set_peer("quality", :status(503))
    since = checkpoint()
    expect best("--allowance 2").exit_code == 3
    expect since.outgoing_calls("GET /ranking").size == 2
  })
}

test "one lost answer costs one more request, and doesn't stop the search"
    with Peers = Rankings { suppliers: late_leaders() } {
  Peers.dropped = Set.of([each(0..5)])
  with_services(() => {
    run = best("--top 2")
    expect places_in(run) == ["1 bolt", "2 acme"]
    expect run.stdout.contains("Requests: 6 of 500") and Peers.requests == 6
  })
}

test "failures that aren't in a row don't add up"
    with Peers = Rankings { suppliers: late_leaders() } {
  Peers.dropped = Set.of([0, 1, 3, 4, 6, 7])
  with_services(() => {
    expect best("--top 2").exit_code == 0 and Peers.requests == 11
  })
}

// Returns the time from each request to the next, in tenths of a second.
fn pauses(arrivals: [Moment]) -> List<Int> {
  List.filled_by(arrivals.size - 1, at => (arrivals[at + 1] - arrivals[at]).ms() / 100)
}

test "it waits 1 s and then 2 s to try again, and starts afresh after an answer"
    with Peers = Rankings { suppliers: six() } {
  status = each(0, 408, 429, 500, 502, 503, 504, 599)
  for number in [0, 1, 4, 5] { Peers.refused[number] = FakeResponse { status } }
  with_services(() => {
    run = best("--top 2")
    expect places_in(run) == ["1 acme", "2 bolt", "2 cogs"]
    expect pauses(Peers.arrivals) == [10, 20, 0, 0, 10, 20, 0]
    expect run.stdout.contains("Requests: 8 of 500")
  })
}

test "Retry-After can lengthen a wait, but not shorten it" with Peers = Rankings {} {
  (seconds, expected) = each((0, [10, 20]), (1, [10, 20]), (2, [20, 20]), (45, [450, 450]))
  for number in 0..3 {
    Peers.refused[number] = FakeResponse { status: 503, headers: [("retry-after", "{seconds}")] }
  }

  with_services(() => {
    expect best("").exit_code == 3 and pauses(Peers.arrivals) == expected
  })
}

test "a service's Retry-After is obeyed, or ends the search if it's over a minute"
    with Peers = Rankings {} {
  with_services(() => {
    set_peer_behavior("quality", Behavior {
      response: :status(429),
      headers: [("retry-after", "60")],
    })

    start = Clock.now()
    expect best("").stdout.contains("Requests: 3 of 500") and 2m <= Clock.now() - start < 3m

    set_peer_behavior("quality", Behavior {
      response: :status(429),
      headers: [("retry-after", "61")],
    })

    expect best("").stdout.contains("Requests: 1 of 500")
  })
}

test "it doesn't wait after its last try" with Peers = Rankings {} {
  (allowance, waited) = each((1, 0s), (2, 1s), (3, 3s), (4, 3s))
  with_services(() => {
    set_peer("quality", :status(503))
    start = Clock.now()
    expect best("--allowance {allowance}").exit_code == 3
    expect waited <= Clock.now() - start < waited + 500ms
  })
}

// ## Answers that can't be right

test "a service that contradicts itself has all its scores dropped"
    with Peers = Rankings { suppliers: six() } {
  with_services(() => {
    same_page =
      `{"edition": "x", "total": 9, "offset": 0, "entries": [{"id": "zinc", "score": 99}]}`
    set_peer_behavior("quality", Behavior { body: same_page })
    run = best("")
    expect run.exit_code == 3 and run.stderr.contains("doesn't start where it was asked to")
    expect not run.stdout.contains("zinc") and run.stdout.contains("Requests: 3 of 500")
  })
}

test "a lookup that contradicts the pages ends the search, and drops just that ranking"
    with Peers = Rankings { suppliers: late_leaders() } {
  Peers.refused[3] = FakeResponse { body: `{"edition": "e0", "id": "acme", "score": 5000}` }
  with_services(() => {
    run = best("--top 2")
    expect run.exit_code == 3 and Peers.requests == 4
    expect run.stderr.contains("a score that was looked up doesn't fit its pages")
    expect run.stdout.contains("Editions: quality e0, punctuality (unread)")
    expect rows(run)[..2] == [["acme", "450", "or", "more"], ["bolt", "445", "or", "more"]]
  })
}

test "two suppliers whose ids aren't valid text aren't taken for one" with Peers = Rankings {} {
  // Python writes these for the Latin-1 bytes of Müller and Möller.
  for number, id in [`M\udcfcller`, `M\udcf6ller`] {
    entries = `[{"id": "` + id + `", "score": 60}, {"id": "acme", "score": 50}]`
    body = `{"edition": "e0", "total": 2, "offset": 0, "entries": ` + entries + "}"
    Peers.refused[number] = FakeResponse { body }
  }

  with_services(() => {
    run = best("--top 1")
    expect run.exit_code == 3 and run.stderr.contains("its answer can't be read")
  })
}
