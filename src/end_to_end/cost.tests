// How many requests a final list takes.
import server/scenarios { Peers }
import ../main { with_services }
import ../model { Supplier }
import ../reading { Millionths }
import ../testing/command { best, weight_options }
import ../testing/fake_services { Rankings }
import ../testing/reports { model_places, places_in, rows }
import ../testing/samples { late_leaders, six }

with scenarios
with Peers = Rankings {}

test "it looks up scores that are many pages away"
    with Peers = Rankings { suppliers: late_leaders() } {
  with_services(() => {
    run = best("--top 2")
    expect rows(run) == [["1", "bolt", "465"], ["2", "acme", "460"]]
    expect run.stdout.ends_with("Requests: 5 of 500 (3 pages, 2 lookups)\n")
  })
}

test "a winner's score isn't looked up if its place is certain"
    with Peers = Rankings { suppliers: late_leaders() } {
  Peers.suppliers.push(Supplier { id: "zinc", quality: 2000, punctuality: 1 })
  with_services(() => {
    run = best("--top 1")
    expect rows(run) == [["1", "zinc", "1000", "to", "1099"]] and Peers.requests == 2
  })
}

test "a ranking with no weight isn't read if the other settles the list"
    with Peers = Rankings { suppliers: six() } {
  with_services(() => {
    run = best("--top 1 --punctuality-weight 0")
    expect places_in(run) == ["1 acme"] and Peers.requests == 1
  })
}

test "it doesn't page through a ranking's long tail of equal low scores" with Peers = Rankings {} {
  tail = each(0, 1)
  Peers.suppliers = List.filled_by(200, n => Supplier {
    id: "s{n}",
    quality: if n == 0 { 9000 } else { tail },
    punctuality: 9000 - n,
  })

  Peers.page_size = 4
  with_services(() => {
    run = best("--top 6 --allowance 20")
    expect run.exit_code == 0 and places_in(run) == model_places(Peers.suppliers, (1, 1), 6)
  })
}

// ## Rankings of 5,000 that mislead a guess

// Expects the right list in at most this many requests. The suppliers' scores are in millionths.
fn expect_final_within(requests: Int, weights: (Int, Int), suppliers: [Supplier]) {
  (Peers.suppliers, Peers.point, Peers.page_size) = (suppliers, 0.000001, 50)
  with_services(() => {
    run = best("--allowance {requests} {weight_options(weights)}")
    expect run.exit_code == 0 and places_in(run) == model_places(suppliers, weights, 10)
  })
}

fn millionths(score: F64, places: Int = 6) -> Int {
  (Millionths.read(score.to_fixed(places)) else panic("{score} isn't a score")).units
}

test "it doesn't look up everyone when a ranking is crowded at the top" with Peers = Rankings {} {
  set_time_limit(120s)
  (power, places, weights, requests) = each((3, 2, (500, 500), 149), (2, 6, (800, 200), 127))
  expect_final_within(requests, weights, List.filled_by(5000, i => Supplier {
    id: "s{i}",
    quality: millionths(F64(i) / 50.0),
    punctuality: millionths(100.0 - 100.0 * (F64(i) / 5000.0).powi(power), places),
  }))
}

test "it doesn't page through a ranking in search of twelve newcomers" with Peers = Rankings {} {
  established = List.filled_by(5000, i => Supplier {
    id: "s{i}",
    quality: millionths(F64(2017 * i % 5000) / 100.0),
    punctuality: millionths(100.0 * 0.998.powi(i)),
  })

  apart = each(0.0, 0.01)
  newcomers = List.filled_by(12, n => Supplier {
    id: "new{n}",
    quality: millionths(100.0 - apart * F64(n)),
    punctuality: none,
  })

  expect_final_within(14, (800, 200), established + newcomers)
}
