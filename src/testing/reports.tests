// Reads the command's report, and checks it against the model and what the fake services told.
import server/scenarios { CommandResult, Peers }
import ../model { Bounds, Supplier, Told }
import ../standings { Billionths }
import ./fake_services { Rankings }

with Peers = Rankings {}

// Returns the words of each row of the output's table.
pub fn rows(run: CommandResult) -> List<List<Text>> {
  printed = run.stdout.split_text("\n\n").get(1) else panic("the output has a table")
  printed.lines()[1..].map(line => line.words().map(word => Text(word)))
}

pub fn places_in(run: CommandResult) -> List<Text> { rows(run).map(row => "{row[0]} {row[1]}") }

pub fn model_places(suppliers: [Supplier], weights: (Int, Int), places: Int) -> List<Text> {
  model.best(suppliers, weights, places).map(((place, id)) => "{place} {id}")
}

// ## Checking a report against the model

fn billionths(word: Str) -> Int {
  (Billionths.read(word) else panic("{word} isn't a number")).units
}

const no_bound = Int.max_value()

fn range_in(words: [Text]) -> (Int, Int) {
  match words {
    ["any"] => (0, no_bound)
    ["up", "to", most] => (0, billionths(most))
    [least, "or", "more"] => (billionths(least), no_bound)
    [least, "to", most] => (billionths(least), billionths(most))
    [exact] => (billionths(exact), billionths(exact))
    else => panic("a row has no score")
  }
}

// Returns the bounds that each row of the table states.
pub fn bounds_in(run: CommandResult) -> List<Bounds> {
  rows(run).map(row => {
    (id, words) = if row[0] == "(anyone" {
      (Text(model.unseen), row[4..])
    } else if run.exit_code == 0 {
      (row[1], row[2..])
    } else {
      (row[0], row[1..])
    }

    (low, high) = range_in(words)
    Bounds { id, low, high }
  })
}

// Returns each supplier's scores in the two editions that the report names. It must hold for any
// edition of a ranking that it calls unread, so the first will do.
fn named_suppliers(run: CommandResult) -> List<Supplier> {
  named =
    run.stdout.lines().first_where(line => line.starts_with("Editions:")) else panic("no editions")
  words = named.replace(",", "").replace("(unread)", "e0").words().map(word => Text(word))
  quality = Peers.suppliers_in(words[2])
  punctuality = Peers.suppliers_in(words[4])
  Set.of((quality + punctuality).map(each => each.id)).keys().map(id => Supplier {
    id,
    quality: quality.first_where(each => each.id == id)?.quality,
    punctuality: punctuality.first_where(each => each.id == id)?.punctuality,
  })
}

// Expects what the buyer relies on, going by the real scores. `weights` are in thousandths.
pub fn expect_no_harm(run: CommandResult, weights: (Int, Int), places: Int) {
  suppliers = named_suppliers(run)
  if run.exit_code == 0 {
    expect places_in(run) == model_places(suppliers, weights, places)
  }

  winners = model.best(suppliers, weights, places).map(winner => winner.1)
  shown = bounds_in(run)
  for each in suppliers {
    points = weights.0 * (each.quality else 0) + weights.1 * (each.punctuality else 0)
    total = points * Peers.point.units
    if shown.first_where(row => row.id == each.id) is some(row) {
      expect row.low <= total <= row.high
    } else if winners.has(each.id) {
      // The last row only stands for those that no page has shown.
      expect shown.last() is some(row) and row.id == model.unseen and total <= row.high
      expect not Peers.told.any(told => told.top.any(entry => entry.id == each.id))
    }
  }
}

// Expects the report to say just what follows from the services' answers.
pub fn expect_all_that_was_told(run: CommandResult, weights: (Int, Int), places: Int) {
  (quality, punctuality) = (Peers.told[0], Peers.told[1])
  left = model.contenders(quality, punctuality, weights, places)
  is_final = model.are_settled(left)
  expect (run.exit_code == 0) == is_final and run.stdout.starts_with("Final") == is_final

  lacks_a_page =
    (weights.0 > 0 and quality.edition is none) or (weights.1 > 0 and punctuality.edition is none)
  expect bounds_in(run)
    == left.map(each => if lacks_a_page { Bounds { ..each, high: no_bound } } else { each })

  editions =
    "quality {quality.edition else "(unread)"}, punctuality {punctuality.edition else "(unread)"}"
  requests = Peers.requests - Peers.earlier_requests
  expect run.stdout.contains("Editions: {editions}\nRequests: {requests} of ")
}

// Expects the two columns of a final list to hold the real scores, and to say just what the
// services told. Returns the run without them, so that the rest can be checked like any other.
pub fn check_both_scores(run: CommandResult) -> CommandResult {
  if run.exit_code != 0 { return run }
  parts = run.stdout.split_text("\n\n").list()
  suppliers = named_suppliers(run)
  var listing = "place  supplier  score"
  for line in parts[1].lines()[1..] {
    cells = line.split_text("  ").map(cell => Text(cell.trim())).filter(cell => cell != "")
    [place, id, quality, punctuality, score] = cells else panic("a row has five cells")
    real = suppliers.first_where(each => each.id == id) else panic("{id} isn't a supplier")
    expect_score(quality, real.quality, Peers.told[0], id)
    expect_score(punctuality, real.punctuality, Peers.told[1], id)
    listing.add("\n{place}  {id}  {score}")
  }

  CommandResult { ..run, stdout: "{parts[0]}\n\n{listing}\n\n{parts[2]}" }
}

fn expect_score(cell: Str, points: Int?, told: Told, id: Str) {
  (low, high) = range_in(cell.words().map(word => Text(word)))
  expect low <= (points else 0) * Peers.point.units * 1000 <= high

  (least, most) = told.range(id)
  expect low == least * 1000 and high == if told.edition is none { no_bound } else { most * 1000 }
}
