import random
import ./knowledge { Thousandths, Weights }
import ./model { Supplier }
import ./reading { Lookup }

fn falling(pages_left: F64, flat_pages: F64 = 0.0) -> Trend {
  Trend { pages_left, fall_per_page: 1.0, flat_pages }
}

test "pages win if they rule out more contenders than they cost" {
  expect is_paging_cheaper([1.5, 1.5, 1.5], falling(100.0))
  expect not is_paging_cheaper([9.0, 9.0, 9.0], falling(100.0))
  expect not is_paging_cheaper([1.5, 1.5, 1.5], falling(100.0, flat_pages: 20.0))
}

test "pages win if the rest of the ranking is no longer than the lookups" {
  expect is_paging_cheaper([9.0, 9.0, 9.0], falling(3.0))
  expect not is_paging_cheaper([9.0, 9.0, 9.0], falling(4.0))
}

// Ways that two rankings may be related.
type Shape = unrelated | alike | opposed | bell | few_stars | many_perfect | half_unlisted

fn market(shape: Shape) -> List<Supplier> {
  var rng = random.new(7), suppliers = List<Supplier>()
  for number in 0..2000 {
    (a, b, c, d) = (rng.below(10_000), rng.below(10_000), rng.below(10_000), rng.below(10_000))
    (quality, punctuality): (Int, Int?) = match shape {
      :unrelated => (a, b)
      :alike => (a, (9 * a + b) / 10)
      :opposed => (a, (4 * (10_000 - a) + b) / 5)
      :bell => ((a + b) / 2, (c + d) / 2)
      :few_stars => (a / 2000 * 2000, b)
      :many_perfect => (a, min(b * 8 / 5, 10_000))
      :half_unlisted => (a, if c < 5000 { b } else { none })
    }

    suppliers.push(Supplier { id: "s{number}", quality, punctuality })
  }

  suppliers
}

type Strategy = planned | only_pages | eager_lookups

// The two plain ways to do the job: page both rankings evenly, or also look up at once each
// contender that has a score missing.
fn plain_question(known: Knowledge, now: Standings, looks_up: Bool) -> Question {
  if looks_up and Side.all.all(side => known.reading(side).depth() > 0) {
    if now.contenders.filter(each => not each.is_exact()).max_by(each => each.high) is some(best) {
      side = Side.all.first_where(each => known.reading(each).known_score(best.id) is none)
        else panic("a score is missing")
      return Question { side, lookup: best.id }
    }
  }

  unfinished = Side.all.filter(side => not known.reading(side).is_complete())
  Question {
    side: unfinished.min_by(side => known.reading(side).depth()) else panic("the list is open"),
  }
}

// Returns how many requests it takes to settle the best ten, with 20 entries to a page.
fn cost(suppliers: [Supplier], quality_weight: Int, strategy: Strategy) -> Int {
  rankings = [
    model.ranking(suppliers, each => each.quality),
    model.ranking(suppliers, each => each.punctuality),
  ]
  var known = Knowledge.new(Weights { quality: Thousandths(quality_weight), punctuality: 1 })
  var requests = 0
  while known.verdict(10) is :open(now) {
    question = match strategy {
      :planned => next_question(known, now, 10)
      :only_pages => plain_question(known, now, false)
      :eager_lookups => plain_question(known, now, true)
    }

    entries = rankings[Int(question.side)][..]
    edit read = known.reading(question.side)
    if question.lookup is some(id) {
      score = entries.first_where(entry => entry.id == id)?.score else 0
      read.add_lookup(Lookup { edition: "mon", id, score })
    } else {
      read.add_page(model.page(entries, "mon", read.depth(), 20))
    }

    requests += 1
  }

  expect known.verdict(10) is :final(winners)
    and winners.map(each => (each.place, each.candidate.id))
      == model.best(suppliers, (quality_weight, 1), 10)
  requests
}

test "the plan costs at most two requests more than the better plain strategy" {
  set_time_limit(120s)
  suppliers = market(each(Shape.all))
  weight = each(1, 9, 99)
  plain = min(cost(suppliers, weight, :only_pages), cost(suppliers, weight, :eager_lookups))
  expect cost(suppliers, weight, :planned) <= plain + 2
}

test "with uneven weights, mixing pages and lookups beats both plain strategies" {
  suppliers = market(:unrelated)
  expect cost(suppliers, 99, :planned) == 23
  expect cost(suppliers, 99, :eager_lookups) == 43 and cost(suppliers, 99, :only_pages) == 178
}

type Leaders = Int where 1 <= it <= 9
type LowScore = Int where 0 <= it <= 100

test "a flat tail costs no more than looking up everyone whom it leaves in doubt" (
  leaders: Leaders,
  tail: LowScore,
  is_quality: Bool,
) {
  suppliers = List.filled_by(600, n => {
    (steep, gentle) = (if n >= 600 - leaders { 100_000 } else { tail }, 10_000 - n)
    (quality, punctuality) = if is_quality { (steep, gentle) } else { (gentle, steep) }
    Supplier { id: "s{n}", quality, punctuality }
  })

  // The plan can't know that the tail stays flat, and each of its points puts one more in doubt.
  expect cost(suppliers, 1, :planned) <= cost(suppliers, 1, :eager_lookups) + 2 + tail
}
