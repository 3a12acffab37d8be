import random
import ./knowledge { Thousandths, Weights }
import ./model { Small, Supplier }
import ./reading { Entry }

fn falling(pages_left: F64, flat_pages: F64 = 0.0) -> Trend {
  Trend { pages_left, fall_per_page: 1.0, flat_pages, ceiling: 100.0 }
}

test "pages win if they rule out more contenders than they cost" {
  expect is_paging_cheaper([1.5, 1.5, 1.5], falling(100.0))
  expect not is_paging_cheaper([9.0, 9.0, 9.0], falling(100.0))
  expect not is_paging_cheaper([1.5, 1.5, 1.5], falling(100.0, flat_pages: 20.0))
}

test "pages win if the rest of the ranking is no longer than the lookups" {
  expect is_paging_cheaper([9.0, 9.0, 9.0], falling(3.0))
  expect not is_paging_cheaper([9.0, 9.0, 9.0], falling(4.0))
}

// Ways that two rankings may be related.
type Shape = unrelated | alike | opposed | bell | few_stars | many_perfect | half_unlisted

fn market(shape: Shape) -> List<Supplier> {
  var rng = random.new(7), suppliers = List<Supplier>()
  for number in 0..2000 {
    (a, b, c, d) = (rng.below(10_000), rng.below(10_000), rng.below(10_000), rng.below(10_000))
    (quality, punctuality): (Int, Int?) = match shape {
      :unrelated => (a, b)
      :alike => (a, (9 * a + b) / 10)
      :opposed => (a, (4 * (10_000 - a) + b) / 5)
      :bell => ((a + b) / 2, (c + d) / 2)
      :few_stars => (a / 2000 * 2000, b)
      :many_perfect => (a, min(b * 8 / 5, 10_000))
      :half_unlisted => (a, if c < 5000 { b } else { none })
    }

    suppliers.push(Supplier { id: "s{number}", quality, punctuality })
  }

  suppliers
}

type Strategy = planned | only_pages | eager_lookups

// The two plain ways to do the job: page both rankings evenly, or also look up at once each
// contender that has a score missing.
fn plain_question(known: Knowledge, now: Standings, looks_up: Bool) -> Question {
  if looks_up and Side.all.all(side => known.readings.of(side).depth() > 0) {
    if now.contenders.filter(each => not each.is_exact()).max_by(each => each.high) is some(best) {
      side = Side.all.first_where(each => known.readings.of(each).known_score(best.id) is none)
        else panic("a score is missing")
      return Question { side, lookup: best.id }
    }
  }

  unfinished = Side.all.filter(side => not known.readings.of(side).is_complete())
  Question {
    side: unfinished.min_by(side => known.readings.of(side).depth()) else panic("the list is open"),
  }
}

// Two services that never fail or change. In each pair, the first is the quality service's.
data Steady { rankings: [List<Entry>; 2], page_sizes: [Size; 2] }

fn Steady.of(suppliers: [Supplier], page_sizes: [Size; 2]) -> Steady {
  quality = model.ranking(suppliers, each => each.quality)
  Steady { rankings: [quality, model.ranking(suppliers, each => each.punctuality)], page_sizes }
}

fn Steady.answer(self, question: Question, edit known: Knowledge) {
  entries = @rankings[Int(question.side)][..]
  edit read = known.readings.of(question.side)
  if question.lookup is some(id) {
    read.add_lookup(model.lookup(entries, "mon", id))
  } else {
    read.add_page(model.page(entries, "mon", read.depth(), @page_sizes[Int(question.side)]))
  }
}

// Returns how many requests it takes to settle the best ten, with 20 entries to a page.
fn cost(suppliers: [Supplier], quality_weight: Int, strategy: Strategy) -> Int {
  services = Steady.of(suppliers, [20, 20])
  var known = Knowledge.new(Weights { quality: Thousandths(quality_weight), punctuality: 1 })
  var requests = 0
  while known.verdict(10) is :open(now) {
    question = match strategy {
      :planned => next_question(known, now, 10)
      :only_pages => plain_question(known, now, false)
      :eager_lookups => plain_question(known, now, true)
    }

    services.answer(question, edit known)
    requests += 1
  }

  expect known.verdict(10) is :final(winners)
    and winners.map(each => (each.place, each.candidate.id))
      == model.best(suppliers, (quality_weight, 1), 10)
  requests
}

test "the plan costs at most two requests more than the better plain strategy" {
  set_time_limit(120s)
  suppliers = market(each(Shape.all))
  weight = each(1, 9, 99)
  plain = min(cost(suppliers, weight, :only_pages), cost(suppliers, weight, :eager_lookups))
  expect cost(suppliers, weight, :planned) <= plain + 2
}

test "with uneven weights, mixing pages and lookups beats both plain strategies" {
  suppliers = market(:unrelated)
  expect cost(suppliers, 99, :planned) == 23
  expect cost(suppliers, 99, :eager_lookups) == 43 and cost(suppliers, 99, :only_pages) == 178
}

type Leaders = Int where 1 <= it <= 9
type LowScore = Int where 0 <= it <= 100

test "a flat tail costs no more than looking up everyone whom it leaves in doubt" (
  leaders: Leaders,
  tail: LowScore,
  is_quality: Bool,
) {
  suppliers = List.filled_by(600, n => {
    (steep, gentle) = (if n >= 600 - leaders { 100_000 } else { tail }, 10_000 - n)
    (quality, punctuality) = if is_quality { (steep, gentle) } else { (gentle, steep) }
    Supplier { id: "s{n}", quality, punctuality }
  })

  // The plan can't know that the tail stays flat, and each of its points puts one more in doubt.
  expect cost(suppliers, 1, :planned) <= cost(suppliers, 1, :eager_lookups) + 2 + tail
}

// ## The limit on a run's requests

// How a ranking's scores fall. Most of these don't go on as they begin.
type Curve = straight | crowded | decaying | steps | cliff | ledge

// `down` goes from 0 at the top of the ranking to 1 at its end.
fn Curve.score(self, down: F64) -> Int {
  share = match self {
    :straight => 1.0 - down
    :crowded => 1.0 - down.powi(3)
    :decaying => (-10.0 * down).exp()
    :steps => 1.0 - (down * 5.0).floor() / 5.0
    :cliff => (if down < 0.8 { 1.0 } else { 0.2 }) - down / 100.0
    :ledge => 0.5 + (-20.0 * down).exp() / 2.0
  }

  (share * 100_000.0).to_int() else panic("a share is from 0 to 1")
}

type Relation = same | reversed | shuffled
type Newcomers = Int where 0 <= it <= 15

data Market {
  curves: (Curve, Curve),
  relation: Relation,
  newcomers: (Newcomers, Newcomers),  // These lead one ranking, and aren't in the other.
  page_sizes: (Small, Small),
}

fn Market.services(self) -> Steady {
  var suppliers = List.filled_by(400, n => {
    other = match @relation {
      :same => n
      :reversed => 399 - n
      :shuffled => n * 157 % 400
    }

    Supplier {
      id: "s{n}",
      quality: @curves.0.score(F64(n) / 400.0),
      punctuality: @curves.1.score(F64(other) / 400.0),
    }
  })

  for n in 0..@newcomers.0 {
    suppliers.push(Supplier { id: "q{n}", quality: 250_000, punctuality: none })
  }

  for n in 0..@newcomers.1 {
    suppliers.push(Supplier { id: "p{n}", quality: none, punctuality: 250_000 - 100 * n })
  }

  sizes: [Size; 4] = [4, 7, 20, 50]
  Steady.of(suppliers, [sizes[@page_sizes.0], sizes[@page_sizes.1]])
}

fn Steady.full_read(self) -> Int {
  @rankings[0].size.ceil_div(@page_sizes[0]) + @rankings[1].size.ceil_div(@page_sizes[1])
}

type Tenths = Int where 0 <= it <= 10
type SomePlaces = Int where 1 <= it <= 20
data Search { quality_weight: Tenths, places: SomePlaces }

// Makes each search with all that the earlier ones read, as with a saved file, and expects none to
// cost more than twice a sure finish, plus 20.
fn expect_the_limit(
  services: Steady,
  searches: [Search],
  choose: fn(Knowledge, Standings, Places) -> Question,
) {
  var known = Knowledge.new(Weights { quality: 1, punctuality: 1 })
  for search in searches {
    known.weights = Weights {
      quality: Thousandths(search.quality_weight),
      punctuality: Thousandths(10 - search.quality_weight),
    }

    var requests = 0, limit = 2 * services.full_read() + 20
    while known.verdict(search.places) is :open(now) {
      // A run that began here, from a file, would make the same requests after its checks. So this
      // is a tighter limit than that of the run so far.
      if now.unseen_high is none {
        ranges = now.contenders.count(each => each.low < each.high)
        checks = Side.all.count(side => known.readings.of(side).edition is not none)
        limit = min(limit, requests + 2 * ranges + 20 - checks)
      }

      services.answer(choose(known, now, search.places), edit known)
      requests += 1
      expect requests <= limit
    }
  }
}

test "no run makes more than twice the requests of a sure finish, plus 20" (
  drawn: Market,
  searches: [Search; 3],
) {
  set_time_limit(120s)
  expect_the_limit(drawn.services(), searches, next_question)
}

// Ways to guess as badly as possible.
type Habit = page(Side) | look_up_the_least_likely

fn Habit.question(self, known: Knowledge, now: Standings) -> Question? {
  if not leeway.remains(known, now) or Side.all.any(side => known.needs_first_page(side)) {
    return none
  }

  if self is :page(side) {
    return if known.readings.of(side).is_complete() { none } else { Question { side } }
  }

  doubts = doubts_among(now.contenders, known)
  last = try doubts.min_by(doubt => doubt.high)
  Question { side: last.side, lookup: last.id }
}

test "the limit holds however badly the leeway is used" (
  drawn: Market,
  searches: [Search; 2],
  habits: [Habit; 3],
) {
  set_time_limit(120s)
  var turn = 0
  expect_the_limit(drawn.services(), searches, (known, now, places) => {
    turn += 1
    habits[turn % 3].question(known, now) else next_question(known, now, places)
  })
}
