// Chooses the next request, by one of two plans. `best_guess` is usually far cheaper, but can be
// misled, and `sure_finish` has a cost that's known. Neither can change the list. leeway.stet says
// which one to follow, and why that keeps a run within its limit.
import ./knowledge { Knowledge, Side }
import ./leeway
import ./reading { Id }
import ./standings { Candidate, Places, Standings }
import ./trend { Trend }

// This finds the likely cutoff to one part in 16 million of the span that it could be in. That's
// far finer than the guesses behind it, and each further halving is another pass over the
// contenders.
const cutoff_halvings = 24

// `lookup` names the supplier to look up, or is none to ask for the next page.
pub data Question { side: Side, lookup: Id? = none }

// A contender that has a score missing from one ranking.
data Doubt {
  id: Id,
  side: Side,
  high: F64,
  spread: F64,        // Its real score is taken to be anywhere from `high - spread` to `high`.
  is_blocking: Bool,  // Its bounds overlap another contender's.
}

// The list must still be open.
pub fn next_question(known: Knowledge, now: Standings, places: Places) -> Question {
  proved require known.leaves_open(now, places)
  claim never panics
  claim terminates

  // While any bound can still be narrowed, no request goes to a ranking that can't narrow one.
  claim known.can_narrow(result.side)
    or not (known.can_narrow(:quality) or known.can_narrow(:punctuality))

  // It never asks for what has been read, or looks up a score before it has an edition to name.
  claim not known.readings.of(result.side).is_complete()
  claim if result.lookup is some(id) {
    known.readings.of(result.side).known_score(id) is none
      and known.readings.of(result.side).edition is not none
  }

  if Side.all.first_where(side => known.needs_first_page(side)) is some(side) {
    return Question { side }
  }

  if leeway.remains(known, now) { best_guess(known, now, places) } else { sure_finish(known, now) }
}

// Takes the way that would be cheapest if the rankings went on as they've begun.
fn best_guess(known: Knowledge, now: Standings, places: Places) -> Question {
  proved require known.gives_bounds(now.contenders)

  doubts = doubts_among(now.contenders, known)
  cutoff = likely_cutoff(now, doubts, places)

  // Only pages can rule out a supplier that hasn't been seen. They come first, since they may bring
  // the missing scores for nothing.
  if now.unseen_high is some(high) and F64(high) >= cutoff { return steepest_page(known) }

  blocking = doubts.filter(doubt => doubt.is_blocking)
  leader = blocking.max_by(doubt => doubt.high) else return steepest_page(known)
  margins = blocking
    .filter(doubt => doubt.side == leader.side and doubt.high >= min(cutoff, leader.high))
    .map(doubt => doubt.high - cutoff)
  if is_paging_cheaper(margins, trend_of(known, leader.side)) {
    return Question { side: leader.side }
  }

  Question { side: leader.side, lookup: leader.id }
}

// Pages until nobody unseen can win. A ranking's doubts are then sure to be ended by the rest of
// its pages, or by a lookup for each, so it takes whichever is fewer requests.
fn sure_finish(known: Knowledge, now: Standings) -> Question {
  proved require known.gives_bounds(now.contenders)

  if now.unseen_high is not none { return steepest_page(known) }

  doubts = doubts_among(now.contenders, known)
  blocking = doubts.filter(doubt => doubt.is_blocking)
  leader = blocking.max_by(doubt => doubt.high) else return steepest_page(known)
  lookups = doubts.count(doubt => doubt.side == leader.side)
  if known.readings.of(leader.side).pages_left() <= lookups {
    return Question { side: leader.side }
  }

  Question { side: leader.side, lookup: leader.id }
}

fn trend_of(known: Knowledge, side: Side) -> Trend {
  trend.of(known.readings.of(side), known.weights.of(side))
}

fn steepest_page(known: Knowledge) -> Question {
  unfinished = Side.all.filter(side => not known.readings.of(side).is_complete())
  narrowing = unfinished.filter(side => known.can_narrow(side))

  // If no bound can be narrowed, all that's left to find is who else scores 0.
  side = narrowing.max_by(each => trend_of(known, each).fall_per_page)
    else unfinished.first()
    else panic("two complete readings settle the list")
  Question { side }
}

fn doubts_among(contenders: [Candidate], known: Knowledge) -> List<Doubt> {
  proved require known.gives_bounds(contenders)
  claim every doubt in result {
    known.can_narrow(doubt.side) and known.readings.of(doubt.side).known_score(doubt.id) is none
  }

  spreads = Side.all.map(side => trend_of(known, side).fall_to_end())
  var doubts = List<Doubt>(), highest_below: standings.Total? = none
  for at, each in reverse contenders {
    if not each.is_exact() {
      side: Side = if known.readings.quality.known_score(each.id) is none {
        :quality
      } else {
        :punctuality
      }

      is_blocking = (at > 0 and contenders[at - 1].low <= each.high)
        or (highest_below is some(high) and high >= each.low)
      doubts.push(Doubt {
        id: each.id,
        side,
        high: F64(each.high),
        spread: spreads[Int(side)],
        is_blocking,
      })
    }

    highest_below = max(highest_below else each.high, each.high)
  }

  doubts
}

// Guesses the score that the last place will turn out to need. The certain cutoff takes every
// missing score to be 0, and so makes far more suppliers look worth a lookup than really are.
fn likely_cutoff(now: Standings, doubts: [Doubt], places: Places) -> F64 {
  exact = now.contenders.filter(each => each.is_exact()).map(each => F64(each.low))
  var low = F64(now.cutoff)
  var high = F64(now.contenders.max_by(each => each.high)?.high else now.cutoff)
  for _ in 0..cutoff_halvings {
    middle = (low + high) / 2.0
    expected =
      F64(exact.count(score => score >= middle)) + doubts.sum(doubt => doubt.chance_of(middle))
    if expected >= F64(places) { low = middle } else { high = middle }
  }

  low
}

// Returns the chance that the real score is at least this.
fn Doubt.chance_of(self, score: F64) -> F64 { ((@high - score) / @spread).clamp(0.0, 1.0) }

// `margins` has, for each contender that would need a lookup, how far its upper bound is above the
// cutoff. Pages spare it that lookup if they show it, or bring its bound below the cutoff. Returns
// true if some number of pages should spare at least as many requests as they cost.
fn is_paging_cheaper(margins: [F64], trend: Trend) -> Bool {
  ascending = margins.sorted_by(margin => margin)
  for count in 1..=margins.size {
    pages = F64(count)
    if pages >= trend.pages_left { return true }
    ruled_out = ascending.partition_point(margin => margin < trend.fall_after(pages))
    lookups = F64(margins.size - ruled_out) * (1.0 - pages / trend.pages_left)
    if pages + lookups <= F64(margins.size) { return true }
  }

  false
}
