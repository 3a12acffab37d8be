// What is known of both rankings, and what follows from it under the buyer's weights.
import ./reading { Entry, Id, Reading, Score }
import ./standings { Billionths, Candidate, Field, Places, Standings, Total, Winner }

pub type Side = quality | punctuality

// With these ranges, the largest combined score still fits in a Total.
pub type Thousandths = Decimal(3)
pub type Weight = Thousandths where 0 <= it <= 1000, "must be from 0 to 1000"
pub data Weights { quality: Weight, punctuality: Weight }

// One value for each ranking.
pub data Pair<T> { quality: T, punctuality: T }

// What has been read of each ranking. It holds under any weights, so this is what's saved.
pub type Readings = Pair<Reading>

pub data Knowledge { weights: Weights, readings: Readings }

pub type Verdict = final(List<Winner>) | open(Standings)

pub table Side.other(self) -> Side {
  :quality     => :punctuality
  :punctuality => :quality
}

pub fn Weights.of(self, side: Side) -> Weight {
  match side {
    :quality => @quality
    :punctuality => @punctuality
  }
}

pub fn Weights.combine(self, quality: Score, punctuality: Score) -> Total {
  Billionths.units(@quality.units * quality.units + @punctuality.units * punctuality.units)
}

pub fn Pair.of(self, side: Side) -> edit T {
  match side {
    :quality => @quality
    :punctuality => @punctuality
  }
}

pub fn nothing_read() -> Readings {
  Readings { quality: Reading.new(), punctuality: Reading.new() }
}

pub fn Knowledge.new(weights: Weights) -> Knowledge {
  Knowledge { weights, readings: nothing_read() }
}

// True if this ranking counts toward the scores, and none of it has been read.
pub fn Knowledge.needs_first_page(self, side: Side) -> Bool {
  @weights.of(side) > 0 and @readings.of(side).edition is none
}

// True if what's unread of this ranking could add to someone's combined score.
pub fn Knowledge.can_narrow(self, side: Side) -> Bool {
  @weights.of(side) > 0 and @readings.of(side).ceiling() > 0
}

fn Knowledge.candidate(self, id: Id) -> Candidate {
  claim result.id == id
  claim @gives(result)
  claim every full: Editions {
    if @is_true_of(full) {
      result.low.units <= full.total(@weights, id) <= result.high.units
    }
  }

  quality = @readings.quality.range(id)
  punctuality = @readings.punctuality.range(id)
  low = @weights.combine(quality.0, punctuality.0)
  high = @weights.combine(quality.1, punctuality.1)
  Candidate { id, low, high }
}

// Returns each supplier that a page of either ranking has shown.
fn Knowledge.seen(self) -> List<Id> {
  claim result.all_distinct(id => id)
  claim every id: Id {
    result.has(id) == (@readings.quality.paged.has(id) or @readings.punctuality.paged.has(id))
  }

  @readings.quality.paged.keys()
    + @readings.punctuality.paged.keys().filter(id => not @readings.quality.paged.has(id))
}

fn Knowledge.field(self) -> Field {
  claim @gives_bounds(result.candidates) and @gives_unseen(result.unseen_high)
  claim every full: Editions {
    if @is_true_of(full) {
      result.is_true_of(full.everyone(), id => full.total(@weights, id))
    }
  }

  candidates = @seen().map(id => @candidate(id))
  if @readings.quality.is_complete() and @readings.punctuality.is_complete() {
    return Field { candidates, unseen_high: none }
  }

  Field {
    candidates,
    unseen_high: @weights.combine(@readings.quality.ceiling(), @readings.punctuality.ceiling()),
  }
}

pub fn Knowledge.verdict(self, places: Places) -> Verdict {
  claim never panics
  claim terminates
  claim every full: Editions {
    if @is_true_of(full) { result.is_right_for(full, @weights, places) }
  }

  claim if result is :open(now) { @leaves_open(now, places) }

  field = @field()
  now = field.standings(places)
  spec judged = now
  verdict: Verdict = if now.winners() is some(winners) { :final(winners) } else { :open(now) }
  prove every full: Editions {
    if @is_true_of(full) { verdict.is_right_for(full, @weights, places) }
  } by {
    verdict_is_right(field, judged, verdict, full, @weights, places)
  }

  verdict
}

// ## Terms for claims

// One whole edition of each ranking.
pub data Editions { quality: List<Entry>, punctuality: List<Entry> }

pub spec fn Editions.everyone(self) -> [Id] {
  claim every id: Id {
    result.has(id) == (reading.is_listed(@quality, id) or reading.is_listed(@punctuality, id))
  }

  claim if reading.is_ranking(@quality) and reading.is_ranking(@punctuality) {
    result.all_distinct(id => id)
  }

  @quality.map(entry => entry.id)
    + @punctuality.map(entry => entry.id).filter(id => not reading.is_listed(@quality, id))
}

// A supplier's real combined score, in billionths.
pub spec fn Editions.total(self, weights: Weights, id: Id) -> Int {
  weights.quality.units * reading.score_in(@quality, id).units
    + weights.punctuality.units * reading.score_in(@punctuality, id).units
}

pub spec fn Editions.is_within(self, weights: Weights, bounds: Candidate) -> Bool {
  bounds.low.units <= @total(weights, bounds.id) <= bounds.high.units
}

pub spec fn Knowledge.is_true_of(self, full: Editions) -> Bool {
  @readings.quality.is_true_of(full.quality) and @readings.punctuality.is_true_of(full.punctuality)
}

// True if these are just the bounds that the readings give. A missing score is taken to be
// anything from 0 to its ranking's ceiling.
spec fn Knowledge.gives(self, bounds: Candidate) -> Bool {
  (quality, punctuality) =
    (@readings.quality.known_score(bounds.id), @readings.punctuality.known_score(bounds.id))
  bounds.low.units
      == @weights.quality.units * (quality else 0).units
        + @weights.punctuality.units * (punctuality else 0).units
    and bounds.high.units
      == @weights.quality.units * (quality else @readings.quality.ceiling()).units
        + @weights.punctuality.units * (punctuality else @readings.punctuality.ceiling()).units
}

pub spec fn Knowledge.gives_bounds(self, candidates: [Candidate]) -> Bool {
  every each in candidates {
    @gives(each)
      and (@readings.quality.paged.has(each.id) or @readings.punctuality.paged.has(each.id))
  }
}

spec fn Knowledge.gives_unseen(self, unseen_high: Total?) -> Bool {
  if unseen_high is some(high) {
    not (@readings.quality.is_complete() and @readings.punctuality.is_complete())
      and high.units
        == @weights.quality.units * @readings.quality.ceiling().units
          + @weights.punctuality.units * @readings.punctuality.ceiling().units
  }
}

// True if the list isn't settled, though no bound is wider than the readings make it, and nobody is
// kept in contention who has `places` contenders certainly ahead.
pub spec fn Knowledge.leaves_open(self, now: Standings, places: Int) -> Bool {
  @gives_bounds(now.contenders)
    and @gives_unseen(now.unseen_high)
    and standings.is_ordered(now.contenders)
    and now.contenders.count(each => each.low > now.cutoff) < places
    and (every each in now.contenders { each.high >= now.cutoff })
    and (if now.unseen_high is some(high) { high >= now.cutoff })
    and not now.are_settled()
}

pub spec fn Verdict.is_right_for(self, full: Editions, weights: Weights, places: Int) -> Bool {
  match self {
    :final(winners) => standings.is_exact_list(
      winners,
      places,
      full.everyone(),
      id => full.total(weights, id),
    ) and every winner in winners { full.is_within(weights, winner.candidate) }
    :open(now) => now.miss_nobody(places, full.everyone(), id => full.total(weights, id))
      and every each in now.contenders { full.is_within(weights, each) }
  }
}

proof fn verdict_is_right(
  field: Field,
  now: Standings,
  verdict: Verdict,
  full: Editions,
  weights: Weights,
  places: Int,
) {
  require field.is_true_of(full.everyone(), id => full.total(weights, id))
  require now.are_of(field, places), places >= 1
  require match verdict {
    :final(winners) => now.are_settled() and now.are_placed_as(winners)
    :open(shown) => shown == now
  }

  claim verdict.is_right_for(full, weights, places)

  standings.contenders_miss_nobody(
    field,
    now,
    places,
    full.everyone(),
    id => full.total(weights, id),
  )
  if verdict is :final(winners) {
    standings.settled_list_is_exact(
      field,
      now,
      winners,
      places,
      full.everyone(),
      id => full.total(weights, id),
    )
  }
}
