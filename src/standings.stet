// Works out from the bounds who can still win, and whether the list is settled.
part proofs/standings

import ./reading { Id }

// A combined score. It has the places of a score and a weight together, so it's never rounded.
pub type Billionths = Decimal(9)
pub type Total = Billionths where it >= 0

// How many places the list has. Ties for the last of them make it longer.
pub type Places = Int where it >= 1, "must be at least 1"

// A supplier that a page has shown, and the bounds on its combined score.
pub data Candidate { id: Id, low: Total, high: Total } where low <= high

// The bounds for everyone. `unseen_high` is the most that a supplier who isn't a candidate can
// score, or none if there can't be such a supplier.
pub data Field { candidates: List<Candidate>, unseen_high: Total? }

pub data Standings {
  // No score below this can get on the list.
  cutoff: Total,
  // The candidates that can reach the cutoff, by lower bound from the highest, and then by id.
  contenders: List<Candidate>,
  // This is none once nobody unseen can reach the cutoff.
  unseen_high: Total?,
}

pub data Winner { place: Int, candidate: Candidate }

pub fn Candidate.is_exact(self) -> Bool { @low == @high }

// True if `self` is certain to be ahead of `other`, or certain to tie with it.
pub fn Candidate.is_settled_above(self, other: Candidate) -> Bool {
  // It's only false if the bounds leave room for two different outcomes.
  claim result
    == ((every mine in @low.units..=@high.units {
      every theirs in other.low.units..=other.high.units { mine > theirs }
    })
      or every mine in @low.units..=@high.units {
        every theirs in other.low.units..=other.high.units { mine == theirs }
      })

  @low > other.high or (@is_exact() and other.is_exact() and @low == other.low)
}

pub fn Field.standings(self, places: Places) -> Standings {
  claim result.are_of(self, places)

  ordered = @candidates.sorted_by(each => (-each.low.units, each.id[..]))
  cutoff: Total = if ordered.size < places { 0 } else { ordered[places - 1].low }
  contenders = ordered.filter(each => each.high >= cutoff)
  proof cutoff_fills_the_places(ordered, places, cutoff)
  proof contenders_keep_the_counts(ordered, cutoff)
  proof permutation_distinct(ordered, @candidates, each => each.id)
  proof filter_keeps_ids_distinct(ordered, cutoff)
  unseen_high = if @unseen_high is some(high) and high >= cutoff { @unseen_high } else { none }
  Standings { cutoff, contenders, unseen_high }
}

// Returns the final list, or none if something unread could still change who is on it, their order
// or their ties.
pub fn Standings.winners(self) -> List<Winner>? {
  claim (result is not none) == @are_settled()
  claim if result is some(winners) and is_ordered(@contenders) { @are_placed_as(winners) }

  if @unseen_high is not none { return none }
  var winners = List<Winner>(), place = 1
  for at, contender in @contenders {
    if at > 0 {
      above = @contenders[at - 1]
      if not above.is_settled_above(contender) { return none }
      if above.low > contender.low { place = at + 1 }
    }

    winners.push(Winner { place, candidate: contender })
  }

  winners
}

// ## Terms for claims

pub spec fn is_ordered(candidates: [Candidate]) -> Bool {
  every j in 0..candidates.size {
    every i in 0..j {
      candidates[i].low > candidates[j].low
        or (candidates[i].low == candidates[j].low and candidates[i].id <= candidates[j].id)
    }
  }
}

pub spec fn Standings.are_of(self, field: Field, places: Int) -> Bool {
  is_ordered(@contenders)
    and (not field.candidates.all_distinct(each => each.id)
      or @contenders.all_distinct(each => each.id))
    and (every each in @contenders { field.candidates.has(each) and each.high >= @cutoff })
    and (every each in field.candidates { each.high < @cutoff or @contenders.has(each) })
    and @contenders.count(each => each.low > @cutoff) < places
    and (@cutoff == 0 or @contenders.count(each => each.low >= @cutoff) >= places)
    and @unseen_high
      == if field.unseen_high is some(high) and high >= @cutoff { field.unseen_high } else { none }
}

pub spec fn Standings.are_settled(self) -> Bool {
  @unseen_high is none and every j in 0..@contenders.size {
    every i in 0..j { @contenders[i].is_settled_above(@contenders[j]) }
  }
}

pub spec fn Standings.are_placed_as(self, winners: [Winner]) -> Bool {
  winners.size == @contenders.size and every at, winner in winners {
    winner.candidate == @contenders[at]
      and winner.place == 1 + @contenders.count(each => each.low > winner.candidate.low)
  }
}

// In the rest, `everyone` is all the suppliers in either ranking, and `total` gives each one's real
// combined score, as reading both rankings in full would.

pub spec fn place_of(id: Id, everyone: [Id], total: fn(Id) -> Int) -> Int {
  1 + everyone.count(other => total(other) > total(id))
}

pub spec fn Field.is_true_of(self, everyone: [Id], total: fn(Id) -> Int) -> Bool {
  everyone.all_distinct(id => id)
    and @candidates.all_distinct(each => each.id)
    and (every each in @candidates {
      everyone.has(each.id) and each.low.units <= total(each.id) <= each.high.units
    })
    and every id in everyone {
      total(id) >= 0
        and ((any each in @candidates { each.id == id })
          or (@unseen_high is some(high) and total(id) <= high.units))
    }
}

// True if the list has just the suppliers whose real place is within `places`, each once and with
// that place, in order of place and then of id.
pub spec fn is_exact_list(
  winners: [Winner],
  places: Int,
  everyone: [Id],
  total: fn(Id) -> Int,
) -> Bool {
  (every winner in winners {
    everyone.has(winner.candidate.id)
      and winner.place == place_of(winner.candidate.id, everyone, total)
      and winner.place <= places
  })
    and (every id in everyone {
      place_of(id, everyone, total) > places or any winner in winners { winner.candidate.id == id }
    })
    and every j in 0..winners.size {
      every i in 0..j {
        winners[i].place < winners[j].place
          or (winners[i].place == winners[j].place
            and winners[i].candidate.id < winners[j].candidate.id)
      }
    }
}

// Whoever belongs on the list is a contender, unless the standings warn of unseen suppliers.
pub spec fn Standings.miss_nobody(self, places: Int, everyone: [Id], total: fn(Id) -> Int) -> Bool {
  every id in everyone {
    place_of(id, everyone, total) > places
      or (any each in @contenders { each.id == id })
      or (@unseen_high is some(high) and total(id) <= high.units)
  }
}
