// Why bounds that hold give the right standings.
part of standings

proof fn cutoff_fills_the_places(ordered: [Candidate], places: Int, cutoff: Total) {
  require is_ordered(ordered), places >= 1
  require if ordered.size < places { cutoff == 0 } else { cutoff == ordered[places - 1].low }
  claim ordered.count(each => each.low > cutoff) < places
  claim cutoff == 0 or ordered.count(each => each.low >= cutoff) >= places
}

proof fn filter_keeps_ids_distinct(all: [Candidate], cutoff: Total) {
  claim if all.all_distinct(each => each.id) {
    all.filter(each => each.high >= cutoff).all_distinct(each => each.id)
  }
}

proof fn contenders_keep_the_counts(all: [Candidate], cutoff: Total) {
  claim all.filter(each => each.high >= cutoff).count(each => each.low > cutoff)
    == all.count(each => each.low > cutoff)
  claim all.filter(each => each.high >= cutoff).count(each => each.low >= cutoff)
    == all.count(each => each.low >= cutoff)
}

// Different candidates are different suppliers, so there are no more of them.
proof fn no_more_candidates(
  candidates: [Candidate],
  counts: fn(Candidate) -> Bool,
  everyone: [Id],
  passes: fn(Id) -> Bool,
) {
  require candidates.all_distinct(each => each.id)
  require every each in candidates {
    not counts(each) or (everyone.has(each.id) and passes(each.id))
  }

  claim candidates.count(counts) <= everyone.count(passes)

  pigeonhole(candidates.filter(counts), each => each.id, everyone.filter(passes))
}

proof fn no_more_suppliers(
  candidates: [Candidate],
  counts: fn(Candidate) -> Bool,
  everyone: [Id],
  passes: fn(Id) -> Bool,
) {
  require everyone.all_distinct(id => id)
  require every id in everyone {
    not passes(id) or any each in candidates { each.id == id and counts(each) }
  }

  claim everyone.count(passes) <= candidates.count(counts)

  filter_is(candidates, counts)
  filter_is(everyone, passes)
  pigeonhole(everyone.filter(passes), id => id, candidates.filter(counts).map(each => each.id))
}

// Enough contenders are certainly ahead of anyone below the cutoff to fill the list.
proof fn below_the_cutoff_loses(
  field: Field,
  now: Standings,
  places: Int,
  everyone: [Id],
  total: fn(Id) -> Int,
  id: Id,
) {
  require field.is_true_of(everyone, total), now.are_of(field, places)
  require 0 <= total(id) < now.cutoff.units
  claim place_of(id, everyone, total) > places

  no_more_candidates(
    now.contenders,
    each => each.low >= now.cutoff,
    everyone,
    other => total(other) > total(id),
  )
}

pub proof fn contenders_miss_nobody(
  field: Field,
  now: Standings,
  places: Int,
  everyone: [Id],
  total: fn(Id) -> Int,
) {
  require field.is_true_of(everyone, total), now.are_of(field, places)
  claim now.miss_nobody(places, everyone, total)

  prove every id in everyone {
    if total(id) < now.cutoff.units { place_of(id, everyone, total) > places }
  } by {
    below_the_cutoff_loses(field, now, places, everyone, total, id)
  }
}

// Once the list is settled, counting lower bounds gives a contender's real place.
proof fn settled_place_is_real(
  field: Field,
  now: Standings,
  places: Int,
  everyone: [Id],
  total: fn(Id) -> Int,
  one: Candidate,
) {
  require field.is_true_of(everyone, total), now.are_of(field, places), now.are_settled()
  require now.contenders.has(one), places >= 1
  claim place_of(one.id, everyone, total) == 1 + now.contenders.count(each => each.low > one.low)
  claim now.contenders.count(each => each.low > one.low) < places

  // Any two contenders have bounds that are apart, or the same exact score.
  prove every each in now.contenders { (each.low > one.low) == (total(each.id) > total(one.id)) }

  no_more_candidates(
    now.contenders,
    each => each.low > one.low,
    everyone,
    other => total(other) > total(one.id),
  )
  no_more_suppliers(
    now.contenders,
    each => each.low > one.low,
    everyone,
    other => total(other) > total(one.id),
  )
}

pub proof fn settled_list_is_exact(
  field: Field,
  now: Standings,
  winners: [Winner],
  places: Int,
  everyone: [Id],
  total: fn(Id) -> Int,
) {
  require field.is_true_of(everyone, total), now.are_of(field, places), places >= 1
  require now.are_settled(), now.are_placed_as(winners)
  claim is_exact_list(winners, places, everyone, total)

  contenders_miss_nobody(field, now, places, everyone, total)
  prove every winner in winners {
    winner.place == place_of(winner.candidate.id, everyone, total) and winner.place <= places
  } by {
    settled_place_is_real(field, now, places, everyone, total, winner.candidate)
  }
}
