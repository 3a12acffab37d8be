// Puts a search's outcome into words.
import ./knowledge { Knowledge, Side }
import ./layout
import ./reading { Entry, Id, Reading, Score }
import ./search { Goal, Outcome, Reuse }
import ./standings { Billionths, Candidate, Standings, Total, Winner }

// `both_scores` gives a final list a column for each ranking.
pub fn text(outcome: Outcome, goal: Goal, both_scores: Bool = false) -> Text {
  claim result.starts_with(if outcome.verdict is :final(_) { "Final" } else { "Not final" })

  // The table has a row for everyone in the verdict, and no bound in it is rounded.
  claim any layout.columns(rows, _) returned laid_out {
    result.contains(laid_out) and match outcome.verdict {
      :final(winners) => lists_winners(rows, winners, outcome.known, both_scores)
      :open(now) => lists_contenders(rows, now)
    }
  }

  heading = heading_of(outcome, goal)
  listing = match outcome.verdict {
    :final(winners) => layout.columns(winner_rows(winners, outcome.known, both_scores), [:right])
    :open(now) => layout.columns(contender_rows(now, outcome.known), [])
  }

  whole = heading + listing + footer_of(outcome, goal)
  prove appears_at(whole.bytes, listing.bytes, heading.size)
  whole
}

fn heading_of(outcome: Outcome, goal: Goal) -> Text {
  if outcome.verdict is :final(_) { return "Final: the best {goal.places}, with ties.\n\n" }
  reason = if outcome.unsaved is not none {
    "the file couldn't be saved"
  } else if outcome.failure is some(failure) {
    "the {failure.side.name} service failed"
  } else {
    "the allowance ran out"
  }

  "Not final: {reason}. These could be among the best {goal.places}.\n\n"
}

fn footer_of(outcome: Outcome, goal: Goal) -> Text {
  editions = Side.all.map(side => "{side.name} {edition_of(outcome.known, side)}").join(", ")
  spent = outcome.spent
  kinds = counts(spent.pages, spent.lookups)
  "\nEditions: {editions}\nRequests: {spent.total()} of {goal.allowance} ({kinds})\n"
    + reuse_line(outcome.known, goal.reuse)
}

fn reuse_line(known: Knowledge, reuse: Reuse) -> Text {
  reused = counts(
    known.readings.quality.reused_pages + known.readings.punctuality.reused_pages,
    known.readings.quality.reused_lookups + known.readings.punctuality.reused_lookups,
  )

  match reuse {
    :nothing => ""
    :once_checked => "Reused: {reused}\n"
    :as_saved => "Reused: {reused} (editions not checked)\n"
  }
}

fn counts(pages: Int, lookups: Int) -> Text {
  "{pages.with_noun("page", "pages")}, {lookups.with_noun("lookup", "lookups")}"
}

fn winner_rows(winners: [Winner], known: Knowledge, both_scores: Bool) -> List<List<Text>> {
  claim lists_winners(result, winners, known, both_scores)

  var rows: List<List<Text>> = if both_scores {
    [["place", "supplier", "quality", "punctuality", "score"]]
  } else {
    [["place", "supplier", "score"]]
  }

  for winner in winners { rows.push(winner_row(winner, known, both_scores)) }

  rows
}

fn winner_row(winner: Winner, known: Knowledge, both_scores: Bool) -> List<Text> {
  claim shows_winner(result, winner, known, both_scores)

  (place, id) = ("{winner.place}", winner.candidate.id)
  score = bounds(winner.candidate.low, winner.candidate.high)
  if not both_scores { return [place, id, score] }
  [
    place,
    id,
    score_cell(known.readings.quality, id),
    score_cell(known.readings.punctuality, id),
    score,
  ]
}

// The list may have been settled without this score, and then only its bounds are known.
fn score_cell(read: Reading, id: Id) -> Text {
  claim shows_score(result, read, id)

  if read.edition is none { return "0 or more" }
  (low, high) = read.range(id)
  bounds(as_total(low), as_total(high))
}

fn as_total(score: Score) -> Total { Billionths.units(score.units * 1000) }

fn contender_rows(now: Standings, known: Knowledge) -> List<List<Text>> {
  claim lists_contenders(result, now)

  // Until a ranking's first page is read, the upper bounds only reflect the largest legal score.
  has_ceiling = Side.all.all(side => not known.needs_first_page(side))

  var rows: List<List<Text>> = [["contender", "score"]]
  for at, each in now.contenders {
    invariant rows.size == at + 1

    score = if has_ceiling { bounds(each.low, each.high) } else { "{number(each.low)} or more" }
    rows.push([each.id, score])
  }

  if now.unseen_high is some(high) {
    rows.push(["(anyone not yet seen)", if has_ceiling { "up to {number(high)}" } else { "any" }])
  }

  rows
}

fn bounds(low: Total, high: Total) -> Text {
  claim spells_bounds(result.bytes, low, high)

  if low == high { return number(low) }
  "{number(low)} to {number(high)}"
}

fn number(total: Total) -> Text {
  claim spells(result.bytes, total)

  total.text().trim_end_chars("0").trim_suffix(".")
}

fn edition_of(known: Knowledge, side: Side) -> Text {
  layout.legible(known.readings.of(side).edition else return "(unread)")
}

// ## Terms for claims
// A table's first row is its heading.

spec fn lists_winners(
  rows: [List<Text>],
  winners: [Winner],
  known: Knowledge,
  both_scores: Bool,
) -> Bool {
  rows.size == 1 + winners.size
    and (if both_scores { rows[0] is [_, _, "quality", "punctuality", _] })
    and every at, winner in winners { shows_winner(rows[at + 1], winner, known, both_scores) }
}

spec fn lists_contenders(rows: [List<Text>], now: Standings) -> Bool {
  rows.size == 1 + now.contenders.size + (if now.unseen_high is none { 0 } else { 1 })
    and (every at, each in now.contenders { shows_contender(rows[at + 1], each) })
    and if now.unseen_high is some(high) { warns_of_unseen(rows[rows.size - 1], high) }
}

spec fn shows_winner(row: [Text], winner: Winner, known: Knowledge, both_scores: Bool) -> Bool {
  row.size == (if both_scores { 5 } else { 3 })
    and row is [place, id, .., score]
    and place.bytes == signed_decimal(winner.place)
    and id == winner.candidate.id
    and spells_bounds(score.bytes, winner.candidate.low, winner.candidate.high)
    and if both_scores {
      shows_score(row[2], known.readings.quality, winner.candidate.id)
        and shows_score(row[3], known.readings.punctuality, winner.candidate.id)
    }
}

// A score that was read is shown exactly, and any other as from 0 to the ranking's ceiling.
spec fn shows_score(cell: Text, read: Reading, id: Id) -> Bool {
  if read.known_score(id) is some(score) { return spells_scores(cell.bytes, score, score) }
  if read.edition is none {
    cell == "0 or more"
  } else {
    spells_scores(cell.bytes, 0, read.ceiling())
  }
}

spec fn spells_scores(shown: [u8], low: Score, high: Score) -> Bool {
  spells_bounds(shown, Billionths.units(low.units * 1000), Billionths.units(high.units * 1000))
}

// Whatever such a cell says of a supplier is true of the whole ranking, where one who isn't listed
// scores 0.
pub proof fn shown_score_is_true(cell: Text, read: Reading, id: Id, ranking: [Entry]) {
  require shows_score(cell, read, id), read.is_true_of(ranking)
  claim cell == "0 or more" or any low: Score {
    any high: Score {
      spells_scores(cell.bytes, low, high) and low <= reading.score_in(ranking, id) <= high
    }
  }
}

spec fn shows_contender(row: [Text], contender: Candidate) -> Bool {
  row is [id, score]
    and id == contender.id
    and (spells_bounds(score.bytes, contender.low, contender.high)
      or (score.ends_with(" or more") and spells(score.bytes[..score.size - 8], contender.low)))
}

spec fn warns_of_unseen(row: [Text], high: Total) -> Bool {
  row is [who, score]
    and who == "(anyone not yet seen)"
    and (score == "any" or (score.starts_with("up to ") and spells(score.bytes[6..], high)))
}

spec fn spells_bounds(shown: [u8], low: Total, high: Total) -> Bool {
  if low == high { return spells(shown, low) }
  any at in 0..shown.size {
    appears_at(shown, " to ", at) and spells(shown[..at], low) and spells(shown[at + 4..], high)
  }
}

// True if `shown` is the total to all nine places, less only zeros after the point, or the point
// too.
spec fn spells(shown: [u8], total: Total) -> Bool {
  opaque
  in_full = fixed_point_text(total.units, 9)
  shown.is_prefix_of(in_full)
    and shown.size >= in_full.size - 10
    and every at in shown.size..in_full.size { in_full[at] == '0' or in_full[at] == '.' }
}
