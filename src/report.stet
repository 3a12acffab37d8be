// Puts a search's outcome into words.
import printf
import unicode
import ./knowledge { Knowledge, Side }
import ./search { Goal, Outcome }
import ./standings { Candidate, Standings, Total, Winner }

pub fn text(outcome: Outcome, goal: Goal) -> Text {
  list = match outcome.verdict {
    :final(winners) => final_list(winners, goal)
    :open(now) => contenders(now, outcome, goal)
  }

  editions = Side.all.map(side => "{side.name} {edition_of(outcome.known, side)}").join(", ")
  spent = outcome.spent
  kinds = "{spent.pages.with_noun("page", "pages")}, {spent.lookups.with_noun("lookup", "lookups")}"
  "{list}\nEditions: {editions}\nRequests: {spent.total()} of {goal.allowance} ({kinds})\n"
}

fn final_list(winners: [Winner], goal: Goal) -> Text {
  var rows: List<List<Text>> = [["place", "supplier", "score"]]
  for winner in winners {
    rows.push(["{winner.place}", winner.candidate.id, bounds(winner.candidate)])
  }

  "Final: the best {goal.places}, with ties.\n\n{unicode.format_table(rows, [:right])}"
}

fn contenders(now: Standings, outcome: Outcome, goal: Goal) -> Text {
  // Until a ranking's first page is read, the upper bounds only reflect the largest legal score.
  has_ceiling = Side.all.all(side => not outcome.known.needs_first_page(side))

  var rows: List<List<Text>> = [["contender", "score"]]
  for each in now.contenders {
    rows.push([each.id, if has_ceiling { bounds(each) } else { "{number(each.low)} or more" }])
  }

  if now.unseen_high is some(high) {
    rows.push(["(anyone not yet seen)", if has_ceiling { "up to {number(high)}" } else { "any" }])
  }

  reason = if outcome.failure is some(failure) {
    "the {failure.side.name} service failed"
  } else {
    "the allowance ran out"
  }

  "Not final: {reason}. These could be among the best {goal.places}.\n\n{unicode.format_table(rows, [])}"
}

fn bounds(candidate: Candidate) -> Text {
  if candidate.is_exact() { return number(candidate.low) }
  "{number(candidate.low)} to {number(candidate.high)}"
}

fn number(total: Total) -> Text { "{total}".without_trailing_zeros() }

fn edition_of(known: Knowledge, side: Side) -> Text {
  printf.replace_control_chars(known.reading(side).edition else return "(unread)")
}
