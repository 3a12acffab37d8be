import json
import unicode
import ./knowledge { Weights }
import ./reading { Id, Page }
import ./search { Spent }
import ./standings { Billionths }

test number {
  0                    => "0"
  100                  => "100"
  90.5                 => "90.5"
  0.000000001          => "0.000000001"
  1999999999.999999999 => "1999999999.999999999"
}

test "a number reads back as exactly the total" (total: Total) {
  expect Billionths.read(number(total)) == total
}

// Returns the table's lines, with one space between words.
fn table_for(verdict: knowledge.Verdict) -> List<Text> {
  goal = Goal { weights: Weights { quality: 1, punctuality: 1 }, places: 10, allowance: 0 }
  outcome = Outcome { verdict, known: Knowledge.new(goal.weights), spent: Spent {}, failure: none }
  whole = text(outcome, goal)
  printed = whole.split_text("\n\n").get(1) else panic("the output has a table")
  printed.lines()[1..].map(line => line.words().list().join(" "))
}

test "a long list is printed whole, to the last decimal place" {
  everyone =
    List.filled_by(1200, n => Candidate { id: "s{n}", low: 1.000000009, high: 2.000000001 })
  winners = everyone.map(candidate => Winner { place: 1, candidate })
  expect table_for(:final(winners))
    == everyone.map(each => "1 {each.id} 1.000000009 to 2.000000001")

  now = Standings { cutoff: 1, contenders: everyone, unseen_high: none }
  expect table_for(:open(now)) == everyone.map(each => "{each.id} 1.000000009 or more")
}

table Awkward | character: Char {
  space       | ' '
  quote       | '"'
  backslash   | '\\'
  newline     | '\n'
  delete      | '\u{7f}'
  no_break    | '\u{a0}'
  zero_width  | '\u{200b}'
  direction   | '\u{200e}'
  filler      | '\u{3164}'
  tag         | '\u{e0041}'
}

type Piece = letter | awkward(Awkward) | other(Char)

// Returns the name that a reader would take this part of a line for.
fn name_in(shown: Str) -> Text {
  expect shown.chars.all(c => unicode.is_printable(c) and not unicode.is_default_ignorable(c))
  name = shown.trim()
  if name.starts_with(`"`) { json.decode<Text>(name) } else { name.cut_text("  ").0 }
}

test "any id or edition can be read back exactly from what's visible in the report" (
  first: Piece,
  rest: List<Piece>,
) {
  var spelled = ""
  for piece in [first] + rest {
    spelled.push_char(match piece {
      :letter => 'a'
      :awkward(kind) => kind.character
      :other(character) => character
    })
  }

  id: Id = spelled
  goal = Goal { weights: Weights { quality: 1, punctuality: 0 }, places: 1, allowance: 0 }
  var known = Knowledge.new(goal.weights)
  known.readings.quality.add_page(Page { edition: id, total: 0, offset: 0, entries: [] })
  candidate = Candidate { id, low: 7, high: 7 }
  (verdict, place): (knowledge.Verdict, Str) = each(
    (:final([Winner { place: 1, candidate }]), "    1"),
    (:open(Standings { cutoff: 7, contenders: [candidate], unseen_high: none }), ""),
  )

  whole = text(Outcome { verdict, known, spent: Spent {}, failure: none }, goal)
  lines = whole.lines()
  expect name_in(lines[3].trim_prefix(place).trim_suffix("7")) == id
  expect name_in(lines[5].trim_prefix("Editions: quality").trim_suffix(", punctuality (unread)"))
    == id
}
