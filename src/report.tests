import ./knowledge { Weights }
import ./search { Spent }
import ./standings { Billionths }

test number {
  0                    => "0"
  100                  => "100"
  90.5                 => "90.5"
  0.000000001          => "0.000000001"
  1999999999.999999999 => "1999999999.999999999"
}

test "a number reads back as exactly the total" (total: Total) {
  expect Billionths.read(number(total)) == total
}

// Returns the table's lines, with one space between words.
fn table_for(verdict: knowledge.Verdict) -> List<Text> {
  goal = Goal { weights: Weights { quality: 1, punctuality: 1 }, places: 10, allowance: 0 }
  outcome = Outcome { verdict, known: Knowledge.new(goal.weights), spent: Spent {}, failure: none }
  whole = text(outcome, goal)
  printed = whole.split_text("\n\n").get(1) else panic("the output has a table")
  printed.lines()[1..].map(line => line.words().list().join(" "))
}

test "a long list is printed whole, to the last decimal place" {
  everyone =
    List.filled_by(1200, n => Candidate { id: "s{n}", low: 1.000000009, high: 2.000000001 })
  winners = everyone.map(candidate => Winner { place: 1, candidate })
  expect table_for(:final(winners))
    == everyone.map(each => "1 {each.id} 1.000000009 to 2.000000001")

  now = Standings { cutoff: 1, contenders: everyone, unseen_high: none }
  expect table_for(:open(now)) == everyone.map(each => "{each.id} 1.000000009 or more")
}
