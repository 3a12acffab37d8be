fn field_of(bounds: [(Str, Total, Total)], unseen_high: Total? = none) -> Field {
  Field { candidates: bounds.map(((id, low, high)) => Candidate { id, low, high }), unseen_high }
}

// Returns the best two as in "1a 2b", or "open" if they aren't settled.
fn best_two(bounds: [(Str, Total, Total)], unseen_high: Total?) -> Text {
  winners = field_of(bounds, unseen_high).standings(2).winners() else return "open"
  winners.map(winner => "{winner.place}{winner.candidate.id}").join(" ")
}

test "bounds that don't overlap settle the list without exact scores" {
  expect best_two([("c", 0, 4), ("b", 5, 6), ("a", 7, 9)], 4) == "1a 2b"
}

test "the order among the winners has to be settled too" {
  expect best_two([("a", 7, 9), ("b", 5, 7)], 1) == "open"
  expect best_two([("a", 7, 9), ("b", 7, 9)], 1) == "open"
}

test "someone who could only tie for the last place keeps the list open" {
  expect best_two([("a", 9, 9), ("b", 5, 5), ("c", 0, 5)], 1) == "open"
  expect best_two([("a", 9, 9), ("b", 5, 5)], 5) == "open"
}

test "tied suppliers share a place, and all who tie for the last one are listed" {
  expect best_two([("c", 5, 5), ("a", 9, 9), ("b", 5, 5), ("d", 4, 4)], none) == "1a 2b 2c"
  expect best_two([("b", 9, 9), ("a", 9, 9), ("c", 5, 5)], none) == "1a 1b"
}

test "a short list is only settled if there's nobody else" {
  expect best_two([("a", 9, 9)], 0) == "open"
  expect best_two([("a", 9, 9)], none) == "1a"
  expect best_two([], none) == ""
}

test "the contenders are those who can reach the cutoff" {
  now = field_of([("d", 1, 4), ("c", 2, 5), ("b", 5, 8), ("a", 6, 7)], 3).standings(2)
  expect now.cutoff == 5 and now.unseen_high is none
  expect now.contenders.map(each => each.id).join(" ") == "a b c"
}
