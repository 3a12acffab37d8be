import ./model { Drawn, Small, Supplier }

test "weights multiply scores exactly, up to the largest of each" {
  expect Weights { quality: 0.7, punctuality: 0.3 }.combine(0.1, 0.000001) == 0.0700003
  expect Weights { quality: 1000, punctuality: 1000 }.combine(1_000_000, 1_000_000) == 2_000_000_000
}

type Step = page(Side) | lookup(Side, Small)
type FewPlaces = Int where 1 <= it <= 3

fn Knowledge.take_step(edit self, full: Editions, step: Step) {
  match step {
    :page(side) => {
      edit read = @readings.of(side)
      read.add_page(model.page(full.of(side), "mon", read.depth(), 2))
    }
    :lookup(side, number) => {
      @readings.of(side).add_lookup(model.lookup(full.of(side), "mon", "s{number}"))
    }
  }
}

fn Editions.of(self, side: Side) -> [Entry] {
  if side is :quality { @quality } else { @punctuality }
}

// Returns the suppliers of a world that fits all that's known. Those that `is_lucky` picks have the
// highest scores that they can, and the rest have the lowest. "unseen" only exists if it's lucky.
fn Knowledge.extreme(self, is_lucky: fn(Str) -> Bool) -> List<Supplier> {
  var ids = @seen()
  if is_lucky("unseen")
      and not (@readings.quality.is_complete() and @readings.punctuality.is_complete()) {
    ids.push("unseen")
  }

  ids.map(id => {
    (quality, punctuality) = (@readings.quality.range(id), @readings.punctuality.range(id))
    scores = if is_lucky(id) { (quality.1, punctuality.1) } else { (quality.0, punctuality.0) }
    Supplier { id, quality: scores.0.to_int(:down), punctuality: scores.1.to_int(:down) }
  })
}

test "however it's read, the list is final just when nothing unread could change it" (
  drawn: List<Drawn>,
  weights: (Small, Small),
  places: FewPlaces,
  steps: List<Step>,
) {
  suppliers = model.suppliers_of(drawn.first_items(8))
  full = Editions {
    quality: model.ranking(suppliers, each => each.quality),
    punctuality: model.ranking(suppliers, each => each.punctuality),
  }

  expected = model.best(suppliers, weights, places)

  var known =
    Knowledge.new(Weights { quality: Thousandths(weights.0), punctuality: Thousandths(weights.1) })
  for step in steps {
    known.take_step(full, step)
    match known.verdict(places) {
      :final(winners) => {
        expect winners.map(each => (each.place, each.candidate.id)) == expected
      }
      :open(_) => {
        // Some supplier's luck has to make a difference, or reading on would be a waste.
        unlucky = model.best(known.extreme(_ => false), weights, places)
        expect (known.seen() + ["unseen"]).any(lucky => {
          model.best(known.extreme(id => id == lucky), weights, places) != unlucky
            or model.best(known.extreme(id => id != lucky), weights, places) != unlucky
        })
      }
    }
  }
}
