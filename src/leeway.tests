import ./knowledge { Weights }
import ./model { Supplier }
import ./reading { Lookup }

// Quality has been read in full, and only s4, s5 and s6 score in it. Punctuality has two to a page,
// so its third page shows two of them, and its fourth the last.
fn wasted_after(pages: Size, cutoff: Total, is_s4_looked_up: Bool) -> Size {
  suppliers = List.filled_by(20, n => Supplier {
    id: "s{n}",
    quality: if 4 <= n <= 6 { 100 } else { none },
    punctuality: 20 - n,
  })

  var known = Knowledge.new(Weights { quality: 1, punctuality: 1 })
  known.readings.quality.add_page(
    model.page(model.ranking(suppliers, each => each.quality), "mon", 0, 3)
  )
  entries = model.ranking(suppliers, each => each.punctuality)
  for page in 0..pages {
    known.readings.punctuality.add_page(model.page(entries, "mon", 2 * page, 2))
  }

  if is_s4_looked_up {
    known.readings.punctuality.add_lookup(Lookup { edition: "mon", id: "s4", score: 16 })
  }

  wasted_pages(known, :punctuality, cutoff)
}

test "a page that closes ranges makes up for earlier ones, but not for later ones" {
  expect [1, 2, 3, 4, 5, 6].map(pages => wasted_after(pages, 100, false)) == [0, 1, 0, 0, 1, 2]

  // Here the second page brings all three below the cutoff.
  expect [1, 2, 3, 4].map(pages => wasted_after(pages, 118, false)) == [0, 0, 1, 2]
}

test "a page gets no credit for a range that a lookup closed" {
  expect wasted_after(3, 100, true) == 1
}

test "no page is wasted while someone unseen could win" {
  expect wasted_after(6, 11, false) == 0 and wasted_after(7, 11, false) == 1
}
