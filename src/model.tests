// A slow, plain model of the spec for tests to share. It reads both rankings in full, in whole
// numbers, and calls none of the program's logic.
import ./reading { Entry, Id, Millionths, Page }

// A supplier's two scores. It has none in a ranking that doesn't list it.
pub data Supplier { id: Id, quality: Int?, punctuality: Int? }

// Generated scores and weights are few, so that there are often ties.
pub type Small = Int where 0 <= it <= 3
pub data Drawn { quality: Small?, punctuality: Small? }

pub fn suppliers_of(drawn: [Drawn]) -> List<Supplier> {
  var suppliers = List<Supplier>()
  for at, each in drawn {
    suppliers.push(Supplier { id: "s{at}", quality: each.quality, punctuality: each.punctuality })
  }

  suppliers
}

// Returns the place and id of each supplier that has fewer than `places` others ahead of it.
pub fn best(suppliers: [Supplier], weights: (Int, Int), places: Int) -> List<(Int, Id)> {
  listed = suppliers.filter(each => each.quality is not none or each.punctuality is not none)
  totals =
    listed.map(each => weights.0 * (each.quality else 0) + weights.1 * (each.punctuality else 0))
  var list = List<(Int, Id)>()
  for at, each in listed {
    ahead = totals.count(total => total > totals[at])
    if ahead < places { list.push((ahead + 1, each.id)) }
  }

  list.sorted()
}

// Returns a ranking as its service holds it. Ties come last first, which isn't the list's order.
pub fn ranking(suppliers: [Supplier], score: fn(Supplier) -> Int?) -> List<Entry> {
  entries = suppliers.filter_map(each => Entry { id: each.id, score: Millionths(try score(each)) })
  entries.sorted_by(entry => entry.score).reversed()
}

pub fn page(entries: [Entry], edition: Str, offset: Size, size: Size) -> Page {
  rest = entries[min(offset, entries.size)..]
  Page { edition, total: entries.size, offset, entries: rest.first_items(size) }
}
