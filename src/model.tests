// A slow, plain model of the spec for tests to share. It reads both rankings in full, in whole
// numbers, and calls none of the program's logic.
import ./reading { Entry, Id, Lookup, Millionths, Page }

// A supplier's two scores. It has none in a ranking that doesn't list it.
pub data Supplier { id: Id, quality: Int?, punctuality: Int? }

// Generated scores and weights are few, so that there are often ties.
pub type Small = Int where 0 <= it <= 3
pub data Drawn { quality: Small?, punctuality: Small? }

pub fn suppliers_of(drawn: [Drawn]) -> List<Supplier> {
  var suppliers = List<Supplier>()
  for at, each in drawn {
    suppliers.push(Supplier { id: "s{at}", quality: each.quality, punctuality: each.punctuality })
  }

  suppliers
}

// Returns the place and id of each supplier that has fewer than `places` others ahead of it.
pub fn best(suppliers: [Supplier], weights: (Int, Int), places: Int) -> List<(Int, Id)> {
  listed = suppliers.filter(each => each.quality is not none or each.punctuality is not none)
  totals =
    listed.map(each => weights.0 * (each.quality else 0) + weights.1 * (each.punctuality else 0))
  var list = List<(Int, Id)>()
  for at, each in listed {
    ahead = totals.count(total => total > totals[at])
    if ahead < places { list.push((ahead + 1, each.id)) }
  }

  list.sorted()
}

// Returns a ranking as its service holds it. Ties come last first, which isn't the list's order.
// `point` is what each point of a supplier's score is worth there.
pub fn ranking(
  suppliers: [Supplier],
  score: fn(Supplier) -> Int?,
  point: Millionths = 1,
) -> List<Entry> {
  entries = suppliers.filter_map(each => Entry {
    id: each.id,
    score: Millionths.units(point.units * (try score(each))),
  })

  entries.sorted_by(entry => entry.score).reversed()
}

pub fn page(entries: [Entry], edition: Str, offset: Size, size: Size) -> Page {
  rest = entries[min(offset, entries.size)..]
  Page { edition, total: entries.size, offset, entries: rest.first_items(size) }
}

pub fn lookup(entries: [Entry], edition: Str, id: Str) -> Lookup {
  Lookup { edition, id, score: entries.first_where(entry => entry.id == id)?.score else 0 }
}

// ## What follows from the answers so far
// Here scores are in millionths, weights in thousandths and totals in billionths.

// What one service has told of the edition that's being read. `top` has its pages' entries.
pub data Told {
  edition: Id? = none,
  is_complete: Bool = false,
  top: List<Entry> = [],
  looked_up: List<Entry> = [],
  began_earlier: Bool = false,  // Some of it was told to an earlier run.
}

pub fn Told.after_page(self, answer: Page) -> Told {
  if @edition is not none and @edition != answer.edition { return Told {} }
  top = @top + answer.entries
  Told { ..self, edition: answer.edition, top, is_complete: top.size == answer.total }
}

// Returns what counts of a saved ranking once its first page has been asked for again.
pub fn Told.after_check(self, answer: Page) -> Told {
  if @edition != answer.edition { return Told {}.after_page(answer) }
  top = if answer.entries.size > @top.size { answer.entries } else { @top }
  Told { ..self, top, is_complete: top.size == answer.total }
}

pub fn Told.after_lookup(self, answer: Lookup) -> Told {
  if @edition != answer.edition { return Told {} }
  Told { ..self, looked_up: @looked_up + [Entry { id: answer.id, score: answer.score }] }
}

pub fn Told.range(self, id: Str) -> (Int, Int) {
  for entry in @top + @looked_up {
    if entry.id == id { return (entry.score.units, entry.score.units) }
  }

  if @is_complete { return (0, 0) }
  (0, if @top.last() is some(lowest) { lowest.score.units } else { 1_000_000_000_000 })
}

pub const unseen: Str = "(anyone not yet seen)"

pub data Bounds { id: Text, low: Int, high: Int }

// Returns everyone who doesn't have `places` others certainly ahead, in the report's order.
pub fn contenders(
  quality: Told,
  punctuality: Told,
  weights: (Int, Int),
  places: Int,
) -> List<Bounds> {
  var ids = Set.of((quality.top + punctuality.top).map(entry => Text(entry.id))).keys()
  if not (quality.is_complete and punctuality.is_complete) { ids.push(unseen) }
  everyone = ids.map(id => {
    (first, second) = (quality.range(id), punctuality.range(id))
    Bounds {
      id,
      low: weights.0 * first.0 + weights.1 * second.0,
      high: weights.0 * first.1 + weights.1 * second.1,
    }
  })

  everyone
    .filter(each => everyone.count(other => other.low > each.high) < places)
    .sorted_by(each => (each.id == unseen, -each.low, each.id[..]))
}

// True if nothing unread could change who these are, their order or their ties.
pub fn are_settled(left: [Bounds]) -> Bool {
  left.all(
    one => one.id != unseen and left.all(other => {
      is_tied = one.low == one.high and other.low == other.high and one.low == other.low
      one.id == other.id or one.low > other.high or other.low > one.high or is_tied
    })
  )
}
