// Suppliers, editions and weights for the tests of the whole command.
import ../model { Drawn, Small, Supplier }
import ./fake_services { Revision }

pub fn six() -> List<Supplier> {
  [
    Supplier { id: "acme", quality: 95, punctuality: 90 },
    Supplier { id: "bolt", quality: 80, punctuality: 91 },
    Supplier { id: "cogs", quality: 91, punctuality: 80 },
    Supplier { id: "dray", quality: 60, punctuality: 50 },
    Supplier { id: "edge", quality: 40, punctuality: 70 },
    Supplier { id: "flux", quality: 10, punctuality: none },
  ]
}

// Two suppliers lead on quality, but are 50 pages down on punctuality.
pub fn late_leaders() -> List<Supplier> {
  crowd = List.filled_by(100, n => Supplier { id: "s{n}", quality: 100 - n, punctuality: 100 + n })
  crowd + [
    Supplier { id: "acme", quality: 900, punctuality: 20 },
    Supplier { id: "bolt", quality: 890, punctuality: 40 },
  ]
}

// The same six, but acme has dropped to the bottom on quality, and its old score must not count.
pub fn slipped() -> List<Supplier> {
  six().map(each => if each.id == "acme" { Supplier { ..each, quality: 1 } } else { each })
}

pub fn acme_slips(after: Size) -> Revision {
  Revision { peer: "quality", after, suppliers: slipped() }
}

// ## From generated values

pub type Few = Int where 1 <= it <= 4
pub type Early = Int where 0 <= it <= 9

pub fn up_to_twelve(drawn: [Drawn]) -> List<Supplier> { model.suppliers_of(drawn.first_items(12)) }

pub data Change { is_quality: Bool, after: Early, drawn: List<Drawn> }

// `stretch` spreads the changes over that many times as many requests, to reach later runs.
pub fn revisions_of(changes: [Change], stretch: Few = 1) -> List<Revision> {
  changes.map(change => Revision {
    peer: if change.is_quality { "quality" } else { "punctuality" },
    after: stretch * change.after,
    suppliers: up_to_twelve(change.drawn),
  })
}

// Returns weights in thousandths, which use all three places and aren't both 0.
pub fn weights_of(thirds: (Small, Small)) -> (Int, Int) {
  if thirds == (0, 0) { (500, 500) } else { (thirds.0 * 333, thirds.1 * 333) }
}
