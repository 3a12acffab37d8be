// Chooses the next request. A poor choice can waste requests, but can't change the list.
import ./knowledge { Knowledge, Side }

pub data Question { side: Side }

// The list must still be open.
pub fn next_question(known: Knowledge) -> Question {
  unfinished = Side.all.filter(side => not known.reading(side).is_complete())
  side = unfinished.min_by(each => known.reading(each).depth())
    else panic("two complete readings settle the list")
  Question { side }
}
