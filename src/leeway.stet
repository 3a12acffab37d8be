// Says when the plan has to stop guessing, so that a run makes at most twice the requests of a sure
// finish, plus 20. README.md defines the two sure finishes.
//
// This goes by the answers alone, and not by a count of this run's requests, since a search that's
// split over several runs has to make the requests that one run would. So it keeps the limit for
// any point that the run could have begun at.
import ./knowledge { Knowledge, Side }
import ./reading { Score }
import ./standings { Standings, Total }

// The other 2 of the 20 are for the checks of a saved file.
const spare_pages = 18

// True if the plan could waste one more request, and still finish within the limit without a guess.
// That takes no more than the pages that are left, nor, once nobody unseen can win, than the
// contenders whose scores are ranges.
pub fn remains(known: Knowledge, now: Standings) -> Bool {
  // No page is read twice, which leaves a second full read to spend on lookups.
  lookups = known.readings.quality.looked_up.size + known.readings.punctuality.looked_up.size
  if lookups
      >= known.readings.quality.estimated_total_pages()
        + known.readings.punctuality.estimated_total_pages() {
    return false
  }

  if now.unseen_high is not none { return true }

  // Each range is worth two requests: one to close it, and one to waste. No lookup is wasted.
  wasted = wasted_pages(known, :quality, now.cutoff) + wasted_pages(known, :punctuality, now.cutoff)
  wasted < now.contenders.count(each => not each.is_exact()) + spare_pages
}

// Returns the most by which this ranking's pages can have outnumbered the ranges that they closed,
// since any point when nobody unseen could win. A page closes a range if it shows the missing
// score, or brings the upper bound below the cutoff.
//
// The order of the answers isn't kept, so earlier points are judged by the present cutoff and the
// other ranking's present ceiling. That can only add pages, and leave out ranges.
fn wasted_pages(known: Knowledge, side: Side, cutoff: Total) -> Size {
  read = known.readings.of(side)
  other = known.readings.of(side.other())
  ceilings = read.page_ends
    .map(end => read.ceiling_at(end))
    .filter(ceiling => combined(known, side, ceiling, other.ceiling()) < cutoff)

  // `closed[n]` counts the suppliers who had a range in contention under just the first n ceilings.
  var closed = List.filled(ceilings.size + 1, 0)
  for entry in other.top {
    if read.looked_up.has(entry.id) { continue }
    least = read.paged.get(entry.id) else 0
    lasted = ceilings.partition_point(ceiling => {
      ceiling > least and combined(known, side, ceiling, entry.score) >= cutoff
    })

    closed[lasted] += 1
  }

  var wasted = 0
  for page in 1..ceilings.size { wasted = max(wasted + 1 - closed[page], 0) }
  wasted
}

fn combined(known: Knowledge, side: Side, score: Score, other_score: Score) -> Total {
  match side {
    :quality => known.weights.combine(score, other_score)
    :punctuality => known.weights.combine(other_score, score)
  }
}
