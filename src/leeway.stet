// Says when the plan has to stop guessing, so that a run makes at most twice the requests of either
// sure finish, plus 20. It may guess only while it could waste one more request, and then still
// keep that limit by following `plan.sure_finish`. The argument below is tested, but isn't proved.
//
// The first sure finish is to read both rankings in full, which takes F pages. Guessing stops once
// there have been F lookups. No page is read twice, and `sure_finish` takes no more requests than
// there are pages left, so all the other requests come to at most F. That makes 2F, and 2 checks.
//
// The second starts at any point when nobody unseen can win, and is to look up each of the R
// contenders whose score is still a range. From there on, no new range appears. Each lookup closes
// one, and `sure_finish` takes no more requests than there are ranges left. A page may close many
// or none, and the pages beyond one for each range that they close are wasted. So the rest of the
// run takes at most R requests, plus the wasted pages. Guessing stops once those reach the ranges
// that are left, plus 18, so there are at most R + 18 of them. That makes 2R + 18, and 2 checks.
//
// All of this is counted from the answers that are held, and not from this run's requests, since a
// search that's split over several runs has to make the requests that one run would.
import ./knowledge { Knowledge, Side }
import ./reading { Score }
import ./standings { Standings, Total }

// The other 2 of the 20 are for the checks of a saved file.
const spare_pages = 18

// True if the plan may still guess.
pub fn remains(known: Knowledge, now: Standings) -> Bool {
  quality = known.readings.quality
  punctuality = known.readings.punctuality
  lookups = quality.looked_up.size + punctuality.looked_up.size
  full_read = quality.estimated_total_pages() + punctuality.estimated_total_pages()
  if lookups >= full_read { return false }
  if now.unseen_high is not none { return true }

  ranges = now.contenders.count(each => not each.is_exact())
  wasted = wasted_pages(known, :quality, now.cutoff) + wasted_pages(known, :punctuality, now.cutoff)
  wasted < ranges + spare_pages
}

// Returns how many of this ranking's pages may have been wasted. A page closes a range if it shows
// the missing score, or brings the upper bound below the cutoff.
//
// The order of the answers isn't kept, so earlier pages are judged by the present cutoff and the
// other ranking's present ceiling. That may count too many as wasted, but never too few.
fn wasted_pages(known: Knowledge, side: Side, cutoff: Total) -> Size {
  read = known.readings.of(side)
  other = known.readings.of(side.other())

  // These are the ceilings after each page, from the first at which nobody unseen could win.
  ceilings = read.page_ends
    .map(end => read.ceiling_at(end))
    .filter(ceiling => combined(known, side, ceiling, other.ceiling()) < cutoff)

  // `closed[n]` counts the ranges that were closed by the page that led to `ceilings[n]`.
  var closed = List.filled(ceilings.size + 1, 0)
  for entry in other.top {
    if read.looked_up.has(entry.id) { continue }
    least = read.paged.get(entry.id) else 0
    lasted = ceilings.partition_point(ceiling => {
      ceiling > least and combined(known, side, ceiling, entry.score) >= cutoff
    })

    closed[lasted] += 1
  }

  // The limit applies from every point, so a good page makes up for earlier ones, but not later
  // ones.
  var wasted = 0
  for page in 1..ceilings.size { wasted = max(wasted + 1 - closed[page], 0) }
  wasted
}

fn combined(known: Knowledge, side: Side, score: Score, other_score: Score) -> Total {
  match side {
    :quality => known.weights.combine(score, other_score)
    :punctuality => known.weights.combine(other_score, score)
  }
}
