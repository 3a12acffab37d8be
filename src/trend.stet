// Guesses how a ranking goes on below the part that has been read. These guesses only choose
// requests, and never narrow a bound, so floats will do.
import ./knowledge { Weight }
import ./reading { Reading }

pub data Trend {
  pages_left: F64,
  // How much each further page takes off the upper bounds that depend on this ranking.
  fall_per_page: F64,
  // How many more pages a run of tied scores goes on for, before they fall at all.
  flat_pages: F64,
  // The most that an unread score can add to a combined one.
  ceiling: F64,
  // How far below that, on average, lookups have found the scores that are further down.
  fall_to_lookups: F64 = 0.0,
}

// A ranking that's complete or unread has nothing to go by, and is expected not to fall.
pub fn of(read: Reading, weight: Weight) -> Trend {
  if read.is_complete() or read.depth() == 0 {
    return Trend { pages_left: 0.0, fall_per_page: 0.0, flat_pages: 0.0, ceiling: 0.0 }
  }

  top = read.top[..]
  last = top.size - 1

  // This only turns a rate per entry into one per page, so it isn't rounded to whole entries, as
  // the size behind `pages_left` is. The two are the same unless the pages have differed in size.
  page_size = F64(top.size) / F64(read.page_ends.size)
  pages_left = F64(read.pages_left())

  // Scores often drop fastest at the very top, so the later half is the better guide. If that's
  // all tied, all we know is that the ceiling is 0 after the last page.
  from = last / 2
  fall = if top[from].score > top[last].score {
    F64(top[from].score - top[last].score) / F64(last - from) * page_size
  } else {
    F64(top[last].score) / pages_left
  }

  // A run of ties is taken to be half over.
  tied = last - top.partition_point(entry => entry.score > top[last].score)

  // The average counts one more drop of 0, so that a single unlucky lookup doesn't set the trend.
  drops = read.looked_up.map((_, score) => F64(top[last].score - score)).filter(drop => drop > 0.0)
  mean_drop = drops.sum() / F64(drops.size + 1)
  Trend {
    pages_left,
    fall_per_page: fall * F64(weight),
    flat_pages: F64(tied) / page_size,
    ceiling: F64(top[last].score) * F64(weight),
    fall_to_lookups: mean_drop * F64(weight),
  }
}

pub fn Trend.fall_after(self, pages: F64) -> F64 {
  straight = max(pages - @flat_pages, 0.0) * @fall_per_page
  if @fall_per_page <= @ceiling / @pages_left { return straight }

  // At this rate the scores would pass 0 before the last page, so they must level off.
  @ceiling * (1.0 - (-straight / @ceiling).exp())
}

// How far below its upper bound a score from the unread part is likely to be, at most. Pages that
// are crowded at the top hide a later drop, which only lookups show.
pub fn Trend.fall_to_end(self) -> F64 {
  min(max(@pages_left * @fall_per_page, @fall_to_lookups), @ceiling)
}
