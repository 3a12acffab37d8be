// What has been read of one ranking. All of it comes from a single edition.
import json { Json }

pub type Id = Text where it.size > 0, "can't be empty"

// Scores are exact decimals, so that a tie is never made or lost by rounding.
pub type Millionths = Decimal(6)
pub const max_score: Millionths = 1_000_000
pub type Score = Millionths where 0 <= it <= max_score

pub data Entry is Json { id: Id, score: Score }

// A run of entries, of which the first has `offset` others above it. The edition has `total` in
// all.
pub data Page is Json { edition: Id, total: Size, offset: Size, entries: List<Entry> }

// One supplier's score, which is 0 if the edition doesn't list it.
pub data Lookup is Json { edition: Id, id: Id, score: Score }

// One ranking's answers, with its pages in order from the top.
pub data Answers { pages: List<Page> = [], lookups: List<Lookup> = [] }

// The ways that a service's answers can show that they don't all come from one ranking.
pub table Contradiction | message: Str {
  wrong_offset          | "a page doesn't start where it was asked to"
  wrong_total           | "its pages don't add up to its total"
  out_of_order          | "its scores aren't in descending order"
  repeated              | "it lists a supplier twice"
  lookup_differs        | "a score that was looked up doesn't fit its pages"
  two_scores            | "it gives a supplier two scores"
  page_differs          | "a page doesn't match the ones that were saved"
  mixed_editions        | "its answers are from more than one edition"
  no_pages              | "it has no first page"
}

pub type Reading {
  pub readonly edition: Id? = none,  // This is none until the first page has been read.
  pub readonly total: Size = 0,
  pub readonly top: List<Entry> = [],       // These are the pages' entries, in order.
  pub readonly page_ends: List<Size> = [],  // This is the depth after each page.
  pub readonly paged: Map<Id, Score> = Map(),
  pub readonly looked_up: Map<Id, Score> = Map(),

  // How many of its answers an earlier run paid for.
  pub readonly reused_pages: Size = 0,
  pub readonly reused_lookups: Size = 0,
}
  // No score is held without the name of an edition.
  claim @edition is not none or (@top.size == 0 and @paged.size == 0 and @looked_up.size == 0)
  claim @page_ends.is_sorted() and every end in @page_ends { end <= @top.size }

pub fn Reading.new() -> Reading {
  claim result.is_unread()

  Reading {}
}

// Rebuilds a reading from an earlier run's answers. They're tested just as fresh ones are.
pub fn Reading.of(answers: Answers) -> Reading {
  claim if succeeds { answers.are_all_of(result.edition) }

  // None of them is left out, so none will be asked for again.
  claim if succeeds {
    (every page in answers.pages { page.offset + page.entries.size <= result.depth() })
      and every lookup in answers.lookups { result.known_score(lookup.id) is not none }
  }

  claim every ranking: List<Entry> {
    if succeeds and answers.are_from(ranking) { result.is_true_of(ranking) }
  }

  edition = answers.pages.first()?.edition else fail Contradiction.no_pages
  var read = Reading.new()
  for at, page in answers.pages {
    invariant at == 0 or read.edition == edition

    // Each page starts where the last one ended, so the reading only gets deeper.
    invariant every added in answers.pages[..at] {
      added.offset + added.entries.size <= read.depth()
    }

    if page.edition != edition { fail Contradiction.mixed_editions }
    read.add_page(page)
  }

  for lookup in answers.lookups {
    if lookup.edition != edition { fail Contradiction.mixed_editions }
    read.add_lookup(lookup)
  }

  read.reused_pages = answers.pages.size
  read.reused_lookups = answers.lookups.size
  read
}

// Returns the answers that were added. Each page keeps its size, which the plan goes by.
pub fn Reading.answers(self) -> Answers {
  edition = @edition else return Answers {}
  var pages = List<Page>()
  for at, end in @page_ends {
    offset = if at == 0 { 0 } else { @page_ends[at - 1] }
    pages.push(Page { edition, total: @total, offset, entries: @top[offset..end] })
  }

  Answers { pages, lookups: @looked_up.map((id, score) => Lookup { edition, id, score }) }
}

// Returns how many entries have been read from the top.
pub fn Reading.depth(self) -> Size { @top.size }

pub fn Reading.is_complete(self) -> Bool { @edition is not none and @depth() == @total }

// Returns the highest score that a supplier can have if no page has shown it yet.
pub fn Reading.ceiling(self) -> Score {
  if @is_complete() { 0 } else { @top.last()?.score else max_score }
}

// Returns what the ceiling was when this many entries had been read.
pub fn Reading.ceiling_at(self, depth: Size) -> Score {
  if depth == @depth() { @ceiling() } else { @top[..depth].last()?.score else max_score }
}

// Returns how many more pages the ranking has, going by those so far, or 0 if it's unread. It's
// exact while the service keeps to one page size, which the limit on requests relies on. If the
// pages have differed, their average size is rounded up, since a page holds whole entries.
pub fn Reading.pages_left(self) -> Size {
  if @page_ends.is_empty() or @top.is_empty() or @depth() >= @total { return 0 }
  (@total - @depth()).ceil_div(@depth().ceil_div(@page_ends.size))
}

// Returns how many pages the whole ranking has, going by those so far.
pub fn Reading.estimated_total_pages(self) -> Int { @page_ends.size + @pages_left() }

pub fn Reading.known_score(self, id: Id) -> Score? { @paged.get(id) else @looked_up.get(id) }

// Returns the lowest and the highest score that this supplier can have.
pub fn Reading.range(self, id: Id) -> (Score, Score) {
  claim every ranking: List<Entry> {
    if @is_true_of(ranking) { result.0 <= score_in(ranking, id) <= result.1 }
  }

  if @known_score(id) is some(score) { (score, score) } else { (0, @ceiling()) }
}

// Adds the next page. A page of another edition, or one that can't be right, empties the reading.
pub fn Reading.add_page(edit self, page: Page) {
  claim if old @edition is some(edition) and edition != page.edition { @is_unread() }
  claim if fails { @is_unread() }

  // Any other page is kept, under the name of its edition.
  claim if succeeds and (old @edition is none or old @edition == page.edition) {
    @edition == page.edition
      and @depth() == old @depth() + page.entries.size
      and page.offset == old @depth()
  }

  claim every ranking: List<Entry> {
    if (old self).is_true_of(ranking) and page.is_from(ranking, old @depth()) {
      succeeds and @is_true_of(ranking)
    }
  }

  var next = replace(edit self, Reading.new())
  if next.edition is some(edition) and edition != page.edition { return }
  next.append(page)
  self = next
}

fn Reading.append(edit self, page: Page) {
  claim if succeeds {
    @edition == page.edition
      and @depth() == old @depth() + page.entries.size
      and page.offset == old @depth()
  }

  claim every ranking: List<Entry> {
    if (old self).is_true_of(ranking) and page.is_from(ranking, old @depth()) {
      succeeds and @is_true_of(ranking)
    }
  }

  if page.offset != @depth() { fail Contradiction.wrong_offset }
  if @edition is not none and page.total != @total { fail Contradiction.wrong_total }
  left = page.total - page.offset
  if page.entries.size > left or (page.entries.is_empty() and left > 0) {
    fail Contradiction.wrong_total
  }

  @edition = page.edition
  @total = page.total
  for entry in page.entries {
    if entry.score > @ceiling() { fail Contradiction.out_of_order }
    if @paged.has(entry.id) { fail Contradiction.repeated }
    @paged[entry.id] = entry.score
    @top.push(entry)
  }

  @page_ends.push(@depth())
  if not @looked_up.all((id, score) => @fits_pages(id, score)) { fail Contradiction.lookup_differs }
}

// Returns what counts of a saved reading, now that its service has given its first page. If that's
// from another edition, it starts the ranking anew.
pub fn Reading.checked_by(take self, first: Page) -> Reading {
  claim if succeeds { result.edition == first.edition }

  // Nothing that was saved of that edition is lost.
  claim if succeeds and @edition == first.edition { result.has_all_of(self) }

  // Nothing is supposed of a saved reading from another edition, since none of it is kept.
  claim every ranking: List<Entry> {
    if is_ranking(ranking)
        and first.is_from(ranking, 0)
        and (@edition != first.edition or @is_true_of(ranking)) {
      succeeds and result.is_true_of(ranking)
    }
  }

  if first.offset != 0 { fail Contradiction.wrong_offset }
  var checked = if @edition == first.edition { self } else { Reading.new() }
  if checked.edition is none { checked.append(first) } else { checked.append_rest_of(first) }
  checked
}

// Returns all that either reading has. It fails unless they're of one edition, and agree.
pub fn Reading.joined_with(take self, other: Reading) -> Reading {
  if @edition != other.edition { fail Contradiction.mixed_editions }
  answers = other.answers()
  for page in answers.pages { @append_rest_of(page) }
  for lookup in answers.lookups { @add_lookup(lookup) }
  self
}

// Adds whatever this page has beyond the entries that were read. It has to match them up to there.
fn Reading.append_rest_of(edit self, page: Page) {
  claim if succeeds and old @edition == page.edition {
    @edition == page.edition and @has_all_of(old self)
  }

  claim every ranking: List<Entry> {
    if (old self).is_true_of(ranking) and old @edition is not none and page.is_from(ranking, 0) {
      succeeds and @is_true_of(ranking)
    }
  }

  if page.offset > @depth() { fail Contradiction.wrong_offset }
  if page.total != @total or (page.entries.is_empty() and page.offset < @total) {
    fail Contradiction.wrong_total
  }

  repeated = min(page.entries.size, @depth() - page.offset)
  if page.entries[..repeated] != @top[page.offset..page.offset + repeated] {
    fail Contradiction.page_differs
  }

  if repeated < page.entries.size {
    @append(Page { ..page, offset: @depth(), entries: page.entries[repeated..] })
  }
}

// Adds a score that was looked up. One of another edition, or one that can't be right, empties the
// reading.
pub fn Reading.add_lookup(edit self, lookup: Lookup) {
  claim if old @edition != lookup.edition { @is_unread() }
  claim if fails { @is_unread() }

  // Any other score is kept, under the name of its edition.
  claim if succeeds and old @edition == lookup.edition {
    @edition == lookup.edition and @known_score(lookup.id) == lookup.score
  }

  claim every ranking: List<Entry> {
    if (old self).is_true_of(ranking) and lookup.score == score_in(ranking, lookup.id) {
      succeeds and @is_true_of(ranking)
    }
  }

  var next = replace(edit self, Reading.new())
  if next.edition != lookup.edition { return }
  if not next.fits_pages(lookup.id, lookup.score) { fail Contradiction.lookup_differs }
  if next.looked_up.get(lookup.id) is some(score) and score != lookup.score {
    fail Contradiction.two_scores
  }

  next.looked_up[lookup.id] = lookup.score
  self = next
}

fn Reading.fits_pages(self, id: Id, score: Score) -> Bool {
  if @paged.get(id) is some(paged) { score == paged } else { score <= @ceiling() }
}

// ## Terms for claims
// In these, `ranking` is one whole edition, as its service holds it.

pub spec fn is_ranking(ranking: [Entry]) -> Bool {
  every j in 0..ranking.size {
    every i in 0..j {
      ranking[i].score >= ranking[j].score and ranking[i].id != ranking[j].id
    }
  }
}

pub spec fn is_listed(ranking: [Entry], id: Id) -> Bool {
  any entry in ranking { entry.id == id }
}

pub spec fn score_in(ranking: [Entry], id: Id) -> Score {
  if ranking.find_where(entry => entry.id == id) is some(at) { ranking[at].score } else { 0 }
}

// True if this page is an honest answer to a request for the entries from `offset` on.
pub spec fn Page.is_from(self, ranking: [Entry], offset: Int) -> Bool {
  // A request that was meant for an older edition may be past the end of this one.
  if offset > ranking.size { return true }
  @offset == offset
    and @total == ranking.size
    and (@entries.size > 0 or offset == ranking.size)
    and @offset + @entries.size <= ranking.size
    and every i, entry in @entries { entry == ranking[@offset + i] }
}

// True if each of these is an honest answer.
pub spec fn Answers.are_from(self, ranking: [Entry]) -> Bool {
  is_ranking(ranking)
    and (every page in @pages {
      page.offset <= ranking.size and page.is_from(ranking, page.offset)
    })
    and every lookup in @lookups { lookup.score == score_in(ranking, lookup.id) }
}

pub spec fn Answers.are_all_of(self, edition: Id?) -> Bool {
  (every page in @pages { page.edition == edition })
    and every lookup in @lookups { lookup.edition == edition }
}

pub spec fn Reading.has_all_of(self, other: Reading) -> Bool {
  @top.size >= other.top.size
    and (every id, score in other.paged { @paged.get(id) == score })
    and every id, score in other.looked_up { @looked_up.get(id) == score }
}

pub spec fn Reading.is_unread(self) -> Bool {
  @edition is none and @top.size == 0 and @paged.size == 0 and @looked_up.size == 0
}

// True if everything in the reading was read from this ranking, and nothing was skipped.
pub spec fn Reading.is_true_of(self, ranking: [Entry]) -> Bool {
  is_ranking(ranking)
    and (@edition is none or @total == ranking.size)
    and @top.size <= ranking.size
    and (every i, entry in @top { entry == ranking[i] and @paged.has(ranking[i].id) })
    and (every id, score in @paged {
      is_listed(ranking[..@top.size], id) and score == score_in(ranking, id)
    })
    and (every id, score in @looked_up { score == score_in(ranking, id) })
}

// This backs the rule that editions are never mixed. `add_page` and `add_lookup` claim that an
// answer from another edition leaves the reading unread, and this shows that "unread" means enough:
// nothing is left that could be false of the next edition. It's proved though nothing calls it.
pub proof fn unread_is_true_of_any(read: Reading, ranking: [Entry]) {
  claim if read.is_unread() and is_ranking(ranking) { read.is_true_of(ranking) }
}
