// Asks the services until the list is settled, the allowance is spent or something fails.
import tasks
import web
import ./knowledge { Editions, Knowledge, Pair, Readings, Side, Verdict, Weights }
import ./plan { Question }
import ./reading { Entry, Id, Reading }
import ./saved_file { SavedFile }
import ./saved_form { Flaw }
import ./service { Service, Trouble }
import ./standings { Places }

const max_tries = 3
const max_changes = 5
const longest_wait: Duration = 1m

pub data Services { quality: Service, punctuality: Service }
pub data Goal { weights: Weights, places: Places, allowance: Size, reuse: Reuse = :nothing }

// When an earlier run's answers count.
pub type Reuse = nothing | once_checked | as_saved

// The requests that were made, including those that failed.
pub data Spent { pages: Size = 0, lookups: Size = 0 }

pub data Failure { side: Side, trouble: Trouble }

// `failure` is set if the search gave up on a service, and `unsaved` if the file couldn't be saved.
pub data Outcome {
  verdict: Verdict,
  known: Knowledge,
  spent: Spent,
  failure: Failure?,
  unsaved: Flaw? = none,
}

pub fn Spent.total(self) -> Int { @pages + @lookups }

pub fn run(services: Services, goal: Goal, take file: SavedFile?) -> Outcome {
  // However the search ends, its verdict is right for the buyer's weights and places, and for the
  // two editions that it names, and so is each score that it knows. Nothing is supposed of what was
  // saved from any other edition.
  claim every full: Editions {
    known = result.known
    if came_from(full.quality, known, :quality, services.quality, old file)
        and came_from(full.punctuality, known, :punctuality, services.punctuality, old file) {
      result.verdict.is_right_for(full, goal.weights, goal.places) and known.is_true_of(full)
    }
  }

  // Unless the buyer said so, no edition counts until its service has named it in this run.
  claim goal.reuse is :as_saved or services.have_confirmed(result.known.readings)

  // If the buyer did, all that was saved counts from the start.
  claim before Services.ask(_, _, known, _) {
    if goal.reuse is :as_saved and Services.ask never called and old file is some(found) {
      identical(known.readings, found.readings)
    }
  }

  // All that's known is saved before each request and at the end, or else it stops and says so.
  claim before Services.ask(_, _, known, unchecked) {
    SavedFile.save never failed
      and (old file is none
        or (last SavedFile.save(_, now) returned _ and holds_all(now, known, unchecked)))
  }

  claim never uses files except [SavedFile.save]
  claim (result.unsaved is none) == SavedFile.save never failed
  claim old file is none
    or result.unsaved is not none
    or (last SavedFile.save(_, now) returned _ and holds_known(now, result.known))

  // No request goes beyond the allowance, and each one is counted.
  claim web.Http.send.calls.size <= goal.allowance
  claim web.Client.send.calls.size == result.spent.total()

  // A request is only made while the list is open. Neither of the first two claims covers the
  // other. The first would allow a verdict that's out of date, and the second would allow a request
  // after a final verdict, if it were made with some other Knowledge than the search's own.
  claim before web.Client.send(_, _, _) { last Knowledge.verdict returned :open(_) }
  claim before Services.ask(_, _, known, _) { known.verdict(goal.places) is :open(_) }
  claim never uses network except [Services.ask]

  // No request follows a failure that won't pass, or one that asks for a wait of over a minute.
  claim before Services.ask(_, _, _, _) { failures_may_pass() }

  // No request follows a ranking's fifth change of edition, and its service has then failed.
  claim before Services.ask(_, _, _, _) {
    changes_of(:quality) < 5 and changes_of(:punctuality) < 5
  }

  claim every side: Side {
    if changes_of(side) >= 5 {
      result.failure?.side == side and result.known.readings.of(side).edition is none
    }
  }

  // It doesn't stop short without a reason.
  claim never panics
  claim result.verdict is :final(_)
    or result.spent.total() == goal.allowance
    or result.failure is not none
    or result.unsaved is not none

  var known = Knowledge.new(goal.weights), spent = Spent {}, failure: Failure? = none
  var unchecked = file?.readings else knowledge.nothing_read()
  if goal.reuse is :as_saved { swap(edit known.readings, edit unchecked) }

  var changes = Pair<Int> { quality: 0, punctuality: 0 }
  loop {
    invariant web.Http.send.calls.size <= spent.total() <= goal.allowance
    invariant (file is none) == (old file is none) and SavedFile.save never failed
    invariant is_sound(known, :quality, services.quality, old file)
    invariant is_sound(known, :punctuality, services.punctuality, old file)
    invariant awaits_check(unchecked, :quality, known, old file)
    invariant awaits_check(unchecked, :punctuality, known, old file)
    invariant goal.reuse is :as_saved or services.have_confirmed(known.readings)
    invariant failure is not none or failures_may_pass()
    invariant are_counted(changes, known, failure)

    var unsaved: Flaw? = none
    if edit file is some(kept) {
      kept.save(answers_to_keep(known.readings, unchecked)) catch flaw { unsaved = flaw }
    }

    verdict = known.verdict(goal.places)
    :open(now) = verdict else return Outcome { verdict, known, spent, failure, unsaved }
    if spent.total() == goal.allowance or failure is not none or unsaved is not none {
      return Outcome { verdict, known, spent, failure, unsaved }
    }

    // A service that fails here ends the search next time round, once what's left has been saved.
    question = plan.next_question(known, now, goal.places)
    effect = services.ask_with_retries(
      question,
      edit known,
      edit unchecked,
      edit spent,
      goal.allowance,
    ) catch trouble {
      failure = Failure { side: question.side, trouble }
      continue
    }

    if effect is :dropped(side) { failure = count_change(edit changes, side) }
  }
}

// Counts a change of this ranking's edition, and returns its service's failure if that's too many.
fn count_change(edit changes: Pair<Int>, side: Side) -> Failure? {
  claim changes.quality == old changes.quality + if side is :quality { 1 } else { 0 }
  claim changes.punctuality == old changes.punctuality + if side is :punctuality { 1 } else { 0 }

  changes.of(side) += 1
  if changes.of(side) < max_changes { return none }
  Failure { side, trouble: Trouble { message: "its edition keeps changing" } }
}

// Returns what belongs in the file. A ranking that's still unchecked stays there.
fn answers_to_keep(in_use: Readings, take unchecked: Readings) -> Readings {
  if unchecked.quality.edition is none { unchecked.quality = in_use.quality }
  if unchecked.punctuality.edition is none { unchecked.punctuality = in_use.punctuality }
  unchecked
}

// Asks until the question is answered, and adds each try to `spent`. It fails with the last try's
// trouble once another isn't allowed, or isn't worth making.
fn Services.ask_with_retries(
  self,
  question: Question,
  edit known: Knowledge,
  edit unchecked: Readings,
  edit spent: Spent,
  allowance: Size,
) -> Effect {
  proved require can_ask(question, known, unchecked) and spent.total() < allowance

  // Only the last try can find a change of edition, so the caller hears of each one.
  claim changes_of(:quality) == if succeeds and result is :dropped(:quality) { 1 } else { 0 }
  claim changes_of(:punctuality)
    == if succeeds and result is :dropped(:punctuality) { 1 } else { 0 }
  claim if succeeds and result is :dropped(side) { known.readings.of(side).edition is none }

  var failed_tries = 0
  loop {
    // A failure that's worth another try brought no answer, so the question still stands.
    invariant identical(known, old known) and identical(unchecked, old unchecked)
    invariant failures_may_pass() and changes_of(:quality) == 0 and changes_of(:punctuality) == 0
    invariant Service.page never returned _ and Service.lookup never returned _
    invariant web.Http.send.calls.size <= failed_tries
      and web.Client.send.calls.size == failed_tries
    invariant spent.total() == (old spent).total() + failed_tries and spent.total() < allowance

    if question.lookup is none { spent.pages += 1 } else { spent.lookups += 1 }
    return @ask(question, edit known, edit unchecked) catch trouble {
      failed_tries += 1
      if spent.total() == allowance { fail trouble }
      delay = retry_delay(trouble, failed_tries) else fail trouble
      :woke = tasks.sleep(delay) else fail trouble
      continue
    }
  }
}

// Returns how long to wait before trying again, or none to give up.
fn retry_delay(trouble: Trouble, failed_tries: Int) -> Duration? {
  claim (result is not none)
    == (failed_tries < 3 and trouble.retry_after is some(least) and least <= 60s)
  claim if result is some(delay) and trouble.retry_after is some(least) {
    (failed_tries != 1 or delay == max(least, 1s))
      and (failed_tries != 2 or delay == max(least, 2s))
  }

  asked = try trouble.retry_after
  if failed_tries >= max_tries or asked > longest_wait { return none }
  max(asked, 1s * failed_tries)
}

// What became of an answer. One from another edition drops all that was read of its ranking.
type Effect = added | dropped(Side)

// Makes one request, and adds its answer to what's known. A ranking in `unchecked` is still unread
// in `known`, so the request that checks it is the usual one for its first page.
fn Services.ask(
  self,
  question: Question,
  edit known: Knowledge,
  edit unchecked: Readings,
) -> Effect {
  proved require can_ask(question, known, unchecked)
  claim web.Client.send.calls.size == 1 and web.Http.send.calls.size <= 1

  // It reports a drop just when the answer isn't from the edition that it asked for. A check asks
  // for none.
  claim if succeeds {
    result == if service.has_switched() { Effect.dropped(question.side) } else { Effect.added }
  }

  source = match question.side {
    :quality => @quality
    :punctuality => @punctuality
  }

  edit read = known.readings.of(question.side)
  {
    if question.lookup is some(id) {
      edition = read.edition else panic("a ranking's first page comes before its lookups")
      read.add_lookup(source.lookup(id, edition))
    } else {
      page = source.page(read.depth(), read.edition)
      saved = replace(edit unchecked.of(question.side), Reading.new())
      if saved.edition is none { read.add_page(page) } else { read = saved.checked_by(page) }
    }
  } catch reading.Contradiction(found) {
    fail Trouble { message: found.message }
  }

  if read.edition is none { :dropped(question.side) } else { :added }
}

// ## Terms for claims

spec fn changes_of(side: Side) -> Int {
  Services.ask.calls.count(call => call.result == Effect.dropped(side))
}

// True if these are the counts so far, and a ranking that has had five has failed and is unread.
spec fn are_counted(changes: Pair<Int>, known: Knowledge, failure: Failure?) -> Bool {
  changes.quality == changes_of(:quality)
    and changes.punctuality == changes_of(:punctuality)
    and every side: Side {
      changes.of(side) < 5 or (failure?.side == side and known.readings.of(side).edition is none)
    }
}

// True if each request that has failed was worth another try, within a minute.
spec fn failures_may_pass() -> Bool {
  every Services.ask(_, _, _, _) failed trouble {
    trouble.retry_after is some(least) and least <= 60s
  }
}

// A lookup has to name an edition, and a ranking that's waiting for its check has to be unread.
spec fn can_ask(question: Question, known: Knowledge, unchecked: Readings) -> Bool {
  if known.readings.of(question.side).edition is none {
    question.lookup is none
  } else {
    unchecked.of(question.side).edition is none
  }
}

spec fn Services.have_confirmed(self, readings: Readings) -> Bool {
  @quality.has_confirmed(readings.quality.edition)
    and @punctuality.has_confirmed(readings.punctuality.edition)
}

// True if whatever is unchecked of this ranking is just as it was in the file, and doesn't count
// yet.
spec fn awaits_check(unchecked: Readings, side: Side, known: Knowledge, file: SavedFile?) -> Bool {
  unchecked.of(side).edition is none
    or (known.readings.of(side).edition is none
      and file is some(found)
      and identical(unchecked.of(side), found.readings.of(side)))
}

// True if what's known of this side is true of any ranking that its answers could have come from.
spec fn is_sound(known: Knowledge, side: Side, source: Service, file: SavedFile?) -> Bool {
  every ranking: List<Entry> {
    if came_from(ranking, known, side, source, file) { known.readings.of(side).is_true_of(ranking) }
  }
}

// True if every answer from the edition that's known of this side, whether fresh or saved, is an
// honest one about `ranking`.
spec fn came_from(
  ranking: [Entry],
  known: Knowledge,
  side: Side,
  source: Service,
  file: SavedFile?,
) -> Bool {
  edition = known.readings.of(side).edition
  source.has_served(edition, ranking) and has_saved(file, side, edition, ranking)
}

// True if whatever the file has of this edition was read from `ranking`.
spec fn has_saved(file: SavedFile?, side: Side, edition: Id?, ranking: [Entry]) -> Bool {
  if file is some(found) and edition is not none and found.readings.of(side).edition == edition {
    found.readings.of(side).is_true_of(ranking)
  }
}

spec fn holds_known(saved: Readings, known: Knowledge) -> Bool {
  (known.readings.quality.edition is none or identical(saved.quality, known.readings.quality))
    and (known.readings.punctuality.edition is none
      or identical(saved.punctuality, known.readings.punctuality))
}

// True if `saved` has each ranking that's known or is waiting for its check, and no other.
spec fn holds_all(saved: Readings, known: Knowledge, unchecked: Readings) -> Bool {
  holds_known(saved, known)
    and (known.readings.quality.edition is not none
      or saved.quality.edition == unchecked.quality.edition)
    and (known.readings.punctuality.edition is not none
      or saved.punctuality.edition == unchecked.punctuality.edition)
}
