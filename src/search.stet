// Asks the services until the list is settled, the allowance is spent or something fails.
import tasks
import web
import ./knowledge { Editions, Knowledge, Pair, Readings, Side, Verdict, Weights }
import ./plan { Question }
import ./reading { Entry, Id, Reading }
import ./saved_file { SavedFile }
import ./saved_form { Flaw }
import ./service { Service, Trouble }
import ./standings { Places }

const max_tries = 3
const max_changes = 5
const longest_wait: Duration = 1m

pub data Services { quality: Service, punctuality: Service }
pub data Goal { weights: Weights, places: Places, allowance: Size, reuse: Reuse = :nothing }

// When an earlier run's answers count.
pub type Reuse = nothing | once_checked | as_saved

// The requests that were made, including those that failed.
pub data Spent { pages: Size = 0, lookups: Size = 0 }

pub data Failure { side: Side, trouble: Trouble }

// `failure` is set if the search gave up on a service, and `unsaved` if the file couldn't be saved.
pub data Outcome {
  verdict: Verdict,
  known: Knowledge,
  spent: Spent,
  failure: Failure?,
  unsaved: Flaw? = none,
}

pub fn Spent.total(self) -> Int { @pages + @lookups }

pub fn run(services: Services, goal: Goal, take file: SavedFile?) -> Outcome {
  // However the search ends, its verdict is right for the buyer's weights and places, and for the
  // two editions that it names, and so is each score that it knows. Nothing is supposed of what was
  // saved from any other edition.
  claim every full: Editions {
    if services.quality.has_served(result.known.readings.quality.edition, full.quality)
        and services.punctuality.has_served(
          result.known.readings.punctuality.edition, full.punctuality,
        )
        and has_saved(old file, :quality, result.known.readings.quality.edition, full.quality)
        and has_saved(
          old file,
          :punctuality,
          result.known.readings.punctuality.edition,
          full.punctuality,
        ) {
      result.verdict.is_right_for(full, goal.weights, goal.places) and result.known.is_true_of(full)
    }
  }

  // Unless the buyer said so, no edition counts until its service has named it in this run.
  claim goal.reuse is :as_saved
    or (services.quality.has_confirmed(result.known.readings.quality.edition)
      and services.punctuality.has_confirmed(result.known.readings.punctuality.edition))

  // If the buyer did, all that was saved counts from the start.
  claim before Services.ask(_, _, known, _) {
    if goal.reuse is :as_saved and Services.ask never called and old file is some(found) {
      identical(known.readings, found.readings)
    }
  }

  // All that's known is saved before each request and at the end, or else it stops and says so.
  claim before Services.ask(_, _, known, unchecked) {
    SavedFile.save never failed
      and (old file is none
        or (last SavedFile.save(_, now) returned _ and holds_all(now, known, unchecked)))
  }

  claim never uses files except [SavedFile.save]
  claim (result.unsaved is none) == SavedFile.save never failed
  claim old file is none
    or result.unsaved is not none
    or (last SavedFile.save(_, now) returned _ and holds_known(now, result.known))

  // No request goes beyond the allowance, and each one is counted.
  claim web.Http.send.calls.size <= goal.allowance
  claim web.Client.send.calls.size == result.spent.total()

  // A request is only made while the list is open.
  claim before web.Client.send(_, _, _) { last Knowledge.verdict returned :open(_) }

  // That's judged on all that has been read by then, and not on an earlier verdict.
  claim before Services.ask(_, _, known, _) { known.verdict(goal.places) is :open(_) }
  claim never uses network except [Services.ask]

  // No request follows a failure that won't pass, or one that asks for a wait of over a minute.
  claim before Services.ask(_, _, _, _) {
    every Services.ask(_, _, _, _) failed trouble {
      trouble.retry_after is some(least) and least <= 60s
    }
  }

  // No request follows a ranking's fifth change of edition, and its service has then failed.
  claim before Services.ask(_, _, _, _) {
    changes_of(:quality) < 5 and changes_of(:punctuality) < 5
  }

  claim every side: Side {
    if changes_of(side) >= 5 {
      result.failure?.side == side and result.known.readings.of(side).edition is none
    }
  }

  // It doesn't stop short without a reason.
  claim never panics
  claim result.verdict is :final(_)
    or result.spent.total() == goal.allowance
    or result.failure is not none
    or result.unsaved is not none

  var known = Knowledge.new(goal.weights), spent = Spent {}, failure: Failure? = none
  var unchecked = file?.readings else knowledge.nothing_read()
  if goal.reuse is :as_saved { swap(edit known.readings, edit unchecked) }

  var failed_tries = 0, changes = Pair<Int> { quality: 0, punctuality: 0 }
  loop {
    invariant web.Http.send.calls.size <= spent.total() <= goal.allowance
    invariant every ranking: List<Entry> {
      if services.quality.has_served(known.readings.quality.edition, ranking)
          and has_saved(old file, :quality, known.readings.quality.edition, ranking) {
        known.readings.quality.is_true_of(ranking)
      }
    }

    invariant every ranking: List<Entry> {
      if services.punctuality.has_served(known.readings.punctuality.edition, ranking)
          and has_saved(old file, :punctuality, known.readings.punctuality.edition, ranking) {
        known.readings.punctuality.is_true_of(ranking)
      }
    }

    invariant (file is none) == (old file is none) and SavedFile.save never failed
    invariant unchecked.quality.edition is none
      or (known.readings.quality.edition is none
        and old file is some(found)
        and identical(unchecked.quality, found.readings.quality))
    invariant unchecked.punctuality.edition is none
      or (known.readings.punctuality.edition is none
        and old file is some(found)
        and identical(unchecked.punctuality, found.readings.punctuality))
    invariant goal.reuse is :as_saved
      or (services.quality.has_confirmed(known.readings.quality.edition)
        and services.punctuality.has_confirmed(known.readings.punctuality.edition))

    // A failure that isn't worth another try is noted, and then ends the search.
    invariant failure is not none
      or every Services.ask(_, _, _, _) failed trouble {
        trouble.retry_after is some(least) and least <= 60s
      }

    invariant changes.quality == changes_of(:quality)
      and changes.punctuality == changes_of(:punctuality)
    invariant every side: Side {
      changes.of(side) < 5 or (failure?.side == side and known.readings.of(side).edition is none)
    }

    var unsaved: Flaw? = none
    if edit file is some(kept) {
      kept.save(answers_to_keep(known.readings, unchecked)) catch flaw { unsaved = flaw }
    }

    verdict = known.verdict(goal.places)
    :open(now) = verdict else return Outcome { verdict, known, spent, failure, unsaved }
    if spent.total() == goal.allowance or failure is not none or unsaved is not none {
      return Outcome { verdict, known, spent, failure, unsaved }
    }

    question = plan.next_question(known, now, goal.places)
    if question.lookup is none { spent.pages += 1 } else { spent.lookups += 1 }
    {
      if services.ask(question, edit known, edit unchecked) is :dropped(side) {
        changes.of(side) += 1
        if changes.of(side) == max_changes {
          fail Trouble { message: "its edition keeps changing" }
        }
      }
    } catch trouble {
      // Nothing was learned, so the plan will choose the same question again.
      failed_tries += 1
      if spent.total() < goal.allowance and retry_delay(trouble, failed_tries) is some(delay) {
        if tasks.sleep(delay) is :woke { continue }
      }

      failure = Failure { side: question.side, trouble }
    }

    failed_tries = 0
  }
}

// Returns what belongs in the file. A ranking that's still unchecked stays there.
fn answers_to_keep(in_use: Readings, take unchecked: Readings) -> Readings {
  if unchecked.quality.edition is none { unchecked.quality = in_use.quality }
  if unchecked.punctuality.edition is none { unchecked.punctuality = in_use.punctuality }
  unchecked
}

// Returns how long to wait before trying again, or none to give up.
fn retry_delay(trouble: Trouble, failed_tries: Int) -> Duration? {
  claim (result is not none)
    == (failed_tries < 3 and trouble.retry_after is some(least) and least <= 60s)
  claim if result is some(delay) and trouble.retry_after is some(least) {
    (failed_tries != 1 or delay == max(least, 1s))
      and (failed_tries != 2 or delay == max(least, 2s))
  }

  asked = try trouble.retry_after
  if failed_tries >= max_tries or asked > longest_wait { return none }
  max(asked, 1s * failed_tries)
}

// What became of an answer. One from another edition drops all that was read of its ranking.
type Effect = added | dropped(Side)

// Makes one request, and adds its answer to what's known. A ranking in `unchecked` is still unread
// in `known`, so the request that checks it is the usual one for its first page.
fn Services.ask(
  self,
  question: Question,
  edit known: Knowledge,
  edit unchecked: Readings,
) -> Effect {
  proved require question.lookup is none or known.readings.of(question.side).edition is not none
  proved require unchecked.of(question.side).edition is none
    or known.readings.of(question.side).edition is none
  claim web.Client.send.calls.size == 1 and web.Http.send.calls.size <= 1

  // It reports a drop just when the answer isn't from the edition that it asked for. A check asks
  // for none.
  claim if succeeds {
    result == if service.has_switched() { Effect.dropped(question.side) } else { Effect.added }
  }

  source = match question.side {
    :quality => @quality
    :punctuality => @punctuality
  }

  edit read = known.readings.of(question.side)
  {
    if question.lookup is some(id) {
      edition = read.edition else panic("a ranking's first page comes before its lookups")
      read.add_lookup(source.lookup(id, edition))
    } else {
      page = source.page(read.depth(), read.edition)
      saved = replace(edit unchecked.of(question.side), Reading.new())
      if saved.edition is none { read.add_page(page) } else { read = saved.checked_by(page) }
    }
  } catch reading.Contradiction(found) {
    fail Trouble { message: found.message }
  }

  if read.edition is none { :dropped(question.side) } else { :added }
}

// ## Terms for claims

spec fn changes_of(side: Side) -> Int {
  Services.ask.calls.count(call => call.result == Effect.dropped(side))
}

// True if whatever the file has of this edition was read from `ranking`.
spec fn has_saved(file: SavedFile?, side: Side, edition: Id?, ranking: [Entry]) -> Bool {
  if file is some(found) and edition is not none and found.readings.of(side).edition == edition {
    found.readings.of(side).is_true_of(ranking)
  }
}

spec fn holds_known(saved: Readings, known: Knowledge) -> Bool {
  (known.readings.quality.edition is none or identical(saved.quality, known.readings.quality))
    and (known.readings.punctuality.edition is none
      or identical(saved.punctuality, known.readings.punctuality))
}

// True if `saved` has each ranking that's known or is waiting for its check, and no other.
spec fn holds_all(saved: Readings, known: Knowledge, unchecked: Readings) -> Bool {
  holds_known(saved, known)
    and (known.readings.quality.edition is not none
      or saved.quality.edition == unchecked.quality.edition)
    and (known.readings.punctuality.edition is not none
      or saved.punctuality.edition == unchecked.punctuality.edition)
}
