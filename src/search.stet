// Asks the services until the list is settled, the allowance is spent or one of them fails.
import web
import ./knowledge { Knowledge, Side, Verdict, Weights }
import ./plan { Question }
import ./reading
import ./service { Service, Trouble }
import ./standings { Places }

pub data Services { quality: Service, punctuality: Service }
pub data Goal { weights: Weights, places: Places, allowance: Size }

// The requests that were made, including those that failed.
pub data Spent { pages: Size = 0 }

pub data Failure { side: Side, trouble: Trouble }

// `failure` is set if the last request failed.
pub data Outcome { verdict: Verdict, known: Knowledge, spent: Spent, failure: Failure? }

pub fn Spent.total(self) -> Int { @pages }

pub fn run(services: Services, goal: Goal) -> Outcome {
  // No request goes beyond the allowance, and each one is counted.
  claim web.Http.send.calls.size <= goal.allowance
  claim web.Client.send.calls.size == result.spent.total()

  // A request is only made while the list is open.
  claim before web.Client.send(_, _, _) { last Knowledge.verdict returned :open(_) }

  // It doesn't stop short without a reason.
  claim result.verdict is :final(_)
    or result.spent.total() == goal.allowance
    or result.failure is not none

  var known = Knowledge.new(goal.weights), spent = Spent {}, failure: Failure? = none
  loop {
    verdict = known.verdict(goal.places)
    if verdict is :final(_) or spent.total() == goal.allowance or failure is not none {
      return Outcome { verdict, known, spent, failure }
    }

    question = plan.next_question(known)
    spent.pages += 1
    services.ask(question, edit known) catch trouble {
      failure = Failure { side: question.side, trouble }
    }
  }
}

// Makes one request, and adds its answer to what's known.
fn Services.ask(self, question: Question, edit known: Knowledge) {
  source = match question.side {
    :quality => @quality
    :punctuality => @punctuality
  }

  edit read = known.reading(question.side)
  read.add_page(source.page(read.depth(), read.edition)) catch reading.Contradiction(found) {
    fail Trouble { message: found.message }
  }
}
