// Asks a ranking service for a page or a score. README.md describes its API.
import json { Json }
import web
import ./reading { Entry, Id, Lookup, Page }

pub type Service { api: web.Client }

// Why a request brought no answer that can be used.
pub data Trouble {
  message: Text,
  retry_after: Duration? = none,  // The least time to wait, or none if trying again won't help.
}

pub fn at(url: Url, timeout: Duration) -> Service {
  Service { api: web.Client { site: web.site(url), timeout } }
}

// The service should stay with `edition` if it still has it. The page says which one it used.
pub fn Service.page(self, offset: Size, edition: Id?) -> Page {
  if edition is some(name) { return @get<Page>("/ranking?offset={offset}&edition={name}") }
  @get<Page>("/ranking?offset={offset}")
}

pub fn Service.lookup(self, id: Id, edition: Id) -> Lookup {
  claim if succeeds { result.id == id }

  lookup = @get<Lookup>("/score?id={id}&edition={edition}")
  if lookup.id != id {
    fail Trouble { message: "it gave the score of another supplier" }
  }

  lookup
}

fn Service.get<T: Json + Owned>(self, path: Url) -> T {
  // Without `:once`, the client would resend a request whose connection closed, and that one
  // wouldn't be counted against the allowance. `truncate_body` keeps the status and Retry-After of
  // an error whose body is too large or breaks off.
  sent = @api.send(path, web.Request { effect: :once, truncate_body: true })
  :response(response) = sent else fail Trouble {
    message: describe(sent),
    retry_after: if may_pass(sent) { 0s } else { none },
  }

  if response.status != 200 {
    message = "it answered with status {response.status}"
    if response.status is not (408 | 429 | 500..=599) { fail Trouble { message } }
    fail Trouble { message, retry_after: response.retry_after(Clock.now()) else 0s }
  }

  if response.truncated { fail Trouble { message: "its answer is over 16 MB" } }

  // `decode` would read half a surrogate pair as U+FFFD, and two ids could then be taken for one.
  json.decode_strict<T>(response.body, ignores_unknown_names: true) catch e {
    // A body that had no length may just have been cut off, unless it's a whole JSON value.
    may_be_cut_off = response.maybe_truncated and e.cause is :not_json
    retry_after: Duration? = if may_be_cut_off { 0s } else { none }
    fail Trouble { message: "its answer can't be read: {e}", retry_after }
  }
}

fn describe(sent: web.SendResult) -> Text {
  // The library's words for these are about its own time limits, and not the buyer's.
  if sent is :truncated(_, :timed_out | :stalled | :out_of_time) {
    return "its answer didn't finish in time"
  }

  sent.describe()
}

fn may_pass(sent: web.SendResult) -> Bool {
  match sent {
    :not_sent(reason) => not reason.is_lasting()
    :lost(_) | :timed_out | :truncated(_, _) => true
    :response(_) | :too_large(_, _) | :invalid(_) | :canceled(_) => false
  }
}

// ## Terms for claims

// True if `ranking` is the whole of this service's `edition`, for all that its answers so far can
// tell. Nothing is supposed of answers that name another edition, or of requests that failed.
pub spec fn Service.has_served(self, edition: Id?, ranking: [Entry]) -> Bool {
  reading.is_ranking(ranking)
    and (every Service.page(source, offset, _) returned page {
      if identical(source, self) and page.edition == edition { page.is_from(ranking, offset) }
    })
    and every Service.lookup(source, id, _) returned lookup {
      if identical(source, self) and lookup.edition == edition {
        lookup.score == reading.score_in(ranking, id)
      }
    }
}

// True if there's no edition, or the service gave this one when asked for its current first page.
pub spec fn Service.has_confirmed(self, edition: Id?) -> Bool {
  edition is none
    or any Service.page(source, offset, asked) returned page {
      identical(source, self) and offset == 0 and asked is none and page.edition == edition
    }
}

// True if a request has named one edition, and been answered from another.
pub spec fn has_switched() -> Bool {
  (any Service.page(_, _, asked) returned page { asked is not none and asked != page.edition })
    or any Service.lookup(_, _, asked) returned lookup { asked != lookup.edition }
}
