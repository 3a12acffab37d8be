// Asks a ranking service for a page or a score. README.md describes its API.
import json { Json }
import web
import ./reading { Id, Lookup, Page }

pub type Service { api: web.Client }

// Why a request brought no answer that can be used.
pub data Trouble { message: Text }

pub fn at(url: Url, timeout: Duration) -> Service {
  Service { api: web.Client { site: web.site(url), timeout } }
}

// The service should stay with `edition` if it still has it. The page says which one it used.
pub fn Service.page(self, offset: Size, edition: Id?) -> Page {
  if edition is some(name) { return @get<Page>("/ranking?offset={offset}&edition={name}") }
  @get<Page>("/ranking?offset={offset}")
}

pub fn Service.lookup(self, id: Id, edition: Id) -> Lookup {
  claim if succeeds { result.id == id }

  lookup = @get<Lookup>("/score?id={id}&edition={edition}")
  if lookup.id != id {
    fail Trouble { message: "it gave the score of another supplier" }
  }

  lookup
}

fn Service.get<T: Json + Owned>(self, path: Url) -> T {
  // Without `:once`, the client would resend a request whose connection closed, and that one
  // wouldn't be counted against the allowance.
  sent = @api.send(path, web.Request { effect: :once })
  :response(response) = sent else fail Trouble { message: sent.describe() }
  if response.status != 200 {
    fail Trouble { message: "it answered with status {response.status}" }
  }

  json.decode<T>(response.body) catch e {
    fail Trouble { message: "its answer can't be read: {e}" }
  }
}
