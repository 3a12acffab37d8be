import json
import ./reading { Entry }

fn example() -> Service { at("https://ranks.example/quality", 30s) }

test "a page is asked for by offset, and by edition once that's known" {
  body = `{"edition": "week 1", "total": 9, "offset": 0, "entries": [{"id": "a", "score": 97.25}]}`
  var http = web.FakeHttp { replies: [web.reply(200, body), web.reply(200, body)] }
  with Http = edit http {
    expect example().page(0, none).entries == [Entry { id: "a", score: 97.25 }]
    _ = example().page(1, "week 1")
  }

  expect http.sent[0].url == "https://ranks.example/quality/ranking?offset=0"
  expect http.sent[1].url == "https://ranks.example/quality/ranking?offset=1&edition=week%201"
}

test "any id can be looked up" {
  (id, encoded) = each(("../A&B", "..%2FA%26B"), ("..", ".."), ("é+\n", "%C3%A9%2B%0A"))
  body = `{"edition": "mon", "score": 1e1, "id": ` + json.quote(id) + "}"
  var http = web.FakeHttp { replies: [web.reply(200, body)] }
  with Http = edit http { expect example().lookup(id, "mon").score == 10 }
  expect http.sent[0].url == "https://ranks.example/quality/score?id={encoded}&edition=mon"
}

fn is_refused(status: u16, body: Str) -> Bool {
  with Http = web.FakeHttp { replies: [web.reply(status, body)] } {
    _ = example().lookup("a", "mon") catch _ { return true }
  }

  false
}

test is_refused {
  200, `{"edition": "mon", "id": "a", "score": 0}`                   => false
  200, `{"edition": "mon", "id": "a", "score": 1000000}`             => false
  200, `{"edition": "mon", "id": "a", "score": 0, "note": "\ud83d"}` => false
  200, `{"edition": "\ud83d", "id": "a", "score": 0}`                => true
  404, `{"edition": "mon", "id": "a", "score": 0}`                   => true
  200, `{"edition": "mon", "id": "b", "score": 1}`                   => true
  200, `{"edition": "mon", "id": "a"}`                               => true
  200, `{"id": "a", "score": 1}`                                     => true
  200, `{"edition": "mon", "id": "a", "score": -1}`                  => true
  200, `{"edition": "mon", "id": "a", "score": 1000001}`             => true
  200, `{"edition": "mon", "id": "a", "score": 0.1234567}`           => true
  200, `{"edition": "mon", "id": "a", "score": 1`                    => true
}

// Returns what a request for a page, or for a score, fails with when it gets this reply.
fn trouble_with(reply: web.SendResult, is_lookup: Bool) -> Trouble {
  with Http = web.FakeHttp { replies: [reply] } {
    source = example()
    {
      if is_lookup { _ = source.lookup("a", "mon") } else { _ = source.page(0, none) }
    } catch trouble {
      return trouble
    }
  }

  panic("the reply was accepted")
}

test "of all the statuses, just 408, 429 and 5xx are worth another try" {
  is_lookup = each(false, true)
  for status in 201..=599 {
    trouble = trouble_with(web.reply(u16(status)), is_lookup)
    expect trouble.message == "it answered with status {status}"
    expect trouble.retry_after
      == if status == 408 or status == 429 or status >= 500 { 0s } else { none }
  }
}

fn retry_after_for(reply: web.SendResult) -> Duration? { trouble_with(reply, false).retry_after }

test retry_after_for {
  web.reply(408, "", [("retry-after", "7")])    => 7s
  web.reply(500, "", [("retry-after", "61")])   => 61s
  web.reply(503, "", [("retry-after", "soon")]) => 0s
  web.reply(404, "", [("retry-after", "7")])    => none
  web.reply(200, "<html>")                      => none
  :response(web.Response { status: 200, body: copy `{"edition"`.bytes, maybe_truncated: true }) => 0s
  :timed_out                                    => 0s
  :lost(:no_response)                           => 0s
  :truncated(200, :ended_early)                 => 0s
  :not_sent(:timed_out)                         => 0s
  :not_sent(:tls_mismatch)                      => none
  :too_large(200, :body)                        => none
}

const punctuation = ascii_set("(),.")

test "however a request fails, the error gives no time limit, since only the buyer sets one" (
  unsent: web.NotSent,
  lost: web.Lost,
  cut: web.Truncation,
  excess: web.TooLarge,
  is_lookup: Bool,
) {
  replies: List<web.SendResult> = [
    :not_sent(unsent),
    :lost(lost),
    :truncated(200, cut),
    :too_large(200, excess),
    :timed_out,
  ]
  for reply in replies {
    message = trouble_with(reply, is_lookup).message
    expect not message.words()
      .any(word => word.trim_chars(punctuation) is "s" | "ms" | "seconds" | "default")
  }
}

// A body with no length, whose end is only marked by the connection closing.
fn unmeasured(body: [u8]) -> web.SendResult {
  :response(web.Response { status: 200, body, maybe_truncated: true })
}

test "a whole answer with a bad score isn't asked for again, even if it had no length" {
  body = `{"edition": "mon", "total": 1, "offset": 0, "entries": [{"id": "a", "score": -1}]}`
  expect retry_after_for(unmeasured(body)) is none
}

test "an answer with no length is tried again wherever it's cut off, and never if it's whole" (
  sample: json.Sample,
  is_lookup: Bool,
) {
  body = `{"edition": "é", "id": "a", "entries": [{"score": ` + json.encode(sample.tree()) + "}]}"
  for size in 0..=body.size {
    trouble = trouble_with(unmeasured(body.bytes[..size]), is_lookup)
    expect trouble.retry_after == if size < body.size { 0s } else { none }
  }
}

test "a page may have 16 MB, and an error's status counts whatever its size" {
  page = `{"edition": "mon", "total": 0, "offset": 0, "entries": []}`
  largest = page + " ".repeat((16 << 20) - page.size)
  with Http = web.FakeHttp { replies: [web.reply(200, largest)] } {
    expect example().page(0, none).edition == "mon"
  }

  expect retry_after_for(web.reply(200, largest + " ")) is none
  expect retry_after_for(web.reply(503, largest + " ", [("retry-after", "7")])) == 7s
}
