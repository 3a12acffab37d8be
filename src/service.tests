import ./reading { Entry }

fn example() -> Service { at("https://ranks.example/quality", 30s) }

test "a page is asked for by offset, and by edition once that's known" {
  body = `{"edition": "week 1", "total": 9, "offset": 0, "entries": [{"id": "a", "score": 97.25}]}`
  var http = web.FakeHttp { replies: [web.reply(200, body), web.reply(200, body)] }
  with Http = edit http {
    expect example().page(0, none).entries == [Entry { id: "a", score: 97.25 }]
    _ = example().page(1, "week 1")
  }

  expect http.sent[0].url == "https://ranks.example/quality/ranking?offset=0"
  expect http.sent[1].url == "https://ranks.example/quality/ranking?offset=1&edition=week%201"
}

test "any id can be looked up" {
  (id, encoded) = each(("../A&B", "..%2FA%26B"), ("..", ".."), ("é+\n", "%C3%A9%2B%0A"))
  body = `{"edition": "mon", "score": 1e1, "id": ` + json.quote(id) + "}"
  var http = web.FakeHttp { replies: [web.reply(200, body)] }
  with Http = edit http { expect example().lookup(id, "mon").score == 10 }
  expect http.sent[0].url == "https://ranks.example/quality/score?id={encoded}&edition=mon"
}

fn is_refused(status: u16, body: Str) -> Bool {
  with Http = web.FakeHttp { replies: [web.reply(status, body)] } {
    _ = example().lookup("a", "mon") catch _ { return true }
  }

  false
}

test is_refused {
  200, `{"edition": "mon", "id": "a", "score": 0}`         => false
  200, `{"edition": "mon", "id": "a", "score": 1000000}`   => false
  404, `{"edition": "mon", "id": "a", "score": 0}`         => true
  200, `{"edition": "mon", "id": "b", "score": 1}`         => true
  200, `{"edition": "mon", "id": "a"}`                     => true
  200, `{"id": "a", "score": 1}`                           => true
  200, `{"edition": "mon", "id": "a", "score": -1}`        => true
  200, `{"edition": "mon", "id": "a", "score": 1000001}`   => true
  200, `{"edition": "mon", "id": "a", "score": 0.1234567}` => true
  200, `{"edition": "mon", "id": "a", "score": 1`          => true
}
