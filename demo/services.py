"""Two made-up ranking services to try the command on: python3 demo/services.py PORT

They listen on the loopback address, under /quality and /punctuality, and stop after ten minutes.
"""
import http.server
import json
import random
import sys
import threading
import time
import urllib.parse


class Ranking:
    def __init__(self, scores, edition, page_size=50):
        self.scores = scores
        self.edition = edition
        self.page_size = page_size
        self.order = sorted(scores, key=lambda supplier: -scores[supplier])

    def page(self, offset):
        suppliers = self.order[offset : offset + self.page_size]
        entries = [{"id": supplier, "score": self.scores[supplier]} for supplier in suppliers]
        return {"edition": self.edition, "total": len(self.order), "offset": offset, "entries": entries}

    def lookup(self, supplier):
        return {"edition": self.edition, "id": supplier, "score": self.scores.get(supplier, 0)}


class Handler(http.server.BaseHTTPRequestHandler):
    protocol_version = "HTTP/1.1"
    disable_nagle_algorithm = True

    def do_GET(self):
        url = urllib.parse.urlsplit(self.path)
        query = dict(urllib.parse.parse_qsl(url.query))
        name, _, action = url.path[1:].partition("/")
        ranking = self.server.rankings.get(name)
        if ranking is None or action not in ("ranking", "score"):
            return self.send_error(404)

        answer = ranking.page(int(query["offset"])) if action == "ranking" else ranking.lookup(query["id"])
        self.send_answer(answer)

    def send_answer(self, answer):
        body = json.dumps(answer).encode()
        self.send_response(200)
        self.send_header("Content-Type", "application/json")
        self.send_header("Content-Length", str(len(body)))
        self.end_headers()
        self.wfile.write(body)

    def log_message(self, *_):
        pass


def sample_rankings(count=5000):
    """Returns two rankings whose scores are bell-shaped, from 0 to 100 in tenths."""
    rng = random.Random(10)

    def scores():
        return {f"supplier-{n:04}": round(sum(rng.random() for _ in range(4)) * 25, 1) for n in range(count)}

    return {"quality": Ranking(scores(), "2027-01"), "punctuality": Ranking(scores(), "week-1")}


def start(port, rankings, handler=Handler):
    server = http.server.ThreadingHTTPServer(("127.0.0.1", port), handler)
    server.rankings = rankings
    threading.Thread(target=server.serve_forever, daemon=True).start()
    return server


if __name__ == "__main__":
    start(int(sys.argv[1]), sample_rankings())
    time.sleep(600)
