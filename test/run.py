#!/usr/bin/env python3
# Runs the built program, $PROGRAM, against the demo's services over real sockets, and compares its
# lists with those from reading both rankings in full.
import hashlib
import json
import os
import pathlib
import random
import re
import subprocess
import sys
from fractions import Fraction

sys.dont_write_bytecode = True
sys.path.insert(0, str(pathlib.Path(__file__).resolve().parent.parent / "demo"))
import services


class Counting(services.Handler):
    requests = 0
    hangs_up_every = None
    raw_reply = None
    more_options = ""
    answers = []  # This run's paths, each with its answer.

    def do_GET(self):
        Counting.requests += 1
        if Counting.raw_reply:
            self.wfile.write(Counting.raw_reply)
            self.close_connection = True
        elif Counting.hangs_up_every and Counting.requests % Counting.hangs_up_every == 0:
            self.close_connection = True
        else:
            super().do_GET()

    def send_answer(self, answer):
        Counting.answers.append((self.path, answer))
        super().send_answer(answer)


server = services.start(int(os.environ["PORT"]), {}, Counting)
url = f"http://127.0.0.1:{server.server_port}"


def real_totals(weights):
    totals = {}
    for name, weight in zip(["quality", "punctuality"], weights):
        for supplier, score in server.rankings[name].scores.items():
            totals[supplier] = totals.get(supplier, 0) + Fraction(weight) * Fraction(str(score))

    return totals


def full_read(weights):
    totals = real_totals(weights)
    top = sorted(totals.values(), reverse=True)[:10]
    return sorted((top.index(total) + 1, supplier, total) for supplier, total in totals.items() if total >= top[-1])


def command_for(weights, allowance):
    options = f"--quality {url}/quality --punctuality {url}/punctuality --allowance {allowance}"
    options += f" --quality-weight {weights[0]} --punctuality-weight {weights[1]}"
    return [os.environ["PROGRAM"], *options.split(), *Counting.more_options.split()]


def start(weights, allowance, stdout, *options):
    Counting.requests = 0
    Counting.answers = []
    command = [*command_for(weights, allowance), *options]
    return subprocess.run(command, stdout=stdout, stderr=subprocess.PIPE, text=True, timeout=240)


def run(weights, allowance):
    done = start(weights, allowance, subprocess.PIPE)
    assert f"Requests: {Counting.requests} of {allowance} " in done.stdout, (Counting.requests, done)
    return done.returncode, [line.split() for line in done.stdout.split("\n\n")[1].splitlines()[1:]]


def expect_final(weights, allowance):
    code, rows = run(weights, allowance)
    expected = full_read(weights)
    assert code == 0, f"{weights}: exit code {code}"
    assert [(int(row[0]), row[1]) for row in rows] == [winner[:2] for winner in expected], rows
    for row, (_, _, total) in zip(rows, expected):
        assert Fraction(row[2]) <= total <= Fraction(row[-1]), (row, total)


def expect_both_scores(weights, allowance):
    """Expects the same list and requests as without the option. Returns the two columns' cells."""
    _, plain = run(weights, allowance)
    asked = Counting.answers
    done = start(weights, allowance, subprocess.PIPE, "--both-scores")
    rows = [re.split("  +", line.strip()) for line in done.stdout.split("\n\n")[1].splitlines()[1:]]
    assert done.returncode == 0 and Counting.answers == asked, done
    assert [row[:2] + row[4].split() for row in rows] == plain, rows
    for _, supplier, *cells, _ in rows:
        for name, cell in zip(["quality", "punctuality"], cells):
            real = Fraction(str(server.rankings[name].scores.get(supplier, 0)))
            words = cell.split()
            assert cell == "0 or more" or Fraction(words[0]) <= real <= Fraction(words[-1]), (supplier, cell)

    return [cell for row in rows for cell in row[2:4]]


def expect_hundreds_of_contenders(weights, allowance):
    """Works out the bounds from the answers that were sent, of which none may end a ranking."""
    code, rows = run(weights, allowance)
    told, ceilings = [], []
    for name, weight in zip(["quality", "punctuality"], weights):
        answers = [answer for path, answer in Counting.answers if path.startswith(f"/{name}/")]
        paged = [entry for answer in answers for entry in answer.get("entries", [])]
        entries = paged + [answer for answer in answers if "score" in answer]
        told.append({entry["id"]: Fraction(weight) * Fraction(str(entry["score"])) for entry in entries})
        ceilings.append(told[-1][paged[-1]["id"]])

    low = {supplier: sum(scores.get(supplier, 0) for scores in told) for supplier in told[0].keys() | told[1].keys()}
    high = {supplier: sum(scores.get(supplier, top) for scores, top in zip(told, ceilings)) for supplier in low}
    by_low = sorted(low, key=lambda supplier: (-low[supplier], supplier))
    cutoff = low[by_low[9]]
    expected = [(supplier, low[supplier], high[supplier]) for supplier in by_low if high[supplier] >= cutoff]

    assert code == 1 and len(rows) > 200, (code, len(rows))
    if sum(ceilings) >= cutoff:
        *words, bound = rows.pop()
        assert " ".join(words) == "(anyone not yet seen) up to" and Fraction(bound) == sum(ceilings), (words, bound)

    assert [(row[0], Fraction(row[1]), Fraction(row[-1])) for row in rows] == expected, rows

    totals = real_totals(weights)
    for row in rows:
        assert Fraction(row[1]) <= totals[row[0]] <= Fraction(row[-1]), row


def expect_saved(path, sent):
    """Expects the file to hold just these answers, each once."""
    saved = json.loads(pathlib.Path(path).read_text())
    for name, ranking in saved.items():
        assert ranking["service"] == hashlib.sha256(f"{url}/{name}".encode()).hexdigest()

    held = [answer for ranking in saved.values() for answer in ranking["pages"] + ranking["lookups"]]
    assert len(held) == len({json.dumps(answer) for answer in sent}) and all(answer in held for answer in sent)


# Reading these in full takes 200 requests, and a quarter of that has to be enough.
server.rankings = services.sample_rankings()
for weights in [("0.5", "0.5"), ("0.7", "0.3"), ("0.01", "0.99"), ("1", "0")]:
    expect_final(weights, 50)
    cells = expect_both_scores(weights, 50)
    assert cells.count("0 or more") == (len(cells) // 2 if "0" in weights else 0), cells

# This is the first example in README.md.
expect_final(("0.8", "0.2"), 29)

# Part of the way through, every winner is still among the contenders.
code, rows = run(("0.5", "0.5"), 26)
assert code == 1 and Counting.requests == 26
assert {winner[1] for winner in full_read(("0.5", "0.5"))} <= {row[0] for row in rows}

expect_hundreds_of_contenders(("0.5", "0.5"), 10)

# A final list that couldn't be written isn't a success.
reader, writer = os.pipe()
os.close(reader)
assert start(("0.5", "0.5"), 50, writer).returncode == 4
os.close(writer)

# Trying four weights pays for each answer once, and then a run only pays for its two checks.
mixes = [("0.5", "0.5"), ("0.6", "0.4"), ("0.7", "0.3"), ("0.8", "0.2")]
Counting.more_options = "--saved read.json --as-saved"
sent = []
for weights in mixes:
    expect_final(weights, 50)
    sent += Counting.answers

assert len(dict(sent)) == len(sent) <= 46, len(sent)
expect_saved("read.json", [answer for _, answer in sent])
Counting.more_options = "--saved read.json"
before = os.stat("read.json").st_mtime_ns
expect_final(mixes[0], 2)
assert os.stat("read.json").st_mtime_ns == before

# Runs that overlap keep each other's answers.
Counting.more_options = "--saved shared.json"
Counting.answers = []
rivals = [subprocess.Popen(command_for(weights, 99), stdout=subprocess.DEVNULL) for weights in mixes]
assert [rival.wait(timeout=240) for rival in rivals] == [0] * 4
expect_saved("shared.json", [answer for _, answer in Counting.answers])

# A file in a missing folder holds nothing and can't be saved, and a folder can't be read.
Counting.more_options = "--saved nowhere/read.json"
assert run(mixes[0], 50)[0] == 4 and Counting.requests == 1
Counting.more_options = "--saved ."
done = start(mixes[0], 50, subprocess.PIPE)
assert (done.returncode, done.stdout, Counting.requests) == (2, "", 0), done
Counting.more_options = ""

# The HTTP client mustn't resend, uncounted, a request whose kept connection was closed.
Counting.hangs_up_every = 7
expect_final(("0.9", "0.1"), 50)
Counting.hangs_up_every = None

# A Retry-After still counts if the error's body breaks off, and this one is too long to wait for.
Counting.raw_reply = b"HTTP/1.1 429 Too Many Requests\r\nRetry-After: 61\r\nContent-Length: 99\r\n\r\nslow"
code, _ = run(("0.5", "0.5"), 50)
assert code == 3 and Counting.requests == 1, (code, Counting.requests)

# A page that breaks off is worth another try.
Counting.raw_reply = b"HTTP/1.1 200 OK\r\nContent-Length: 99\r\n\r\n{"
code, _ = run(("0.5", "0.5"), 2)
assert code == 3 and Counting.requests == 2, (code, Counting.requests)
Counting.raw_reply = None

# These scores and weights use all their decimal places, and so must the bounds.
rng = random.Random(5)
server.rankings = {
    name: services.Ranking({f"supplier-{n}": rng.randrange(10**8) / 10**6 for n in range(5000)}, "a")
    for name in ["quality", "punctuality"]
}
expect_hundreds_of_contenders(("0.667", "0.333"), 6)
expect_final(("0.667", "0.333"), 50)

# One very long id mustn't be paid for again in every other row.
tied = services.Ranking({"x" * 100_000: 1} | {f"s{n}": 1 for n in range(500)}, "a", page_size=501)
server.rankings = {"quality": tied, "punctuality": tied}
size = len(start(("0.5", "0.5"), 2, subprocess.PIPE).stdout)
assert 100_000 < size < 150_000, size

# The worst case: the rankings are opposite, so everyone ties and nothing can be left unread.
quality = {f"supplier-{n}": n for n in range(50_000)}
punctuality = {supplier: 1_000_000 - score for supplier, score in quality.items()}
server.rankings = {
    "quality": services.Ranking(quality, "a", page_size=500),
    "punctuality": services.Ranking(punctuality, "b", page_size=500),
}
expect_final(("1000", "1000"), 500)

# All of that can be saved, and then costs nothing.
Counting.more_options = "--saved large.json --as-saved"
expect_final(("1000", "1000"), 500)
expect_final(("1000", "1000"), 0)

# Everyone wins, and each has two exact scores.
cells = expect_both_scores(("1000", "1000"), 0)
assert len(cells) == 100_000 and all(cell.isdigit() for cell in cells)
