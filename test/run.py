#!/usr/bin/env python3
# Runs the built program, $PROGRAM, against the demo's services over real sockets, and compares its
# lists with those from reading both rankings in full. Name a test to run just that one, as in
# `run.py Faults.test_a_page_that_breaks_off_is_tried_again`.
import hashlib
import json
import os
import pathlib
import random
import re
import subprocess
import sys
import unittest
from dataclasses import dataclass
from fractions import Fraction

sys.dont_write_bytecode = True
sys.path.insert(0, str(pathlib.Path(__file__).resolve().parent.parent / "demo"))
import services

SIDES = ["quality", "punctuality"]
EVEN = ("0.5", "0.5")
SAMPLE = services.sample_rankings()


# ## The services


class Traffic:
    """What the services have been asked, and have answered.

    `fault` gets each request's number, from 1. It returns the bytes to send before hanging up, or
    None for an honest answer.
    """

    def __init__(self, fault):
        self.fault = fault
        self.requests = 0
        self.answers = []  # Each is a path and its answer.


class Recording(services.Handler):
    def do_GET(self):
        traffic = self.server.traffic
        traffic.requests += 1
        reply = traffic.fault(traffic.requests) if traffic.fault else None
        if reply is None:
            super().do_GET()
        else:
            self.wfile.write(reply)
            self.close_connection = True

    def send_answer(self, answer):
        self.server.traffic.answers.append((self.path, answer))
        super().send_answer(answer)


server = services.start(int(os.environ["PORT"]), {}, Recording)
url = f"http://127.0.0.1:{server.server_port}"


def serve(rankings, fault=None):
    """Starts the services afresh, so that nothing carries over from an earlier run."""
    server.rankings = rankings
    server.traffic = Traffic(fault)
    return server.traffic


# ## Running the command


@dataclass
class Run:
    code: int
    stdout: str
    stderr: str
    requests: int
    answers: list

    def lines(self):
        return self.stdout.split("\n\n")[1].splitlines()[1:]

    def rows(self):
        return [line.split() for line in self.lines()]


def command_for(weights, allowance, *options):
    common = f"--quality {url}/quality --punctuality {url}/punctuality --allowance {allowance}"
    common += f" --quality-weight {weights[0]} --punctuality-weight {weights[1]}"
    return [os.environ["PROGRAM"], *common.split(), *options]


def run(rankings, weights, allowance, *options, fault=None, stdout=subprocess.PIPE):
    traffic = serve(rankings, fault)
    command = command_for(weights, allowance, *options)
    done = subprocess.run(command, stdout=stdout, stderr=subprocess.PIPE, text=True, timeout=240)
    return Run(done.returncode, done.stdout, done.stderr, traffic.requests, traffic.answers)


def expect_report(rankings, weights, allowance, *options, fault=None):
    """Expects a report that counts just the requests that the services got."""
    done = run(rankings, weights, allowance, *options, fault=fault)
    assert f"Requests: {done.requests} of {allowance} " in done.stdout, (done.requests, done.stdout, done.stderr)
    return done


# ## Comparing with a full read


def real_totals(rankings, weights):
    totals = {}
    for name, weight in zip(SIDES, weights):
        for supplier, score in rankings[name].scores.items():
            totals[supplier] = totals.get(supplier, 0) + Fraction(weight) * Fraction(str(score))

    return totals


def full_read(rankings, weights):
    totals = real_totals(rankings, weights)
    top = sorted(totals.values(), reverse=True)[:10]
    return sorted((top.index(total) + 1, supplier, total) for supplier, total in totals.items() if total >= top[-1])


def expect_final(rankings, weights, allowance, *options, fault=None):
    done = expect_report(rankings, weights, allowance, *options, fault=fault)
    rows, expected = done.rows(), full_read(rankings, weights)
    assert done.code == 0, f"{weights}: exit code {done.code}"
    assert [(int(row[0]), row[1]) for row in rows] == [winner[:2] for winner in expected], rows
    for row, (_, _, total) in zip(rows, expected):
        assert Fraction(row[2]) <= total <= Fraction(row[-1]), (row, total)

    return done


def expect_both_scores(rankings, weights, allowance, *options):
    """Expects the same list and requests as without the option. Returns the two columns' cells."""
    plain = expect_report(rankings, weights, allowance, *options)
    done = run(rankings, weights, allowance, *options, "--both-scores")
    rows = [re.split("  +", line.strip()) for line in done.lines()]
    assert done.code == 0 and done.answers == plain.answers, (done.code, done.stdout)
    assert [row[:2] + row[4].split() for row in rows] == plain.rows(), rows
    for _, supplier, *cells, _ in rows:
        for name, cell in zip(SIDES, cells):
            real = Fraction(str(rankings[name].scores.get(supplier, 0)))
            words = cell.split()
            assert cell == "0 or more" or Fraction(words[0]) <= real <= Fraction(words[-1]), (supplier, cell)

    return [cell for row in rows for cell in row[2:4]]


def expect_hundreds_of_contenders(rankings, weights, allowance):
    """Works out the bounds from the answers that were sent, of which none may end a ranking."""
    done = expect_report(rankings, weights, allowance)
    told, ceilings = [], []
    for name, weight in zip(SIDES, weights):
        answers = [answer for path, answer in done.answers if path.startswith(f"/{name}/")]
        paged = [entry for answer in answers for entry in answer.get("entries", [])]
        entries = paged + [answer for answer in answers if "score" in answer]
        told.append({entry["id"]: Fraction(weight) * Fraction(str(entry["score"])) for entry in entries})
        ceilings.append(told[-1][paged[-1]["id"]])

    low = {supplier: sum(scores.get(supplier, 0) for scores in told) for supplier in told[0].keys() | told[1].keys()}
    high = {supplier: sum(scores.get(supplier, top) for scores, top in zip(told, ceilings)) for supplier in low}
    by_low = sorted(low, key=lambda supplier: (-low[supplier], supplier))
    cutoff = low[by_low[9]]
    expected = [(supplier, low[supplier], high[supplier]) for supplier in by_low if high[supplier] >= cutoff]

    rows = done.rows()
    assert done.code == 1 and len(rows) > 200, (done.code, len(rows))
    if sum(ceilings) >= cutoff:
        *words, bound = rows.pop()
        assert " ".join(words) == "(anyone not yet seen) up to" and Fraction(bound) == sum(ceilings), (words, bound)

    assert [(row[0], Fraction(row[1]), Fraction(row[-1])) for row in rows] == expected, rows

    totals = real_totals(rankings, weights)
    for row in rows:
        assert Fraction(row[1]) <= totals[row[0]] <= Fraction(row[-1]), row


def expect_saved(path, answers):
    """Expects the file to hold just these answers, each once."""
    saved = json.loads(pathlib.Path(path).read_text())
    for name, ranking in saved.items():
        assert ranking["service"] == hashlib.sha256(f"{url}/{name}".encode()).hexdigest()

    sent = [answer for _, answer in answers]
    held = [answer for ranking in saved.values() for answer in ranking["pages"] + ranking["lookups"]]
    assert len(held) == len({json.dumps(answer) for answer in sent}) and all(answer in held for answer in sent)


# ## Tests


class Lists(unittest.TestCase):
    def test_a_quarter_of_the_200_requests_of_a_full_read_is_enough(self):
        for weights in [EVEN, ("0.7", "0.3"), ("0.01", "0.99"), ("1", "0")]:
            expect_final(SAMPLE, weights, 50)
            cells = expect_both_scores(SAMPLE, weights, 50)
            assert cells.count("0 or more") == (len(cells) // 2 if "0" in weights else 0), cells

    def test_the_first_example_in_the_readme(self):
        expect_final(SAMPLE, ("0.8", "0.2"), 29)

    def test_part_of_the_way_through_every_winner_is_a_contender(self):
        done = expect_report(SAMPLE, EVEN, 26)
        assert (done.code, done.requests) == (1, 26), (done.code, done.requests)
        assert {winner[1] for winner in full_read(SAMPLE, EVEN)} <= {row[0] for row in done.rows()}

    def test_contenders_have_the_bounds_that_the_answers_give(self):
        expect_hundreds_of_contenders(SAMPLE, EVEN, 10)

    def test_bounds_use_every_decimal_place_of_the_scores_and_weights(self):
        rng = random.Random(5)
        rankings = {
            name: services.Ranking({f"supplier-{n}": rng.randrange(10**8) / 10**6 for n in range(5000)}, "a")
            for name in SIDES
        }
        expect_hundreds_of_contenders(rankings, ("0.667", "0.333"), 6)
        expect_final(rankings, ("0.667", "0.333"), 50)

    def test_one_very_long_id_is_not_paid_for_again_in_every_row(self):
        tied = services.Ranking({"x" * 100_000: 1} | {f"s{n}": 1 for n in range(500)}, "a", page_size=501)
        size = len(run({"quality": tied, "punctuality": tied}, EVEN, 2).stdout)
        assert 100_000 < size < 150_000, size

    def test_the_worst_case_where_50_000_tie_and_nothing_can_be_left_unread(self):
        quality = {f"supplier-{n}": n for n in range(50_000)}
        punctuality = {supplier: 1_000_000 - score for supplier, score in quality.items()}
        rankings = {
            "quality": services.Ranking(quality, "a", page_size=500),
            "punctuality": services.Ranking(punctuality, "b", page_size=500),
        }
        weights = ("1000", "1000")
        expect_final(rankings, weights, 500)

        # All of that can be saved, and then costs nothing.
        saving = ["--saved", "large.json", "--as-saved"]
        expect_final(rankings, weights, 500, *saving)
        expect_final(rankings, weights, 0, *saving)

        # Everyone wins, and each has two exact scores.
        cells = expect_both_scores(rankings, weights, 0, *saving)
        assert len(cells) == 100_000 and all(cell.isdigit() for cell in cells)


class Saving(unittest.TestCase):
    MIXES = [EVEN, ("0.6", "0.4"), ("0.7", "0.3"), ("0.8", "0.2")]

    def test_four_weights_pay_for_each_answer_once_and_then_only_for_checks(self):
        sent = []
        for weights in self.MIXES:
            sent += expect_final(SAMPLE, weights, 50, "--saved", "read.json", "--as-saved").answers

        assert len(dict(sent)) == len(sent) <= 46, len(sent)
        expect_saved("read.json", sent)

        before = os.stat("read.json").st_mtime_ns
        expect_final(SAMPLE, EVEN, 2, "--saved", "read.json")
        assert os.stat("read.json").st_mtime_ns == before

    def test_runs_that_overlap_keep_each_others_answers(self):
        traffic = serve(SAMPLE)
        commands = [command_for(weights, 99, "--saved", "shared.json") for weights in self.MIXES]
        rivals = [subprocess.Popen(command, stdout=subprocess.DEVNULL) for command in commands]
        assert [rival.wait(timeout=240) for rival in rivals] == [0] * 4
        expect_saved("shared.json", traffic.answers)

    def test_a_file_in_a_missing_folder_holds_nothing_and_cannot_be_saved(self):
        done = expect_report(SAMPLE, EVEN, 50, "--saved", "nowhere/read.json")
        assert (done.code, done.requests) == (4, 1), done

    def test_a_folder_is_refused(self):
        done = run(SAMPLE, EVEN, 50, "--saved", ".")
        assert (done.code, done.stdout, done.requests) == (2, "", 0), done


class Faults(unittest.TestCase):
    def closed_pipe(self):
        reader, writer = os.pipe()
        os.close(reader)
        self.addCleanup(os.close, writer)
        return writer

    def test_a_final_list_that_could_not_be_written_is_not_a_success(self):
        assert run(SAMPLE, EVEN, 50, stdout=self.closed_pipe()).code == 4

    def test_lost_output_is_reported_in_place_of_a_failed_service(self):
        reply = b"HTTP/1.1 404 Not Found\r\nContent-Length: 0\r\n\r\n"
        done = run(SAMPLE, EVEN, 50, fault=lambda _: reply, stdout=self.closed_pipe())
        assert done.code == 4 and re.fullmatch("best-ten: the output is incomplete: .*\n", done.stderr), done

    def test_a_request_whose_kept_connection_closed_is_not_resent_uncounted(self):
        expect_final(SAMPLE, ("0.9", "0.1"), 50, fault=lambda number: b"" if number % 7 == 0 else None)

    def test_a_retry_after_that_is_too_long_counts_even_if_its_body_breaks_off(self):
        reply = b"HTTP/1.1 429 Too Many Requests\r\nRetry-After: 61\r\nContent-Length: 99\r\n\r\nslow"
        done = expect_report(SAMPLE, EVEN, 50, fault=lambda _: reply)
        assert (done.code, done.requests) == (3, 1), done

    def test_a_page_that_breaks_off_is_tried_again(self):
        reply = b"HTTP/1.1 200 OK\r\nContent-Length: 99\r\n\r\n{"
        done = expect_report(SAMPLE, EVEN, 2, fault=lambda _: reply)
        assert (done.code, done.requests) == (3, 2), done


if __name__ == "__main__":
    unittest.main(verbosity=2)
