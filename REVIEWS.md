# Reviews

## 2027-01-07, at 761724c

Two bugs. Neither makes a list or a bound wrong.

### Bug 1: it spends the whole allowance on lookups, where reading both rankings in full takes 200 requests

**Input.** Two honest services with 5,000 suppliers each, 50 to a page. Punctuality is crowded near 100, and the best suppliers for quality are the latest. Run this from the project's top, and give the command just the two URLs from README.md:

    import sys, time; sys.path.insert(0, "demo")
    from services import Ranking, start
    quality = {f"s{i}": i / 50 for i in range(5000)}
    punctuality = {f"s{i}": round(100 - 100 * (i / 5000) ** 3, 2) for i in range(5000)}
    start(8470, {"quality": Ranking(quality, "a"), "punctuality": Ranking(punctuality, "b")})
    time.sleep(60)

**The right answer** is a final list, well within the default 500 requests. SPEC.md has it look up scores "when that costs less than paging on". Paging the two rankings in turn settles this list in 172 requests, and the whole of punctuality is 100 pages. The plan is an estimate, but no owner would want to pay 15 times the cost of reading everything. This isn't the long tie that NOTES.md accepts, since at most 185 suppliers share a score.

**What it did.** It printed `Not final: the allowance ran out` and exited with 1, after 15 pages and 485 lookups, all of punctuality. With `--allowance 20000` it finished in **3,142 requests** (67 pages, 3,075 lookups).

It needs neither ties nor opposed rankings. Both of these also run out at 500:

- No two scores are equal with `round(100 - 100 * (i / 5000) ** 2, 6)`. Weights of 0.8 and 0.2 take 1,282 requests, where paging takes 200.
- The rankings are unrelated and share 250 suppliers with `f"s{i}" if i % 20 == 0 else f"t{i}": round(100 - 100 * (i * 2017 % 5000 / 5000) ** 3, 2)`. The default weights take 598, where paging takes 98.

### Bug 2 (small): an error gives the wrong default timeout

**Input.** `--allowance 1`, and a service that sends `HTTP/1.1 200 OK`, `Content-Length: 99` and `{`, and then stalls.

**The right answer** names 30 s or no figure. That's the default in README.md and the help, and it's how long the command waited.

**What it did.** It said `the quality service: responded with 200, but the call's timeout (10 s by default) ran out`. It says the same with `--timeout 500ms`.

### For the owner to decide

Each of these was seen, and follows README.md or NOTES.md.

- **A score corrected under the same edition name goes unnoticed.** A check only sees the first page. After a saved run on the demo, I cut supplier-3011's punctuality to 1. The next run passed both checks, and still put it first in a final list.
- **One bad page erases all that's saved of its ranking.** A check that came back once with the right edition and total, but no entries, dropped 13 pages and 2 lookups from the file.
- **A slow run can replace a newer edition with an older one.** An overlapping `--as-saved` run replaced 14 pages of the new edition with 2 of the old.
- **A service that alternates between two editions uses up the allowance,** as two servers behind one address might. After 500 requests the report says that the allowance ran out, and not that the edition kept changing.
- **`--both-scores` can show `0 to 19` for a winner that the ranking doesn't list,** where the ticket asks for 0. That's the open question in NOTES.md.

### Tried, with nothing else found

- 5,755 random runs of the built program, checked against a full read. They had ties, empty and partly shared rankings, weights of 0, changing editions and page sizes, saved files and both scores. Every list, bound and count was right, and no answer was paid for twice while the editions held.
- Odd ids, editions, numbers and options, keys in URLs, pages at the 16 MB limit, redirects, Retry-After, closed connections and output to a full disk.
- A saved file that's cut short, doubled, nested, reached by a link, or deleted or replaced during a run. Also 150 runs sent a signal at a random moment, and eight runs at once.
- Rankings that have to be read in full. 5,000 suppliers take 1 s with `--saved`. 50,000 take 2,000 requests and 24 s, or 73 s with `--saved`, on a busy machine.

## 2027-01-07, second review, at 2fbe771

Two more bugs, numbered on from those above, which are still unfixed. Neither makes a list or a bound wrong, or loses data.

### Bug 3: it pages through a whole ranking, where 12 lookups would settle the list

This is the opposite of bug 1, so a cure for either should be tried on both.

**Input.** Two honest services with about 5,000 suppliers each, 50 to a page. Twelve newcomers lead on quality and have no punctuality record, and punctuality falls away smoothly. Run this from the project's top, and then the first example in README.md, whose weights are 0.8 and 0.2:

    import sys, time; sys.path.insert(0, "demo")
    from services import Ranking, start
    quality = {f"s{i}": i * 2017 % 5000 / 100 for i in range(5000)} | {f"new{j}": 100 for j in range(12)}
    punctuality = {f"s{i}": round(100 * 0.998 ** i, 6) for i in range(5000)}
    start(8470, {"quality": Ranking(quality, "a"), "punctuality": Ranking(punctuality, "b")})
    time.sleep(60)

**The right answer** is a final list in about 14 requests. After the two first pages, the command's own report has just those 12 contenders, and nobody unseen can win. So 12 lookups are certain to finish, and SPEC.md has it look up scores "when that costs less than paging on". Given those 14 answers in a saved file, it prints the final list. This isn't the long tie that NOTES.md accepts, since no two punctuality scores are equal.

**What it did.** It made **101 requests** and no lookup, reading all 100 pages of punctuality. With `--allowance 100` it printed `Not final`, with the same 12 contenders, and exited with 1.

With no tie among the newcomers (`100 - j / 100`) it takes 80 requests, whether punctuality lists them near its bottom or not at all. Again 14 would do. It depends on the data: with `0.999 ** i` it takes 14, and the worst of 2,100 random markets cost 52 where 14 would do.

### Bug 4 (small): a suspended run holds up other runs on its file, with no time limit

**Input.** With the demo services, start a run with `--top 1000 --saved read.json`, and suspend it with Ctrl-Z (SIGTSTP) after 0.2 to 0.5 s. Then start another with the same options and `--timeout 1s`.

**The right answer** is that the second run finishes, or gives up on saving with a report and exit code 4. NOTES.md says "Runs that overlap don't wait for each other".

**What it did.** In 13 of 20 tries the second run hung. I left one for 150 s, and it only finished once the first run was resumed. Meanwhile it said `waiting for the lock on …: end the run that has it`, followed by advice about WASI. Ctrl-C ends it with no report. The first run has to be caught during a save, so this will be much rarer with slow services.

### For the owner to decide

- **A service that closes each connection without saying so uses more of the allowance than it gets requests.** One that closed 50 ms after each answer got 4 requests, and the command counted 7 and waited 3 s. That follows the rule in NOTES.md that every try counts.
- **Some different names look the same in a report.** `café` with its accent as one character or as two is printed unquoted both ways. So are a supplier called `(anyone not yet seen)` and an edition called `(unread)`.
- **Large counts are written in two ways,** as in `Requests: 1560 of 20000 (1,044 pages, 516 lookups)`. That could trip a script that reads the line.

### Tried, with nothing else found

- The plan's cost on 2,100 random markets of 5,000 suppliers, with bell-shaped, long-tailed, tiered and star scores, and unequal page sizes. It was compared with always looking up, and 900 of them with only paging too. All ended final, and 19 cost over twice the better plain way.
- HTTP: chunks and trailers, 1xx replies, HTTP/1.0, large headers, replies cut in the headers or a chunk, answers that drip or take up to 130 s, and odd Retry-After values. Also HTTPS with a trusted and an untrusted certificate, and URLs with queries and trailing slashes.
- Ignored names in an answer that are repeated, deeply nested, or hold huge numbers or half a surrogate pair.
- Saved files with missing, null or extra fields, very long or non-UTF-8 names, or strict permissions. Also one that's piped in, one that's also the output, and a run with its output closed.
- `--top` up to the largest integer, and pages of 1 and 10 entries. The slowest run took 5 s.
