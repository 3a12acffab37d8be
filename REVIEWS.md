# Reviews

## 2027-01-07, at 761724c

Two bugs. Neither makes a list or a bound wrong.

### Bug 1: it spends the whole allowance on lookups, where reading both rankings in full takes 200 requests

**Input.** Two honest services with 5,000 suppliers each, 50 to a page. Punctuality is crowded near 100, and the best suppliers for quality are the latest. Run this from the project's top, and give the command just the two URLs from README.md:

    import sys, time; sys.path.insert(0, "demo")
    from services import Ranking, start
    quality = {f"s{i}": i / 50 for i in range(5000)}
    punctuality = {f"s{i}": round(100 - 100 * (i / 5000) ** 3, 2) for i in range(5000)}
    start(8470, {"quality": Ranking(quality, "a"), "punctuality": Ranking(punctuality, "b")})
    time.sleep(60)

**The right answer** is a final list, well within the default 500 requests. SPEC.md has it look up scores "when that costs less than paging on". Paging the two rankings in turn settles this list in 172 requests, and the whole of punctuality is 100 pages. The plan is an estimate, but no owner would want to pay 15 times the cost of reading everything. This isn't the long tie that NOTES.md accepts, since at most 185 suppliers share a score.

**What it did.** It printed `Not final: the allowance ran out` and exited with 1, after 15 pages and 485 lookups, all of punctuality. With `--allowance 20000` it finished in **3,142 requests** (67 pages, 3,075 lookups).

It needs neither ties nor opposed rankings. Both of these also run out at 500:

- No two scores are equal with `round(100 - 100 * (i / 5000) ** 2, 6)`. Weights of 0.8 and 0.2 take 1,282 requests, where paging takes 200.
- The rankings are unrelated and share 250 suppliers with `f"s{i}" if i % 20 == 0 else f"t{i}": round(100 - 100 * (i * 2017 % 5000 / 5000) ** 3, 2)`. The default weights take 598, where paging takes 98.

### Bug 2 (small): an error gives the wrong default timeout

**Input.** `--allowance 1`, and a service that sends `HTTP/1.1 200 OK`, `Content-Length: 99` and `{`, and then stalls.

**The right answer** names 30 s or no figure. That's the default in README.md and the help, and it's how long the command waited.

**What it did.** It said `the quality service: responded with 200, but the call's timeout (10 s by default) ran out`. It says the same with `--timeout 500ms`.

### For the owner to decide

Each of these was seen, and follows README.md or NOTES.md.

- **A score corrected under the same edition name goes unnoticed.** A check only sees the first page. After a saved run on the demo, I cut supplier-3011's punctuality to 1. The next run passed both checks, and still put it first in a final list.
- **One bad page erases all that's saved of its ranking.** A check that came back once with the right edition and total, but no entries, dropped 13 pages and 2 lookups from the file.
- **A slow run can replace a newer edition with an older one.** An overlapping `--as-saved` run replaced 14 pages of the new edition with 2 of the old.
- **A service that alternates between two editions uses up the allowance,** as two servers behind one address might. After 500 requests the report says that the allowance ran out, and not that the edition kept changing.
- **`--both-scores` can show `0 to 19` for a winner that the ranking doesn't list,** where the ticket asks for 0. That's the open question in NOTES.md.

### Tried, with nothing else found

- 5,755 random runs of the built program, checked against a full read. They had ties, empty and partly shared rankings, weights of 0, changing editions and page sizes, saved files and both scores. Every list, bound and count was right, and no answer was paid for twice while the editions held.
- Odd ids, editions, numbers and options, keys in URLs, pages at the 16 MB limit, redirects, Retry-After, closed connections and output to a full disk.
- A saved file that's cut short, doubled, nested, reached by a link, or deleted or replaced during a run. Also 150 runs sent a signal at a random moment, and eight runs at once.
- Rankings that have to be read in full. 5,000 suppliers take 1 s with `--saved`. 50,000 take 2,000 requests and 24 s, or 73 s with `--saved`, on a busy machine.
