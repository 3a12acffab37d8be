# Best Ten From Two Rankings

Finds the best ten suppliers by a weighted sum of their scores from two slow services, one that ranks by quality and one by punctuality. It reads both from the top, looks up single scores when that should cost fewer requests than paging on, and stops as soon as nothing unread could change the list.

## Running it

Build it, start the two demo services, which rank 5,000 suppliers, and ask:

    stet build -o tmp/best-ten
    python3 demo/services.py 8470 &
    tmp/best-ten --quality http://127.0.0.1:8470/quality \
      --punctuality http://127.0.0.1:8470/punctuality \
      --quality-weight 0.8 --punctuality-weight 0.2

That takes 29 requests, where reading both rankings would take 200:

    Final: the best 10, with ties.

    place  supplier       score
        1  supplier-3011  88.54
        2  supplier-1331  85.22
        …
       10  supplier-3604  83.42

    Editions: quality 2027-01, punctuality week-1
    Requests: 29 of 500 (18 pages, 11 lookups)

Suppliers with equal scores share a place, and all who tie for the last place are listed. A score is shown as a range, such as `91.2 to 94`, if the supplier's place was certain without it. A supplier that one ranking doesn't list scores 0 there.

Add `--allowance 14`, and the requests run out first. It then says `Not final`, and lists each remaining contender with its bounds, and a last row if someone not yet seen could still win.

| Option | Default | |
|-|-|-|
| `--quality-weight`, `--punctuality-weight` | 0.5 | from 0 to 1,000, with up to 3 decimal places, and not both 0 |
| `--top` | 10 | how many places the list has |
| `--allowance` | 500 | the most requests to make, including retries |
| `--timeout` | 30s | how long to wait for each answer |

It exits with 0 for a final list, 1 if the allowance ran out, 2 for a bad option, 3 if a service failed (the contenders are still listed), and 4 if the output couldn't be written.

## What a service must answer

    GET URL/ranking?offset=50&edition=2027-01
    {"edition": "2027-01", "total": 5000, "offset": 50, "entries": [{"id": "acme", "score": 97.5}, …]}

    GET URL/score?id=acme&edition=2027-01
    {"edition": "2027-01", "id": "acme", "score": 97.5}

- Entries come highest first, with ties in any order that's fixed for the edition. The service chooses the size of a page, up to 16 MB.
- A score is from 0 to 1,000,000 with up to 6 decimal places. Any other is refused, and never rounded. A lookup of a supplier that isn't listed gives 0.
- An edition never changes. The first request names none, and the rest name the one that it got. A service that no longer has that edition answers from its current one, and the command then drops all it has of that ranking and starts it again.

## What's proved, and what's only tested

These are proved, for services that answer as above:

- A list that's judged final has exactly the suppliers, places and ties that reading both editions in full would give.
- When the list is open, each supplier who belongs on it is a contender, or is covered by the bound for those not yet seen.
- Each winner's and contender's real score is within its bounds.
- An answer from another edition empties what was read of that ranking. An honest answer from the same edition is never rejected as a contradiction, and keeps what was read true of that edition.
- No request is made once the bounds have been found to settle the list.
- No more requests are made than the allowance, and the count of those spent is the number of tries.

These are only tested, against a model that reads everything, fake services that fail and change editions, and real sockets:

- Reading the options and the JSON, handing each answer to the right ranking, and printing the result.
- That the test for "settled" isn't too strict: whenever the list is left open, some scores within the bounds would change it.
- Retries, and noticing a service that contradicts itself. One that's wrong without contradicting what was read can't be noticed.
- The choice between a page and a lookup, which is an estimate, and can cost requests but not change the list. On 21 mixes of data and weights, it spends at most two more than the better of only paging and always looking up, and often far fewer.
