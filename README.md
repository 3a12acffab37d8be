# Best Ten From Two Rankings

Finds the best ten suppliers by a weighted sum of their scores from two slow services, one that ranks by quality and one by punctuality. It reads both from the top, looks up single scores when that should cost fewer requests than paging on, and stops as soon as nothing unread could change the list.

## Running it

Build it, start the two demo services, which rank 5,000 suppliers, and ask:

    stet build -o tmp/best-ten
    python3 demo/services.py 8470 &
    tmp/best-ten --quality http://127.0.0.1:8470/quality \
      --punctuality http://127.0.0.1:8470/punctuality \
      --quality-weight 0.8 --punctuality-weight 0.2

That takes 29 requests, where reading both rankings would take 200:

    Final: the best 10, with ties.

    place  supplier       score
        1  supplier-3011  88.54
        2  supplier-1331  85.22
        …
       10  supplier-3604  83.42

    Editions: quality 2027-01, punctuality week-1
    Requests: 29 of 500 (18 pages, 11 lookups)

Suppliers with equal scores share a place, and all who tie for the last place are listed. A score is shown as a range, such as `91.2 to 94`, if the supplier's place was certain without it. A supplier that one ranking doesn't list scores 0 there. An id or an edition that could be misread, because of an invisible character, a stray space or an opening quote, is shown as a JSON string, such as `"acme\u200e"`.

Add `--allowance 14`, and the requests run out first. It then says `Not final`, and lists each remaining contender with its bounds, and a last row if someone not yet seen could still win.

| Option | Default | |
|-|-|-|
| `--quality-weight`, `--punctuality-weight` | 0.5 | from 0 to 1,000, with up to 3 decimal places, and not both 0 |
| `--top` | 10 | how many places the list has |
| `--allowance` | 500 | the most requests to make, including retries |
| `--timeout` | 30s | how long to wait for each answer |
| `--saved` | | a file that keeps answers between runs |
| `--as-saved` | | use that file's answers without checking their editions |
| `--both-scores` | | show each winner's quality and punctuality |

It exits with 0 for a final list, 1 if the allowance ran out, 2 for a bad option or a file that's refused, 3 if a service failed (the contenders are still listed), and 4 if the output couldn't be written or the file couldn't be saved.

## What a run can cost

Choosing between a page and a lookup is a guess, so there's a limit: **a run makes at most twice the requests of any sure finish, plus 20.** A *sure finish* is either of these:

- the requests that reading both rankings in full takes;
- at any point when nobody unseen could win, the run's requests so far, plus one for each contender whose score is still a range.

That holds with or without a saved file, for services that don't fail or change their edition or page size.

## Seeing both scores

With `--both-scores`, a final list also has each winner's score in each ranking, before any weight is applied, and 0 where a ranking doesn't list it:

    place  supplier       quality  punctuality  score
        1  supplier-3011  91.4     77.1         88.54
        2  supplier-1331  88.5     72.1         85.22

The option costs no requests, so it can only show what was read. If the list was settled without one of those scores, that's shown as a range, such as `0 to 62.5`. If nothing was read of a ranking, as is usual when its weight is 0, its column says `0 or more`. A list that isn't final is printed as it is without the option.

## Saving what was read

With `--saved FILE`, each usable answer is saved as it comes, and later runs go on from there, whatever their weights, places and allowances. After the run above with `--saved read.json`, weights of 0.7 and 0.3 end with:

    Requests: 5 of 500 (5 pages, 0 lookups)
    Reused: 18 pages, 11 lookups

`Requests` and the allowance count this run alone. `Reused` counts the answers that were in the file at the start and still count at the end.

- A saved ranking counts for nothing, and shows as `(unread)`, until it's checked by asking for its first page, which costs one request. If that's from the saved edition, all of its saved answers count. If it's from another, they're dropped. If it contradicts them, they're dropped and the service has failed.
- With `--as-saved` there are no checks, so a list that the file settles costs nothing, even with the services down. It may be an old list, and the last line ends with `(editions not checked)`.
- If saving fails, no more requests are made, and the report is printed as it stands.
- Runs may be killed, or share a file at the same time. A killed run loses at most its last request.
- A save waits at most 30 seconds for other runs, such as one that's suspended, whatever `--timeout` is. Then it fails, with `another run is using it`.

The file is one JSON object, with `quality` and `punctuality` each left out if nothing of it is saved:

    {"quality": {"service": "9f86…", "pages": […], "lookups": […]}}

`pages` and `lookups` hold one edition's answers, in the form below and in order, with no entry paged twice. `service` is the SHA-256 of the URL as typed, in lowercase hex. A missing file holds nothing. A file is refused and left untouched if it can't be read, isn't in this form, has an answer that isn't valid, contradicts itself, mixes editions within a ranking, or has a ranking from another URL.

## What a service must answer

    GET URL/ranking?offset=50&edition=2027-01
    {"edition": "2027-01", "total": 5000, "offset": 50, "entries": [{"id": "acme", "score": 97.5}, …]}

    GET URL/score?id=acme&edition=2027-01
    {"edition": "2027-01", "id": "acme", "score": 97.5}

- Entries come highest first, with ties in any order that's fixed for the edition. The service chooses the size of a page, up to 16 MB.
- Ids and editions are any text that isn't empty, and are compared byte for byte. One with half a surrogate pair is refused. Other names in an answer are ignored.
- A score is from 0 to 1,000,000 with up to 6 decimal places. Any other is refused, and never rounded. A lookup of a supplier that isn't listed gives 0.
- An edition never changes. The first request names none, and the rest name the one that it got. A service that no longer has that edition answers from its current one, and the command then drops all it has of that ranking and starts it again.
- The fifth time in one run that this happens to the same ranking, its service has failed, with the error `its edition keeps changing`, and the ranking is `(unread)`. A check that finds a new edition doesn't count.

## What's proved, and what's only tested

These are proved of the whole search, under your weights and places, however it ends and however often editions change or requests fail. They suppose only that the answers from the two editions that it ends with are honest, whether saved or fresh. If a ranking ends unread, they hold whatever is in it.

- A final list has exactly the suppliers, places and ties that reading those two editions in full would give. So no score from another edition affects it.
- When the list is open, each supplier who belongs on it is a contender, or is within the bound for those not yet seen.
- Each winner's and contender's real score is within its bounds.
- With `--both-scores`, each winner's real quality and punctuality are what its row says, or within the range that it gives. A score that the search holds is given exactly.

These are proved whatever the services answer:

- A request is only made while the bounds leave the list open. Those bounds take a missing score to be anything from 0 to its ranking's *ceiling*, the most that a supplier further down could score.
- No more requests are made than the allowance, and every try is counted. The search only stops with the list open if the allowance is spent, or it reports a failed service or a failed save.
- No request follows a failure that's judged not worth another try, or that's read as asking for a wait of over a minute.
- No request follows the fifth answer that drops the same ranking for being from another edition than it asked for. The search then ends with that service failed and its ranking unread.
- The search never panics, and judging the list and choosing a request always end.
- Without `--as-saved`, the search only ends with an edition that its service gave as the current one in this run. With it, all that was saved counts by the first request.
- With a file, all that's known is handed over to be saved before each request and at the end. No request follows a save that failed, and the exit code is then 4.
- The times that a save allows for other runs to finish with the file add up to at most 30 seconds.
- A file that's refused at the start gives exit code 2, with no request, no report and no write.
- The report begins with `Final` just when the list is final. Its table gets a row for each winner or contender, and one for those not yet seen if they could still win. No number in those rows is rounded.
- A winner's row has the two extra scores just when `--both-scores` is given, and the same place, id and combined score either way.
- The command searches at most once, with the weights, places and allowance from its options, and prints that search's report. Apart from `--help`, it only exits with 0 after printing a final list, and with 1 after printing an open one with the allowance spent.

These are proved of single steps. That the command takes each step when it should, and uses its result, is only tested:

- Choosing a request never picks a known score, or a ranking that has been read to its end. Nor does it pick a ranking whose weight or ceiling is 0, while the other could still narrow a bound.
- Loading a ranking's saved answers leaves none out, and fails if they mix editions.
- A check that confirms the edition keeps every saved score.
- Any other answer is kept, unless it's from another edition or is found to be a contradiction. Then all that was read of that ranking is dropped.
- An honest answer from a service, including a check, is never taken for a contradiction.

The proofs start from the options and the answers once they've been parsed, and stop at the rows of the table and at the call that saves. They don't say that a whole run ends or that printing the report never panics, and they rely on the claims of Stet's libraries.

These are only tested, against a model that reads everything, fake services that fail and change editions, and real sockets:

- Accepting valid options, sending each request to the right URL, reading the JSON, and that no usable answer is thrown away.
- Laying out the table so that each id can be read back exactly, showing upper bounds once there are any, the lines that give the editions, the requests and the reused answers, and the other exit codes.
- That `--both-scores` changes no request, and nothing in the report of a list that isn't final.
- That a ranking's ceiling is no higher than the last score on its pages, or 0 after the last page. Generated searches are stopped at every request, and each report has to match a model of what had been answered by then.
- The file: its JSON, which files are refused, that what's handed over is written and reads back, that a failed write is noticed, and that a run that changes nothing writes nothing. Generated series of runs have to match a model's reports and file.
- Never paying twice over several runs, and that a split search makes just the requests of a whole one.
- Runs that are killed or suspended, lose power, meet a failing disk or overlap, in simulation. Overlapping runs are also tried for real.
- Retries: which statuses and failures may pass, reading Retry-After, counting the tries in a row, and really waiting. Only the function that chooses each wait is proved.
- That four changes of edition don't end a search.
- Noticing a service that contradicts itself. One that's wrong without contradicting what was read can't be noticed, and lookups aren't counted against its total. A check only sees the first page, so it misses a later score that has changed under the same edition name.
- The limit of twice a sure finish, plus 20. Generated series of searches have to keep it, both with the real guesses and with deliberately bad ones.
- The choice between a page and a lookup within that limit. A poor choice can't change a final list. On 21 tested mixes of data and weights, it spends at most two requests more than the better of only paging and always looking up. Where most of a ranking is tied above 0, it can spend several times as many.
