# Best Ten From Two Rankings

This command is for a buyer who wants the best ten suppliers by quality and punctuality, when two slow services each rank thousands of them by one of those. It combines each supplier's two scores under the buyer's weights. It reads both rankings from the top, looks up single scores when that should cost fewer requests than paging on, and stops as soon as nothing unread could change the list.

## Running it

These lines build the command, start two demo services that rank 5,000 suppliers, wait until they're listening, and ask for the list. The demo stops by itself after ten minutes.

    stet build -o tmp/best-ten
    python3 demo/services.py 8470 &
    curl --silent --retry 5 --retry-connrefused --output /dev/null http://127.0.0.1:8470
    tmp/best-ten --quality http://127.0.0.1:8470/quality \
      --punctuality http://127.0.0.1:8470/punctuality \
      --quality-weight 0.8 --punctuality-weight 0.2

That takes 29 requests, where reading both rankings would take 200:

    Final: the best 10, with ties.

    place  supplier       score
        1  supplier-3011  88.54
        2  supplier-1331  85.22
        …
       10  supplier-3604  83.42

    Editions: quality 2027-01, punctuality week-1
    Requests: 29 of 500 (18 pages, 11 lookups)

Suppliers with equal scores share a place, and all who tie for the last place are listed. A score is shown as a range, such as `91.2 to 94`, if the supplier's place was certain without it. A supplier that one ranking doesn't list scores 0 there. An id or an edition that could be misread, because of an invisible character, a stray space or an opening quote, is shown as a JSON string, such as `"acme\u200e"`.

Add `--allowance 14`, and the requests run out first. It then says `Not final`, and lists each remaining contender with its bounds, and a last row if someone not yet seen could still win.

| Option | Default | |
|-|-|-|
| `--quality-weight`, `--punctuality-weight` | 0.5 | from 0 to 1,000, with up to 3 decimal places, and not both 0 |
| `--top` | 10 | how many places the list has |
| `--allowance` | 500 | the most requests to make, including retries |
| `--timeout` | 30s | how long to wait for each answer |
| `--saved` | | a file that keeps answers between runs |
| `--as-saved` | | use that file's answers without checking their editions |
| `--both-scores` | | show each winner's quality and punctuality |

It exits with 0 for a final list, 1 if the allowance ran out, 2 for a bad option or a file that's refused, 3 if a service failed (the contenders are still listed), and 4 if the output couldn't be written or the file couldn't be saved.

## What a run can cost

Choosing between a page and a lookup is a guess, so there's a limit: **a run makes at most twice the requests of any sure finish, plus 20.** A *sure finish* is either of these:

- the requests that reading both rankings in full takes;
- at any point when nobody unseen could win, the run's requests so far, plus one for each contender whose score is still a range.

That holds with or without a saved file, for services that don't fail or change their edition or page size.

## Seeing both scores

With `--both-scores`, a final list also has each winner's score in each ranking, before any weight is applied, and 0 where a ranking doesn't list it:

    place  supplier       quality  punctuality  score
        1  supplier-3011  91.4     77.1         88.54
        2  supplier-1331  88.5     72.1         85.22

The option costs no requests, so it can only show what was read. If the list was settled without one of those scores, that's shown as a range, such as `0 to 62.5`. If nothing was read of a ranking, as is usual when its weight is 0, its column says `0 or more`. A list that isn't final is printed as it is without the option.

## Saving what was read

With `--saved FILE`, each usable answer is saved as it comes, and later runs go on from there, whatever their weights, places and allowances. After the run above with `--saved read.json`, weights of 0.7 and 0.3 end with:

    Requests: 5 of 500 (5 pages, 0 lookups)
    Reused: 18 pages, 11 lookups

`Requests` and the allowance count this run alone. `Reused` counts the answers that were in the file at the start and still count at the end.

- A saved ranking counts for nothing, and shows as `(unread)`, until it's checked by asking for its first page, which costs one request. If that's from the saved edition, all of its saved answers count. If it's from another, they're dropped.
- With `--as-saved` there are no checks, so a list that the file settles costs nothing, even with the services down. It may be an old list, and the last line ends with `(editions not checked)`.
- If saving fails, no more requests are made, and the report is printed as it stands.
- Runs may be killed, or share a file at the same time. A killed run loses at most its last request.
- A save waits at most 30 seconds for other runs, such as one that's suspended, whatever `--timeout` is. Then it fails, with `another run is using it`.

The file is one JSON object, with `quality` and `punctuality` each left out if nothing of it is saved:

    {"quality": {"service": "9f86…", "pages": […], "lookups": […]}}

`pages` and `lookups` hold one edition's answers, in the form below and in order, with no entry paged twice. `service` is the SHA-256 of the URL as typed, in lowercase hex. A missing file holds nothing. A file is refused and left untouched if it can't be read, isn't in this form, has an answer that isn't valid, contradicts itself, mixes editions within a ranking, or has a ranking from another URL.

## What a service must answer

    GET URL/ranking?offset=50&edition=2027-01
    {"edition": "2027-01", "total": 5000, "offset": 50, "entries": [{"id": "acme", "score": 97.5}, …]}

    GET URL/score?id=acme&edition=2027-01
    {"edition": "2027-01", "id": "acme", "score": 97.5}

- Entries come highest first, with ties in any order that's fixed for the edition. The service chooses the size of a page, up to 16 MB.
- Ids and editions are any text that isn't empty, and are compared byte for byte. One with half a surrogate pair is refused. Other names in an answer are ignored.
- A score is from 0 to 1,000,000 with up to 6 decimal places. Any other is refused, and never rounded. A lookup of a supplier that isn't listed gives 0.
- An edition never changes. The first request names none, and the rest name the one that it got. A service that no longer has that edition answers from its current one, and the command then drops all it has of that ranking and starts it again.
- The fifth time in one run that this happens to the same ranking, its service has failed, with the error `its edition keeps changing`, and the ranking is `(unread)`. A check that finds a new edition doesn't count.

## What's proved, and what's only tested

### What you can rely on

It's proved that **a list that's called final is the one that reading both rankings in full would give**, with the same suppliers, places and ties, under your weights. It's the list of the two editions that the search ends with, so no score from another edition affects it. If the list isn't final, everyone who belongs on it is a contender, or is within the bound for those not yet seen. Each listed supplier's real score is within its bounds. The same goes for the two scores that `--both-scores` adds, which are exact if the search holds them.

All of that holds however the search ends, and however often editions change or requests fail. It supposes only that the answers from those two editions are honest, whether they're saved or fresh. If a ranking ends unread, it holds whatever is in that ranking.

The following are proved whatever the services answer.

- **Your allowance is kept.** Every try is counted, and none goes beyond the allowance. A request is only made while the bounds leave the list open. Those bounds take a missing score to be anything from 0 to its ranking's *ceiling*, the most that a supplier further down could score.
- **The search stops for a reason.** It never panics, and only leaves the list open if the allowance is spent, or it reports a failed service or a failed save. No request follows a failed save, a failure that's judged not worth another try, or one that's read as asking for a wait of over a minute. Nor does one follow a ranking's fifth change of edition, which leaves that service failed and its ranking unread.
- **The report is that of your search.** The command searches at most once, with your weights, places and allowance, and its report begins with `Final` just when the list is final. The table has a row for each winner or contender, and one for those not yet seen if they could still win, and no number in it is rounded. A winner's row has the two extra scores just when you ask for them, and the same place, id and combined score either way.
- **Exit codes 0 and 1 mean what they say.** Apart from `--help`, 0 only follows a final list that was printed, and 1 an open list that was printed with the allowance spent. A failed save gives 4. A file that's refused at the start gives 2, with no request, no report and no write.
- **Saved editions are checked.** Without `--as-saved`, the search only ends with an edition that its service gave as the current one in this run. With it, all that was saved counts by the first request.
- **Saving isn't put off.** All that's known is handed over to be saved before each request and at the end. The times that a save allows for other runs add up to at most 30 seconds.

Some single steps are proved too, though it's only tested that the command takes each one when it should, and uses its result. Judging the list and choosing a request always end. The choice is never a known score or a ranking that has been read to its end, nor a ranking whose weight or ceiling is 0 while the other could still narrow a bound. Loading a ranking's saved answers leaves none out and fails if they mix editions, and a check that confirms the edition keeps every saved score. Any other answer is kept, unless it's from another edition or is found to be a contradiction, which drops all that was read of that ranking. An honest answer is never taken for a contradiction.

### What's only tested

The proofs start once the options and the answers have been parsed, and stop at the rows of the table and at the call that saves. They rely on the claims of Stet's libraries, and they don't say that a whole run ends or that printing the report never panics. The rest is tested against a model that reads everything, fake services that fail and change editions, and real sockets.

- **What a run costs is only tested.** Generated series of searches have to keep the limit of twice a sure finish plus 20, both with the real guesses and with deliberately bad ones. On 21 mixes of data and weights, the command spends at most two requests more than the better of only paging and always looking up. Tests also check that no answer is paid for twice, that a split search makes just the requests of a whole one, and that `--both-scores` changes no request.
- **That the bounds are tight is only tested.** A ranking's ceiling should be the last score on its pages, or 0 after the last page, and no usable answer should be thrown away. Generated searches are stopped at every request, and each report has to match a model of what had been answered by then.
- **Talking to the services is only tested.** That covers sending each request to the right URL, reading the JSON, noticing a contradiction, and going on after four changes of edition. It also covers retries, of which only the function that chooses each wait is proved.
- **The file itself is only tested.** That covers its JSON, which files are refused, that what's handed over is written and reads back, that a failed write is noticed, and that a run that changes nothing writes nothing. In simulations, runs are killed or suspended, lose power, meet a failing disk and overlap. Overlapping runs are also tried for real.
- **The rest of the command line and the report is only tested.** That covers accepting valid options, laying out the table so that ids can be read back, showing upper bounds once there are any, the lines below the table, the other exit codes, and that `--both-scores` leaves an open list as it is.

## Known limits

- A service that's wrong without contradicting what was read can't be noticed. In particular, a check only sees the first page, so it misses a score that's corrected further down under the same edition name.
- One answer that contradicts its edition, even in a check, drops all that's read or saved of that ranking. Its service has then failed.
- If overlapping runs have different editions of a ranking, or answers that disagree, the last to save it wins. So a slow run can save an older edition over a newer one.
- A service that closes connections without saying so costs extra tries, which count against the allowance.
- The command guesses that unread scores keep falling, so it can page through a long tie where lookups would do. With the demo's punctuality, every quality at 100 and the default options, it takes 41 requests where 12 would be enough.
- Ids that differ only in how an accent is encoded look alike in a report, and an id can look like `(anyone not yet seen)`.
- From 1,000 up, the counts of pages and lookups have commas, and the total has none, as in `Requests: 1560 of 20000 (1,044 pages, 516 lookups)`.

## Working on it

Start with src/search.stet, which has the search's loop and most of the claims above. It asks src/knowledge.stet whether the list is settled, and src/plan.stet what to request next. NOTES.md has the rules that a change has to keep.

Each module's tests are beside it. Those in src/end_to_end/ run the whole command against the fake services in src/testing/, and compare it with the model in src/model.tests. test/run.py tries the built program over real sockets. To check everything, run `stet prove --thorough` and then `stet test --thorough --scripts`.
