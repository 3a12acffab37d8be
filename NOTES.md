# Notes

## Open questions about the spec
None.

## Rules that must always hold
1. A list that's called final is the one I'd get by reading both rankings in full: the same suppliers, in the same places, with the same ties.
2. Once the bounds settle the list, no more requests are made.
3. Scores from different editions of one ranking are never mixed.
4. No more requests are made than I allowed, and the count that I'm shown is the number that were made.
5. If the list isn't final, I'm told so, and nobody who could still win is left out without a warning.
6. A supplier's real combined score is always within the bounds that I'm shown.
7. I never pay twice: apart from the checks, a saved answer isn't asked for again. Runs that overlap may each pay for the same answer. With `--as-saved`, the same weights and places, and services that neither change nor fail, a search split over several runs makes exactly the requests that one run would.
8. Rules 1 to 6 hold for saved answers as for fresh ones.
9. Without `--as-saved`, a saved ranking counts for nothing until its service's first page has confirmed its edition.
10. Each usable answer is saved before the next request or the report, and no request follows a save that failed.
11. Runs that are killed, fail or overlap never leave a file that the next run refuses. A killed run loses at most its last request.
12. A file that's refused is left untouched, and a run that changes nothing writes nothing.
13. The file never holds a URL, which may have my key in it.
14. What the quality and punctuality columns say of a winner is true of that supplier, in the editions that the report names.
15. `--both-scores` never changes who is on the list, their order or their ties.
16. With steady services, no run makes more than twice the requests of a sure finish, plus 20. README.md says what those are.
17. No request follows a ranking's fifth change of edition in a run.
18. No save waits over 30 seconds for other runs.

## Other rules that a user would notice
- The services have the API that README.md defines.
- Suppliers with equal combined scores share a place, and everyone tied for the last place is listed, so a list can be longer than asked.
- The list is its suppliers, their order and their ties. No request is spent just to learn a winner's exact score, so a score may be shown as a range.
- `--both-scores` spends no request. A score that hasn't been read is shown as a range from 0 to the last score on that ranking's pages, even if the ranking would turn out not to list the winner. It's `0` if those pages have ended or reached 0, and `0 or more` if the ranking is unread, which includes a saved one that wasn't checked.
- A supplier that only one service ranks scores 0 in the other ranking, and can still win.
- A page and a lookup each cost one request.
- The plan guesses that unread scores keep falling, so it pages through a long tie where lookups might have ended the search. With 5,000 suppliers all tied on quality, it takes 40 requests where about 13 would do.
- Saved lookups count toward what the plan may spend on guesses. Once there are as many as both rankings have pages, it only pages, or looks up scores where that's sure to be shorter than the pages that are left.
- For rule 16, a service has changed its page size if that differs from its saved pages'.
- The bounds come from scores alone, and lookups aren't counted against a ranking's total. So if they happen to find every entry that a ranking has left, it may still be asked again.
- Requests are made one at a time, since the answer to one may settle the list.
- A try that fails counts as a request, even if it couldn't connect.
- A timeout, a broken connection or a status of 408, 429 or 5xx is tried up to three times in a row, after 1 s and then 2 s. A longer Retry-After is obeyed up to a minute, and one above that ends the search. Any other failure ends it at once. A 4xx or 5xx is judged by its status and Retry-After, even if its body breaks off or is too large. An answer that has no length and isn't JSON counts as a broken connection.
- If the last allowed request fails, the exit code is that of a failed service.
- A service that contradicts itself within an edition ends the search, and none of its scores count toward the contenders.
- A ranking whose weight is 0, or whose pages have reached a score of 0, is only read on if suppliers that score 0 could be on the list.
- Tied suppliers are listed by the bytes of their ids. Contenders are listed by their lower bounds.
- An id that's over 50 columns wide is shown in full, and sticks out of its column.
- Until a ranking's first page has been read, contenders are shown with no upper bound.
- A check has to match the saved total, and the saved entries in their order, ties included. If it goes further than the saved pages, the rest of it is saved as one more page.
- A check that gets no usable answer leaves the saved ranking unchecked, and in the file.
- A file is refused if it's empty, has a null or a name of its own beside the rankings or their three fields, has a ranking with no pages, or has two scores for one supplier. Other names inside an answer are ignored, and aren't saved.
- The limit of 16 MB doesn't apply to a saved page.
- A failed save gives exit code 4 even if the list is final or a service failed too. The answer that couldn't be saved still counts in that report.
- A save that fails after stalling for 30 s, as it may in a run that was suspended, is tried up to twice more.
- Runs that overlap only wait for each other's saves, and their answers from one edition are merged. If their editions differ or their answers disagree, the last to save that ranking wins. A run that drops a ranking leaves another edition of it in the file.
- If the file becomes one that would be refused while a run is going, that run's next save fails and leaves it untouched.
