# Notes

## Open questions about the spec
None.

## Rules that must always hold
These are in the buyer's words, and hold for saved answers as for fresh ones.

1. Whatever the options, a list that's called final is the one I'd get by reading both rankings in full: the same suppliers, in the same places, with the same ties.
2. Once the bounds settle who is on the list, their order and their ties, no more requests are made, even to learn a winner's exact scores.
3. Scores from different editions of one ranking are never mixed.
4. No more requests are made than I allowed, and the count that I'm shown is the number that were made.
5. If the list isn't final, I'm told so, and nobody who could still win is left out without a warning.
6. Each score or range that I'm shown, whether it's combined or from one ranking, is true of that supplier in the editions that the report names.
7. With steady services, no run makes more than twice the requests of a sure finish, plus 20. README.md says what those are. A service whose page size differs from its saved pages' isn't steady.
8. No request follows a ranking's fifth change of edition in a run.
9. I never pay twice: apart from the checks, a saved answer isn't asked for again. Runs that overlap may each pay for the same answer. With `--as-saved`, the same weights and places, and services that neither change nor fail, a search split over several runs makes exactly the requests that one run would.
10. Without `--as-saved`, a saved ranking counts for nothing until its service's first page has confirmed its edition.
11. Each usable answer is saved before the next request or the report, and no request follows a save that failed.
12. No save waits over 30 seconds for other runs.
13. Runs that are killed, fail or overlap never leave a file that the next run refuses. A killed run loses at most its last request.
14. A file that's refused is left untouched, and a run that changes nothing writes nothing. If the file becomes one that would be refused while a run is going, that run's next save fails and leaves it untouched too.
15. The file never holds a URL, which may have my key in it.

## Other rules that a user would notice

### The report
- Tied suppliers are listed by the bytes of their ids. Contenders are listed by their lower bounds.
- An id that's over 50 columns wide is shown in full, and sticks out of its column.
- Contenders are shown with no upper bound while a ranking whose weight is above 0 is unread.
- With `--both-scores`, an unread score's range ends at the last score on that ranking's pages, even if the ranking would turn out not to list the winner. The score is `0` if those pages have ended or reached 0.

### Requests
- Requests are made one at a time, since the answer to one may settle the list.
- Each try at a page or a lookup costs one request, even if it fails or couldn't connect.
- A ranking whose weight is 0, or whose pages have reached a score of 0, is only read on if suppliers that score 0 could be on the list.
- The bounds come from scores alone, and lookups aren't counted against a ranking's total. So if they happen to find every entry that a ranking has left, it may still be asked again.
- Saved lookups count toward what the plan may spend on guesses. Once there are as many as both rankings have pages, it only pages, or looks up scores where that's sure to be shorter than the pages that are left.

### Failures
- A timeout, a broken connection or a status of 408, 429 or 5xx is tried up to three times in a row, after 1 s and then 2 s. A longer Retry-After is obeyed up to a minute, and one above that ends the search. Any other failure ends it at once.
- A 4xx or 5xx is judged by its status and Retry-After, even if its body breaks off or is too large. An answer that has no length and isn't JSON counts as a broken connection.
- If several exit codes apply, the highest is given. So a failure on the last allowed request gives 3, and a failed save gives 4 even if the list is final or a service failed too.
- An answer that couldn't be saved still counts in that run's report.
- A save that fails after stalling for 30 s, as it may in a run that was suspended, is tried up to twice more.

### The saved file
- A check has to match the saved total, and the saved entries in their order, ties included. If it goes further than the saved pages, the rest of it is saved as one more page. If it gets no usable answer, the ranking stays in the file, unchecked.
- A file is refused if it's empty, has a null or a name of its own beside the rankings or their three fields, has a ranking with no pages, or has two scores for one supplier. Other names inside an answer are ignored, and aren't saved.
- The limit of 16 MB doesn't apply to a saved page.
- Runs that overlap only wait for each other's saves, and their answers from one edition are merged. A run that drops a ranking leaves another edition of it in the file.
