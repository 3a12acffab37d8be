# Notes

## Open questions about the spec
- **What do the two services look like?** SPEC.md gives no API, so README.md defines a small one. Only src/service.stet would change for another.
- **What does "including ties" ask for?** We take it that suppliers with equal combined scores share a place, and that everyone tied for tenth is listed, so a list can be longer than ten.
- **Are the scores part of "the list"?** We take the list to be its suppliers, their order and their ties. No request is spent just to learn a winner's exact score, so a score may be shown as a range.
- **What about a supplier that only one service ranks?** It scores 0 in the other ranking, and can still win.
- **What does a request cost?** A page and a lookup each cost one request.
- **Will most of a ranking often be tied?** The plan guesses that unread scores keep falling, so it pages through a long tie where lookups might have ended the search. With 5,000 suppliers all tied on quality, it takes 40 requests where about 13 would do. Trying lookups first would mend that, but can double the cost for a five-star ranking.
- **Should a ranking's total count toward "nothing unread could change the answer"?** We take the bounds to come from scores alone. So if lookups happen to find every entry that a ranking has left, it may still be asked again. That was only seen with pages of one entry. The alternative is to count those lookups, and call the ranking complete.

## Rules that must always hold
1. A list that's called final is the one I'd get by reading both rankings in full: the same suppliers, in the same places, with the same ties.
2. Once the bounds settle the list, no more requests are made.
3. Scores from different editions of one ranking are never mixed.
4. No more requests are made than I allowed, and the count that I'm shown is the number that were made.
5. If the list isn't final, I'm told so, and nobody who could still win is left out without a warning.
6. A supplier's real combined score is always within the bounds that I'm shown.

## Other rules that a user would notice
- Requests are made one at a time, since the answer to one may settle the list.
- A try that fails counts as a request, even if it couldn't connect.
- A timeout, a broken connection or a status of 408, 429 or 5xx is tried up to three times in a row, after 1 s and then 2 s. A longer Retry-After is obeyed up to a minute, and one above that ends the search. Any other failure ends it at once. A 4xx or 5xx is judged by its status and Retry-After, even if its body breaks off or is too large. An answer that has no length and isn't JSON counts as a broken connection.
- If the last allowed request fails, the exit code is that of a failed service.
- A service that contradicts itself within an edition ends the search, and none of its scores count toward the contenders.
- A ranking whose weight is 0, or whose pages have reached a score of 0, is only read on if suppliers that score 0 could be on the list.
- Tied suppliers are listed by the bytes of their ids. Contenders are listed by their lower bounds.
- An id that's over 50 columns wide is shown in full, and sticks out of its column.
- Until a ranking's first page has been read, contenders are shown with no upper bound.
