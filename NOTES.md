# Notes

## Open question
- Do rule 11's control characters include direction marks, such as U+200E, and the separators U+2028
  and U+2029? They're taken to, because `notices` prints each of them as U+FFFD too. An audit could
  only pass such a line by taking two different names for one person.

## Rules that must always hold
1. I get at most one notice per change, however many of my searches match.
2. I don't hear about a home that's relisted at the same price, if its addresses differ only in the
   ways that README.md says are matched.
3. Once I've been told about a home, I hear again only at a price below the lowest I was told.
4. I never miss news about a home that fits one of my saved searches.
5. I never hear about a home that fits none of my saved searches.
6. The comparison never hides a missing or extra notice, and never makes one up.
7. A history with one of the three slips in README.md is refused with a line's number, and never
   ends in "The matchers agree".
8. Whatever `invent` prints is accepted as a history.
9. An audit never hides a difference or makes one up, and counts each finding under exactly one
   cause.
10. A knock-on always follows an earlier finding for the same person and home.
11. What `notices` prints passes its history's audit, unless a name has control characters.

## Other rules
- A relisting at the same price is news to nobody, even to someone who never heard of the home.
- A withdrawn listing's price is the same price until the home has a new one. It has a new one when
  one of its listings changes price, or it's listed at another price.
- A rise in a listing's price is never news, even into someone's range.
- A relisting at another price is judged like a cut: it's news to those who were never told about
  the home, and to those who were only told higher prices.
- A cut is a price below that listing's own previous price. It's news to someone who was never told.
- What a person was told is kept for good, even if the home is withdrawn or they drop the search.
- Saving a search sends nothing about the homes that are already listed.
- A home can have several listings at once. Each one after its first counts as a relisting.
- An id can be used again once its search is dropped or its listing is withdrawn.
- A history with a bad line, an unreadable address or an impossible event is refused whole, with
  that line's number, before anything else is printed.
- Any Unicode space parts an area's words, so `200000- 320000 Oakfield` is refused even if it has a
  no-break space before Oakfield.
- White space after a carriage return is whatever a blank line may hold, such as a no-break space.
- People's names and ids have to match exactly.
- The address matching keeps the limits that README.md gives, because the spellings that it joins on
  purpose are far more common than the homes that it confuses.
- The older matcher has no bugs unless one is planted, so any other difference is a real finding.
- If output can't be written, the command says so. Its exit code is still 1 if the matchers differ
  or an audit has a finding, and is otherwise 101. A closed pipe ends it quietly with 141.
- A notice whose kind or price differs between the matchers, or between a log and the indexed
  matcher, is both missing and extra.
- A notice that's logged at a withdrawal tells its price about that home. One at a save or a drop
  tells nothing. Each of several notices at one event tells its own price.
- A notice that was owed isn't a finding if neither the log nor the indexed matcher has it.
- In a log's line, only the last comma ends the name, so a name can have commas of its own.
- A log's line that isn't UTF-8 is malformed, even if it's a comment.
- An audit refuses two dashes before it reads anything. Then it refuses a bad history, then a bad
  log, and last a `--from` that's past the last event.
