# Notes

## Rules that must always hold
1. I get at most one notice per change, however many of my searches match.
2. I don't hear about a home that's relisted at the same price, even if I never heard of it before,
   so long as its addresses differ only in the ways that README.md says are matched. A withdrawn
   listing's price counts until the home has a new one: until one of its listings changes price, or
   the home is listed at another price.
3. Once I've been told about a home, I hear again only at a price below the lowest I was told. That
   lasts for good, even if the home is withdrawn or I drop the search.
4. I never miss news about a home that fits one of my saved searches.
5. I never hear about a home that fits none of my saved searches.
6. The comparison never hides a missing or extra notice, and never makes one up.
7. A history with one of the first three slips in README.md is refused with a line's number, and
   never ends in "The matchers agree".
8. Whatever `invent` prints is accepted as a history.
9. An audit never hides a difference or makes one up, and counts each finding under exactly one
   cause.
10. A knock-on always follows an earlier finding for the same person and home.
11. What `notices` prints passes its history's audit, unless a name has control characters.
    Those include direction marks, U+2028 and U+2029.
12. A rise that enters none of my ranges sends me nothing. A rise that enters one is news, even if
    the home already fitted another. Its notice follows rule 3, and its price counts as told.
13. With no fault planted, the two matchers agree.
14. I'm never told that the matchers or a log agree when no event was checked.
15. A street or an area always matches its own upper case, as Unicode gives it.

## Other rules
- An id can be used again once its search is dropped or its listing is withdrawn.
- People's names and ids have to match exactly.
- A bad history is refused whole, before anything else is printed. Its first malformed line is the
  one that's reported, even if an unreadable address or an impossible event comes before it.
- A line of a history or a log that isn't UTF-8 is malformed, even if it's a comment.
- Any Unicode space parts an area's words, so `200000- 320000 Oakfield` is refused even if it has a
  no-break space before Oakfield.
- White space after a carriage return is whatever a blank line may hold, such as a no-break space.
  Every kind of line is read as if that ending weren't there.
- In a log's line, only the last comma ends the name, so a name can have commas of its own.
- A notice whose kind or price differs between the matchers, or between a log and the indexed
  matcher, is both missing and extra.
- A notice that's logged at a withdrawal tells its price about that home. One at a save or a drop
  tells nothing. Each of several notices at one event tells its own price.
- An audit refuses two dashes before it reads anything. Then it refuses a bad or empty history, then
  a bad log, and last a `--from` that's past the last event.
- If output can't be written, the command says so, unless a pipe was closed.
