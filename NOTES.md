# Notes

## Open questions
1. **Is a relisting at the same price news to someone who never heard of the home?** SPEC.md says
   without exception that it isn't news, so nobody hears, even if their search is newer than the
   first listing. They hear at the next cut, or at a relisting at another price.
2. **Is a price rise ever news?** SPEC.md names only new homes, cuts and relistings. So nobody hears
   of a rise, even one that lifts a home over the bottom of their price range.
3. **Should the older module have bugs?** SPEC.md gives it none, so it follows the same rules by
   its own method, and any difference is a real finding. Faults can be switched on in it, to show
   what a report looks like and that the comparison notices them.
4. **Should the address matching be made cleverer?** SPEC.md keeps it, and it has two limits.
   - It ignores punctuation, so "Flat 2/1, 14 Elm St" and "Flat 2, 1-14 Elm St" are one home, and so
     are "Rear Flat, 2 Elm Ct" and "Flat 2, Elm Ct (Rear)". Someone can then miss the second. Giving
     punctuation a meaning would part "Unit 2/14 Elm St" from "Unit 2, 14 Elm St".
   - Characters that only look alike don't match: é as one character or as e and an accent, ﬁ and
     fi, or ʼ and an apostrophe. Mending the first two needs a Go package that isn't standard.
5. **For how long is a withdrawn listing's price "the same price"?** Until the home has a new one.
   So a home that goes from 300,000 to 310,000 and is relisted at 300,000 is news to anyone who
   wasn't told that price, even if a second agent asked the 310,000. The alternative is for good,
   which would hide that drop from those who were only told 310,000.
6. **Should a history be read more strictly?** An area takes the rest of its line, and any name is
   an area. So a comment after an event, or a stray space as in `100- 200 Oak`, gives an area that
   nothing else is in. A file whose lines end in a carriage return alone is read as one line. A
   comparison can then say that the matchers agree. The alternative is to refuse such lines.

## Rules that must always hold
1. I get at most one notice per change, however many of my searches match.
2. I don't hear about a home that's relisted at the same price, however its address is spelled.
3. Once I've been told about a home, I hear again only at a price below the lowest I was told.
4. I never miss news about a home that fits one of my saved searches.
5. I never hear about a home that fits none of my saved searches.
6. The comparison never hides a missing or extra notice, and never makes one up.

## Other rules
- A home has a new price when one of its listings changes price, or it's listed at another price.
  README.md says what the same price is.
- A relisting at another price is judged like a cut: it's news to those who were never told about
  the home, and to those who were only told higher prices.
- A cut is a price below that listing's own previous price. It's news to someone who was never told.
- What a person was told is kept for good, even if the home is withdrawn or they drop the search.
- Saving a search sends nothing about the homes that are already listed.
- A home can have several listings at once. Each one after its first counts as a relisting.
- An id can be used again once its search is dropped or its listing is withdrawn.
- A history with a bad line, an unreadable address or an impossible event is refused whole, with
  that line's number, before anything else is printed.
- Address matching doesn't forgive typos or accents. People's names and ids have to match exactly.
- If a street has the word Flat, Apt, Apartment or Unit, any words may move from its start to its
  end. Otherwise their order matters.
- Punctuation other than an apostrophe counts as a space, so 14-A is 14 A and not 14A.
- If output can't be written, the command says so. Its exit code is still 1 if the matchers differ,
  and is otherwise 101. A closed pipe ends it quietly with 141.
- A notice whose kind or price differs between the matchers is both missing and extra.
