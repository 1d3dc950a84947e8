# Homes Worth Another Notice
A listings website tells house hunters when a home fits their saved search. Its older matcher, in
Go, tests every search on every change. This command has a replacement that indexes searches by area
and price, and keeps only the Go code's address matching. It gives both the same listing histories,
and reports each notice that the replacement **misses** or sends as an **extra**, with the events
that explain it. It can also audit a log of what the live site really sent.

## Running it
Build it with `stet build`, which needs Go 1.23 or later and a C compiler. That writes the program
to tmp/main, and the folder tmp/main.foreign has to stay beside it. The program calls itself `homes`
in its help and its messages.

    tmp/main compare examples/elm-street.txt        # compare the two matchers on a history
    tmp/main trial                                  # or on 100 invented ones
    tmp/main invent --seed 7 | tmp/main compare -   # or on one, which you can save and edit
    tmp/main notices examples/elm-street.txt        # who hears what; add --older for the Go matcher

Each command has `--help`. The exit code is 1 if the matchers differ or an audit has a finding, and
2 for a bad history, log or option. If output can't be written, 0 becomes 101, and a closed pipe
gives 141.

## Writing a history
A history has one event on each line, oldest first. Blank lines and lines that begin with # are
skipped.

    save SEARCH PERSON LOW-HIGH AREA
    drop SEARCH
    list LISTING PRICE ADDRESS
    reprice LISTING PRICE
    withdraw LISTING

Ids and people are one word each, and prices are whole numbers up to 9223372036854775807. A range
includes both ends, and either may be left out. An address has its area after its last comma. A
history with a bad line is refused with that line's number, but see "Slips in a history" below. One
with no events is refused too, and so is an `--events` below 1.

    $ printf '%s\n' 'save s1 ann 280000-320000 Oakfield' 'list L1 250000 14 Elm St, Oakfield' \
        'reprice L1 290000' 'reprice L1 285000' | tmp/main notices -
    line 3: ann, price rise at 290000
    line 4: ann, price cut at 285000

## Who hears what
A search fits a home if the home is in its area and the price is in its range. There are four kinds
of news:
- A **new home** is a home's first listing.
- A **relisting** is any later listing of it, even if the first is still open. A relisting at the
  same price is news to nobody. That's the price of any open listing of the home, or of one that was
  withdrawn since the home last had a new price.
- A **price cut** takes a listing below its own previous price.
- A **price rise** takes it above that price. It's only news for a search whose range it enters from
  below, and not for one whose range it stays inside, leaves or jumps over.

A person hears news that fits one of their searches, unless they've already been told that price or
a lower one for the home. They get one notice, with the price that's asked, however many of their
searches fit. No other event sends anything, not even saving a search that a listed home fits.
NOTES.md has the finer points.

## Comparing the matchers
The two matchers follow the same rules, so they should agree. To see a report, plant a fault in the
older one:

    $ tmp/main compare examples/elm-street.txt --fault eager
    line 10: missing notice: ann, price cut at 295000
      The indexed matcher had already told ann 290000.
      line  event                                   older      indexed
         2  save s1 ann 200000-320000 Oakfield      -          -
         3  save s2 ann 280000- Oakfield            -          -
         5  list L1 300000 14 Elm Street, Oakfield  new home   new home
         6  reprice L1 290000                       price cut  price cut
         9  reprice L1 310000                       -          -
        10  reprice L1 295000                       price cut  -

                older  indexed  missing  extra
    new home        1        1        0      0
    price cut       3        2        1      0
    relisting       1        1        0      0
    price rise      0        0        0      0
    The matchers differ on 1 notice over 12 events.

The events are the home's, and that person's searches in its area. Beside each is what the matchers
told that person. The first 10 differences are explained, and `--show N` changes that.

| `--fault` | The older matcher then |
|-|-|
| `duplicates` | sends a notice for each matching search |
| `forgetful` | forgets a home when it's withdrawn |
| `eager` | announces every cut, whatever the person was told |
| `once` | never sends a second notice about a home |
| `strict` | leaves out the top price of a range |

## Auditing the live site
`audit HISTORY LOG` says where the site's notices differ from the indexed matcher's, and why. Either
file may be `-`, but not both. `audit - /dev/stdin` isn't refused, but from a pipe it reads the log
as empty, so every notice is `unsent`.

The log has a notice on each line, as `notices` prints them, in any order, and may be empty. It may
name any person and any event, and a repeated line was sent twice. Spacing, blank lines, comments
and carriage returns are as in a history. The first line that's malformed, or whose number isn't an
event's, is refused with its number in the log.

This site skipped Ann's cut to 290000, and later told her of a cut to 295000:

    $ tmp/main audit examples/elm-street.txt examples/elm-street-sent.txt | head -n 15
    line 6: ann, unsent
      line  event                                   log                 indexed
         2  save s1 ann 200000-320000 Oakfield      -                   -
         3  save s2 ann 280000- Oakfield            -                   -
         5  list L1 300000 14 Elm Street, Oakfield  new home at 300000  new home at 300000
         6  reprice L1 290000                       -                   price cut at 290000

    line 10: ann, knock-on
      line  event                                   log                  indexed
         2  save s1 ann 200000-320000 Oakfield      -                    -
         3  save s2 ann 280000- Oakfield            -                    -
         5  list L1 300000 14 Elm Street, Oakfield  new home at 300000   new home at 300000
         6  reprice L1 290000                       -                    price cut at 290000
         9  reprice L1 310000                       -                    -
        10  reprice L1 295000                       price cut at 295000  -

The report goes on to count the findings and people for each cause, and ends with totals as a
comparison's does. There a notice is missing if only the log has it, and extra if only the indexed
matcher does.

A **finding** is one person at one event, where the log's notices differ from the indexed matcher's.
Its cause depends on what was **owed**: what the rules would send them there, had they been told
just what the log says at earlier events. The cause is the first that applies:

| Cause | What happened |
|-|-|
| `duplicate` | More than one notice was logged. |
| `knock-on` | The log has just what was owed, even if that's nothing. Look for an earlier finding for that person and home. |
| `unsent` | A notice was owed, and none was logged. |
| `misworded` | A notice was owed, but the logged one has another kind or price. |
| `not news` | One was logged, but the event isn't a new home, a cut, a relisting at another price or a rise into one of that person's ranges. |
| `no search` | One was logged, but none of that person's searches fits. |
| `already told` | One was logged, but they'd been told that price or a lower one. |

The first 3 findings of each cause are shown, and `--show N` changes that. Each has the events that
`compare` would show, or at a save or a drop just that event.

If the log starts late, `--from N` audits and counts only the events from line N of the history on,
and there has to be one. People are taken to have been told what the indexed matcher sent before
then. The log's lines for those events are checked and then ignored, and the report has `?` for
them.

## Slips in a history
These three slips are refused:
- **A comment after an event.** An area can't have a #, though the rest of an address can, as in
  `14 Elm St #12, Oakfield`. So after a listing, a comment that has a comma in it can't be told from
  the end of the address, and is read as that.
- **A space after a range's hyphen,** as in `200000- 320000 Oakfield`. If a range has no top and its
  area has several words, the first can't be of the digits 0 to 9 alone. `200000- 75015` and
  `200000-400000 29 Palms` are fine. For 29 Palms with no top price, write `200000- 29-Palms`.
- **Lines that end in a carriage return alone.** Only a line feed ends a line, and only white space
  may follow a carriage return, even in a comment.

Others have the shape of a good line, so they're **misread with no warning**:
- **A listing with no price.** `list L1 14 Elm St, Oakfield` is sent at 14. Whoever is told that
  never hears the real price, since it's higher.
- **A space inside a price or a range.** `list L1 300 000 14 Elm St, Oakfield` is sent at 300.
  `-320 000 Oakfield` searches the area "000 Oakfield", and `200000- 320k Oakfield` "320k Oakfield".
- **An address that doesn't end in a comma and its area.** `14 Elm St, Oakfield, OX1 2AB` is in the
  area "OX1 2AB". `14 Elm St, Oakfield OX1 2AB` isn't in Oakfield either, and nor is
  `Flat 2, 14 Elm St，Oakfield`, whose last comma is a wide one.
- **A file that's cut short.** If it ends at `reprice L1 29`, that's a cut to 29. Nothing shows that
  later lines are missing.
- **Files that are joined,** if the first has no last line feed. A listing can then end in
  `Oakfieldreprice L1 290000`, and nobody hears of either event. U+2028 between lines does the same.
- **A soft hyphen** (U+00AD), which can't be seen and parts a word. Inside "Oakfield" it makes
  another area, and inside "Elm" another home.

## Address matching
Two addresses are one home, and two names are one area, if they differ only in:
- Case, in any alphabet. A name matches its upper case as Unicode 17 gives it, even where a letter's
  capital is several characters. So ß matches ss, ﬁ matches fi, and Երևան matches ԵՐԵՒԱՆ. Accents
  count.
- Punctuation. The apostrophes ' and ’ are dropped, and any other counts as a space, apart from the
  comma before the area. So 14-A is 14 A, and not 14A.
- These short forms: St for Street or Saint, Rd, Ave, Ln, Dr, Cl, Ct, Cres, Gdns, Pl, Sq and Ter.
  Flat, Apartment, Apt and Unit are all one word.
- Whether a flat comes first or last. If the part before the area has one of those four words, any
  words may move from its start to its end. Otherwise their order matters.

That has limits both ways:
- **Two homes can be taken for one,** and then someone can miss the second. "Flat 2/1, 14 Elm St"
  matches "Flat 2, 1-14 Elm St", and "Rear Flat, 2 Elm Ct" matches "Flat 2, Elm Ct (Rear)".
- **One home can be taken for two,** and then a relisting is sent as a new home, even at the same
  price. "14 Elm St #12" doesn't match "Flat 12, 14 Elm St", "Flat2" doesn't match "Flat 2", and
  "Café" doesn't match "Cafe". Greek capitals usually drop their accents, so "Αθήνας" doesn't match
  "ΑΘΗΝΑΣ". Typos aren't forgiven either, nor are characters that only look alike, such as ‘ and ',
  or é as one character and as e with an accent.

## What's proved
Four parts are proved, each for whatever it's given. "The same home" and "the same area" mean
whatever the Go address matching says. The proofs don't rule out a panic, running out of memory or
output that can't be written.

**A history,** if its lines are all well formed:
- Each event is about the search or home that its id was last saved or listed for. A new price is
  judged against that listing's previous one.
- It's accepted unless an event is impossible, such as a new price for no listing, or the Go code
  refuses an address or an area. It's then refused with the number of the first such line.

**The indexed matcher,** over a whole history:
- It sends just the notices that "Who hears what" calls for, each with the right kind and price.
- So nobody gets two notices for one change, or hears of a home that fits none of their searches.
  Each notice that a person gets about a home is at a lower price than all their earlier ones.

**A comparison:**
- The older matcher is given each event once, in order. Whatever it sends, the missing and extra
  notices are exactly how that differs from the rules above.
- The agreed, missing and extra notices of a history are each counted once, under their kind.
- Unless `compare` or `trial` refuses its input, its exit code is 1 if any history had a missing or
  an extra notice, and 0 if none had.
- Each difference that's explained is a real one. At a listing or a new price, it comes with just
  the events so far of that home and of that person's searches in its area. The reason that's chosen
  for it is true of the indexed matcher, and so is the price that the reason quotes.

**An audit,** given the notices that were logged at each event and the event that it starts at:
- There's one finding for each person at each audited event where the log differs from the rules
  above, and no other. So a log with just the indexed matcher's notices has none.
- Each finding has the first cause that applies, and they're in order of event and then of person.
- A knock-on follows an earlier finding for the same person and home.
- The agreed, missing and extra notices of the audited events are each counted once, under their
  kind.
- Unless it refuses its input, its exit code is 1 if there's a finding, and 0 if there's none.
- It never runs the older matcher.

`notices` is also proved to ask only the matcher that was chosen. And `compare`, `trial` and `audit`
are proved to give a verdict only after they've checked at least one event. That an invented history
has one is checked on every run.

The index shelves an area's searches by the width of their ranges, as src/search_index.stet
explains. It's proved to look up at most four runs of prices on a shelf, and at most one for a rise
of 1. That doesn't limit how many searches it reads, or how long it takes.

## What's only tested
- The Go code is only tested, and so is that the two matchers agree. They share the address
  matching, so a comparison can't show a mistake in it. Its own tests try every short form against
  every other, flats first and last, and every character against its upper case.
- Reading the command line, a history and a log is only tested. That includes refusing the three
  slips, that nothing is printed before a refusal, that `notices` refuses an empty history, and
  where `--from` starts.
- All that's printed is only tested: the lines of `notices`, a report's words, columns and tables,
  which differences or findings it shows, and the events beside a finding.
- What `notices` prints is tested to pass its history's audit. It may not if a name has control
  characters, which are printed as U+FFFD. Those include direction marks, U+2028 and U+2029.
- Handing the events from one part to the next is only tested, as are the index's speed, the
  invented histories, and that a trial takes each seed in turn and adds up their totals.

Both matchers are tested against a separate, slow model of the rules, and the two reports against
two more. The events in a comparison's report are tested to bring about the same difference on their
own.

## Size
On 200,000 invented events with 20,000 people in 500 areas, `notices` took 2 s and 130 MB, and
29 s with `--older`. On ten times as many of each, the indexed matcher took 16 s and 1.2 GB. A
history is held in memory, and a comparison takes about as long as the older matcher does.

An audit of those 200,000 events and their 584,000 notices took 2 s and 330 MB, and ten times as
many took 21 s and 3.2 GB. With 200,000 events for just 12 people in 3 areas, it took 6 to 9 s.
Its time and memory grow with the number of notices, and 20,000 people in 3 areas get 91 million of
those, which would need an estimated 22 GB.

Two unlikely histories take minutes. One is `notices` when a person has 100,000 copies of a search
that fits 100,000 homes. The other is `compare` with 200,000 open listings of one home, where the
indexed matcher alone takes 1 s. Explaining 200,000 differences at one event takes just 3 s.

## The code
older/ is the Go module, which src/older.go and src/addresses.go connect to the command. For the
replacement, start at src/matcher.stet. src/rules.stet has the rules that it's proved to follow.
src/audit.stet and src/audit_rules.stet are the same pair for an audit. A module's tests are beside
it, those of whole commands are in src/end_to_end/, and the scripts in test/ run the built program.
