# Reviews

## 2027-01-07, at e9fbe6d
Two small bugs, both in reading text. None was found in who hears what, or in an audit's findings.

### What was tried
- 1,200 random histories against a separate model, with ties, reused ids, several listings of a
  home, odd names and prices up to the largest. `notices`, `notices --older` and `compare` agreed
  with it. So did `audit`'s findings, causes and counts, on damaged logs and with `--from`.
- Byte order marks, line endings, Unicode spaces, control characters, every letter against its
  capitals, empty files, links, the ends of each option's range, a full disk and a closed pipe.
- `notices` piped into `audit`, 1.5 million notices at one event, an address of 22 MB, and rises
  that stay inside 25,000 ranges and jump over as many. README.md's two reports are as printed.

### Bugs
**1. A name doesn't match its own capitals if one of its letters has a capital of several
characters.** Someone then misses a home, and nothing warns of it.

    save s1 ann 200000-320000 Երևան
    list L1 300000 14 Աբովյան, ԵՐԵՒԱՆ

- Right: `line 2: ann, new home at 300000`. The second area is Unicode's upper case of the first,
  Yerevan, and README.md says that case is ignored "in any alphabet".
- Seen: `notices` prints nothing, and exits 0.

It also breaks rule 2 of NOTES.md. Here the second street is the upper case of the first:

    save s1 ann - Αθήνα
    list L1 300000 5 Μαΐου, Αθήνα
    withdraw L1
    list L2 300000 5 ΜΑΪ́ΟΥ, Αθήνα

- Right: a notice at line 2 alone, since line 4 is a relisting at the same price.
- Seen: also `line 4: ann, new home at 300000`.

101 letters fail in this way. Most are of older Greek, or are ligatures such as ﬁ. ß works.

**2. A no-break space after a carriage return gets a good line refused.** Earlier closing notes
mention this too.

    printf 'save s1 ann - Oakfield\ndrop s1\r\302\240\n' | tmp/main notices -

- Right: no output, and exit code 0. NOTES.md says that white space after a carriage return is
  "whatever a blank line may hold, such as a no-break space".
- Seen: `homes: line 2: expected drop SEARCH`, and exit code 2. `reprice` and `withdraw` are refused
  too, while `list` and a log's lines are accepted with that ending.

### For the owner to decide
Each of these was seen, and may be as you want it. README.md or NOTES.md names the first five.
- **A rise into my range is silent if I was told a lower price.** Ann wants 280000-320000 and hears
  of a home at 300000. It falls to 250000 and rises to 310000, and she hears nothing. This is the
  open question in NOTES.md.
- **A comment that has a comma hides a listing.** `list L1 300000 14 Elm St, Oakfield # nice, big`
  is in the area "big". Nobody in Oakfield would hear, and `compare` says that the matchers agree.
- **Two homes are taken for one.** After "Flat 2/1, 14 Elm St" at 300000, Ann never hears of
  "Flat 2, 1-14 Elm St" at 310000.
- **One home is taken for two,** so a relisting at the same price is sent as a new home. Besides
  README.md's "14 Elm St #12", that happens with "Flat2" and "Flat 2", with "King‘s Rd" and
  "King's Rd", and with "Αθήνας" and "ΑΘΗΝΑΣ", though Greek capitals usually drop their accents.
- **A name with a direction mark fails the audit of what `notices` printed.** Its one notice gives
  two findings, `unsent` and `no search`, under names that are printed alike.
- **Other slips are misread without a word,** and exit 0:
  - `list L1 300 000 14 Elm St, Oakfield` tells people of a home at 300.
  - `save s1 ann 200000- 320k Oakfield` and `save s1 ann -320 000 Oakfield` match nothing in
    Oakfield.
  - `14 Elm St, Oakfield, OX1 2AB` is in the area "OX1 2AB".
  - A file that begins with a comment, and whose lines end in U+2028, gets "The matchers agree over
    0 events".
- **A history with one byte that isn't UTF-8 is refused with no line number,** as when Café is in
  Latin-1. A test expects that, but README.md promises a bad line's number, and a log's is given.
- **`compare` is slow to explain a great many differences at one event.** Give 200,000 people the
  search `-5 Oakfield`, and list one home there at 5. `compare --fault strict --show 200000` took
  153 s, where `audit` showed as many findings in 2 s. It isn't counted as a bug, since
  `--show 100000` added no time on 100,000 invented events crowded into 3 areas.

## 2027-01-07, a second look, at ebb812d
One more bug, which is very small. The code hasn't changed since the review above, and its two bugs
are still there.

### What was tried
- `compare` with each of the five faults on 300 random histories, against a separate model: the
  differences, the events and columns beside them, the totals and the exit code. 644 of the reports
  were run again as histories, and each gave its own difference.
- The events and cells of 500 audits against that model, and which findings `--show` picks.
- `trial` with the least and greatest seeds, people and areas, and the `invent` commands that it
  prints. 200,000 histories ran in 14 MB.
- Every character in a name, through both matchers and an audit. Every punctuation mark in an
  address, and all 21,844 streets of up to seven words from `flat`, `1`, `11` and `z`.
- Pipes that stall for two minutes on either side, named and non-blocking pipes, closed streams, and
  output that fails partway. The Go processes were killed during a comparison, which then either
  finished rightly or exited 101.
- One home with 200,000 cuts or agents, and 100,000 copies of one search or one line of a log.

### Bugs
**3. What `notices` prints fails its audit if a name has a character from U+10FE80 to U+10FEFF.**
Those are for private use, so hardly anyone will meet this.

    printf 'save s1 ann\364\217\272\200 - Oakfield\nlist L1 300000 14 Elm St, Oakfield\n' > history
    tmp/main notices history | tmp/main audit history -

- Right: "The log agrees", and exit code 0. Rule 11 of NOTES.md excepts only control characters,
  direction marks, U+2028 and U+2029. No other character breaks that rule.
- Seen: the name is printed with U+FFFD. The audit has two findings, `no search` and `unsent`, and
  exits 1.

### For the owner to decide
Each of these was seen. In the histories, Ann's search is `-320000 Oakfield`.
- **More slips are misread without a word,** and exit 0:
  - `list L1 14 Elm St, Oakfield`, with no price, tells Ann of a home at 14. She then never hears
    its real price, since `reprice L1 290000` is a rise.
  - A file that's cut short at `reprice L1 29` tells her of a cut to 29.
  - Joining two files, if the first has no last line feed, can give a listing that ends in
    `Oakfieldreprice L1 290000`. She hears of neither event.
  - A soft hyphen, which can't be seen, parts a word. Inside "Oakfield" it hides the listing, and
    inside "Elm" it makes a relisting at the same price a new home.
  - `Flat 2, 14 Elm St，Oakfield`, whose last comma is a wide one, isn't in Oakfield.
- **An empty history passes.** If the first half of README.md's `invent … | compare -` fails, as with
  `--seed x`, the second says "The matchers agree over 0 events" and the pipeline exits 0.
- **`audit - /dev/stdin` isn't refused as two dashes are.** From a pipe, the log is read as empty,
  and every notice is `unsent`.
- **README.md's time for an audit in 3 areas doesn't say how many people there are.** It fits the
  default of 12, which took 5 to 8 s. With the 20,000 of the paragraph before, there are 91 million
  notices. That audit wasn't run: one of 5.9 million took 1.4 GB, so it would need about 22 GB.
- **Two unlikely histories take over 100 s.** One is `notices` when a person has 100,000 copies of a
  search that fits 100,000 homes. The other is `compare` with 200,000 open listings of one home,
  where the indexed matcher alone takes 1 s.
