# blocks
`blocks` is a command for a crossword editor who has chosen her theme answers and needs a grid to
hold them. It places the black squares around those answers, and prints the best patterns that it
finds. She then fills in the rest of the words herself.

These are the terms that it uses:
- A **theme answer** is a word or a phrase that you want in the puzzle. Theme answers all run
  across.
- An **entry**, or a word, is a run of white squares, across or down, between black squares or
  edges.
- A **slot** is the across entry that holds a theme answer, and has exactly as many squares.
- A **pattern** is a whole grid of black and white squares, with a slot for each theme answer.
- A **partial grid** is one in which only the outer rows have been decided so far. The search tries
  millions of them on its way to a few patterns.

In every pattern, each white square is in both an across and a down entry, all the white squares
connect, and no row or column is all black.

## Making a pattern
Build the program, and then give it a word count and your theme answers. This asks for the one best
15 by 15 pattern that has from 72 to 78 words:

    $ stet release -o out/blocks
    $ out/blocks --words 72-78 --count 1 "letterpress" "breaking news" "front-page ads" "copy editors"
    Pattern 1: 74 words, 0 long entries, 0 narrow passages, 36 black squares

      . . . # . . . . . . . # . . .     1  2  3 ##  4  5  6  7  8  9 10 ## 11 12 13
      . . . # . . . . . . . # . . .    14  .  . ## 15  .  .  .  .  .  . ## 16  .  .
      L E T T E R P R E S S # . . .    17  .  . 18  .  .  .  .  .  .  . ## 19  .  .
      . . . . . . # # . . . . . . .    20  .  .  .  .  . ## ## 21  .  . 22  .  .  .
      # # # . . . . . # . . . . . .    ## ## ## 23  .  . 24 25 ## 26  .  .  .  .  .
      B R E A K I N G N E W S # # #    27 28 29  .  .  .  .  . 30  .  .  . ## ## ##
      . . . . . # . . . . . # . . .    31  .  .  .  . ## 32  .  .  .  . ## 33 34 35
      . . . . # # . . . # # . . . .    36  .  .  . ## ## 37  .  . ## ## 38  .  .  .
      . . . # . . . . . # . . . . .    39  .  . ## 40 41  .  .  . ## 42  .  .  .  .
      # # # F R O N T P A G E A D S    ## ## ## 43  .  .  .  .  . 44  .  .  .  .  .
      . . . . . . # . . . . . # # #    45 46 47  .  .  . ## 48  .  .  .  . ## ## ##
      . . . . . . . # # . . . . . .    49  .  .  .  .  . 50 ## ## 51  .  . 52 53 54
      . . . # C O P Y E D I T O R S    55  .  . ## 56  .  . 57 58  .  .  .  .  .  .
      . . . # . . . . . . . # . . .    59  .  . ## 60  .  .  .  .  .  . ## 61  .  .
      . . . # . . . . . . . # . . .    62  .  . ## 63  .  .  .  .  .  . ## 64  .  .

      17-Across: LETTERPRESS (11)
      27-Across: BREAKINGNEWS (12)
      43-Across: FRONTPAGEADS (12)
      56-Across: COPYEDITORS (11)

    Tried 401,027,932 partial grids. A higher --effort may find better patterns.

The pattern is drawn twice: on the left with its theme answers, and on the right with its clue
numbers. The last line says whether the search was complete. If it was, that line ends with "No
other pattern ranks higher" or the like. This one wasn't, so the pattern is just the best that it
found.

| Option | What it sets | Default |
|-|-|-|
| `--words` | The word count, as `76` or `72-78` | It's required |
| `--most-blacks` | The most black squares in the whole grid, from 0 | No limit |
| `--sketch` | A file with a drawing that every pattern has to keep | None |
| `--size` | Squares on a side, from 2 to 25, or `WIDTHxHEIGHT` | The sketch's, or 15 |
| `--symmetry` | `rotational`, `mirror` (left to right), `flip` (top to bottom), `both` or `free` | `rotational` |
| `--shortest` | The shortest word allowed, from 2 | 3 |
| `--long` | How many letters make an entry long | 8 |
| `--lopsided` | Don't require a balanced theme | Off |
| `--count` | The most patterns to print | 3 |
| `--effort` | About how many million partial grids to try | 500 |

| Exit code | What it means |
|-|-|
| 0 | The patterns, or the help, were printed. |
| 1 | No pattern exists, or no balanced one if it has to be balanced. The message says why. |
| 2 | The command line or the sketch has a mistake, or the sketch can't be read. |
| 3 | No pattern was found, but the search wasn't complete, so one may exist. |
| 4 | The output couldn't be written. |

### How answers are read
An answer's spaces and punctuation are dropped, including the apostrophe ʼ (U+02BC) and the okina ʻ
(U+02BB), which a sketch refuses like any other punctuation. But an answer with one of these signs
is refused, as is one with a symbol such as $ or +. Spell the sign out, or leave it off.
- & % # and @, and their wide and small forms
- § ¶ and ‰
- ٪ (U+066A), the Arabic percent sign

Accents are kept, if Unicode has one character for the capital with its accent. If it only has one
for the small letter, an accent that can't be joined to the capital is left off, so `ǰ` becomes J.
If it has none for the letter as you typed it, as for `ọ̀`, the answer is refused.

### How patterns are ranked
Two kinds of **flaw** make a grid hard to fill or to solve. A **long entry** has at least `--long`
letters, and isn't a theme answer. A **narrow passage** is a gap that's one square wide. The pattern
with the fewest flaws ranks highest, and ties are settled in this order:
1. The pattern with less **crowding** wins. Its theme answers keep further from each other, and from
   the top and the bottom.
2. The pattern with fewer black squares wins.
3. The pattern with more **pairs** of theme answers opposite each other wins.

### Balance
With `rotational`, `flip` or `both`, the symmetry takes each slot to an opposite one. A theme is
**balanced** if each answer's slot is opposite a theme slot, which may be that same slot. Answers
that pair off by length have to be balanced. So one that's left over goes in the middle row, and for
`rotational` in the very center. NOTES.md says just when this is required. Then only balanced
patterns count, and the messages say so. `--lopsided` lifts the requirement.

### Limiting the black squares
`--most-blacks` goes by the number in a pattern's heading, so it counts the squares in a sketch and
those that the symmetry adds. The patterns within it are ranked as usual, and the last line and the
exit code are about those alone. Fewer black squares usually mean more long entries.

Adding `--lopsided` or `--most-blacks` never costs you a pattern that still qualifies: you get that
one, or one that ranks at least as high. If the search with the option isn't complete, the program
searches without it too, so each option may double the time and the tries.

### When the search isn't complete
An incomplete search can end with exit code 3 though a pattern exists. A very high `--shortest` can
cause this at any effort. It can also happen with a limit on black squares.

**Exit code 3 doesn't mean that your limit is too low,** so try the limits on either side of it.
This request finds nothing, but it finds a pattern with `--most-blacks` 36, 37 or 39:

    $ out/blocks --words 78 --most-blacks 38 "breaking news" "front page" "sports writer" headlines "letters to press"

**A higher `--effort` or `--count` can lose the best pattern,** though that's rare. Each changes
which partial grids an incomplete search keeps, so save a pattern that you like before you run it
again. This request starts with a flawless pattern, but has two long entries with `--effort 1000` or
`--count 10`:

    $ out/blocks --size 21 --words 134-140 "student newspaper ads" "letters to the editors" headlines deadlines "front page stories" "sports page editor" newsprint

## Starting from a sketch
A sketch is a text file in which you draw the part of the grid that you've already decided. It has a
line for each row, and sets the size. `#` is black, `.` is white, and `?` is left to the search.
Blank lines, spaces and tabs are ignored, but four spaces after a row's first square end the row. So
printed rows can be pasted with their clue numbers.

- Each across run of letters and digits is a pinned answer, whose slot is exactly those squares. An
  ANSWER with the same letters is that answer, and the search places the others.
- The symmetry still holds, so one half is enough to draw.
- Every rule applies to the whole grid, and what's drawn counts in its rank. So a sketch with no `?`
  is checked, scored and numbered.

### Repairing a corner
Say that the top left of the pattern above won't fill. Paste its rows into repair.txt, and put `?`
on that corner and on its opposite, which would otherwise hold it in place. Leave the answers whole,
as any letters that remain are pinned as an answer. Then draw something that rules out the old
corner, such as the black square in the top row here.

      ? ? ? ? # ? . . . . . # . . .
      ? ? ? ? ? ? . . . . . # . . .
      L E T T E R P R E S S # . . .
      ? ? ? ? ? ? # # . . . . . . .
      ? ? ? ? ? ? . . # . . . . . .
      B R E A K I N G N E W S # # #
      . . . . . # . . . . . # . . .
      . . . . # # . . . # # . . . .
      . . . # . . . . . # . . . . .
      # # # F R O N T P A G E A D S
      . . . . . . # . . ? ? ? ? ? ?
      . . . . . . . # # ? ? ? ? ? ?
      . . . # C O P Y E D I T O R S
      . . . # . . . . . ? ? ? ? ? ?
      . . . # . . . . . ? ? ? ? ? ?

Add `--sketch` to the same command:

    $ out/blocks --sketch repair.txt --words 72-78 --count 1 "letterpress" "breaking news" "front-page ads" "copy editors"
    Pattern 1: 74 words, 0 long entries, 0 narrow passages, 38 black squares

      . . . # # . . . . . . # . . .     1  2  3 ## ##  4  5  6  7  8  9 ## 10 11 12
      . . . # . . . . . . . # . . .    13  .  . ## 14  .  .  .  .  .  . ## 15  .  .
      L E T T E R P R E S S # . . .    16  .  . 17  .  .  .  .  .  .  . ## 18  .  .
      . . . . . . # # . . . . . . .    19  .  .  .  .  . ## ## 20  .  . 21  .  .  .
      # # # . . . . . # . . . . . .    ## ## ## 22  .  . 23 24 ## 25  .  .  .  .  .
      B R E A K I N G N E W S # # #    26 27 28  .  .  .  .  . 29  .  .  . ## ## ##
      (and so on)

    No other balanced pattern for this sketch ranks higher.

If the sketch contradicts itself, the exit code is 1 and the message names the square. If it leaves
hardly any way to fit the answers and the word count, the search can still end with 3, as it can for
such a request without a sketch.

## How long it takes
On four cores with AVX-512, a request with the default effort usually takes under a third of a
second and 45 MB, even at 25 by 25. With only AVX2 it takes about 1.6 times as long. A sketch takes
about as long as the same request without it, or less, and a repaired corner takes a few hundredths
of a second.

An ordinary request takes about twice as long with `--most-blacks` or `--lopsided`, and four times
with both, unless its search is complete. A tight limit can take a few times as long as that, or ten
times on a large grid with a wide word range.

The slow requests are unusual ones for a wide grid, such as those with a very high or low word
count, a low `--long` or no left-to-right symmetry. They can take half a minute or more. This one
has taken from 22 to 35 seconds, and 40 on another machine, and it ends with exit code 3:

    $ out/blocks --size 25 --shortest 2 --words 300 --symmetry flip --long 3 aa bbb cccc ddddd eeeeee fffffff gggggggg

A high `--shortest` can take 250 MB, and a huge `--count` takes more memory too.
`PROGRAM=out/blocks slow/week.py` times an editor's week of nine requests, which takes about 3
seconds.

## How it searches
This section is for a programmer. The search lists the legal rows as bitmasks (src/rows.stet), and
adds them from the outside inward. Each step fills a band, which is a row and any twin that the
symmetry gives it in the other half (src/bands.stet). All that can be known about the steps is
worked out first, as a plan (src/plan.stet), and src/moves.stet has the words for what a step may
do.

If there are too many partial grids to keep, four beams each keep those that they like best. They
run in rounds (src/rounds.stet), and widen until one has room for everything that matters or the
effort is spent (src/search.stet, src/budget.stet).

The plan allows from the start for an answer that has to go in the middle row, and for a sketch. The
squares that follow from those are worked out first (src/survey.stet), and each column gets bounds
of its own. Each step knows the words, the flaws and the room for answers in the rows further in
(src/prospects.stet), and which of its own slots are fixed (src/pins.stet).

A limit on black squares gives each step a ration (src/rations.stet). A black square adds two words,
less one for each side that it shares with another or the edge. So the word count rations those
touches too, and the beams try to spread them over the rows.

A beam (src/beam.stet) works on 64 grids at once, one in each lane of a vector:
1. It builds them from their parents, which are packed into a few words each (src/batch.stet), and
   looks up what each column can still become (src/standings.stet).
2. It walks a trie of the rows, and drops a whole branch once that's too costly for every one of the
   64, misses too many words or makes too many touches (src/sieve.stet). So most rows are tried in
   bulk, and src/census.stet counts them.
3. It scores the rows that are left, drops any that seal off a corner (src/judge.stet), and keeps
   the best as eight bytes each (src/roster.stet).

A beam's finished grids are drafts, whose pairs are only estimated. Those that may gain a place then
get their slots and their true rank (src/ties.stet).

## What's proved and what's tested
Each pattern has to pass a check of your rules before it's printed, and that check is proved. It's
only tested that the search misses no better pattern, and that your request is read and the patterns
are laid out correctly. The rest of this section has the details.

A proof covers every input, but not a run that stops with an internal error (a panic). A test only
covers the inputs that it tries. `stet prove --thorough` checks the proofs, and
`stet test --thorough --scripts` runs the tests. The rules are numbered as in NOTES.md, and
src/rules.stet states them in terms of squares.

**Reading and printing are only tested,** except where this section says otherwise. That includes
reading the options and the sketch, matching ANSWERs with pinned ones, and laying out the patterns
and the messages. So the proofs are about your request as it was read. test/requests.py and
test/sketches.py check the built program's output on grids up to 25 by 25.

### The patterns that are printed (rules 1 to 6, 8 and 10 to 12)
**These are checked on every run,** by code that's separate from the search, apart from some proved
functions for balance and pairs. If a pattern fails this check, the program stops and prints none.
That the search never makes such a pattern is only tested.
- Each white square is in an across and a down entry of allowed length, and they all connect.
- The size, the symmetry and the word count are as you asked, and no row or column is all black.
- Each answer has a slot of its own, of exactly its length. The theme is balanced if it has to be.
- Each square of your sketch is kept, with each pinned answer's letters where you wrote them, and a
  black square or the edge at each end.
- There are no more black squares than your limit.
- The pattern has the rank that it was sorted by.

**These are proved:**
- The check accepts a pattern just if it keeps the first five of those, and no pattern skips it.
- Given the check of ranks, no pattern comes after one that ranks lower: by its long entries and
  narrow passages, then its crowding, then its black squares, and then its pairs.
- A pattern's heading has its true numbers of words, long entries, narrow passages and black
  squares.
- The clue numbers go to just the squares that start an entry, from 1 in reading order.

**These are only tested:**
- A grid's answers are placed to make as many pairs as they can, and answers of one length go in the
  order given.
- Adding `--lopsided` or `--most-blacks` loses no pattern. That's tried on drawn requests with a
  low effort, and on real ones in test/options.py.

### Signs in an answer (rule 9), and lost output
**These are proved:**
- An ANSWER with & % # @ § ¶ ‰ or ٪ is never accepted. Refusing the wide and small forms is only
  tested, and so is refusing the signs in a sketch, where # is a black square.
- If a write of the patterns or the help fails, the exit code is 4.

### That there's no pattern, or no better one (rule 7)
**It's proved** that no pattern exists, balanced or not, if you're told that the sketch contradicts
itself, that an answer can't have a slot, that the answers have too many letters, or that the word
count has to be even. That every contradiction is found, and its first square named, is only tested.

**"No pattern fits" and "no other pattern ranks higher" are only tested,** with or without
"balanced", a sketch or a limit on black squares. Those rest on a complete search missing nothing,
which is tested in four ways:
- It's compared with brute force on small grids of every symmetry, with balanced and lopsided
  themes, sketches, pinned answers, limits and ties that pairs settle, and with the known numbers of
  rotational grids up to 8 by 8.
- It's compared with a second search at 15 by 15, which shares no code with the program
  (test/complete.stet). It covers four requests whose best patterns are flawless, with `rotational`
  or `both` symmetry, each with and without `--lopsided`, and with a limit that they only just meet.
  slow/center.sh runs a fifth, with an answer in the very center.
- It's given patterns up to 25 by 25 that are made without a search, with and without a sketch
  that's drawn from them (src/beam.tests). The search may not drop one at any step, even if it only
  just ranks high enough or meets the limit.
- It's compared with a plain version of the search, which takes a grid and a row at a time
  (src/plain_beam.tests). The fast one has to find the same grids in the same order, and count the
  same tries.

That an incomplete search finds good patterns is only tested too.

**These parts of the search are proved.** The code that joins them up is only tested, and so is
every other reason for dropping a partial grid, including the limit on black squares.
- A square that's ruled black or white straight from the sketch and the symmetry has that color in
  every pattern. What's then worked out from such squares isn't proved.
- The list of rows has all the legal ones and no others, and each step may choose from a list that
  has the row that any pattern would have there.
- The forecast for an unfinished column holds for every legal way to finish it that keeps its known
  squares. It never calls the column impossible, makes it out worse than it is, or rules out its
  word count.
- The formula that turns a rank into one number keeps the order of ranks.
- A finished grid is only left off the list of the best for a reflection that's as good, or if the
  list is full of grids that are as good. Telling what's a reflection isn't proved, and nor is
  choosing which grids are offered to that list.
- The mark that later grids have to beat only rules one out if that list is full of grids that are
  as good. Allowing for the pairs that a tied grid may turn out to have is only tested.
- Mirroring a row is exact, and so is finding which of a row's entries hold given squares.

### Overflow
The search keeps its counts in very few bits, and one that overflowed could lose a pattern.

**The counts are checked on every run.** The program stops if a count wouldn't fit where it's
stored, or if any sum overflows, apart from those below. That this never happens is only tested, on
grids up to 25 by 25 with two-letter words and every across entry a theme answer.

**These are proved,** given those checks:
- Counts that are packed together each have room for the largest value that's asked for, and writing
  one changes no other (src/packed.stet). Saving and loading them is only tested.
- A white square adds one to the length of its column's unfinished entry, a black one resets it, and
  no other length changes (src/counters.stet). That each is given the right square is only tested.
- The sums of what a new row adds to a grid never wrap, and never reach the caps on the limits that
  they're compared with (src/judge.stet).

**The rest is only tested.** That means the rounded and capped budgets in src/sieve.stet, the
four-bit counts in src/families.stet, and the unchecked sums for the number of tries, for a score's
top bits and for places in a batch's lists.
