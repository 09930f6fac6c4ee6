# blocks
Places a crossword's black squares around its theme answers, and prints the best patterns that it
finds. Build it with `stet release -o out/blocks`.

    $ out/blocks --words 72-78 --count 1 "letterpress" "breaking news" "front-page ads" "copy editors"
    Pattern 1: 74 words, 0 long entries, 0 narrow passages, 36 black squares

      . . . # . . . . . . . # . . .     1  2  3 ##  4  5  6  7  8  9 10 ## 11 12 13
      . . . # . . . . . . . # . . .    14  .  . ## 15  .  .  .  .  .  . ## 16  .  .
      L E T T E R P R E S S # . . .    17  .  . 18  .  .  .  .  .  .  . ## 19  .  .
      . . . . . . # # . . . . . . .    20  .  .  .  .  . ## ## 21  .  . 22  .  .  .
      # # # . . . . . # . . . . . .    ## ## ## 23  .  . 24 25 ## 26  .  .  .  .  .
      B R E A K I N G N E W S # # #    27 28 29  .  .  .  .  . 30  .  .  . ## ## ##
      . . . . . # . . . . . # . . .    31  .  .  .  . ## 32  .  .  .  . ## 33 34 35
      . . . . # # . . . # # . . . .    36  .  .  . ## ## 37  .  . ## ## 38  .  .  .
      . . . # . . . . . # . . . . .    39  .  . ## 40 41  .  .  . ## 42  .  .  .  .
      # # # F R O N T P A G E A D S    ## ## ## 43  .  .  .  .  . 44  .  .  .  .  .
      . . . . . . # . . . . . # # #    45 46 47  .  .  . ## 48  .  .  .  . ## ## ##
      . . . . . . . # # . . . . . .    49  .  .  .  .  . 50 ## ## 51  .  . 52 53 54
      . . . # C O P Y E D I T O R S    55  .  . ## 56  .  . 57 58  .  .  .  .  .  .
      . . . # . . . . . . . # . . .    59  .  . ## 60  .  .  .  .  .  . ## 61  .  .
      . . . # . . . . . . . # . . .    62  .  . ## 63  .  .  .  .  .  . ## 64  .  .

      17-Across: LETTERPRESS (11)
      27-Across: BREAKINGNEWS (12)
      43-Across: FRONTPAGEADS (12)
      56-Across: COPYEDITORS (11)

    Tried 401,027,932 partial grids. A higher --effort may find better patterns.

| Option | What it sets | Default |
|-|-|-|
| `--words` | The word count, as `76` or `72-78` | It's required |
| `--most-blacks` | The most black squares in the whole grid, from 0 | No limit |
| `--sketch` | A file with a drawing that every pattern has to keep | None |
| `--size` | Squares on a side, from 2 to 25, or `WIDTHxHEIGHT` | The sketch's, or 15 |
| `--symmetry` | `rotational`, `mirror` (left to right), `flip` (top to bottom), `both` or `free` | `rotational` |
| `--shortest` | The shortest word allowed, from 2 | 3 |
| `--long` | How many letters make an entry long | 8 |
| `--lopsided` | Don't require a balanced theme | Off |
| `--count` | The most patterns to print | 3 |
| `--effort` | About how many million partial grids to try | 500 |

An answer's spaces and punctuation are dropped, and its accents are kept. But an answer with & % # or
@ is refused, as is one with a symbol such as $ or +. Spell the sign out, or leave it off.

With `rotational`, `flip` or `both`, answers that pair off by length have to be balanced: each one's
slot is opposite a theme slot, which may be that same slot. So one that's left over goes in the
middle row, and for `rotational` in the very center. NOTES.md says just when this is required. Then
only balanced patterns count, and the messages say so. `--lopsided` lifts the requirement.

Patterns are ranked by their long entries plus their narrow passages, fewest first. A theme answer
doesn't count as long, and a narrow passage is a gap one square wide. Ties go to the pattern whose
theme answers keep away from each other and from the top and bottom, and then to the one with fewer
black squares.

`--most-blacks` goes by the number in a pattern's heading, so it counts the squares in a sketch and
those that the symmetry adds. The patterns within it are ranked as usual, and the last line and the
exit code are about those alone. Fewer black squares usually mean more long entries. A limit that's
close to the fewest that the answers and the word count allow can end with exit code 3.

The last line says whether the search was complete. If it wasn't, the patterns are just the best that
it found. The exit code is 1 if no pattern exists, 2 for a bad command line or sketch, 3 if none was
found but one may exist, and 4 if the output couldn't be written. An incomplete search can end with
3 though a pattern exists, and a very high `--shortest` can cause this at any effort.

## Starting from a sketch
A sketch has a line for each row, and sets the size. `#` is black, `.` is white, and `?` is left to
the search. Blank lines, spaces and tabs are ignored, but four spaces after a row's first square end
the row. So printed rows can be pasted with their clue numbers.

- Each across run of letters and digits is a pinned answer, whose slot is exactly those squares. An
  ANSWER with the same letters is that answer, and the search places the others.
- The symmetry still holds, so one half is enough to draw.
- Every rule applies to the whole grid, and what's drawn counts in its rank. So a sketch with no `?`
  is checked, scored and numbered.

### Repairing a corner
Say that the top left of the pattern above won't fill. Paste its rows into repair.txt, and put `?` on
that corner and on its opposite, which would otherwise hold it in place. Leave the answers whole, as
any letters that remain are pinned as an answer. Then draw something that rules out the old corner,
such as the black square in the top row here.

      ? ? ? ? # ? . . . . . # . . .
      ? ? ? ? ? ? . . . . . # . . .
      L E T T E R P R E S S # . . .
      ? ? ? ? ? ? # # . . . . . . .
      ? ? ? ? ? ? . . # . . . . . .
      B R E A K I N G N E W S # # #
      . . . . . # . . . . . # . . .
      . . . . # # . . . # # . . . .
      . . . # . . . . . # . . . . .
      # # # F R O N T P A G E A D S
      . . . . . . # . . ? ? ? ? ? ?
      . . . . . . . # # ? ? ? ? ? ?
      . . . # C O P Y E D I T O R S
      . . . # . . . . . ? ? ? ? ? ?
      . . . # . . . . . ? ? ? ? ? ?

Add `--sketch` to the same command:

    $ out/blocks --sketch repair.txt --words 72-78 --count 1 "letterpress" "breaking news" "front-page ads" "copy editors"
    Pattern 1: 74 words, 0 long entries, 0 narrow passages, 38 black squares

      . . . # # . . . . . . # . . .     1  2  3 ## ##  4  5  6  7  8  9 ## 10 11 12
      . . . # . . . . . . . # . . .    13  .  . ## 14  .  .  .  .  .  . ## 15  .  .
      L E T T E R P R E S S # . . .    16  .  . 17  .  .  .  .  .  .  . ## 18  .  .
      . . . . . . # # . . . . . . .    19  .  .  .  .  . ## ## 20  .  . 21  .  .  .
      # # # . . . . . # . . . . . .    ## ## ## 22  .  . 23 24 ## 25  .  .  .  .  .
      B R E A K I N G N E W S # # #    26 27 28  .  .  .  .  . 29  .  .  . ## ## ##
      (and so on)

    No other balanced pattern for this sketch ranks higher.

If the sketch contradicts itself, the exit code is 1 and the message names the square. If it leaves
hardly any way to fit the answers and the word count, the search can still end with 3, as it can for
such a request without a sketch.

## How it searches
It lists the legal rows as bitmasks (src/rows.stet), and adds them from the outside inward. If there
are too many partial grids to keep, four beams each keep those that they like best (src/search.stet).
If an answer has to go in the middle row, the bounds allow for it from the start (src/plan.stet).

So they do for a sketch. The squares that follow from it are worked out first (src/survey.stet), and
each column gets bounds of its own. Each step knows the words, the flaws and the room for answers in
the rows further in (src/prospects.stet), and which of its own slots are fixed (src/pins.stet).

A limit on black squares gives each step a ration (src/rations.stet). A black square adds two words,
less one for each side that it shares with another or the edge. So the word count rations those
touches too, and the beams try to spread them over the rows.

A beam (src/beam.stet) works on 64 grids at once, one in each lane of a vector:
1. It builds them from their parents, which are packed into a few words each (src/batch.stet), and
   looks up what each column can still become (src/standings.stet).
2. It walks a trie of the rows, and drops a whole branch once that's too costly for every one of the
   64, misses too many words or makes too many touches (src/sieve.stet). So most rows are tried in
   bulk, and src/census.stet counts them.
3. It scores the rows that are left, drops any that seal off a corner (src/judge.stet), and keeps the
   best as eight bytes each (src/roster.stet).

On four cores with AVX-512, a request with the default effort usually takes under a third of a
second and 45 MB, even at 25 by 25. With only AVX2 it takes about 1.6 times as long. The slow
requests are unusual ones for a wide grid, such as those with a very high or low word count, a low
`--long` or no left-to-right symmetry. They can take 15 seconds, and a high `--shortest` can take
250 MB. A huge `--count` takes more memory. `PROGRAM=out/blocks slow/week.py` times an editor's week
of nine requests, which takes about 3 seconds. A sketch takes about as long as the same request
without it, or less, and a repaired corner takes a few hundredths of a second. An ordinary request
takes about as long with `--most-blacks` as without it. A tight limit can take a few times as long,
or ten times on a large grid with a wide word range.

## What's proved and what's tested
The rules are numbered as in NOTES.md, and src/rules.stet states them in terms of squares. A proof
covers every input, but not a run that panics.

### The patterns that are printed (rules 1 to 6, 8, 10 and 11)
**Checked on every run,** by code that's separate from the search. The program stops if a pattern
breaks any of rules 1 to 5, 8, 10 or 11, has the wrong size or an all-black row or column, or has a
rank other than the one that it was sorted by. That the search never makes such a pattern is only
tested.

**Proved:**
- The check accepts a pattern if it keeps those rules, and only then. Its entries, its connection
  test and its reflections are right, and so are its tests of whether balance is required, and of
  whether a theme has it.
- So a pattern that passes has each square of the sketch as it was read, each of its letters from a
  theme answer, and a black square or the edge at each end of a run of them.
- It also has no more black squares than the limit, as that was read.
- The patterns that are handed over to be printed have all passed it, and none comes after one with
  more long entries and narrow passages.
- A pattern's heading has its true numbers of words, long entries, narrow passages and black squares.
- The clue numbers go to just the squares that start an entry, from 1 in reading order.

**Only tested:** reading the command line and the sketch, matching ANSWERs with pinned ones, the
order of ties, putting equal answers opposite each other where that's only a tie-break, and laying
all of this out as text, in the order given. test/requests.py and test/sketches.py check the built
program's output on grids up to 25 by 25.

### Signs in an answer (rule 9), and lost output
**Proved:**
- A text with & % # or @ is never read as an answer. Their wide and small forms, the message, and
  dropping other punctuation are only tested.
- If a write of the patterns or the help fails, the exit code is 4.

### That there's no pattern, or no better one (rule 7)
**Proved:**
- When a request is refused for a sketch that contradicts itself, an answer with no slot, too many
  letters or an odd word count, no pattern meets it, balanced or not. That every contradiction is
  found, and its first square named, is only tested. So is the refusal of a balanced theme that has
  no answer to go opposite a pinned one.
- No pattern has a color that the sketch and the symmetry are taken to rule out for a square. The
  squares that are worked out from those are only tested.
- The list of rows has all the legal ones and no others. Each step's menu has the row that any
  pattern would have there.
- A column's bounds hold for every legal way to finish it that keeps its known squares: they never
  call it impossible, overstate its cost, or miss its word count. Choosing the bounds for a grid's
  columns is only tested. So is what an answer that's left over says of their middle squares, and
  what it or a sketch says of the inner rows' words, flaws and room for answers.
- When rounds are merged, a grid is only left out for a reflection that costs no more, or for a full
  list of grids that cost no more. Telling what's a reflection is only tested.
- The bound that's handed to the next round only rules out a grid if the list is full of grids that
  cost no more. Pruning by that bound is only tested.
- A pattern that ranks higher always costs less.
- Mirroring a row, flooding one row from its seeds, and finding the runs that hold no seed (short of
  the 32nd bit) are exact. Using those to tell whether a partial grid is connected is only tested.

**Only tested: that a complete search misses nothing.** So "no pattern fits" and "no other pattern
ranks higher" aren't proved, with or without "balanced", a sketch or a limit on black squares. Nor is
it proved that the rations lose no pattern. These check them:
- Brute force on small grids of every symmetry, with balanced and lopsided themes, sketches, pinned
  answers and limits, and the known numbers of rotational grids up to 8 by 8.
- A second search at 15 by 15, which shares no code with the program (test/complete.stet). It covers
  four requests whose best patterns are flawless, with `rotational` or `both` symmetry, each with and
  without `--lopsided`, and with a limit that they only just meet. slow/center.sh runs a fifth, with
  an answer in the very center.
- Patterns up to 25 by 25 that are made without a search, and then followed through the beam
  (src/beam.tests), with and without a sketch that's drawn from them. No step may drop one, even if
  it only just beats the bound or meets the limit.
- A plain beam that takes a grid and a row at a time (src/plain_beam.tests). The fast one has to
  find the same grids in the same order, and count the same tries.

That an incomplete search finds good patterns is only tested too.

### Narrow numbers
**Checked on every run.** The program stops if a packed field, a column's counter, a ticket's parent
or a part of a cost would overflow, or if a table of bounds has an entry too large to add up in
bytes. It also stops if any sum overflows, apart from those below. That none of this ever happens is
only tested, on grids up to 25 by 25 with two-letter words and every across entry a theme answer.

**Proved,** given those checks:
- Fields are laid out apart, each wide enough for the largest value that's asked for. Writing one
  changes no other. Saving and loading whole records is only tested.
- In a word that packs four columns' counters, a white square adds one to its column's and a black
  one resets it, and no other changes. Reading all four at once gives the same as reading each. That
  they're given the right squares is only tested.
- The judge's sums never wrap, and never reach the caps on the limits that they're compared with.

**Only tested:** the sieve's budgets, which saturate and round, the four-bit counts in a family of
rows, and the census's sums, which wrap unchecked but only count tries. A score's top bits and the
places of a batch's leads and offers are also added up unchecked.
