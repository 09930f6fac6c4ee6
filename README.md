# blocks
Places a crossword's black squares around its theme answers, and prints the best patterns that it
finds. Build it with `stet release -o out/blocks`.

    $ out/blocks --words 72-78 --count 1 "letterpress" "breaking news" "front-page ads" "copy editors"
    Pattern 1: 74 words, 0 long entries, 0 narrow passages, 36 black squares

      . . . # . . . . . . . # . . .     1  2  3 ##  4  5  6  7  8  9 10 ## 11 12 13
      . . . # . . . . . . . # . . .    14  .  . ## 15  .  .  .  .  .  . ## 16  .  .
      L E T T E R P R E S S # . . .    17  .  . 18  .  .  .  .  .  .  . ## 19  .  .
      . . . . . . # # . . . . . . .    20  .  .  .  .  . ## ## 21  .  . 22  .  .  .
      # # # . . . . . # . . . . . .    ## ## ## 23  .  . 24 25 ## 26  .  .  .  .  .
      B R E A K I N G N E W S # # #    27 28 29  .  .  .  .  . 30  .  .  . ## ## ##
      . . . . . # . . . . . # . . .    31  .  .  .  . ## 32  .  .  .  . ## 33 34 35
      . . . . # # . . . # # . . . .    36  .  .  . ## ## 37  .  . ## ## 38  .  .  .
      . . . # . . . . . # . . . . .    39  .  . ## 40 41  .  .  . ## 42  .  .  .  .
      # # # F R O N T P A G E A D S    ## ## ## 43  .  .  .  .  . 44  .  .  .  .  .
      . . . . . . # . . . . . # # #    45 46 47  .  .  . ## 48  .  .  .  . ## ## ##
      . . . . . . . # # . . . . . .    49  .  .  .  .  . 50 ## ## 51  .  . 52 53 54
      . . . # C O P Y E D I T O R S    55  .  . ## 56  .  . 57 58  .  .  .  .  .  .
      . . . # . . . . . . . # . . .    59  .  . ## 60  .  .  .  .  .  . ## 61  .  .
      . . . # . . . . . . . # . . .    62  .  . ## 63  .  .  .  .  .  . ## 64  .  .

      17-Across: LETTERPRESS (11)
      27-Across: BREAKINGNEWS (12)
      43-Across: FRONTPAGEADS (12)
      56-Across: COPYEDITORS (11)

    Tried 396,990,035 partial grids. A higher --effort may find better patterns.

| Option | What it sets | Default |
|-|-|-|
| `--words` | The word count, as `76` or `72-78` | It's required |
| `--size` | Squares on a side, from 2 to 25, or `WIDTHxHEIGHT` | 15 |
| `--symmetry` | `rotational`, `mirror` (left to right), `flip` (top to bottom), `both` or `free` | `rotational` |
| `--shortest` | The shortest word allowed, from 2 | 3 |
| `--long` | How many letters make an entry long | 8 |
| `--count` | The most patterns to print | 3 |
| `--effort` | About how many million partial grids to try | 500 |

Patterns are ranked by their long entries plus their narrow passages, fewest first. A theme answer
doesn't count as long, and a narrow passage is a gap one square wide. Ties go to the pattern whose
theme answers keep away from each other and from the top and bottom, and then to the one with fewer
black squares.

The last line says whether the search was complete. If it wasn't, the patterns are just the best that
it found. The exit code is 1 if no pattern exists, 2 for a bad command line, 3 if none was found but
one may exist, and 4 if the output couldn't be written.

## How it searches
It lists the legal rows as bitmasks (src/rows.stet), and adds them from the outside inward. If there
are too many partial grids to keep, four beams each keep those that they like best (src/search.stet).

A beam (src/beam.stet) works on 64 grids at once, one in each lane of a vector:
1. It builds them from their parents, which are packed into a few words each (src/batch.stet), and
   looks up what each column can still become (src/standings.stet).
2. It walks a trie of the rows, and drops a whole branch once that's too costly for every one of the
   64, or misses too many words (src/sieve.stet). So most rows are tried in bulk, and src/census.stet
   counts them.
3. It scores the rows that are left, drops any that seal off a corner (src/judge.stet), and keeps the
   best as eight bytes each (src/roster.stet).

On four cores with AVX-512, a request with the default effort usually takes under a third of a second
and 45 MB, even at 25 by 25. With only AVX2 it takes about 1.6 times as long. The slow requests are
those for a large grid with very many words, which can take about 3 seconds and 100 MB. A huge
`--count` takes more memory. `PROGRAM=out/blocks slow/week.py` times an editor's week of eight
requests, which takes about 2 seconds.

## What's proved and what's tested
**Proved,** for every input:
- Mirroring a row puts each square in the opposite column.
- Within one row, a flood reaches exactly the squares that are joined to a seed. Sweeping it over the
  whole grid is only tested.
- One addition finds exactly the runs of a row, short of its 32nd bit, that hold no seed. Using that
  to tell whether a corner is sealed off is only tested.
- In a word that packs the counters of four columns, all below 15, a white square adds one to its
  column's counter and a black one resets it, and no other counter changes. Reading all four at once
  gives the same as reading each, both for the runs that are long enough to count when they end, and
  for a column's number in a table. That the counters stay below 15, that they're given the right
  squares, and what the tables hold, are only tested.
- The check below can't be skipped when a pattern is made. That it's the right check is only tested.

**Checked on every run.** Before it's printed, each pattern is read a square at a time, by code that's
separate from the search. The program stops if the pattern has an entry that's too short, white
squares that don't connect, a theme answer without its own slot of the right length, the wrong
symmetry or size, a word count outside the range, or a rank other than the one it was sorted by. The
printed counts come from that same reading.

**Only tested:**
- That a complete search misses nothing, and so that "no pattern fits" and "no other pattern ranks
  higher" are true. It's compared with brute force on small grids of every symmetry, and with the
  known numbers of rotational grids up to 8 by 8.
- That the fast beam finds the same grids in the same order, and counts the same tries, as a plain one
  that takes a grid and a row at a time (src/plain_beam.tests). They're compared on real and generated
  requests.
- That the order, the clue numbers and the drawing are right, and that an incomplete search finds
  good patterns. test/requests.py checks the built program's output on grids up to 25 by 25.
