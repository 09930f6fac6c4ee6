# Reviews

## 2027-01-09, after `--most-blacks`
**No bug found.**

### What I tried
- About 5,900 complete searches against a separate brute force: small grids, and sketches up to 25
  by 25, with every symmetry, pinned and loose answers, and limits just over, at and under a known
  pattern's. Each gave the same list of ranks, or rightly said that nothing fits. I didn't compare
  the last tie-break, which puts equal answers opposite each other.
- About 6,200 odd requests, with sides from 2 to 25, up to 120 answers and extreme options. Most had
  no pattern. None panicked, and every sketch that was already too dark exited 1.
- About 2,900 limits on ordinary requests, and 968 sketches drawn from real patterns. No last line
  was shown to be false, and every one of those sketches got a pattern.
- A sketch through a link or a pipe, cut short, given twice over, with a byte-order mark, CRLF or
  tabs, in UTF-16, and pasted from the program's own output. Odd values of `--most-blacks`, odd
  letters, `--count 100000`, one to four cores, and a full or closed output.

### Gaps, for the owner to decide
In the first three, the program does say that its search was incomplete.

1. **A limit that Pattern 1 already meets can make it worse.** `--size 21 --words 120-144` starts
   with a flawless pattern of 94 black squares. With `--most-blacks` 102, 150 or even 200, it starts
   with one of 62 that has two long entries. At 102 that's still so at `--effort 10000`, though not
   at 50000. Likewise, `--words 76-80 "student papers" headlines "campus reports" deadlines` is
   flawless with 45, and has two narrow passages with `--most-blacks 53`. With a limit 8 above
   Pattern 1's count, 38 of 251 requests at 21 or 25 square got more flaws, and 20 got fewer. At 15
   square it was 2 and 3 of 233. Should a generous limit be allowed to cost anything?
2. **Exit 3 doesn't mean that the limit is too low.** `--words 78 "breaking news" "front page"
   "sports writer" headlines "letters to press"` finds nothing with `--most-blacks 38`, but finds a
   pattern with 36, 37 or 39. README.md warns of tight limits, but not that a lower one may work.
3. **A higher effort is suggested where none can help.** `--symmetry flip --words 78 "breaking news"`
   exits 3, also at `--effort 20000`. Twelve letters in the middle row make the word count odd, so no
   balanced pattern exists. `--words 77` works at once, and nothing points to that.
4. **A few rare characters are read in a way that may surprise.** The apostrophe U+02BC counts as a
   letter, so `donʼt` takes five squares. § and the Arabic percent sign are dropped as punctuation,
   though they stand for words. An accent that Unicode can't join to its capital isn't kept: `ǰ`
   becomes J, and `ọ̀rẹ́` is refused.

## 2027-01-09, a second review
**One small bug, in the last tie-break.** No pattern was invalid, and none was misranked by its
flaws, its crowding or its black squares.

### Bug: a tie can go against the pattern that has equal answers opposite each other
NOTES.md says that if all else is equal, answers of one length go opposite each other. Its two
exceptions don't apply here, as there are four answers and the search is complete.

- **Input:** `--size 10 --words 30-40 --count 8 ink pen news print`
- **What it did:** Pattern 8 is the one on the left, and the last line says "No other pattern ranks
  higher." The one on the right is left out. With `--count 9` it's printed, but as Pattern 9.
- **The right answer:** the one on the right goes ahead of the one on the left. Each has no flaw, 28
  black squares and one theme row at the edge, but only the right has INK opposite PEN. So the last
  line is false too (rule 7), though only by this tie-break.

```
I N K # # # # P E N        N E W S # # # . . .
. . . . . # # . . .        . . . . . # # . . .
P R I N T # N E W S        P R I N T # # I N K
# # # . . . . . . .        # # . . . . . . . #
# # # . . . . . . #        # # # . . . . . . #
# . . . . . . # # #        # . . . . . . # # #
. . . . . . . # # #        # . . . . . . . # #
. . . . # . . . . .        P E N # # . . . . .
. . . # # . . . . .        . . . # # . . . . .
. . . # # # # . . .        . . . # # # . . . .
```

It happens at the usual size too. With `--words 72-78 --count 10 print press "front pages" editor`,
Patterns 3 and 4 tie, and only Pattern 4 has PRINT opposite PRESS. It can also decide Pattern 1:
`--size 7x9 --words 25-31 --lopsided ink pen cub` puts a pattern with no pair ahead of a tied one
with PEN opposite CUB. Of about 2,300 rotational requests for ten patterns, with mostly short answers
and no balance required, 14 had such a tie in the wrong order.

### What I tried
- The last tie-break, on about 20,000 requests. For over half of them, a separate checker (not
  committed) also tried the other placements of the answers in the printed grids. It checked the
  headings and the theme lists too, and that answers of one length go in the order given.
- About 4,200 complete searches against the same request with `--count 150`, and about 900 against
  the same grid turned on its side, up to 25 by 13. Only the bug above showed.
- About 1,500 requests of newspaper sizes, most with pinned answers or shapes drawn near the middle.
  None panicked or took over 8 seconds. All of about 1,460 repaired corners got a complete search.
- `--effort` up to 200000, huge `--words`, `--long` and `--count`, 22 lengths of answer at once,
  answers in other scripts, odd paths for a sketch, and repeated options. Twelve requests printed the
  same under valgrind, which has no AVX-512.

### Gaps, for the owner to decide
In the first two, the program does say that its search was incomplete.

1. **`--lopsided` often makes Pattern 1 worse,** though it only allows more patterns. `--words 72-78
   "student papers" "campus reports" "front pages" "city editor" "letters to desk"` is flawless. With
   `--lopsided` it has three narrow passages, and it still has a flaw at `--effort 50000`. It added
   flaws in 22 of 192 ordinary themes at 15 square, and removed none. At 21 square it added them in
   25 of 85, and removed them in 8. Should it be allowed to do worse than a balanced search?
2. **So can a higher `--effort` or `--count`,** but rarely (1 of those 277 themes). `--size 21 --words
   134-140 "student newspaper ads" "letters to the editors" headlines deadlines "front page stories"
   "sports page editor" newsprint` is flawless, but has two long entries with `--effort 1000` or
   `--count 10`.
3. **Do two equal answers side by side in the middle row count as opposite each other?** With `flip`
   or `both`, each is its own opposite, but NOTES.md also calls that a missed pair. `--size 9
   --symmetry flip --long 10 --words 1-200 --lopsided ink pen` puts two such patterns ahead of a tied
   one with INK opposite PEN. I didn't count this in the bug.
4. **Two slips on the command line pass without a warning.** `--size 21 --words 134 140` takes 140 as
   a theme answer. Of a repeated option the last counts, so `--most-blacks 34 --most-blacks 50` can
   show 36 black squares.
5. **An odd request can take longer than README.md's 15 seconds.** `--size 25 --shortest 2 --words 300
   --symmetry flip --long 3`, with one answer of each length from 2 to 8, took about 35 to exit 3.
