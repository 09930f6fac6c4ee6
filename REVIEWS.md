# Reviews

## 2027-01-09, after `--most-blacks`
**No bug found.**

### What I tried
- About 5,900 complete searches against a separate brute force: small grids, and sketches up to 25
  by 25, with every symmetry, pinned and loose answers, and limits just over, at and under a known
  pattern's. Each gave the same list of ranks, or rightly said that nothing fits. I didn't compare
  the last tie-break, which puts equal answers opposite each other.
- About 6,200 odd requests, with sides from 2 to 25, up to 120 answers and extreme options. Most had
  no pattern. None panicked, and every sketch that was already too dark exited 1.
- About 2,900 limits on ordinary requests, and 968 sketches drawn from real patterns. No last line
  was shown to be false, and every one of those sketches got a pattern.
- A sketch through a link or a pipe, cut short, given twice over, with a byte-order mark, CRLF or
  tabs, in UTF-16, and pasted from the program's own output. Odd values of `--most-blacks`, odd
  letters, `--count 100000`, one to four cores, and a full or closed output.

### Gaps, for the owner to decide
In the first three, the program does say that its search was incomplete.

1. **A limit that Pattern 1 already meets can make it worse.** `--size 21 --words 120-144` starts
   with a flawless pattern of 94 black squares. With `--most-blacks` 102, 150 or even 200, it starts
   with one of 62 that has two long entries. At 102 that's still so at `--effort 10000`, though not
   at 50000. Likewise, `--words 76-80 "student papers" headlines "campus reports" deadlines` is
   flawless with 45, and has two narrow passages with `--most-blacks 53`. With a limit 8 above
   Pattern 1's count, 38 of 251 requests at 21 or 25 square got more flaws, and 20 got fewer. At 15
   square it was 2 and 3 of 233. Should a generous limit be allowed to cost anything?
2. **Exit 3 doesn't mean that the limit is too low.** `--words 78 "breaking news" "front page"
   "sports writer" headlines "letters to press"` finds nothing with `--most-blacks 38`, but finds a
   pattern with 36, 37 or 39. README.md warns of tight limits, but not that a lower one may work.
3. **A higher effort is suggested where none can help.** `--symmetry flip --words 78 "breaking news"`
   exits 3, also at `--effort 20000`. Twelve letters in the middle row make the word count odd, so no
   balanced pattern exists. `--words 77` works at once, and nothing points to that.
4. **A few rare characters are read in a way that may surprise.** The apostrophe U+02BC counts as a
   letter, so `donʼt` takes five squares. § and the Arabic percent sign are dropped as punctuation,
   though they stand for words. An accent that Unicode can't join to its capital isn't kept: `ǰ`
   becomes J, and `ọ̀rẹ́` is refused.
