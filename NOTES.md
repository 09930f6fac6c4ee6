# Notes

## Rules that must always hold
1. Every white square is in an across entry and a down entry, and neither is shorter than I allowed.
2. I can get from any white square to any other without crossing a black one.
3. Each of my theme answers has a slot of its own, of exactly its length.
4. The pattern has the symmetry that I asked for.
5. The printed word count is exact, and it's within my range.
6. A pattern is never printed after one that ranks lower. The rank goes by long entries plus narrow
   passages, then by crowding, then by black squares, and then by pairs.
7. I'm only told that there's no pattern, or no better one, if that's true. The same goes for no
   balanced pattern, or no better balanced one, and for my sketch. If I give `--most-blacks`, only
   the patterns within it count.
8. When balance is required, every pattern that I'm shown is balanced.
9. No & % # @ § ¶ ‰ or ٪ is ever silently dropped from an answer.
10. Every pattern that I'm shown keeps every square that I drew, with each pinned answer where I
    wrote it.
11. I'm never shown a pattern with more black squares than I allowed. That's the number in its
    heading, for the whole grid, and exactly my limit is allowed.
12. Adding `--lopsided` or `--most-blacks` never replaces a pattern that still qualifies with one
    that ranks lower, or with nothing. That goes for the runners-up, a sketch and both options too.

## Other rules
- A slot's opposite is a half turn away for `rotational`, and its top-to-bottom reflection for `flip`
  and `both`. A pair is two different theme slots that are opposite each other.
- `mirror` and `free` have no pairs. With `flip` or `both`, two answers side by side in the middle
  row are balanced, but aren't a pair.
- Balance is required if the symmetry is `rotational`, `flip` or `both`, there's an answer,
  `--lopsided` isn't given, and the answers pair off by length. One may be left over if the height is
  odd, but for `rotational` its length and the width must be both odd or both even.
- A narrow passage lies between two black squares, or between one and the edge. It may be straight
  or diagonal.
- For crowding, each row with a theme answer counts once if it's among the top two or the bottom
  two, and once if it's directly below another.
- The search chooses where each answer that isn't pinned goes, but those of one length go in the
  order given, from the top down. With more than six of them, or if the search missed a less crowded
  placement in the same grid, a pair may be missed.
- Pinned answers are theme answers in every rule, including balance, long entries and ties. If I give
  the same ANSWER twice and pin it once, the first is the pinned one.
- A pattern's left-to-right and top-to-bottom reflections aren't printed as further patterns. With a
  sketch, the one that's printed is the best of those that fit it.
- An answer is printed in capitals, with one letter or digit in each square. It's refused if it has
  any other character that isn't a space or punctuation.
- A letter whose capital is several letters takes a square for each, in a sketch too. So ß takes two,
  and so does ŉ, whose capital is U+02BC and N.
- A sketch is UTF-8 text. Unlike an answer, it can't have punctuation, or any space but a plain one
  or a tab. A tab doesn't count toward the four spaces that end a row. A byte-order mark at its
  start is skipped.
- A mistake in one of a sketch's lines is reported before a wrong size. A contradiction is reported
  before any other reason that there's no pattern.
- `--most-blacks` takes digits alone, however many. A limit that nothing fits gets the usual message
  for no pattern, or no balanced one, even if my sketch already has too many black squares.
- The count of tries includes those of any search without `--lopsided` or the limit. Whether the
  search was complete goes by the one with all my options alone.
- The same request always prints the same patterns, on any number of cores.
- The search always runs one round, however low `--effort` is. On the largest grids that's about 200
  million partial grids. A search that's complete but for the pairs in a tie gets at least one more.
