# Notes

## Open questions
- Should the old Afrikaans letter ŉ take one square? Its capital is the apostrophe U+02BC and an N.
  It still takes a square for each, since I asked for every other character to be read as before.

## Rules that must always hold
1. Every white square is in an across entry and a down entry, and neither is shorter than I allowed.
2. I can get from any white square to any other without crossing a black one.
3. Each of my theme answers has a slot of its own, of exactly its length.
4. The pattern has the symmetry that I asked for.
5. The printed word count is exact, and it's within my range.
6. A pattern with fewer long entries and narrow passages is never printed after one with more.
7. I'm only told that there's no pattern, or no better one, if that's true. The same goes for no
   balanced pattern, or no better balanced one, and for my sketch. If I give `--most-blacks`, only
   the patterns within it count.
8. When balance is required, every pattern that I'm shown is balanced.
9. No & % # @ § ¶ ‰ or ٪ is ever silently dropped from an answer.
10. Every pattern that I'm shown keeps every square that I drew, with each pinned answer where I
    wrote it.
11. I'm never shown a pattern with more black squares than I allowed. That's the number in its
    heading, for the whole grid, and exactly my limit is allowed.
12. Of two patterns that otherwise tie, the one with fewer pairs is never printed first.
13. Adding `--lopsided` or `--most-blacks` never replaces a pattern that still qualifies with one
    that ranks lower, or with nothing. That goes for the runners-up, a sketch and both options too.

## Other rules
- A slot's opposite is a half turn away for `rotational`, and its top-to-bottom reflection for `flip`
  and `both`. A pattern is balanced if every theme slot's opposite is a theme slot too, which may be
  that same slot.
- Balance is required if the symmetry is one of those three, there's an answer, `--lopsided` isn't
  given, and the answers pair off by length. One may be left over if the height is odd, but for
  `rotational` its length and the width must be both odd or both even.
- A long entry has 8 letters or more, which `--long` changes. Theme answers don't count, since
  they're already written.
- A narrow passage is a gap one square wide between two black squares, or between one and the edge.
  It may be straight or diagonal, and it weighs as much as a long entry.
- Theme answers all run across, so two never cross.
- A grid is 25 by 25 at most, the largest that newspapers print.
- Both a pattern's rank and its clue numbers are printed.
- No row or column is all black, since the grid would really be a smaller one.
- A pattern's left-to-right and top-to-bottom reflections aren't printed as further patterns. With a
  sketch, the one that's printed is the best of those that fit it.
- An answer is printed in capitals, with one letter or digit in each square, and keeps its accents.
  Its spaces and punctuation are dropped, but the signs that README.md lists are refused, as is any
  other character. A letter whose capital is several letters, such as ß, takes a square for each, in
  a sketch too.
- The apostrophe U+02BC and the okina U+02BB are punctuation, though Unicode calls them letters.
- Answers of one length that aren't pinned go in the order given, from the top down. Otherwise the
  search chooses where each goes.
- If I give the same ANSWER twice and pin it once, the first is the pinned one.
- Pinned answers are theme answers in every other rule, including balance, long entries and ties.
- A sketch is UTF-8 text. Unlike an answer, it can't have punctuation, or any space but a plain one
  or a tab. A tab doesn't count toward the four spaces that end a row. A byte-order mark at its
  start is skipped.
- A mistake in one of a sketch's lines is reported before a wrong size. A contradiction is reported
  before any other reason that there's no pattern.
- In a tie, each row with a theme answer counts once against a pattern if it's among the top two or
  the bottom two, and once if it's directly below another. So answers may be stacked, or at the edge,
  if that saves a long entry or a narrow passage.
- A pair is two different theme slots that are opposite each other, so `mirror` and `free` have none.
  With `flip` or `both`, two answers side by side in the middle row are balanced, but aren't a pair.
- If flaws, crowding and black squares are all equal, the pattern with more pairs ranks higher. With
  more than six answers that aren't pinned, or if the search missed a less crowded placement in the
  same grid, a pair may be missed.
- `--most-blacks` takes digits alone, however many. A limit that nothing fits gets the usual message
  for no pattern, or no balanced one, even if my sketch already has too many black squares.
- The count of tries includes those of any search without `--lopsided` or the limit. Whether the
  search was complete goes by the one with all my options alone.
- The same request always prints the same patterns, on any number of cores.
- The search always runs one round, however low `--effort` is. On the largest grids that's about 200
  million partial grids. A search that's complete but for the pairs in a tie gets at least one more.
