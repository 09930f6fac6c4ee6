# Notes

## Open questions
SPEC.md leaves these open. Each says what the program does today.

- **What is a long entry?** One of 8 letters or more, which `--long` changes. Theme answers don't
  count, since they're already written.
- **What is a narrow passage?** A gap one square wide between two black squares, or between one and
  the edge. It may be straight or diagonal.
- **Does a long entry weigh as much as a narrow passage?** Yes: a pattern is ranked by their sum.
- **May a theme answer run down?** No. They all run across, so two never cross.
- **How large can a grid be?** 25 by 25, the largest that newspapers print. The list of legal rows
  grows about 1.7 times with each further column.
- **What should an answer's & % # or @ become?** Unicode calls them punctuation, so they're dropped,
  and AT&T takes three squares. They could be refused instead, as $ and + are.
- **Should an accented letter keep its accent?** It does, so CAFÉ is printed with one.
- **Should equal answers have to be opposite each other,** as most editors want? It's only a
  tie-break, so one fewer black square outweighs it.
- **Does "numbered patterns" mean ranks or clue numbers?** Both are printed.

## Rules that must always hold
1. Every white square is in an across entry and a down entry, and neither is shorter than I allowed.
2. I can get from any white square to any other without crossing a black one.
3. Each of my theme answers has a slot of its own, of exactly its length.
4. The pattern has the symmetry that I asked for.
5. The printed word count is exact, and it's within my range.
6. A pattern with fewer long entries and narrow passages is never printed after one with more.
7. I'm only told that there's no pattern, or no better one, if that's true.

## Other rules
- No row or column is all black, since the grid would really be a smaller one.
- A pattern's left-to-right and top-to-bottom reflections aren't printed as further patterns.
- An answer is printed in capitals, with one letter or digit in each square. Its spaces and
  punctuation are dropped, and any other character is refused. A letter whose capital is several
  letters, such as ß, takes a square for each.
- Answers of one length go in the order given, from the top down. Otherwise the search chooses where
  each goes.
- In a tie, each row with a theme answer counts once against a pattern if it's among the top two or
  the bottom two, and once if it's directly below another. So answers may be stacked, or at the edge,
  if that saves a long entry or a narrow passage.
- If all else is equal, answers of one length go opposite each other, in a symmetry that pairs up rows.
  With more than six answers, or if the search missed a less crowded placement in the same grid, a
  pair may be missed.
- The same request always prints the same patterns, on any number of cores.
- The search always runs one round, however low `--effort` is. On the largest grids that's about 200
  million partial grids.
