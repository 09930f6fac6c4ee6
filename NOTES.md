# Notes

## Open questions
SPEC.md leaves these open. Each says what the program does today.

- **What is a long entry?** One of 8 letters or more, which `--long` changes. Theme answers don't
  count, since they're already written.
- **What is a narrow passage?** A gap one square wide between two black squares, or between one and
  the edge. It may be straight or diagonal.
- **Does a long entry weigh as much as a narrow passage?** Yes: a pattern is ranked by their sum.
- **May a theme answer run down?** No. They all run across, so two never cross.
- **Does "numbered patterns" mean ranks or clue numbers?** Both are printed.

## Rules that must always hold
1. Every white square is in an across entry and a down entry, and neither is shorter than I allowed.
2. I can get from any white square to any other without crossing a black one.
3. Each of my theme answers has a slot of its own, of exactly its length.
4. The pattern has the symmetry that I asked for.
5. The printed word count is exact, and it's within my range.
6. A pattern with fewer long entries and narrow passages is never printed after one with more.
7. I'm only told that there's no pattern, or no better one, if that's true.
