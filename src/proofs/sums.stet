// The judge's sums for one lane, in numbers that have no limit.
part of judge

spec data Totals { flaws: Int, blacks: Int, fewest: Int, most: Int, is_ruled_out: Bool }

// A move that any track rules out has 255 flaws.
spec fn Sums.agrees(self, k: Lane, exact: Totals) -> Bool {
  @flaws[k] == (if exact.is_ruled_out { tracks.ruled_out } else { exact.flaws })
    and @blacks[k] == exact.blacks
    and @fewest_words[k] == exact.fewest
    and @most_words[k] == exact.most
}

// Standings caps each room that a sum is compared with. No sum reaches its cap, even with two rows'
// long entries and the one flaw that `allow` adds.
spec fn is_below_limits(exact: Totals) -> Bool {
  exact.flaws + 2 * 15 + 1 < any_flaws
    and exact.blacks < any_blacks
    and exact.fewest < any_words
    and exact.most < any_words
}

// A row of 32 squares has at most 16 entries and 64 passages, and a step fills two rows.
spec fn is_within(exact: Totals, columns: Int) -> Bool {
  0 <= exact.flaws <= 128 + tracks.most_flaws * columns
    and 0 <= exact.blacks <= max_side * columns
    and 0 <= exact.fewest <= 32 + tracks.most_words * columns
    and 0 <= exact.most <= 32 + tracks.most_words * columns
}

proof fn few_entries(row: Row) { claim rows.starts(row).count_ones() <= 16 by bits }

spec fn of_row(grids: Standings, row: Row, is_doubled: Bool, k: Lane) -> Totals {
  times = 1 + Int(is_doubled)
  across = times * rows.starts(row).count_ones()
  flaws = times * passages_in(grids, row, k, 2 * grids.pinches.size)
  Totals { flaws, blacks: 0, fewest: across, most: across, is_ruled_out: false }
}

spec fn with_tracks(start: Totals, fours: [[Outlooks; 4]], squares: u64, k: Lane) -> Totals {
  require fours.size <= 8

  four = fours.last() else return start
  own = squares >> (8 * (fours.size - 1))
  with_tracks(start, fours[..fours.size - 1], squares, k)
    .plus(four[0].after(Int(own & 3)), k)
    .plus(four[1].after(Int((own >> 2) & 3)), k)
    .plus(four[2].after(Int((own >> 4) & 3)), k)
    .plus(four[3].after(Int((own >> 6) & 3)), k)
}

spec fn Totals.plus(self, outlook: Outlook, k: Lane) -> Totals {
  is_ruled_out = outlook.flaws[k] == tracks.ruled_out
  Totals {
    flaws: @flaws + if is_ruled_out { 0 } else { outlook.flaws[k] },
    blacks: @blacks + outlook.blacks[k],
    fewest: @fewest + outlook.fewest[k],
    most: @most + outlook.most[k],
    is_ruled_out: @is_ruled_out or is_ruled_out,
  }
}

// Counts the passages in the first so many groups of eight columns.
spec fn passages_in(grids: Standings, row: Row, k: Lane, groups: Int) -> Int {
  require 0 <= groups <= 2 * grids.pinches.size
  claim 0 <= result <= 16 * groups

  if groups == 0 { return 0 }
  pinches = grids.pinches[(groups - 1) / 2][(groups - 1) % 2]
  passages_in(grids, row, k, groups - 1) + edges_from(row, groups - 1)
    .passages(pinches.beside[k], pinches.at_start[k], pinches.at_end[k])
}

spec fn edges_from(row: Row, group: Int) -> passages.Edges {
  if group <= 0 { passages.Edges.of(row) } else { edges_from(row, group - 1).next_eight() }
}
