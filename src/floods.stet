// Tests whether white squares connect, a whole row at a time.
import ./request { max_side }
import ./rows { Row, is_white }

// Returns the entries of the row that hold a seed.
pub inline fn spread(seeds: Row, row: Row) -> Row {
  claim every x in 0..32 {
    is_white(result, x) == any seed in 0..32 { is_white(seeds, seed) and is_run(row, x, seed) }
  } by bits

  leftward(rightward(seeds, row), row)
}

// A carry runs from each seed to the last square of its entry.
pub inline fn rightward(seeds: Row, row: Row) -> Row {
  start = seeds & row
  (((row +% start) ^ row) | start) & row
}

// This goes back from each seed to the first square of its entry, in steps that double.
pub inline fn leftward(seeds: Row, row: Row) -> Row {
  var reached = seeds & row, open = row
  for power in 0..5 {
    step = 1 << power
    reached |= (reached >> step) & open
    open &= open >> step
  }

  reached
}

// Says whether columns a and b, and all that are between them, are white.
pub spec fn is_run(row: Row, a: Int, b: Int) -> Bool {
  every x in 0..32 {
    if a <= x <= b or b <= x <= a { is_white(row, x) }
  }
}

// Floods from one square of the middle row.
pub fn is_connected(grid: [Row]) -> Bool {
  require 0 < grid.size <= max_side, grid[grid.size / 2] != 0

  middle = grid.size / 2
  region(grid, middle, grid[middle] & ~(grid[middle] - 1))[..grid.size] == grid
}

// Returns the squares that are joined to these seeds in row y. It sweeps up and down until nothing
// changes.
pub inline fn region(grid: [Row], y: Size, seeds: Row) -> [Row; max_side] {
  require y < grid.size <= max_side

  var reached = [u32(0); max_side]
  reached[y] = spread(seeds, grid[y])
  loop {
    before = reached
    for at in reverse 1..grid.size { reached[at - 1] |= spread(reached[at], grid[at - 1]) }
    for at in 1..grid.size { reached[at] |= spread(reached[at - 1], grid[at]) }
    if reached[..grid.size] == grid or reached == before { return reached }
  }
}
