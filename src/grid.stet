// A finished grid, read a square at a time. The search has faster ways to work out all of this, and
// what's printed never relies on those.

// Bit x of rows[y] is set if the square in column x is white. Both count from 0, at the top left.
pub data Grid { width: Int, rows: List<u32> } where 0 <= width <= 32

pub type Direction = across | down

// A run of white squares that can't be extended at either end.
pub data Entry { x: Int, y: Int, direction: Direction, length: Int }

pub fn Grid.height(self) -> Int { @rows.size }

// Everything outside the grid counts as black.
pub fn Grid.is_white(self, x: Int, y: Int) -> Bool {
  0 <= x < @width and 0 <= y < @rows.size and (@rows[y] >> x) & 1 == 1
}

// In reading order.
pub fn Grid.white_squares(self) -> List<(Int, Int)> {
  var squares = List<(Int, Int)>()
  for y in 0..@height() {
    for x in 0..@width {
      if @is_white(x, y) { squares.push((x, y)) }
    }
  }

  squares
}

pub fn Grid.block_count(self) -> Int { @width * @height() - @white_squares().size }

// In the order of their clue numbers. Even a run of one square is listed.
pub fn Grid.entries(self) -> List<Entry> {
  var entries = List<Entry>()
  for (x, y) in @white_squares() {
    for (direction, dx, dy) in [(Direction.across, 1, 0), (Direction.down, 0, 1)] {
      if @is_white(x - dx, y - dy) { continue }
      var length = 1
      while @is_white(x + length * dx, y + length * dy) { length += 1 }
      entries.push(Entry { x, y, direction, length })
    }
  }

  entries
}

pub fn Grid.is_connected(self) -> Bool {
  squares = @white_squares()
  var reached = Set<(Int, Int)>(), waiting = copy squares.first_items(1)
  while waiting.pop() is some((x, y)) {
    if not @is_white(x, y) or reached.has((x, y)) { continue }
    reached.add((x, y))
    waiting.extend([(x - 1, y), (x + 1, y), (x, y - 1), (x, y + 1)])
  }

  reached.size == squares.size
}

// Counts the gaps that are one square wide. Here are a straight one and a diagonal one:
//
//     # . .    # . .
//     . . #    . . .
//              . . #
pub fn Grid.narrow_passages(self) -> Int {
  var count = 0
  for (x, y) in @white_squares() {
    // Which of the four 2 by 2 areas that hold this square are all white?
    (north_west, north_east) = (@is_open(x - 1, y - 1), @is_open(x, y - 1))
    (south_west, south_east) = (@is_open(x - 1, y), @is_open(x, y))
    if @is_white(x + 1, y) and not north_east and not south_east { count += 1 }
    if @is_white(x, y + 1) and not south_west and not south_east { count += 1 }
    if north_west == south_east and north_east == south_west and north_west != north_east {
      count += 1
    }
  }

  count
}

fn Grid.is_open(self, x: Int, y: Int) -> Bool {
  @is_white(x, y) and @is_white(x + 1, y) and @is_white(x, y + 1) and @is_white(x + 1, y + 1)
}

// Swaps left and right.
pub fn Grid.mirrored(self) -> Grid {
  var rows = List.filled(@height(), u32(0))
  for (x, y) in @white_squares() { rows[y] |= u32(1) << (@width - 1 - x) }
  Grid { width: @width, rows }
}

// Swaps top and bottom.
pub fn Grid.flipped(self) -> Grid { Grid { width: @width, rows: @rows.reversed() } }
