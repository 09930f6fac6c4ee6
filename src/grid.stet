// A finished grid, read a square at a time. The search has faster ways to work out all of this, and
// what's printed never relies on those.
import ./rules { Square }
import ./proofs/walks

// Bit x of rows[y] is set if the square in column x is white. Both count from 0, at the top left.
pub data Grid { width: Int, rows: List<u32> }
  where 0 <= width <= 32 and every row in rows { u64(row) >> width == 0 }

pub type Direction = across | down

// A run of white squares that can't be extended at either end.
pub data Entry { x: Int, y: Int, direction: Direction, length: Int }

pub fn Grid.height(self) -> Int { @rows.size }

// Everything outside the grid counts as black.
pub fn Grid.is_white(self, x: Int, y: Int) -> Bool {
  claim result == rules.is_white(self, x, y)

  0 <= x < @width and 0 <= y < @rows.size and (@rows[y] >> x) & 1 == 1
}

// In reading order.
pub fn Grid.white_squares(self) -> List<(Int, Int)> {
  claim every (x, y) in result { rules.is_white(self, x, y) }
  claim every y in 0..@rows.size {
    every x in 0..@width {
      if rules.is_white(self, x, y) { result.has((x, y)) }
    }
  }

  var squares = List<(Int, Int)>()
  for y in 0..@height() {
    for x in 0..@width {
      if @is_white(x, y) { squares.push((x, y)) }
    }
  }

  squares
}

pub fn Grid.black_count(self) -> Int {
  claim result == rules.black_squares(self)

  var count = 0
  for y in 0..@height() {
    spec above = count
    for x in 0..@width {
      invariant count == above + rules.blacks_in_row(self, y, x)

      count += Int(not @is_white(x, y))
    }
  }

  count
}

// In the order of their clue numbers. Even a run of one square is listed.
pub fn Grid.entries(self) -> List<Entry> {
  claim every entry: Entry { result.has(entry) == rules.is_entry(self, entry) }
  claim result.size == rules.word_count(self)

  var entries = List<Entry>()
  for y in 0..@height() {
    invariant every entry: Entry {
      entries.has(entry) == (rules.is_entry(self, entry) and entry.y < y)
    }

    spec above = entries.size
    for x in 0..@width {
      invariant every entry: Entry {
        entries.has(entry)
          == (rules.is_entry(self, entry) and (entry.y < y or entry.y == y and entry.x < x))
      }

      invariant entries.size == above + rules.words_in_row(self, y, x)

      if @entry_at(x, y, :across) is some(entry) { entries.push(entry) }
      if @entry_at(x, y, :down) is some(entry) { entries.push(entry) }
    }
  }

  entries
}

// Returns the entry that starts at this square, if one does.
pub fn Grid.entry_at(self, x: Int, y: Int, direction: Direction) -> Entry? {
  claim (result is not none) == match direction {
    :across => rules.starts_across(self, x, y)
    :down => rules.starts_down(self, x, y)
  }

  claim every entry: Entry {
    (result == entry)
      == (rules.is_entry(self, entry)
        and entry.x == x
        and entry.y == y
        and entry.direction == direction)
  }

  if not @is_white(x, y) { return none }
  var length = 1
  match direction {
    :across => {
      if @is_white(x - 1, y) { return none }
      while @is_white(x + length, y) {
        invariant every column in x..x + length { rules.is_white(self, column, y) }

        length += 1
      }
    }
    :down => {
      if @is_white(x, y - 1) { return none }
      while @is_white(x, y + length) {
        // As above, the entry is white so far.
        invariant every row in y..y + length { rules.is_white(self, x, row) }

        length += 1
      }
    }
  }

  Entry { x, y, direction, length }
}

pub fn Grid.is_connected(self) -> Bool {
  claim result == rules.is_connected(self)

  squares = @white_squares()
  first = squares.first() else return true
  reached = @region_of(first)
  proof walks.one_region(self, reached, Square { x: first.0, y: first.1 })
  squares.all(square => reached.has(square))
}

// Returns the squares that can be reached from a white one.
fn Grid.region_of(self, first: (Int, Int)) -> Set<(Int, Int)> {
  spec start = Square { x: first.0, y: first.1 }
  proved require rules.is_white(self, first.0, first.1)
  claim result.has(first) and walks.is_fenced(self, result, [])
  claim every (x, y) in result { rules.are_joined(self, start, Square { x, y }) }

  proof walks.stay(self, start)
  var reached = Set<(Int, Int)>(), waiting: List<(Int, Int)> = [first]
  while waiting.pop() is some((x, y)) {
    invariant reached.has(first) or waiting.has(first)
    invariant every (x, y) in reached { rules.are_joined(self, start, Square { x, y }) }
    invariant every (x, y) in waiting {
      if rules.is_white(self, x, y) { rules.are_joined(self, start, Square { x, y }) }
    }

    invariant walks.is_fenced(self, reached, waiting)

    if not @is_white(x, y) or reached.has((x, y)) { continue }
    reached.add((x, y))
    prove every next: Square {
      if rules.are_neighbors(Square { x, y }, next) and rules.is_white(self, next.x, next.y) {
        rules.are_joined(self, start, next)
      }
    } by {
      walks.go_on(self, start, Square { x, y }, next)
    }

    waiting.extend([(x - 1, y), (x + 1, y), (x, y - 1), (x, y + 1)])
  }

  reached
}

// Counts the gaps that are one square wide. Here are a straight one and a diagonal one:
//
//     # . .    # . .
//     . . #    . . .
//              . . #
pub fn Grid.narrow_passages(self) -> Int {
  claim result == rules.narrow_passages(self)

  var count = 0
  for y in 0..@height() {
    spec above = count
    for x in 0..@width {
      invariant count == above + rules.passages_in_row(self, y, x)

      count += @passages_at(x, y)
    }
  }

  count
}

fn Grid.passages_at(self, x: Int, y: Int) -> Int {
  claim result == rules.passages_at(self, x, y)

  if not @is_white(x, y) { return 0 }

  // Which of the four 2 by 2 areas that hold this square are all white?
  (north_west, north_east) = (@is_open(x - 1, y - 1), @is_open(x, y - 1))
  (south_west, south_east) = (@is_open(x - 1, y), @is_open(x, y))
  Int(@is_white(x + 1, y) and not north_east and not south_east)
    + Int(@is_white(x, y + 1) and not south_west and not south_east)
    + Int(north_west == south_east and north_east == south_west and north_west != north_east)
}

fn Grid.is_open(self, x: Int, y: Int) -> Bool {
  @is_white(x, y) and @is_white(x + 1, y) and @is_white(x, y + 1) and @is_white(x + 1, y + 1)
}

// Swaps left and right.
pub fn Grid.mirrored(self) -> Grid {
  claim result.width == @width and result.rows.size == @rows.size
  claim every y in 0..@rows.size {
    every x in 0..@width {
      rules.is_white(result, x, y) == rules.is_white(self, @width - 1 - x, y)
    }
  }

  Grid { width: @width, rows: @rows.map(row => mirror_image(row, @width)) }
}

fn mirror_image(row: u32, width: Int) -> u32 {
  require 0 <= width <= 32
  claim every x in 0..width { (result >> x) & 1 == (row >> (width - 1 - x)) & 1 }

  var image = u32(0)
  for x in 0..width {
    invariant u64(image) >> x == 0

    image |= ((row >> (width - 1 - x)) & 1) << x
  }

  image
}

// Swaps top and bottom.
pub fn Grid.flipped(self) -> Grid {
  claim result.width == @width and result.rows.size == @rows.size
  claim every y in 0..@rows.size {
    every x in 0..@width {
      rules.is_white(result, x, y) == rules.is_white(self, x, @rows.size - 1 - y)
    }
  }

  Grid { width: @width, rows: @rows.reversed() }
}

// No bit lies outside a grid, so two that look the same are equal.
pub proof fn equal_by_squares(a: Grid, b: Grid) {
  require a.width == b.width, a.rows.size == b.rows.size
  claim (a == b) == every y in 0..a.rows.size {
    every x in 0..a.width { rules.is_white(a, x, y) == rules.is_white(b, x, y) }
  }

  prove every y in 0..a.rows.size {
    if every x in 0..a.width { rules.is_white(a, x, y) == rules.is_white(b, x, y) } {
      a.rows[y] == b.rows[y]
    }
  } by {
    equal_by_bits(a.rows[y], b.rows[y], a.width)
  }
}

proof fn equal_by_bits(a: u32, b: u32, width: Int) {
  require 0 <= width <= 32, u64(a) >> width == 0, u64(b) >> width == 0
  claim if every x in 0..32 { x >= width or ((a >> x) & 1 == 1) == ((b >> x) & 1 == 1) } {
    a == b
  } by bits
}
