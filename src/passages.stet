// Counts narrow passages a row at a time. `Grid.narrow_passages` says what they are.
import ./palette { Palette }
import ./rows { Row }

// Counts the passages that become known when `next` is placed beside `row`, which has `before` on
// its other side. A row outside the grid is 0.
pub inline fn added_by(before: Row, row: Row, next: Row) -> Int {
  // Bit x of each of these is set if an all-white 2 by 2 area lies in that direction from column x.
  (back_right, front_right) = (links(before & row), links(row & next))
  (back_left, front_left) = (back_right <<% 1, front_right <<% 1)

  across = links(row) & ~back_right & ~front_right
  down = row & next & ~front_left & ~front_right
  diagonal = (back_left ^ back_right) & ~(back_left ^ front_right) & ~(back_right ^ front_left)
  across.count_ones() + down.count_ones() + diagonal.count_ones()
}

// The same, but it only counts those that all the rows in these palettes have.
pub fn surely_added_by(before: Palette, row: Palette, next: Palette) -> Int {
  // A 2 by 2 area is sure to be open if none of it may be black, and closed if any can't be white.
  (back_open, front_open) = (links(~(before.black | row.black)), links(~(row.black | next.black)))
  (back_may, front_may) = (links(before.white & row.white), links(row.white & next.white))

  across = links(~row.black) & ~back_may & ~front_may
  down = ~(row.black | next.black) & ~(front_may <<% 1) & ~front_may
  falling = (back_open <<% 1) & front_open & ~back_may & ~(front_may <<% 1)
  rising = back_open & (front_open <<% 1) & ~(back_may <<% 1) & ~front_may
  across.count_ones() + down.count_ones() + (falling | rising).count_ones()
}

// No legal row has an entry of one square. For such rows, what `next` adds depends only on its
// edges, and on three masks that are the same for every choice of it.
pub type Edges { unlinked: Row, starts: Row, ends: Row }

pub inline fn Edges.of(next: Row) -> Edges {
  Edges { unlinked: ~links(next), starts: rows.starts(next), ends: ends(next) }
}

// Counts the passages in the first eight columns.
pub inline fn Edges.passages(self, beside: u8, at_start: u8, at_end: u8) -> u8 {
  at_edges = (at_start & u8.wrap(@starts)) | (at_end & u8.wrap(@ends))
  u8((beside & u8.wrap(@unlinked)).count_ones()) + u8(at_edges.count_ones())
}

pub inline fn Edges.next_eight(self) -> Edges {
  Edges { unlinked: @unlinked >> 8, starts: @starts >> 8, ends: @ends >> 8 }
}

// These squares start a passage unless the next row has two white squares from there.
pub inline fn pinched_beside(before: Row, row: Row) -> Row { links(row) & ~links(before & row) }

// There's a passage if an entry of the next row starts at one of these squares.
pub inline fn pinched_at_start(before: Row, row: Row) -> Row {
  open = links(before & row)
  ends(row) | ((open <<% 1) & ~open & links(row))
}

// There's a passage if an entry of the next row ends at one of these squares.
pub inline fn pinched_at_end(before: Row, row: Row) -> Row {
  open = links(before & row)
  rows.starts(row) | (open & ~(open <<% 1) & (row <<% 1))
}

inline fn ends(row: Row) -> Row { row & ~(row >> 1) }

pub fn count(grid: [Row]) -> Int {
  var total = 0, before = u32(0), row = u32(0)
  for next in grid {
    total += added_by(before, row, next)
    (before, row) = (row, next)
  }

  total + added_by(before, row, 0)
}

// A link is two white neighbors. This returns the left square of each that lies along the row.
inline fn links(row: Row) -> Row { row & (row >> 1) }
