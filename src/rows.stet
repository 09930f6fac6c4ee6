// Rows as bitmasks, and an index of all the legal ones.
import ./request { Length, Side, max_side }

// Bit x is set if the square in column x is white.
pub type Row = u32

pub spec fn is_white(row: Row, x: Int) -> Bool { 0 <= x < 32 and (row >> x) & 1 == 1 }

pub inline fn all_white(width: Side) -> Row { (u32(1) << width) - 1 }

pub inline fn mirrored(row: Row, width: Side) -> Row {
  claim every x in 0..32 {
    is_white(result, x) == (x < width and is_white(row, width - 1 - x))
  } by bits

  row.reverse_bits() >> (32 - width)
}

// Calls visit with the position of each bit that's set, lowest first.
pub inline fn each_bit(bits: u64, visit: fn(Int)) {
  var remaining = bits
  while remaining != 0 {
    visit(remaining.trailing_zeros())
    remaining &= remaining - 1
  }
}

// Returns the first square of each entry.
pub inline fn starts(row: Row) -> Row { row & ~(row <<% 1) }

// Calls visit with the first column and the length of each across entry, from left to right.
pub inline fn each_entry(row: Row, visit: fn(Int, Int)) {
  each_bit(starts(row), x => visit(x, (~(row >> x)).trailing_zeros()))
}

// Lists the rows that have at least one entry, and none that's too short.
pub fn legal_rows(width: Side, shortest: Length) -> List<Row> {
  // prefixes[n] has each way to fill the first n squares so that an entry may start at the next.
  // The row is given an extra black square at its end, to close its last entry.
  var prefixes: List<List<Row>> = [[0]]
  for n in 1..=width + 1 {
    var longer = copy prefixes[n - 1]
    for length in shortest..n {
      start = n - 1 - length
      entry = ((u32(1) << length) - 1) << start
      for prefix in prefixes[start] { longer.push(prefix | entry) }
    }

    prefixes.push(longer)
  }

  prefixes[width + 1].filter(row => row != 0)
}

// An index of a list of rows, which tests 64 of them at a time.
pub type RowIndex { groups: List<Group> }

// Bit i stands for the group's row i. Only the last group has any that aren't present.
type Group { present: u64 = 0, white_in: [u64; max_side] = [0; max_side] }

pub fn RowIndex.new(rows: [Row]) -> RowIndex {
  var groups = List.filled(rows.size.ceil_div(64), Group {})
  for index, row in rows {
    edit group = groups[index / 64]
    bit = u64(1) << (index % 64)
    group.present |= bit
    each_bit(row, x => { group.white_in[x] |= bit })
  }

  RowIndex { groups }
}

// Calls visit with the index of each row that has all of these white squares and black squares.
pub inline fn RowIndex.each_match(self, white: Row, black: Row, visit: fn(Int)) {
  for number, group in @groups {
    var matches = group.present
    each_bit(white, x => { matches &= group.white_in[x] })
    each_bit(black, x => { matches &= ~group.white_in[x] })
    each_bit(matches, offset => visit(64 * number + offset))
  }
}
