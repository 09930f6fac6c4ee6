// Rows as bitmasks, and the list of all the legal ones.
import ./request { Length, Side }

// Bit x is set if the square in column x is white.
pub type Row = u32

pub spec fn is_white(row: Row, x: Int) -> Bool { 0 <= x < 32 and (row >> x) & 1 == 1 }

pub inline fn all_white(width: Side) -> Row { (u32(1) << width) - 1 }

pub inline fn mirrored(row: Row, width: Side) -> Row {
  claim every x in 0..32 {
    is_white(result, x) == (x < width and is_white(row, width - 1 - x))
  } by bits

  row.reverse_bits() >> (32 - width)
}

// Calls visit with the position of each bit that's set, lowest first.
pub inline fn each_bit(bits: u64, visit: fn(Int)) {
  var remaining = bits
  while remaining != 0 {
    visit(remaining.trailing_zeros())
    remaining &= remaining - 1
  }
}

// Returns the first square of each entry.
pub inline fn starts(row: Row) -> Row { row & ~(row <<% 1) }

// Calls visit with the first column and the length of each across entry, from left to right.
pub inline fn each_entry(row: Row, visit: fn(Int, Int)) {
  each_bit(starts(row), x => visit(x, (~(row >> x)).trailing_zeros()))
}

// Lists the rows that have at least one entry, and none that's too short.
pub fn legal_rows(width: Side, shortest: Length) -> List<Row> {
  // prefixes[n] has each way to fill the first n squares so that an entry may start at the next.
  // The row is given an extra black square at its end, to close its last entry.
  var prefixes: List<List<Row>> = [[0]]
  for n in 1..=width + 1 {
    var longer = copy prefixes[n - 1]
    for length in shortest..n {
      start = n - 1 - length
      entry = ((u32(1) << length) - 1) << start
      for prefix in prefixes[start] { longer.push(prefix | entry) }
    }

    prefixes.push(longer)
  }

  prefixes[width + 1].filter(row => row != 0)
}
