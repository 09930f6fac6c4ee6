// Rows as bitmasks, and the list of all the legal ones.
part proofs/prefixes

import ./request { Side }

// Bit x is set if the square in column x is white.
pub type Row = u32

pub spec fn is_white(row: Row, x: Int) -> Bool { 0 <= x < 32 and (row >> x) & 1 == 1 }

pub inline fn all_white(width: Side) -> Row { (u32(1) << width) - 1 }

pub inline fn mirrored(row: Row, width: Side) -> Row {
  claim every x in 0..32 {
    is_white(result, x) == (x < width and is_white(row, width - 1 - x))
  } by bits

  row.reverse_bits() >> (32 - width)
}

// Calls visit with the position of each bit that's set, lowest first.
pub inline fn each_bit(bits: u64, visit: fn(Int)) {
  var remaining = bits
  while remaining != 0 {
    visit(remaining.trailing_zeros())
    remaining &= remaining - 1
  }
}

// Returns the first square of each entry.
pub inline fn starts(row: Row) -> Row { row & ~(row <<% 1) }

// Calls visit with the first column and the length of each across entry, from left to right.
pub inline fn each_entry(row: Row, visit: fn(Int, Int)) {
  each_bit(starts(row), x => visit(x, (~(row >> x)).trailing_zeros()))
}

// A legal row has at least one entry, and none that's too short.
pub spec fn is_legal(row: Row, width: Int, shortest: Int) -> Bool {
  row != 0 and is_within(row, width) and has_long_runs(row, shortest)
}

pub spec fn is_within(row: Row, width: Int) -> Bool {
  every x in 0..32 { x < width or not is_white(row, x) }
}

// From the first square of a run, it's at least this far to a black one.
pub spec fn has_long_runs(row: Row, shortest: Int) -> Bool {
  every start in 0..32 {
    every x in 0..33 {
      if is_white(row, start) and not is_white(row, start - 1) and start < x < start + shortest {
        is_white(row, x)
      }
    }
  }
}

pub fn legal_rows(width: Side, shortest: Side) -> List<Row> {
  claim every row: Row { result.has(row) == is_legal(row, width, shortest) }

  // prefixes[n] has each way to fill the first n squares so that an entry may start at the next.
  // The row is given an extra black square at its end, to close its last entry.
  var prefixes: List<List<Row>> = [[0]]
  proof first_prefix(shortest)
  for n in 1..width + 2 {
    invariant prefixes.size == n
    invariant every size in 0..n {
      every row: Row { prefixes[size].has(row) == is_prefix(row, size, shortest) }
    }

    var longer = copy prefixes[n - 1]
    prove every row: Row { longer.has(row) == ends_sooner(row, n, shortest, shortest) } by {
      black_added(row, n, shortest)
    }

    for length in shortest..n {
      invariant every row: Row { longer.has(row) == ends_sooner(row, n, shortest, length) }

      start = n - 1 - length
      entry = ((u32(1) << length) - 1) << start
      spec shorter = longer
      for at, prefix in prefixes[start] {
        invariant every row: Row {
          longer.has(row)
            == (shorter.has(row) or any done in prefixes[start][..at] { done | entry == row })
        }

        longer.push(prefix | entry)
      }

      prove every prefix in prefixes[start] {
        ends_sooner(prefix | entry, n, shortest, length + 1)
      } by {
        entry_added(prefix, entry, start, length, shortest)
      }

      prove every row: Row {
        if ends_sooner(row, n, shortest, length + 1) { longer.has(row) }
      } by {
        entry_removed(row, entry, start, length, shortest)
      }
    }

    prefixes.push(longer)
  }

  prefixes[width + 1].filter(row => row != 0)
}
