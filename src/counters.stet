// The length so far of each column's unfinished down entry, packed eight columns to a word.
import ./rows { Row, is_white }

pub type Counters { words: [u64; 4] = [0; 4] }

pub fn Counters.new() -> Counters { Counters {} }

pub inline fn Counters.get(self, x: Int) -> Int {
  require 0 <= x < 32

  Int(lane(@words[x >> 3], x & 7))
}

// A white square makes its column's entry longer, and a black one ends it.
pub inline fn Counters.advance(edit self, row: Row) {
  for index in 0..4 {
    @words[index] = advanced(@words[index], u8.wrap(row >> (8 * index)))
  }
}

inline fn advanced(counts: u64, squares: u8) -> u64 {
  // No column disturbs its neighbor, unless a count has reached 255, which no grid allows.
  claim if every x in 0..8 { lane(counts, x) < 255 } {
    every x in 0..8 {
      lane(result, x) == if is_white(squares, x) { lane(counts, x) + 1 } else { 0 }
    }
  } by bits

  ones = u64(0x01_01_01_01_01_01_01_01)
  own_bits = (u64(squares) *% ones) & 0x80_40_20_10_08_04_02_01
  whites = ((own_bits +% 0x7f_7f_7f_7f_7f_7f_7f_7f) >> 7) & ones
  (counts +% ones) & (whites *% 0xff)
}

inline fn lane(counts: u64, x: Int) -> u64 {
  require 0 <= x < 8

  (counts >> (8 * x)) & 0xff
}
