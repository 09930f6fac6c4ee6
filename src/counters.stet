// The length so far of each unfinished down entry.
import ./rows { Row, is_white }

// A word has the counters of four tracks, with a byte for each. The run that's coming down from the
// top is in a byte's low half, and the one that's coming up from the bottom is in its high half.
pub type End = Int where it == 0 or it == 4

pub const top: End = 0
pub const bottom: End = 4

const each_track: u32 = 0x01_01_01_01

pub inline fn run(word: u32, track: Int, end: End) -> u32 {
  require 0 <= track < 4

  (word >> (8 * track + end)) & 15
}

// Sets the low bit of each counter that has reached 15, and would carry into its neighbor.
pub inline fn full(word: u32) -> u32 {
  twos = word & (word >> 1)
  twos & (twos >> 2) & 0x11_11_11_11
}

// At one end, a white square makes its track's run longer, and a black one ends it.
pub inline fn extended(word: u32, squares: Row, end: End) -> u32 {
  proved require full(word) == 0
  claim every track in 0..4 {
    run(result, track, 4 - end) == run(word, track, 4 - end)
      and run(result, track, end)
        == if is_white(squares, track) { run(word, track, end) + 1 } else { 0 }
  } by bits

  blacks = spread(squares) ^ each_track
  (word +% (each_track <<% end)) & ~(((blacks <<% 4) -% blacks) <<% end)
}

// Sets the low bit of a track's byte if a black square ends a run there of at least this length.
pub inline fn ending(word: u32, squares: Row, end: End, length: u32) -> u32 {
  require 1 <= length <= 16
  claim result & ~each_track == 0 and every track in 0..4 {
    is_white(result, 8 * track)
      == (not is_white(squares, track) and run(word, track, end) >= length)
  } by bits

  runs = (word >> end) & (15 * each_track)
  ((runs + (16 - length) * each_track) >> 4) & ~spread(squares) & each_track
}

// Puts each track's state in its byte: the top run times the stride, plus the bottom run.
pub inline fn states(word: u32, stride: u32) -> u32 {
  require stride <= 16
  claim every track in 0..4 {
    (result >> (8 * track)) & 255 == run(word, track, top) * stride + run(word, track, bottom)
  } by bits

  (word & (15 * each_track)) * stride + ((word >> 4) & (15 * each_track))
}

// Gives each of the first four squares a byte.
pub inline fn spread(squares: Row) -> u32 { ((squares & 15) * 0x20_40_81) & each_track }
