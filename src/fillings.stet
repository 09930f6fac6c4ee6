// What a column really adds to a grid once its gap is filled in. This is only for claims.
import ./columns { Lengths }
import ./tally { Tally, black_cost, flaw_cost }

// These are the gap's squares, from the top down. True is white.
pub spec data Filling { squares: List<Bool> }

pub spec data Reading {
  short_entries: Int = 0,
  long_entries: Int = 0,
  words: Int = 0,
  blacks: Int = 0,
} where short_entries >= 0 and long_entries >= 0 and words >= 0 and blacks >= 0

// Reads a column that has `top` white squares, then these squares, and then `bottom` white ones.
pub spec fn read(lengths: Lengths, top: Int, squares: [Bool], bottom: Int) -> Reading {
  decreases squares.size
  claim result.long_entries <= result.words <= squares.size + 1 and result.blacks <= squares.size

  if squares.size == 0 { return of_run(lengths, top + bottom) }
  if squares[0] { return read(lengths, top + 1, squares[1..], bottom) }
  with_black(of_run(lengths, top), read(lengths, 0, squares[1..], bottom))
}

pub spec fn of_run(lengths: Lengths, length: Int) -> Reading {
  Reading {
    short_entries: Int(0 < length < lengths.shortest),
    long_entries: Int(length > 0 and length >= lengths.long),
    words: Int(length > 0),
  }
}

// Reads two parts of a column that have a black square between them.
pub spec fn with_black(above: Reading, below: Reading) -> Reading {
  Reading {
    short_entries: above.short_entries + below.short_entries,
    long_entries: above.long_entries + below.long_entries,
    words: above.words + below.words,
    blacks: above.blacks + 1 + below.blacks,
  }
}

// A bound mustn't call a legal column impossible, overstate its cost, or miss its word count.
pub spec fn is_bound(bound: Tally, reading: Reading) -> Bool {
  reading.short_entries > 0
    or bound.is_possible()
      and bound.cost <= reading.long_entries * flaw_cost + reading.blacks * black_cost
      and bound.fewest_words <= reading.words <= bound.most_words
}

// The gap can be read from its other end too.
pub proof fn read_last(lengths: Lengths, top: Int, squares: [Bool], bottom: Int) {
  require squares.size > 0

  spec rest = squares[..squares.size - 1]

  decreases squares.size

  claim read(lengths, top, squares, bottom)
    == if squares[squares.size - 1] {
      read(lengths, top, rest, bottom + 1)
    } else {
      with_black(read(lengths, top, rest, 0), of_run(lengths, bottom))
    }

  if squares.size > 1 {
    read_last(lengths, if squares[0] { top + 1 } else { 0 }, squares[1..], bottom)
  }
}
