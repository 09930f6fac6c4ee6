// What a part of a grid adds to the whole. Where that part is unfinished, these are bounds.
import ./pattern { Rank }

// A cost is a Rank packed into one number, so that it can be added up and compared.
pub const block_cost = 1
pub const crowding_cost = 1 << 10
pub const flaw_cost = 1 << 16

// Any sum that includes this is above the cost of every real grid.
pub const impossible = 1 << 40

pub fn cost_of(rank: Rank) -> Int {
  rank.flaws * flaw_cost + rank.crowding * crowding_cost + rank.blocks * block_cost
}

pub inline fn rank_of(cost: Int) -> Rank {
  Rank {
    flaws: cost / flaw_cost,
    crowding: cost % flaw_cost / crowding_cost,
    blocks: cost % crowding_cost,
  }
}

pub data Tally {
  cost: Int = 0,
  fewest_words: Int = 0,
  most_words: Int = 0,
  // These two are exact, and give the pace at which words are being made. A square is counted once
  // when its row is filled, and again when its part of its column is finished.
  finished_words: Int = 0,
  finished_squares: Int = 0,
}

pub inline fn Tally.plus(self, other: Tally) -> Tally {
  Tally {
    cost: @cost + other.cost,
    fewest_words: @fewest_words + other.fewest_words,
    most_words: @most_words + other.most_words,
    finished_words: @finished_words + other.finished_words,
    finished_squares: @finished_squares + other.finished_squares,
  }
}

pub inline fn Tally.minus(self, other: Tally) -> Tally {
  Tally {
    cost: @cost - other.cost,
    fewest_words: @fewest_words - other.fewest_words,
    most_words: @most_words - other.most_words,
    finished_words: @finished_words - other.finished_words,
    finished_squares: @finished_squares - other.finished_squares,
  }
}

pub fn Tally.is_possible(self) -> Bool { @cost < impossible / 2 }

// Returns bounds that hold whichever of the two comes about. Nothing in it is finished yet.
pub fn Tally.either(self, other: Tally) -> Tally {
  (a, b) =
    (if @is_possible() { self } else { other }, if other.is_possible() { other } else { self })
  Tally {
    cost: min(a.cost, b.cost),
    fewest_words: min(a.fewest_words, b.fewest_words),
    most_words: max(a.most_words, b.most_words),
  }
}

pub const of_block = Tally { cost: block_cost, finished_squares: 2 }

// Tallies a finished run of white squares. One of length 0 lies between two black squares.
pub fn of_run(length: Int, shortest: Int, long: Int) -> Tally {
  if length == 0 { return Tally {} }
  if length < shortest { return Tally { cost: impossible } }
  Tally {
    cost: if length >= long { flaw_cost } else { 0 },
    fewest_words: 1,
    most_words: 1,
    finished_words: 1,
    finished_squares: length,
  }
}
