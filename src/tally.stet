// What a part of a grid adds to the whole. Where that part is unfinished, these are bounds.
import ./pattern { Rank }

// A cost is a Rank packed into one number, so that it can be added up and compared.
pub const block_cost = 1
pub const crowding_cost = 1 << 10
pub const flaw_cost = 1 << 16

// Any sum that includes this is above the cost of every real grid.
pub const impossible = 1 << 40

pub fn cost_of(rank: Rank) -> Int {
  rank.flaws * flaw_cost + rank.crowding * crowding_cost + rank.blocks * block_cost
}

pub data Tally { cost: Int = 0, fewest_words: Int = 0, most_words: Int = 0 }

pub inline fn Tally.plus(self, other: Tally) -> Tally {
  Tally {
    cost: @cost + other.cost,
    fewest_words: @fewest_words + other.fewest_words,
    most_words: @most_words + other.most_words,
  }
}

pub inline fn Tally.minus(self, other: Tally) -> Tally {
  Tally {
    cost: @cost - other.cost,
    fewest_words: @fewest_words - other.fewest_words,
    most_words: @most_words - other.most_words,
  }
}

pub fn Tally.is_possible(self) -> Bool { @cost < impossible / 2 }

// Returns bounds that hold whichever of the two comes about.
pub fn Tally.either(self, other: Tally) -> Tally {
  if not other.is_possible() { return self }
  if not @is_possible() { return other }
  Tally {
    cost: min(@cost, other.cost),
    fewest_words: min(@fewest_words, other.fewest_words),
    most_words: max(@most_words, other.most_words),
  }
}

// Tallies a finished run of white squares. One of length 0 lies between two black squares.
pub fn of_run(length: Int, shortest: Int, long: Int) -> Tally {
  if length == 0 { return Tally {} }
  if length < shortest { return Tally { cost: impossible } }
  Tally { cost: if length >= long { flaw_cost } else { 0 }, fewest_words: 1, most_words: 1 }
}
