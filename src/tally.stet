// What a part of a grid adds to the whole. Where that part is unfinished, these are bounds.
import ./pattern { Rank }

// A cost is a Rank packed into one number, so that it can be added up and compared. A grid has at
// most 625 black squares or answers, and its crowding is at most 28.
const black_shift = 10
const crowding_shift = 20
const flaw_shift = 26
pub const lone_answer_cost = 1
pub const black_cost = 1 << black_shift
pub const crowding_cost = 1 << crowding_shift
pub const flaw_cost = 1 << flaw_shift

// Any sum that includes this is above the cost of every real grid.
pub const impossible = 1 << 48

pub inline fn rank_of(cost: Int) -> Rank {
  Rank {
    flaws: cost >> flaw_shift,
    crowding: (cost & (flaw_cost - 1)) >> crowding_shift,
    blacks: (cost & (crowding_cost - 1)) >> black_shift,
    lone_answers: cost & (black_cost - 1),
  }
}

pub inline fn cost_of(rank: Rank) -> Int {
  require fits(rank)
  claim rank_of(result) == rank
  claim result < impossible / 2

  rank.flaws * flaw_cost
    + rank.crowding * crowding_cost
    + rank.blacks * black_cost
    + rank.lone_answers * lone_answer_cost
}

inline fn fits(rank: Rank) -> Bool {
  0 <= rank.flaws < 1 << 20
    and 0 <= rank.crowding < flaw_cost / crowding_cost
    and 0 <= rank.blacks < crowding_cost / black_cost
    and 0 <= rank.lone_answers < black_cost
}

// A pattern that ranks higher always costs less.
pub proof fn costs_keep_order(a: Rank, b: Rank) {
  require fits(a), fits(b)
  claim if a < b { cost_of(a) < cost_of(b) }
}

pub data Tally { cost: Int, fewest_words: Int, most_words: Int }

pub fn Tally.new(cost: Int = 0, fewest_words: Int = 0, most_words: Int = 0) -> Tally {
  Tally { cost, fewest_words, most_words }
}

pub inline fn Tally.plus(self, other: Tally) -> Tally {
  Tally(@cost + other.cost, @fewest_words + other.fewest_words, @most_words + other.most_words)
}

pub inline fn Tally.minus(self, other: Tally) -> Tally {
  Tally(@cost - other.cost, @fewest_words - other.fewest_words, @most_words - other.most_words)
}

pub fn Tally.is_possible(self) -> Bool { @cost < impossible / 2 }

// Returns bounds that hold whichever of the two comes about.
pub fn Tally.either(self, other: Tally) -> Tally {
  a = if @is_possible() { self } else { other }
  b = if other.is_possible() { other } else { self }
  Tally(
    cost: min(a.cost, b.cost),
    fewest_words: min(a.fewest_words, b.fewest_words),
    most_words: max(a.most_words, b.most_words),
  )
}

// Tallies a finished run of white squares. One of length 0 lies between two black squares.
pub fn of_run(length: Int, shortest: Int, long: Int) -> Tally {
  if length == 0 { return Tally() }
  if length < shortest { return Tally(cost: impossible) }
  Tally(cost: if length >= long { flaw_cost } else { 0 }, fewest_words: 1, most_words: 1)
}
