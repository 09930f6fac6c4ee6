// What a part of a grid adds to the whole. Where that part is unfinished, these are bounds.
import ./pattern { Rank }

// A cost is a Rank packed into one number, so that it can be added up and compared. Its lowest bits
// break ties, by counting the theme answers that have no other opposite them. A grid has at most
// 625 black squares or answers, and its crowding is at most 28.
const block_shift = 10
const crowding_shift = 20
const flaw_shift = 26
pub const lone_answer_cost = 1
pub const block_cost = 1 << block_shift
pub const crowding_cost = 1 << crowding_shift
pub const flaw_cost = 1 << flaw_shift

// Any sum that includes this is above the cost of every real grid.
pub const impossible = 1 << 48

pub inline fn rank_of(cost: Int) -> Rank {
  Rank {
    flaws: cost >> flaw_shift,
    crowding: (cost & (flaw_cost - 1)) >> crowding_shift,
    blocks: (cost & (crowding_cost - 1)) >> block_shift,
  }
}

// A short cost fits in a lane. In place of the count of lone answers, it has one bit, which is set
// if that count is as high as the bound's.
pub type ShortCost = u32

const shortening = block_shift - 1

// The counts are a grid's, so each fits in its bits.
pub inline fn short_cost(flaws: u32, crowding: u32, blocks: u32, loses_tie: Bool) -> ShortCost {
  (flaws <<% (flaw_shift - shortening))
    | (crowding <<% (crowding_shift - shortening))
    | (blocks <<% 1)
    | u32(loses_tie)
}

pub inline fn short_rank(cost: ShortCost) -> (i32, i32, i32) {
  (
    i32(cost >> (flaw_shift - shortening)),
    i32((cost >> (crowding_shift - shortening)) & 63),
    i32((cost >> 1) & 1023),
  )
}

// A cost is less than the bound just if its short cost is less than this.
pub fn short_limit(bound: Int) -> ShortCost { u32(min(bound >> shortening, u32.max_value())) | 1 }

// Returns the most flaws that can be added to a short cost with this much slack, and then the most
// black squares. That may be negative, since a column with one more flaw can need fewer.
pub inline fn split_slack(slack: i32) -> (i32, i32) {
  flaws = (slack +% 2 * 625) >> (flaw_shift - shortening)
  (flaws, (slack -% (flaws <<% (flaw_shift - shortening))) >> 1)
}

pub fn lone_answers_of(cost: Int) -> u32 { u32(cost & (block_cost - 1)) }

pub fn full_cost(cost: ShortCost, lone_answers: u32) -> Int {
  (Int(cost >> 1) << block_shift) + lone_answers * lone_answer_cost
}

// The word counts are packed too. One may be negative in the difference of two tallies, which can
// then be added to others, but not read.
pub type Tally { pub cost: Int, words: Int }

pub fn Tally.new(cost: Int = 0, fewest_words: Int = 0, most_words: Int = 0) -> Tally {
  Tally { cost, words: fewest_words + (most_words << 16) }
}

pub inline fn Tally.fewest_words(self) -> Int { @words & 0xffff }
pub inline fn Tally.most_words(self) -> Int { @words >> 16 }

pub inline fn Tally.plus(self, other: Tally) -> Tally {
  Tally { cost: @cost + other.cost, words: @words + other.words }
}

pub inline fn Tally.minus(self, other: Tally) -> Tally {
  Tally { cost: @cost - other.cost, words: @words - other.words }
}

pub fn Tally.is_possible(self) -> Bool { @cost < impossible / 2 }

// Returns bounds that hold whichever of the two comes about.
pub fn Tally.either(self, other: Tally) -> Tally {
  a = if @is_possible() { self } else { other }
  b = if other.is_possible() { other } else { self }
  Tally(
    cost: min(a.cost, b.cost),
    fewest_words: min(a.fewest_words(), b.fewest_words()),
    most_words: max(a.most_words(), b.most_words()),
  )
}

// Tallies a finished run of white squares. One of length 0 lies between two black squares.
pub fn of_run(length: Int, shortest: Int, long: Int) -> Tally {
  if length == 0 { return Tally() }
  if length < shortest { return Tally(cost: impossible) }
  Tally(cost: if length >= long { flaw_cost } else { 0 }, fewest_words: 1, most_words: 1)
}
