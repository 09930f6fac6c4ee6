// Guesses how well a partial grid will turn out. Its cost alone would favor the grids that put off
// their theme answers, drift away from the word count, or use up a ration until it's too late.
//
// A guess only decides what stays in a full beam, so a bad one can't make a pattern wrong.
import random
import ./pattern { theme_margin }
import ./plan { Plan }
import ./steps { Step }
import ./tally { Tally }

// What each kind of trouble is worth, in black squares.
pub data Weights {
  flaw: F32,
  crowding: F32,
  drift: F32,  // This is for the square of the number of words by which the grid is off the pace.
  lateness: F32,  // This is for each theme letter that should have been placed by now.
  darkness: F32,  // This is for the square of the number of touches that it took from its reserve.
}

// No one set of weights suits every request, so each round tries all of these.
const styles = [
  Weights { flaw: 40.0, crowding: 10.0, drift: 0.3, lateness: 0.3, darkness: 1.0 },
  Weights { flaw: 15.0, crowding: 12.0, drift: 0.4, lateness: 0.9, darkness: 0.4 },
  Weights { flaw: 8.0, crowding: 3.0, drift: 1.5, lateness: 1.0, darkness: 0.2 },
  Weights { flaw: 4.0, crowding: 1.5, drift: 0.2, lateness: 0.5, darkness: 0.1 },
]

pub const style_count = styles.size

// Returns each style with its weights moved a little, so that no round repeats an earlier one.
//
// Each round that has ended with no pattern at all makes the later styles care more about meeting
// the request, and so less about rank.
pub fn vary_weights(edit rng: random.Rng, empty_rounds: Int) -> List<Weights> {
  List.filled_by(styles.size, index => {
    style = styles[index]
    pressure = F32(1 + index * empty_rounds * empty_rounds)
    Weights {
      flaw: style.flaw * jitter(edit rng),
      crowding: style.crowding * jitter(edit rng),
      drift: style.drift * jitter(edit rng) * pressure,
      lateness: style.lateness * jitter(edit rng) * pressure,
      darkness: style.darkness * pressure,
    }
  })
}

fn jitter(edit rng: random.Rng) -> F32 { F32(0.7 + 0.6 * rng.float()) }

// A guide is for one step.
pub data Guide {
  weights: Weights,
  low_pace: Pace,
  high_pace: Pace,
  unplaced_allowance: F32,
  reserve: F32,
}

// A word count lies some share of the way from the fewest words that the empty grid could have to
// the most. A grid is on pace for it if it's still that far between its own fewest and most.
pub data Pace { words: F32, share: F32 }

// Scores are whole numbers, with this many to a black square.
const resolution: F32 = 256.0

pub fn Guide.new(plan: Plan, step: Step, weights: Weights) -> Guide {
  // The fewer rows are left, the harder it is to catch up.
  urgency = F32(plan.height) / F32(step.band.rows_left + 2)

  // The answers should be spread over the rows inside the margins, if those are enough.
  theme_span = min(max(plan.height - 2 * theme_margin, 2 * plan.theme.loose.size), plan.height)
  share_left = if step.band.rows_left >= theme_span {
    1.0
  } else {
    F32(step.band.rows_left) / F32(theme_span)
  }

  // A sketch may leave an answer only a few of those rows, so then each goes by its own.
  var unplaced_allowance = F32(plan.theme.loose_letters()) * share_left
  outermost = plan.steps.first_where(outer => outer.band.rows_left <= theme_span)
  if share_left < 1.0 and step.later.room is some(left) and outermost?.later.room is some(whole) {
    unplaced_allowance = 0.0
    for index, length in plan.lengths() {
      letters = length * plan.theme.loose_count(length)
      if whole.rows[index] > 0 {
        unplaced_allowance += F32(letters * left.rows[index]) / F32(whole.rows[index])
      }
    }
  }

  Guide {
    weights: Weights {
      ..weights,
      drift: weights.drift * urgency,
      lateness: weights.lateness * urgency,
    },
    low_pace: Pace.new(plan.empty_grid, plan.words.fewest),
    high_pace: Pace.new(plan.empty_grid, min(plan.words.most, plan.empty_grid.most_words)),
    unplaced_allowance,
    reserve: F32(step.ration?.reserve else 0),
  }
}

// Lower is better. Each argument but the last is a whole number.
pub inline fn Guide.score(
  self,
  flaws: F32,
  crowding: F32,
  blacks: F32,
  fewest_words: F32,
  word_spread: F32,
  unplaced_squares: F32,
  darkness: F32,
) -> u32 {
  behind = @low_pace.words - @low_pace.reached(fewest_words, word_spread)
  ahead = @high_pace.reached(fewest_words, word_spread) - @high_pace.words
  drift = larger(larger(behind, ahead), 0.0)
  score_of(
    blacks
      + flaws * @weights.flaw
      + crowding * @weights.crowding
      + drift * drift * @weights.drift
      + @lateness(unplaced_squares)
      + darkness
  )
}

// In black squares, no grid with these counts scores less.
pub inline fn Guide.floor(
  self,
  flaws: F32,
  crowding: F32,
  blacks: F32,
  unplaced_squares: F32,
) -> F32 {
  blacks + flaws * @weights.flaw + crowding * @weights.crowding + @lateness(unplaced_squares)
}

inline fn Guide.lateness(self, unplaced_squares: F32) -> F32 {
  larger(unplaced_squares - @unplaced_allowance, 0.0) * @weights.lateness
}

// This is for a grid that has so many of its ration's touches to spare.
pub inline fn Guide.darkness(self, spare_touches: F32) -> F32 {
  taken = larger(@reserve - spare_touches, 0.0)
  taken * taken * @weights.darkness
}

// Returns the cutoff in black squares, plus one, and plus far more than any sum is rounded by.
pub fn Guide.ceiling(cutoff: u32) -> F32 {
  // With no cutoff, no floor may reach it, however heavy the weights have grown. A grid that was
  // dropped then wouldn't be missed, and the search would pass for complete.
  if cutoff > score_of(highest) { return F32.max_value() }
  score = if cutoff < 1 << 24 {
    F32(cutoff)
  } else {
    F32.from_bits(cutoff - (1 << 24) + dense.bits())
  }

  score / resolution * 1.00001 + 1.001
}

// Scores go up to 2^40. To fit that in 32 bits and keep its order, a score from 2^24 on, where
// every float is a whole number, goes up by one for each float.
const dense: F32 = 16_777_216.0
const highest: F32 = 1_099_511_627_776.0

inline fn score_of(blacks: F32) -> u32 {
  score = blacks * resolution
  beyond = larger(if score < highest { score } else { highest }, dense).bits() -% dense.bits()
  u32(score.to_int_clamped(0, 1 << 24)) +% beyond
}

fn Pace.new(empty_grid: Tally, words: Int) -> Pace {
  spread = max(empty_grid.most_words - empty_grid.fewest_words, 1)
  Pace { words: F32(words), share: F32(words - empty_grid.fewest_words) / F32(spread) }
}

// Returns the word count that a grid is on pace for.
inline fn Pace.reached(self, fewest: F32, spread: F32) -> F32 { fewest + spread * @share }

// This is one instruction, where `max` has to allow for NaN.
pub inline fn larger(a: F32, b: F32) -> F32 {
  if a > b { a } else { b }
}
