// Guesses how well a partial grid will turn out. Its cost alone would favor the grids that put off
// their theme answers, or that drift away from the word count until it's too late.
//
// A guess only decides what stays in a full beam, so a bad one can't make a pattern wrong.
import random
import ./partial { Move }
import ./pattern { theme_margin }
import ./plan { Plan, Step }
import ./request { Answer }
import ./tally

// What each kind of trouble is worth, in black squares.
pub data Weights {
  flaw: F32,
  crowding: F32,
  drift: F32,  // This is for the square of the number of words by which the grid is off the pace.
  lateness: F32,  // This is for each theme letter that should have been placed by now.
}

// No one set of weights suits every request, so each round tries all of these.
const styles = [
  Weights { flaw: 40.0, crowding: 10.0, drift: 0.3, lateness: 0.3 },
  Weights { flaw: 15.0, crowding: 12.0, drift: 0.4, lateness: 0.9 },
  Weights { flaw: 8.0, crowding: 3.0, drift: 1.5, lateness: 1.0 },
  Weights { flaw: 4.0, crowding: 1.5, drift: 0.2, lateness: 0.5 },
]

// Returns each style with its weights moved a little, so that no round repeats an earlier one.
pub fn vary_weights(edit rng: random.Rng) -> List<Weights> {
  styles.map(style => Weights {
    flaw: style.flaw * jitter(edit rng),
    crowding: style.crowding * jitter(edit rng),
    drift: style.drift * jitter(edit rng),
    lateness: style.lateness * jitter(edit rng),
  })
}

fn jitter(edit rng: random.Rng) -> F32 { F32(0.7 + 0.6 * rng.float()) }

// A guide is for one step.
pub type Guide {
  weights: Weights,
  fewest_per_square: F32,
  most_per_square: F32,
  unplaced_allowance: F32,
}

// Scores are whole numbers, with this many to a black square.
const resolution: F32 = 256.0

pub fn Guide.new(plan: Plan, step: Step, answers: [Answer], weights: Weights) -> Guide {
  // The fewer rows are left, the harder it is to catch up.
  urgency = F32(plan.height) / F32(step.rows_left + 2)
  squares = F32(2 * plan.width * plan.height)
  inner_rows = max(plan.height - 2 * theme_margin, 1)
  share_left = F32(min(step.rows_left, inner_rows)) / F32(inner_rows)
  Guide {
    weights: Weights {
      ..weights,
      drift: weights.drift * urgency,
      lateness: weights.lateness * urgency,
    },
    fewest_per_square: F32(plan.words.fewest) / squares,
    most_per_square: F32(plan.words.most) / squares,
    unplaced_allowance: F32(answers.sum(answer => answer.length())) * share_left,
  }
}

// Lower is better.
pub inline fn Guide.score(self, move: Move) -> Int {
  rank = tally.rank_of(move.tally.cost)
  (words, squares) = (F32(move.tally.finished_words()), F32(move.tally.finished_squares()))
  drift = max(max(squares * @fewest_per_square - words, words - squares * @most_per_square), 0.0)
  lateness = max(F32(move.unplaced_squares) - @unplaced_allowance, 0.0)
  score = F32(rank.blocks)
    + F32(rank.flaws) * @weights.flaw
    + F32(rank.crowding) * @weights.crowding
    + drift * drift * @weights.drift
    + lateness * @weights.lateness
  (score * resolution).to_int_clamped(0, 1 << 30)
}
