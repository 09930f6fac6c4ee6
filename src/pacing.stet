// Prices for the sieve, in words. A grid can only miss so many, and still reach the word count or
// keep close enough to the pace. Everything is rounded in the grid's favor.
import ./guide { Guide }
import ./lanes { Lanes }
import ./plan { Plan }
import ./standings { Standings }
import ./steps { Step }

// A missed word takes this much from a budget.
const word_price = 16

// Words are added up in these parts. A track has at most 16 words, so its parts fit in 16 bits.
const parts = 2048

// For each number of entries in a row, a budget has to have more than this left.
pub type Tolls = [u8; 16]

pub type Pacing {
  // For each track, this is what each kind of squares misses, compared with the best.
  pub readonly prices: List<[Lanes<u8>; 4]>,
  pub readonly tolls: Tolls = [0; 16],
  spare_words: Lanes<F32> = [0.0; lanes.count],  // This is if a grid misses none.
  drift_per_score: F32 = 0.0,                    // This is for the square of the drift.
}

pub fn Pacing.new(plan: Plan) -> Pacing {
  Pacing { prices: List.filled(plan.tracks.size, [[0; lanes.count]; 4]) }
}

// Without a cutoff the pace can't rule out a move, so a grid goes by the most words it could have.
pub simd fn Pacing.prepare(
  edit self,
  plan: Plan,
  step: Step,
  standings: Standings,
  guide: Guide,
  has_cutoff: Bool,
) {
  exact_share = if has_cutoff { guide.low_pace.share } else { 1.0 }
  share = u16((exact_share * F32(parts) + 1.0).to_int_clamped(0, parts))
  most = plan.unfilled_row.most_words
  later = step.later.words.fewest_words * (parts - share) + step.later.words.most_words * share
  var total = [u32(later + step.band.row_count() * most * parts); lanes.count]
  for index, track in plan.tracks {
    may_differ = step.band.twin == :mirrored and track.has_two_columns()
    var reached = [[u16(0); lanes.count]; 4], best = [u16(0); lanes.count]
    for squares in 0..4 {
      if squares is 0b01 | 0b10 and not may_differ { continue }
      outlook = standings.outlooks_of(index).after(squares)
      reached[squares] =
        lanes.of(k => u16(outlook.fewest[k]) * (parts - share) + u16(outlook.most[k]) * share)
      best = lanes.of(k => max(best[k], reached[squares][k]))
    }

    for squares in 0..4 {
      @prices[index][squares] =
        lanes.of(k => u8(min((best[k] - reached[squares][k]) / (parts / word_price), 255)))
    }

    total = lanes.of(k => total[k] + u32(best[k]))
  }

  @spare_words =
    lanes.of(k => standings.words[k] + F32(total[k]) / F32(parts) - guide.low_pace.words)
  @drift_per_score = if has_cutoff { 1.0 / guide.weights.drift } else { 0.0 }
  for entries in 0..most {
    // No toll may stop a boundless budget.
    @tolls[entries] = u8(min((most - entries) * step.band.row_count() * word_price, 254))
  }
}

// A grid may fall behind the pace until that alone would use up its score's slack. A budget has one
// more than that needs, which is far more than any sum is rounded by.
pub inline fn Pacing.budgets(self, slack: Lanes<F32>) -> Lanes<u8> {
  lanes.of(k => {
    drift = (guide.larger(slack[k], 0.0) * @drift_per_score).sqrt()
    u8(((@spare_words[k] + drift) * F32(word_price) + 2.0).to_int_clamped(0, 255))
  })
}
