// Prices for the sieve, in touches. A grid can only make so many, and still keep to its ration or
// close enough to its reserve. The touch between the two middle columns may be left to the judge.
import ./guide { Guide }
import ./lanes { Lanes }
import ./plan { Plan }
import ./standings { Standings }
import ./steps { Step }
import ./tracks { Track }
import ./trie { Node }

// What a track's squares touch in the row outside, and across its borders with the last track.
pub type Prices {
  track: [Lanes<u8>; 4] = [[0; lanes.count]; 4],
  left_border: [Lanes<u8>; 4] = [[0; lanes.count]; 4],
  right_border: [Lanes<u8>; 4] = [[0; lanes.count]; 4],
}

pub fn Prices.new() -> Prices { Prices {} }

pub simd fn Prices.prepare(edit self, plan: Plan, step: Step, standings: Standings, track: Track) {
  (times, newest) = (u8(step.band.row_count()), standings.newest)
  left_bit = u32(1) << track.left
  right_bit = if track.has_two_columns() { u32(1) << track.right } else { 0 }
  left = lanes.of(k => if ~newest[k] & left_bit != 0 { times } else { 0 })
  right = lanes.of(k => if ~newest[k] & right_bit != 0 { times } else { 0 })
  @track[0b00] = lanes.of(k => left[k] + right[k])
  @track[0b01] = right
  @track[0b10] = left

  // If each track is one column, the next one pays for the border between them.
  has_right = plan.tracks[0].has_two_columns() or track.right == plan.width - 1
  @left_border[0b00] = [times; lanes.count]
  @right_border[0b00] = [times * u8(has_right); lanes.count]
}

// A budget is one more than what can be spent. No step spends 255.
pub inline fn Prices.charge(self, node: Node, had: Lanes<u8>) -> Lanes<u8> {
  track = @track[node.squares()]
  left = @left_border[node.left_border]
  right = @right_border[node.right_border]
  lanes.of(k => had[k].saturating_sub(track[k].saturating_add(left[k]).saturating_add(right[k])))
}

// A grid may take from its reserve until that alone would use up its score's slack. And a step's
// rows have at most two touches for each black square.
pub inline fn budgets(standings: Standings, weighed_by: Guide, slack: Lanes<F32>) -> Lanes<u8> {
  touches_per_score = 1.0 / weighed_by.weights.darkness
  lanes.of(k => {
    taken = (guide.larger(slack[k], 0.0) * touches_per_score).sqrt()
    kept = guide.larger(weighed_by.reserve - taken, 0.0)
    for_touches = (F32(standings.spare_touches[k]) - kept + 1.01).to_int_clamped(0, 255)
    for_blacks = (2.0 * F32(standings.spare_blacks[k]) + 1.0).to_int_clamped(0, 255)
    min(u8(for_touches), u8(for_blacks))
  })
}
