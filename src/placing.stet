// Counts what the answers in a band come to, for 64 grids at once. `Placement.fill_slots` does that
// to weigh a move, and `Batch.place_answers` to make one. `Unplaced.place` follows the same rule a
// slot at a time, once a grid is finished.
//
// The rows that a way chooses take every answer that they have a slot for. The partners of fixed
// slots are filled first. After that, if both rows are chosen, each second answer of a length goes
// opposite the last.
import ./bands { Band }
import ./lanes { Lane, Lanes }
import ./moves { Way }
import ./plan { Plan }
import ./request { Side }
import ./steps { Step }

// Two rows have 50 squares, so none of these can wrap.
pub data Placed {
  squares: Lanes<u8>,
  lone_answers: Lanes<u8>,
  long_entries: Lanes<u8>,  // These are the ones that hold no answer.
}

// Starts with just the fixed slots, in rows that each have so many long entries. A fixed slot is
// lone until its partner is filled.
pub inline fn Placed.new(step: Step, long_entries: Lanes<u8>) -> Placed {
  times = u8(step.band.row_count())
  Placed {
    squares: [0; lanes.count],
    lone_answers: [u8(step.pins.partners.size); lanes.count],
    long_entries: lanes.of(k => times * long_entries[k] - step.pins.long_answers),
  }
}

// Two rows have room for 16 answers at most, so any more that are waiting make no difference.
pub inline fn waiting(unplaced: u32) -> u8 { u8(min(unplaced, 16)) }

// Returns how many of the waiting answers of one length go into so many slots. If the step takes
// pairs, an odd answer out needs an odd number of slots, since only then is one in the very center.
pub inline fn taken(step: Step, answers: u8, slots: u8) -> u8 {
  odd_one_stays = u8(step.takes_pairs) & ~slots
  min(answers & ~odd_one_stays, slots)
}

// Counts the answers of one length that were taken. `partners` gives a lane's open slots that are
// opposite fixed ones.
pub inline fn Placed.add(
  edit self,
  plan: Plan,
  length: Side,
  answers: Lanes<u8>,
  has_partners: Bool,
  partners: fn(Lane) -> u8,
  lone_mask: fn(Lane) -> u8,
) {
  letters = u8(length)
  @squares = lanes.of(k => @squares[k] + letters * answers[k])
  if length >= plan.long { @long_entries = lanes.of(k => @long_entries[k] - answers[k]) }

  // Most steps have no fixed slots, and mustn't pay for them.
  var others = answers
  if has_partners {
    matched = lanes.of(k => min(answers[k], partners(k)))
    @lone_answers = lanes.of(k => @lone_answers[k] - matched[k])
    others = lanes.of(k => answers[k] - matched[k])
  }

  @lone_answers = lanes.of(k => @lone_answers[k] + (others[k] & lone_mask(k)))
}

// These are masks for the number of answers of one length that aren't partners. They leave the
// number that are lone, with no branch for each lane.
const none_lone: u8 = 0
const odd_one_lone: u8 = 1
const all_lone: u8 = 255

// With no twin, either the symmetry has no pairs, so that all grids are alike in that, or it's the
// middle row, which is left to `ties.Referee`.
pub inline fn lone_mask(band: Band, way: Way) -> u8 {
  if band.twin == :no_twin {
    none_lone
  } else if way == moves.in_both {
    odd_one_lone
  } else {
    all_lone
  }
}
