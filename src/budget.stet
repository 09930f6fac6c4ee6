// How much of a search's effort is left, and so how wide its beams may be.

const narrowest_beam = 8
const growth = 4

// This bounds the memory. Any further effort goes into more rounds, with other weights.
const widest_beam = 1 << 17

// Effort is counted in tries. A round is taken to cost what the last did, for each grid of room.
pub type Budget {
  left: Int,
  last_round: Int = 0,
  pub readonly room: Int = narrowest_beam,  // A beam may keep this many grids at each step.
}

pub fn Budget.new(effort: Int) -> Budget { Budget { left: effort } }

pub fn Budget.pay_for_round(edit self, effort: Int) {
  @left -= effort
  @last_round = effort
}

pub fn Budget.affords_round(self) -> Bool { @last_round <= @left }

pub fn Budget.affords_wider_round(self) -> Bool { growth * @last_round <= @left }

pub fn Budget.widen(edit self) { @room = min(growth * @room, widest_beam) }
