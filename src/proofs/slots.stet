// What slots a grid can have.
import ../grid { Entry, Grid }
import ../request { Answer, Request }
import ../rules { is_entry }
import ./crossings

pub proof fn lengths(request: Request, grid: Grid, slot: Entry) {
  require rules.is_fully_crossed(grid, request.shortest), rules.is_symmetric(grid, request.symmetry)
  require is_entry(grid, slot), slot.direction == :across
  claim request.shortest <= slot.length <= grid.width
  claim if request.symmetry is :mirror | :both {
    2 * slot.x + slot.length == grid.width or 2 * slot.length < grid.width
  }
}

// Each square is in one slot at most, so the slots have no more squares than the grid.
pub proof fn fit_in_area(grid: Grid, answers: [Answer], slots: [Entry]) {
  require rules.holds_answers(grid, answers, slots)
  claim answers.sum(answer => answer.letters.size) <= grid.width * grid.rows.size

  squares = range_list(0, grid.width * grid.rows.size)
  same_total(answers, slots)
  prove every slot in slots {
    slot.length == squares.sum(square => share(grid, slot, square))
  } by {
    has_own_squares(grid, slot)
  }

  sum_by_rows_or_columns(
    slots,
    squares,
    (slot, square) => share(grid, slot, square),
    slot => slot.length,
    square => users(grid, slots, square),
  )
  prove every square in squares { 0 <= users(grid, slots, square) <= 1 } by {
    has_one_user(grid, slots, square)
  }
}

proof fn same_total(answers: [Answer], slots: [Entry]) {
  require slots.size == answers.size,
    every i, slot in slots { slot.length == answers[i].letters.size }
  claim answers.sum(answer => answer.letters.size) == slots.sum(slot => slot.length)
}

// Squares are numbered in reading order.
spec fn first_square(grid: Grid, slot: Entry) -> Int { slot.y * grid.width + slot.x }

spec fn share(grid: Grid, slot: Entry, square: Int) -> Int {
  Int(first_square(grid, slot) <= square < first_square(grid, slot) + slot.length)
}

spec fn users(grid: Grid, slots: [Entry], square: Int) -> Int {
  slots.sum(slot => share(grid, slot, square))
}

proof fn has_own_squares(grid: Grid, slot: Entry) {
  require is_entry(grid, slot), slot.direction == :across

  spec area = grid.width * grid.rows.size
  claim range_list(0, area).sum(square => share(grid, slot, square)) == slot.length

  squares_before(grid, slot, area)
}

proof fn squares_before(grid: Grid, slot: Entry, end: Int) {
  require first_square(grid, slot) >= 0, slot.length >= 0
  claim range_list(0, end).sum(square => share(grid, slot, square))
    == min(max(end - first_square(grid, slot), 0), slot.length)
}

proof fn has_one_user(grid: Grid, slots: [Entry], square: Int) {
  require slots.all_distinct(slot => slot)
  require every slot in slots { is_entry(grid, slot) and slot.direction == :across }
  decreases slots.size
  claim users(grid, slots, square) == Int(any slot in slots { share(grid, slot, square) == 1 })

  if slots.last() is some(last) {
    others = slots[..slots.size - 1]
    has_one_user(grid, others, square)
    prove every other in others { share(grid, other, square) + share(grid, last, square) <= 1 } by {
      are_apart(grid, other, last, square)
    }
  }
}

proof fn are_apart(grid: Grid, a: Entry, b: Entry, square: Int) {
  require is_entry(grid, a),
    is_entry(grid, b),
    a.direction == :across,
    b.direction == :across,
    a != b
  claim share(grid, a, square) + share(grid, b, square) <= 1
}
