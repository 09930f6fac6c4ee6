// The rules of NOTES.md, in terms of squares. These are only for claims: none of this runs, and it
// calls no code that does.
import ./grid { Direction, Entry, Grid }
import ./pattern { Rank }
import ./request { Answer, GridSize, Request, Symmetry }
import ./sketch { Mark }

// A pattern is this grid, with each theme answer in the slot that has its position in the list.
pub spec fn are_kept(request: Request, grid: Grid, slots: [Entry]) -> Bool {
  has_size(grid, request.size)
    and is_fully_crossed(grid, request.shortest)
    and is_connected(grid)
    and holds_answers(grid, request.answers, slots)
    and is_symmetric(grid, request.symmetry)
    and request.words.fewest <= word_count(grid) <= request.words.most
    and keeps_sketch(request, grid, slots)
    and is_light_enough(request, grid)
}

// A grid that keeps rules 1 to 5, 10 and 11 is a pattern, but it may have to keep rule 8 too.
pub spec fn may_be_shown(request: Request, grid: Grid, slots: [Entry]) -> Bool {
  are_kept(request, grid, slots) and if needs_balance(request) { is_balanced(request, slots) }
}

// Everything outside the grid counts as black.
pub spec fn is_white(grid: Grid, x: Int, y: Int) -> Bool {
  0 <= x < grid.width and 0 <= y < grid.rows.size and (grid.rows[y] >> x) & 1 == 1
}

// An entry is a run of white squares, with a black one at each end.
pub spec fn is_across(grid: Grid, x: Int, y: Int, length: Int) -> Bool {
  length > 0
    and not is_white(grid, x - 1, y)
    and not is_white(grid, x + length, y)
    and every column in x..x + length { is_white(grid, column, y) }
}

pub spec fn is_down(grid: Grid, x: Int, y: Int, length: Int) -> Bool {
  length > 0
    and not is_white(grid, x, y - 1)
    and not is_white(grid, x, y + length)
    and every row in y..y + length { is_white(grid, x, row) }
}

pub spec fn is_entry(grid: Grid, entry: Entry) -> Bool {
  match entry.direction {
    :across => is_across(grid, entry.x, entry.y, entry.length)
    :down => is_down(grid, entry.x, entry.y, entry.length)
  }
}

pub spec fn starts_across(grid: Grid, x: Int, y: Int) -> Bool {
  is_white(grid, x, y) and not is_white(grid, x - 1, y)
}

pub spec fn starts_down(grid: Grid, x: Int, y: Int) -> Bool {
  is_white(grid, x, y) and not is_white(grid, x, y - 1)
}

// Counts the entries that start in row y, to the left of the column `end`.
pub spec fn words_in_row(grid: Grid, y: Int, end: Int) -> Int {
  range_list(0, end).sum(x => Int(starts_across(grid, x, y)) + Int(starts_down(grid, x, y)))
}

pub spec fn word_count(grid: Grid) -> Int {
  range_list(0, grid.rows.size).sum(y => words_in_row(grid, y, grid.width))
}

pub spec fn is_numbered(grid: Grid, x: Int, y: Int) -> Bool {
  starts_across(grid, x, y) or starts_down(grid, x, y)
}

// Counts the numbered squares that come before this one, in reading order.
pub spec fn numbered_before(grid: Grid, x: Int, y: Int) -> Int {
  range_list(0, y).sum(row => numbered_in_row(grid, row, grid.width)) + numbered_in_row(grid, y, x)
}

pub spec fn numbered_in_row(grid: Grid, y: Int, end: Int) -> Int {
  range_list(0, end).count(x => is_numbered(grid, x, y))
}

// No row or column is all black.
pub spec fn has_size(grid: Grid, size: GridSize) -> Bool {
  grid.width == size.width
    and grid.rows.size == size.height
    and (every y in 0..size.height { uses_row(grid, y) })
    and (every x in 0..size.width { uses_column(grid, x) })
}

pub spec fn uses_row(grid: Grid, y: Int) -> Bool {
  any x in 0..grid.width { is_white(grid, x, y) }
}

pub spec fn uses_column(grid: Grid, x: Int) -> Bool {
  any y in 0..grid.rows.size { is_white(grid, x, y) }
}

pub spec fn covers(entry: Entry, x: Int, y: Int) -> Bool {
  match entry.direction {
    :across => y == entry.y and entry.x <= x < entry.x + entry.length
    :down => x == entry.x and entry.y <= y < entry.y + entry.length
  }
}

pub spec fn is_in_word(grid: Grid, x: Int, y: Int, direction: Direction, shortest: Int) -> Bool {
  any entry: Entry {
    is_entry(grid, entry)
      and entry.direction == direction
      and covers(entry, x, y)
      and entry.length >= shortest
  }
}

// Rule 1.
pub spec fn is_fully_crossed(grid: Grid, shortest: Int) -> Bool {
  every y in 0..grid.rows.size {
    every x in 0..grid.width {
      if is_white(grid, x, y) {
        is_in_word(grid, x, y, :across, shortest) and is_in_word(grid, x, y, :down, shortest)
      }
    }
  }
}

pub spec data Square { x: Int, y: Int }

pub spec data Walk { squares: List<Square> }

// Squares that only touch at a corner aren't neighbors.
pub spec fn are_neighbors(a: Square, b: Square) -> Bool {
  a.y == b.y and (a.x == b.x + 1 or b.x == a.x + 1)
    or a.x == b.x and (a.y == b.y + 1 or b.y == a.y + 1)
}

// A walk goes from neighbor to neighbor, and stays on white squares.
pub spec fn is_walk(grid: Grid, squares: [Square], from: Square, to: Square) -> Bool {
  squares.size > 0
    and squares[0] == from
    and squares[squares.size - 1] == to
    and (every square in squares { is_white(grid, square.x, square.y) })
    and every i in 1..squares.size { are_neighbors(squares[i - 1], squares[i]) }
}

pub spec fn are_joined(grid: Grid, from: Square, to: Square) -> Bool {
  any walk: Walk { is_walk(grid, walk.squares, from, to) }
}

// Rule 2.
pub spec fn is_connected(grid: Grid) -> Bool {
  every from: Square {
    every to: Square {
      if is_white(grid, from.x, from.y) and is_white(grid, to.x, to.y) {
        are_joined(grid, from, to)
      }
    }
  }
}

// Rule 3.
pub spec fn holds_answers(grid: Grid, answers: [Answer], slots: [Entry]) -> Bool {
  slots.size == answers.size and slots.all_distinct(slot => slot) and every i, slot in slots {
    is_entry(grid, slot) and slot.direction == :across and slot.length == answers[i].letters.size
  }
}

// Rule 4.
pub spec fn is_symmetric(grid: Grid, symmetry: Symmetry) -> Bool {
  (right, bottom) = (grid.width - 1, grid.rows.size - 1)
  every y in 0..grid.rows.size {
    every x in 0..grid.width {
      here = is_white(grid, x, y)
      match symmetry {
        :rotational => here == is_white(grid, right - x, bottom - y)
        :mirror => here == is_white(grid, right - x, y)
        :flip => here == is_white(grid, x, bottom - y)
        :both => here == is_white(grid, right - x, y) and here == is_white(grid, x, bottom - y)
        :free => true
      }
    }
  }
}

// Rule 8 holds for these requests.
pub spec fn needs_balance(request: Request) -> Bool {
  answers = request.answers
  not request.is_lopsided
    and request.symmetry is :rotational | :flip | :both
    and answers.size > 0
    and every answer in answers {
      length = answer.letters.size
      if has_odd_count(answers, length) {
        (every other in answers {
          other.letters.size == length or not has_odd_count(answers, other.letters.size)
        })
          and request.size.height % 2 == 1
          and (request.symmetry != :rotational or (length + request.size.width) % 2 == 0)
      }
    }
}

// If so, an answer of this length is left over once the others have paired off.
pub spec fn has_odd_count(answers: [Answer], length: Int) -> Bool {
  answers.count(answer => answer.letters.size == length) % 2 == 1
}

pub spec fn is_balanced(request: Request, slots: [Entry]) -> Bool {
  every slot in slots {
    any other in slots { are_opposite(request, slot, other) }
  }
}

pub spec fn lone_answers(request: Request, slots: [Entry]) -> Int {
  slots.count(slot => not is_paired(request, slots, slot))
}

// A pair is two different theme slots that are opposite each other.
pub spec fn is_paired(request: Request, slots: [Entry], slot: Entry) -> Bool {
  request.symmetry is :rotational | :flip | :both
    and any other in slots { other != slot and are_opposite(request, slot, other) }
}

// A half turn takes a slot's first square to the other's last, and a reflection to its first.
spec fn are_opposite(request: Request, slot: Entry, other: Entry) -> Bool {
  (right, bottom) = (request.size.width - 1, request.size.height - 1)
  other.direction == slot.direction
    and other.length == slot.length
    and other.y == bottom - slot.y
    and if request.symmetry == :rotational {
      other.x + other.length - 1 == right - slot.x
    } else {
      other.x == slot.x
    }
}

// Rule 10.
pub spec fn keeps_sketch(request: Request, grid: Grid, slots: [Entry]) -> Bool {
  every y in 0..grid.rows.size {
    every x in 0..grid.width { keeps_square(request, grid, slots, x, y) }
  }
}

pub spec fn keeps_square(request: Request, grid: Grid, slots: [Entry], x: Int, y: Int) -> Bool {
  (if is_drawn_white(request, x, y) { is_white(grid, x, y) })
    and (if is_drawn_black(request, x, y) { not is_white(grid, x, y) })
    and if mark_at(request, x, y) is :letter(letter) { shows(request.answers, slots, x, y, letter) }
}

pub spec fn mark_at(request: Request, x: Int, y: Int) -> Mark {
  sketch = request.sketch else return :open
  if 0 <= y < sketch.rows.size and 0 <= x < sketch.rows[y].size { sketch.rows[y][x] } else { :open }
}

pub spec fn is_drawn_white(request: Request, x: Int, y: Int) -> Bool {
  mark_at(request, x, y) is :white | :letter(_)
}

// A square at the end of a pinned answer is black too.
pub spec fn is_drawn_black(request: Request, x: Int, y: Int) -> Bool {
  mark_at(request, x, y) is :black
    or mark_at(request, x, y) is not :letter(_)
      and (mark_at(request, x - 1, y) is :letter(_) or mark_at(request, x + 1, y) is :letter(_))
}

// A theme answer has this letter in this square.
pub spec fn shows(answers: [Answer], slots: [Entry], x: Int, y: Int, letter: Char) -> Bool {
  any i in 0..min(slots.size, answers.size) {
    slots[i].y == y and answers[i].letters.get(x - slots[i].x) == letter
  }
}

// Rule 11.
pub spec fn is_light_enough(request: Request, grid: Grid) -> Bool {
  if request.most_blacks is some(most) { black_squares(grid) <= most } else { true }
}

pub spec fn black_squares(grid: Grid) -> Int {
  range_list(0, grid.rows.size).sum(y => blacks_in_row(grid, y, grid.width))
}

pub spec fn blacks_in_row(grid: Grid, y: Int, end: Int) -> Int {
  range_list(0, end).count(x => not is_white(grid, x, y))
}

// Rule 6 goes by this.
pub spec fn rank(request: Request, grid: Grid, slots: [Entry]) -> Rank {
  Rank {
    flaws: flaws(request, grid, slots),
    crowding: crowding(grid, slots),
    blacks: black_squares(grid),
    lone_answers: lone_answers(request, slots),
  }
}

pub spec fn crowding(grid: Grid, slots: [Entry]) -> Int {
  range_list(0, grid.rows.size).sum(y => {
    Int(is_theme_row(slots, y) and not (2 <= y < grid.rows.size - 2))
      + Int(is_theme_row(slots, y) and is_theme_row(slots, y - 1))
  })
}

pub spec fn is_theme_row(slots: [Entry], y: Int) -> Bool {
  any slot in slots { slot.y == y }
}

pub spec fn flaws(request: Request, grid: Grid, slots: [Entry]) -> Int {
  long_entries(grid, slots, request.long) + narrow_passages(grid)
}

pub spec fn long_entries(grid: Grid, slots: [Entry], long: Int) -> Int {
  range_list(0, grid.rows.size).sum(y => long_entries_in_row(grid, slots, long, y, grid.width))
}

pub spec fn long_entries_in_row(grid: Grid, slots: [Entry], long: Int, y: Int, end: Int) -> Int {
  range_list(0, end).sum(x => {
    Int(starts_long(grid, slots, long, x, y, :across))
      + Int(starts_long(grid, slots, long, x, y, :down))
  })
}

// A theme answer isn't a long entry.
pub spec fn starts_long(
  grid: Grid,
  slots: [Entry],
  long: Int,
  x: Int,
  y: Int,
  direction: Direction,
) -> Bool {
  any entry: Entry {
    is_entry(grid, entry)
      and entry.x == x
      and entry.y == y
      and entry.direction == direction
      and entry.length >= long
      and not slots.has(entry)
  }
}

pub spec fn narrow_passages(grid: Grid) -> Int {
  range_list(0, grid.rows.size).sum(y => passages_in_row(grid, y, grid.width))
}

pub spec fn passages_in_row(grid: Grid, y: Int, end: Int) -> Int {
  range_list(0, end).sum(x => passages_at(grid, x, y))
}

// A straight passage is two white neighbors with a black square on each side of them. A diagonal
// one is a white square whose only black neighbors are at two opposite corners.
pub spec fn passages_at(grid: Grid, x: Int, y: Int) -> Int {
  is_across_one = are_both_white(grid, x, y, 1, 0)
    and not are_both_white(grid, x, y - 1, 1, 0)
    and not are_both_white(grid, x, y + 1, 1, 0)
  is_down_one = are_both_white(grid, x, y, 0, 1)
    and not are_both_white(grid, x - 1, y, 0, 1)
    and not are_both_white(grid, x + 1, y, 0, 1)
  is_diagonal_one = is_white(grid, x, y)
    and are_both_white(grid, x - 1, y, 2, 0)
    and are_both_white(grid, x, y - 1, 0, 2)
    and is_white(grid, x - 1, y - 1) == is_white(grid, x + 1, y + 1)
    and is_white(grid, x + 1, y - 1) == is_white(grid, x - 1, y + 1)
    and is_white(grid, x - 1, y - 1) != is_white(grid, x + 1, y - 1)
  Int(is_across_one) + Int(is_down_one) + Int(is_diagonal_one)
}

spec fn are_both_white(grid: Grid, x: Int, y: Int, dx: Int, dy: Int) -> Bool {
  is_white(grid, x, y) and is_white(grid, x + dx, y + dy)
}
