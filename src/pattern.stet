// A grid that's been checked against the request. Only a Pattern can be printed, so a mistake in
// the search can't put a bad grid in front of the editor.
import ./balance
import ./proofs/crossings
import ./grid { Direction, Entry, Grid, equal_by_squares }
import ./request { Request, Symmetry }
import ./rules

pub type Pattern {
  pub readonly grid: Grid,
  pub readonly slots: List<Entry>,  // There's one for each theme answer, in the same order.
}

pub type Fault =
  | wrong_size
  | short_entry
  | disconnected
  | missing_slot
  | asymmetric
  | word_count
  | lopsided
  | unlike_sketch
  | too_dark

// Patterns are compared by these fields in order, and less is better. Each pair that a pattern has
// makes two fewer of its answers lone.
pub data Rank { flaws: Int, crowding: Int, blacks: Int, lone_answers: Int = 0 }

pub Rank is Ordered

// Theme answers are easier to build around if they stay this far from the top and the bottom.
pub const theme_margin = 2

pub fn Pattern.checked(request: Request, take grid: Grid, take slots: List<Entry>) -> Pattern {
  claim succeeds == rules.may_be_shown(request, old grid, old slots)
  claim if succeeds { result.grid == old grid and result.slots == old slots }

  if find_fault(request, grid, slots) is some(fault) { fail fault }
  Pattern { grid, slots }
}

pub fn Pattern.word_count(self) -> Int {
  claim result == rules.word_count(@grid)

  @grid.entries().size
}

pub fn Pattern.long_entries(self, long: Int) -> Int {
  claim result == rules.long_entries(@grid, @slots, long)

  var count = 0
  for y in 0..@grid.height() {
    spec above = count
    for x in 0..@grid.width {
      invariant count == above + rules.long_entries_in_row(@grid, @slots, long, y, x)

      count += Int(@starts_long(long, x, y, :across)) + Int(@starts_long(long, x, y, :down))
    }
  }

  count
}

fn Pattern.starts_long(self, long: Int, x: Int, y: Int, direction: Direction) -> Bool {
  claim result == rules.starts_long(@grid, @slots, long, x, y, direction)

  @grid.entry_at(x, y, direction) is some(entry) and entry.length >= long and not @slots.has(entry)
}

pub fn Pattern.rank(self, request: Request) -> Rank {
  claim result == rules.rank(request, @grid, @slots)

  Rank {
    flaws: @long_entries(request.long) + @grid.narrow_passages(),
    crowding: @crowding(),
    blacks: @grid.black_count(),
    lone_answers: balance.lone_answers(request, @slots),
  }
}

// Counts each theme row that's within the margin, and each that's directly below another.
fn Pattern.crowding(self) -> Int {
  claim result == rules.crowding(@grid, @slots)

  var count = 0
  for y in 0..@grid.height() {
    if not @slots.any(slot => slot.y == y) { continue }
    count += Int(y < theme_margin or y >= @grid.height() - theme_margin)
      + Int(@slots.any(slot => slot.y == y - 1))
  }

  count
}

fn find_fault(request: Request, grid: Grid, slots: [Entry]) -> Fault? {
  claim (result is none) == rules.may_be_shown(request, grid, slots)

  proof crossings.no_short_entry(grid, request.shortest)
  entries = grid.entries()
  if not has_size(request, grid) { return :wrong_size }
  if entries.any(entry => entry.length < request.shortest) { return :short_entry }
  if not grid.is_connected() { return :disconnected }
  if not holds_answers(request, grid, slots) { return :missing_slot }
  if not is_symmetric(grid, request.symmetry) { return :asymmetric }
  if not request.words.has(entries.size) { return :word_count }
  if balance.is_required(request) and not balance.holds(request, slots) { return :lopsided }
  if not keeps_sketch(request, grid, slots) { return :unlike_sketch }
  if request.most_blacks is some(most) and grid.black_count() > most { return :too_dark }
  none
}

// A grid whose edge is all black is really a smaller one.
fn has_size(request: Request, grid: Grid) -> Bool {
  claim result == rules.has_size(grid, request.size)

  grid.width == request.size.width
    and grid.height() == request.size.height
    and (every y in 0..grid.height() { uses_row(grid, y) })
    and (every x in 0..grid.width { uses_column(grid, x) })
}

fn uses_row(grid: Grid, y: Int) -> Bool {
  claim result == rules.uses_row(grid, y)

  any x in 0..grid.width { grid.is_white(x, y) }
}

fn uses_column(grid: Grid, x: Int) -> Bool {
  claim result == rules.uses_column(grid, x)

  any y in 0..grid.height() { grid.is_white(x, y) }
}

fn holds_answers(request: Request, grid: Grid, slots: [Entry]) -> Bool {
  claim result == rules.holds_answers(grid, request.answers, slots)

  entries = grid.entries()
  slots.size == request.answers.size and every i, slot in slots {
    slot.direction == :across
      and slot.length == request.answers[i].length()
      and entries.has(slot)
      and not slots[..i].has(slot)
  }
}

fn keeps_sketch(request: Request, grid: Grid, slots: [Entry]) -> Bool {
  require slots.size == request.answers.size
  claim result == rules.keeps_sketch(request, grid, slots)

  every y in 0..grid.height() {
    every x in 0..grid.width { keeps_square(request, grid, slots, x, y) }
  }
}

fn keeps_square(request: Request, grid: Grid, slots: [Entry], x: Int, y: Int) -> Bool {
  require slots.size == request.answers.size
  claim result == rules.keeps_square(request, grid, slots, x, y)

  if request.rules_out(x, y, grid.is_white(x, y)) { return false }
  :letter(letter) = request.mark(x, y) else return true
  any i in 0..slots.size {
    slots[i].y == y and request.answers[i].letters.get(x - slots[i].x) == letter
  }
}

fn is_symmetric(grid: Grid, symmetry: Symmetry) -> Bool {
  claim result == rules.is_symmetric(grid, symmetry)

  (mirrored, flipped) = (grid.mirrored(), grid.flipped())
  turned = mirrored.flipped()
  proof {
    equal_by_squares(grid, mirrored)
    equal_by_squares(grid, flipped)
    equal_by_squares(grid, turned)
  }

  match symmetry {
    :rotational => grid == turned
    :mirror => grid == mirrored
    :flip => grid == flipped
    :both => grid == mirrored and grid == flipped
    :free => true
  }
}
