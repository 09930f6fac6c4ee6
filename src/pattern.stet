// A grid that's been checked against the request. Only a Pattern can be printed, so a mistake in
// the search can't put a bad grid in front of the editor.
import ./grid { Entry, Grid, equal_by_squares }
import ./request { Request, Symmetry }
import ./rules

pub type Pattern {
  pub readonly grid: Grid,
  pub readonly slots: List<Entry>,  // There's one for each theme answer, in the same order.
}

pub type Fault = wrong_size | short_entry | disconnected | missing_slot | asymmetric | word_count

// Patterns are compared by these fields in order, and less is better.
pub data Rank { flaws: Int, crowding: Int, blocks: Int }

pub Rank is Ordered

// Theme answers are easier to build around if they stay this far from the top and the bottom.
pub const theme_margin = 2

pub fn Pattern.checked(request: Request, take grid: Grid, take slots: List<Entry>) -> Pattern {
  claim succeeds == (find_fault(request, old grid, old slots) is none)
  claim if succeeds { result.grid == old grid and result.slots == old slots }

  if find_fault(request, grid, slots) is some(fault) { fail fault }
  Pattern { grid, slots }
}

pub fn Pattern.word_count(self) -> Int { @grid.entries().size }

pub fn Pattern.long_entries(self, long: Int) -> Int {
  @grid.entries().count(entry => entry.length >= long and not @slots.has(entry))
}

pub fn Pattern.rank(self, long: Int) -> Rank {
  Rank {
    flaws: @long_entries(long) + @grid.narrow_passages(),
    crowding: @crowding(),
    blocks: @grid.block_count(),
  }
}

// Counts each theme row that's within the margin, and each that's directly below another.
fn Pattern.crowding(self) -> Int {
  rows = Set.of(@slots.map(slot => slot.y))
  rows.count(y => y < theme_margin or y >= @grid.height() - theme_margin)
    + rows.count(y => rows.has(y - 1))
}

fn find_fault(request: Request, grid: Grid, slots: [Entry]) -> Fault? {
  entries = grid.entries()
  if not has_size(request, grid) { return :wrong_size }
  if entries.any(entry => entry.length < request.shortest) { return :short_entry }
  if not grid.is_connected() { return :disconnected }
  if not holds_answers(request, entries, slots) { return :missing_slot }
  if not is_symmetric(grid, request.symmetry) { return :asymmetric }
  if not request.words.has(entries.size) { return :word_count }
  none
}

// A grid whose edge is all black is really a smaller one.
fn has_size(request: Request, grid: Grid) -> Bool {
  squares = grid.white_squares()
  grid.width == request.size.width
    and grid.height() == request.size.height
    and Set.of(squares.map(((x, _)) => x)).size == grid.width
    and Set.of(squares.map(((_, y)) => y)).size == grid.height()
}

fn holds_answers(request: Request, entries: [Entry], slots: [Entry]) -> Bool {
  slots.map(slot => slot.length) == request.answers.map(answer => answer.length())
    and slots.all(slot => slot.direction == :across and entries.has(slot))
    and Set.of(slots).size == slots.size
}

fn is_symmetric(grid: Grid, symmetry: Symmetry) -> Bool {
  claim result == rules.is_symmetric(grid, symmetry)

  (mirrored, flipped) = (grid.mirrored(), grid.flipped())
  turned = mirrored.flipped()
  proof {
    equal_by_squares(grid, mirrored)
    equal_by_squares(grid, flipped)
    equal_by_squares(grid, turned)
  }

  match symmetry {
    :rotational => grid == turned
    :mirror => grid == mirrored
    :flip => grid == flipped
    :both => grid == mirrored and grid == flipped
    :free => true
  }
}
