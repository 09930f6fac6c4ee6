// Gives the loose theme answers their slots. The search only chooses which rows hold them, and such
// a row then takes every answer that it has a slot for. In a balanced theme, it takes every pair.
//
// That loses no grid. Any other way to fill the same rows leaves at least as many answers of each
// length for the rows further in, and pairs never change whether that's an odd number.
import ./balance
import ./grid { Entry }
import ./pairing
import ./pattern { theme_margin }
import ./plan { Plan }
import ./request { Answer, Request, Side, max_side }
import ./rows { Row }
import ./steps { Step }

// Bit y is set if row y holds a theme answer.
pub type ThemeRows = u32

// How many answers of each length still need a slot.
pub type Unplaced { counts: [u16; max_side + 1], pub readonly squares: Int }

// The caller has checked that the answers could fit in a grid.
pub fn Unplaced.of(answers: [Answer]) -> Unplaced {
  var unplaced = Unplaced { counts: [0; max_side + 1], squares: 0 }
  for answer in answers {
    unplaced.counts[answer.length()] += 1
    unplaced.squares += answer.length()
  }

  unplaced
}

// Places all the answers that fit in those of the step's rows that are theme rows, and visits their
// slots. The partners of fixed slots go first, and any other slot's opposite is filled straight
// after it, so equal answers end up opposite each other. placing.stet counts the same for a whole
// batch.
pub inline fn Unplaced.place(
  edit self,
  request: Request,
  step: Step,
  row: Row,
  theme_rows: ThemeRows,
  visit: fn(Entry),
) {
  for slot in step.pins.partners {
    if is_in(theme_rows, slot) and @take_one(slot.length) { visit(slot) }
  }

  rows.each_entry(row, (x, length) => {
    if (step.pins.reserved >> x) & 1 == 1 { return }
    slot = Entry { x, y: step.band.y, direction: :across, length }
    opposite = balance.opposite(request, slot)
    if step.takes_pairs {
      if is_in(theme_rows, slot) { @place_pair(slot, opposite, visit) }
      return
    }

    if is_in(theme_rows, slot) and @take_one(length) { visit(slot) }
    if step.band.twin != :no_twin and is_in(theme_rows, opposite) and @take_one(length) {
      visit(opposite)
    }
  })
}

// A slot that's its own opposite is for the answer that's left over. The middle row's other pairs
// come up twice, and are only filled from the left.
inline fn Unplaced.place_pair(edit self, slot: Entry, opposite: Entry, visit: fn(Entry)) {
  waiting = @counts[slot.length]
  if opposite == slot {
    if waiting % 2 == 1 and @take_one(slot.length) { visit(slot) }
  } else if waiting >= 2 and (slot.y, slot.x) < (opposite.y, opposite.x) {
    for half in [slot, opposite] {
      if @take_one(half.length) { visit(half) }
    }
  }
}

pub fn Unplaced.count(self, length: Side) -> Int { @counts[length] }

inline fn Unplaced.take_one(edit self, length: Int) -> Bool {
  if @counts[length] == 0 { return false }
  @counts[length] -= 1
  @squares -= length
  true
}

pub inline fn is_in(theme_rows: ThemeRows, slot: Entry) -> Bool { (theme_rows >> slot.y) & 1 == 1 }

pub fn rows_of(taken: [Entry]) -> ThemeRows {
  var theme_rows = u32(0)
  for slot in taken { theme_rows |= u32(1) << slot.y }
  theme_rows
}

// `Pattern.crowding` says what this counts.
pub inline fn crowding(theme_rows: ThemeRows, height: Int) -> Int {
  inner_count = max(height - 2 * theme_margin, 0)
  inner = ((u32(1) << inner_count) - 1) << theme_margin
  (theme_rows & ~inner).count_ones() + (theme_rows & (theme_rows >> 1)).count_ones()
}

// Returns each answer's slot in a finished grid. Those of one length that aren't pinned go in
// reading order.
pub fn slots(request: Request, plan: Plan, grid: [Row], theme_rows: ThemeRows) -> List<Entry> {
  var unplaced = Unplaced.of(plan.theme.loose), placed = List<Entry>()
  for step in plan.steps {
    unplaced.place(request, step, grid[step.band.y], theme_rows, slot => placed.push(slot))
  }

  (fixed, pinned_count) = (plan.theme.fixed, plan.theme.pinned_count)
  var free = pairing.improved(request, plan, grid, placed)
  free.extend(fixed[pinned_count..])
  free.sort_by(slot => (slot.y, slot.x))
  (copy fixed[..pinned_count]) + request.answers[pinned_count..].map(answer => {
    index = free.find_where(slot => slot.length == answer.length())
    free.remove(index else panic("the search left an answer without a slot"))
  })
}
