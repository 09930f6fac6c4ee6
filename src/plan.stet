// The order in which rows are filled, and all that can be worked out before the search begins.
import ./columns { Column, Columns }
import ./families { Families }
import ./request { Request, Side, WordRange }
import ./rows { Row, RowIndex }
import ./tally { Tally }
import ./tracks { Track }

pub data Plan {
  width: Side,
  height: Side,
  shortest: Side,
  words: WordRange,
  long: Int,
  tracks: List<Track>,
  steps: List<Step>,
  menus: List<Menu>,
  empty_grid: Tally,
}

// A step fills one row, and its twin in the other half if the symmetry gives it one.
pub data Step {
  y: Int,
  inward: Int,  // This is 1 in the top half and -1 in the bottom.
  twin: Twin,
  top_rows: Int,  // This many are filled at the top before the step.
  bottom_rows: Int,
  rows_left: Int,
  menu: Int,
  effects: List<Effect>,  // `Plan.effect` looks one up.
}

pub type RowCount = Int where 1 <= it <= 2

pub type Twin = no_twin | copied | mirrored

// The rows that a step may choose from. `choices[i]` describes the index's row i.
pub data Menu { index: RowIndex, choices: List<Choice>, families: Families }

pub data Choice {
  row: Row,
  family: u32,
  mirrored: Row,
  lengths: u32,  // Bit n is set if the row has an entry of length n.
  tally: Tally,  // This is what its across entries add, in place of an unfilled row's.
}

// What a step does to a column's outlook. A row's tally starts from `if_white` in every column, and
// then only its few black squares need a visit.
pub data Effect {
  may_be_white: Bool = false,
  may_be_black: Bool = false,
  if_white: Tally = Tally(),
  // The second is for a black square that has another at the same distance from the row's far end.
  extra_if_black: [Tally; 2] = [Tally(); 2],
}

const any_row = 0
const palindrome = 1

pub fn Plan.new(request: Request) -> Plan {
  (width, height) = (request.size.width, request.size.height)

  // In this order, the loop over a row's black squares runs a predictable number of times.
  var legal = rows.legal_rows(width, request.shortest)
  legal.sort_by_int(row => -row.count_ones())
  palindromes = legal.filter(row => row == rows.mirrored(row, width))
  columns = Columns.new(height, request.shortest, request.long)

  // Until it's filled, a row is only known to have from one entry to as many as will fit.
  unfilled_row = Tally(fewest_words: 1, most_words: (width + 1) / (request.shortest + 1))
  var empty_grid = Tally()
  for _ in 0..height { empty_grid = empty_grid.plus(unfilled_row) }
  for _ in 0..width {
    empty_grid = empty_grid.plus(columns.outlook(Column { top: 0, gap: height, bottom: 0 }))
  }

  menus = [legal, palindromes].map(listed => {
    (sorted_into, numbers) = families.of_rows(request, listed)
    choices =
      List.filled_by(listed.size, at => choice_of(request, listed[at], numbers[at], unfilled_row))
    Menu { index: RowIndex.new(listed), choices, families: sorted_into }
  })

  steps = list_steps(request, columns)
  Plan {
    width,
    height,
    shortest: request.shortest,
    words: request.words,
    long: request.long,
    tracks: tracks.list(width, request.symmetry),
    steps,
    menus,
    empty_grid,
  }
}

// Says whether any row that the search can choose has an entry of this length.
pub fn Plan.has_slot(self, length: Int) -> Bool {
  length <= @width and @steps.any(step => {
    @menus[step.menu].choices.any(choice => (choice.lengths >> length) & 1 == 1)
  })
}

// Returns the lengths that the theme answers have.
pub inline fn Plan.lengths(self) -> [Side] { @menus[0].families.lengths }

pub fn Step.has_only_palindromes(self) -> Bool { @menu == palindrome }

pub inline fn Step.row_count(self) -> RowCount {
  if @twin == :no_twin { 1 } else { 2 }
}

// `near` is the column's run on the step's side of the gap, and `far` is the one on the other side.
pub inline fn Plan.effect(self, step: Step, near: Int, far: Int) -> read Effect {
  step.effects[near * (@height + 1) + far]
}

fn choice_of(request: Request, row: Row, family: u32, unfilled_row: Tally) -> Choice {
  var total = Tally().minus(unfilled_row), lengths = u32(0)
  rows.each_entry(row, (_, length) => {
    total = total.plus(tally.of_run(length, request.shortest, request.long))
    lengths |= u32(1) << length
  })

  Choice { row, family, mirrored: rows.mirrored(row, request.size.width), lengths, tally: total }
}

fn list_steps(request: Request, columns: Columns) -> List<Step> {
  height = request.size.height
  var steps = List<Step>(), gap: Int = height
  while gap > 0 {
    twin: Twin = match request.symmetry {
      :rotational if gap > 1 => :mirrored
      :flip | :both if gap > 1 => :copied
      :rotational | :flip | :both | :mirror | :free => :no_twin
    }

    menu = match request.symmetry {
      :mirror | :both => palindrome
      :rotational if gap == 1 => palindrome
      :rotational | :flip | :free => any_row
    }

    filled = height - gap
    (y, inward) = if filled % 2 == 0 { (filled / 2, 1) } else { (height - 1 - filled / 2, -1) }
    effects = List.filled_by((height + 1).pow(2), index => {
      column = Column { top: index / (height + 1), gap, bottom: index % (height + 1) }
      if column.top + column.bottom > filled { Effect {} } else { effect_on(columns, column, twin) }
    })

    gap -= if twin == :no_twin { 1 } else { 2 }
    (top_rows, bottom_rows) = ((filled + 1) / 2, filled / 2)
    steps.push(Step { y, inward, twin, top_rows, bottom_rows, rows_left: gap, menu, effects })
  }

  steps
}

// A column reads the same from either end, so this takes the step's side to be the top.
fn effect_on(columns: Columns, column: Column, twin: Twin) -> Effect {
  (white, black) = if twin == :no_twin {
    (columns.after(column, :white, :unchanged), columns.after(column, :black, :unchanged))
  } else {
    (columns.after(column, :white, :white), columns.after(column, :black, :black))
  }

  extra = black.minus(white)
  var effect = Effect {
    may_be_white: white.is_possible(),
    may_be_black: black.is_possible(),
    if_white: white.minus(columns.outlook(column)),
    extra_if_black: [extra, extra],
  }

  if twin == :mirrored {
    // A lone black square's twin lands in the opposite column. That's this one upside down, so the
    // same thing happens to it.
    lone = columns.after(column, :black, :white)
    effect.extra_if_black[0] = lone.minus(white).plus(lone.minus(white))
    effect.may_be_black = effect.may_be_black or lone.is_possible()
    effect.may_be_white = effect.may_be_white or columns.after(column, :white, :black).is_possible()
  }

  effect
}
