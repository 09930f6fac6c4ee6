// Works out ahead of time what can become of a column, taken by itself.
//
// The grid fills from the outside in, so an unfinished column is just three numbers: the white run
// that's coming down from the top, the one that's coming up from the bottom, and the gap between.
// No column may end up all black, so it also matters whether it has a white square yet. And some
// of its squares may be known in advance, so each palette has bounds of its own.
part proofs/outlooks

import ./fillings { Filling }
import ./palette { Palette }
import ./request { Side }
import ./tally { Tally, impossible }

pub type Columns {
  pub readonly height: Side,
  pub readonly lengths: Lengths,
  pub readonly palette: Palette,
  outlooks: List<Tally>,
}
  claim @outlooks.size == 2 * ((@height + 1) * (@height + 1) * (@height + 1))
  claim every column: Column {
    if fits(column, @height) {
      @outlooks.get(position(column, @height)) is some(outlook)
        and is_bound(
          outlook,
          @lengths,
          @palette,
          column,
          gap_start(@height, column.gap),
          :unchanged,
          :unchanged,
        )
    }
  }

pub data Lengths { shortest: Int, long: Int }

pub data Column {
  top: Int,
  gap: Int,
  bottom: Int,
  is_blank: Bool = false,  // If so, it has no white square yet.
}

pub fn Column.blank(gap: Int) -> Column { Column { top: 0, gap, bottom: 0, is_blank: true } }

// What a step does to one end of a column.
pub type Square = unchanged | white | black

// Returns the gap's first row. If a step only fills one row, the top goes before the bottom.
spec fn gap_start(height: Int, gap: Int) -> Int { (height - gap + 1) / 2 }

pub spec fn fits(column: Column, height: Int) -> Bool {
  column.top >= 0
    and column.gap >= 0
    and column.bottom >= 0
    and column.top + column.gap + column.bottom <= height
    and (not column.is_blank or column.top == 0 and column.bottom == 0)
}

// It's a bound for each way to fill the gap that has these squares at its ends, that the palette
// allows from this row on, and that leaves the column with a word.
pub spec fn is_bound(
  bound: Tally,
  lengths: Lengths,
  palette: Palette,
  column: Column,
  start: Int,
  at_top: Square,
  at_bottom: Square,
) -> Bool {
  every filling: Filling {
    reading = fillings.read(lengths, column.top, filling.squares, column.bottom)
    if filling.squares.size == column.gap
        and has_ends(filling.squares, at_top, at_bottom)
        and suits(filling.squares, palette, start)
        and (not column.is_blank or reading.words > 0) {
      fillings.is_bound(bound, reading)
    }
  }
}

spec fn has_ends(squares: [Bool], at_top: Square, at_bottom: Square) -> Bool {
  (at_top == :unchanged or squares.size > 0 and squares[0] == (at_top == :white))
    and (at_bottom == :unchanged
      or squares.size > 0 and squares[squares.size - 1] == (at_bottom == :white))
}

spec fn suits(squares: [Bool], palette: Palette, start: Int) -> Bool {
  every at in 0..squares.size { palette.allows(start + at, squares[at]) }
}

// The step follows the order in which rows are filled.
pub spec fn is_next(height: Int, gap: Int, at_top: Square, at_bottom: Square) -> Bool {
  rest = gap - size_of(at_top) - size_of(at_bottom)
  rest >= 0 and gap_start(height, rest) == gap_start(height, gap) + size_of(at_top)
}

pub fn Columns.new(
  height: Side,
  shortest: Int,
  long: Int,
  palette: Palette = Palette {},
) -> Columns {
  claim result.height == height and result.lengths == Lengths { shortest, long }
  claim result.palette == palette

  // Each outlook starts as one that's true of any column, and is tightened from the smallest gap
  // up.
  outlooks = List.filled(2 * (height + 1).pow(3), Tally(most_words: height + 1))

  var columns = Columns { height, lengths: Lengths { shortest, long }, palette, outlooks }
  for gap in 0..=height {
    columns.tighten(Column.blank(gap))
    for top in 0..=height - gap {
      for bottom in 0..=height - gap - top { columns.tighten(Column { top, gap, bottom }) }
    }
  }

  columns
}

fn Columns.tighten(edit self, column: Column) {
  proved require fits(column, @height)
  claim @height == old @height and @lengths == old @lengths and @palette == old @palette

  outlook = if column.gap == 0 and column.is_blank {
    Tally(cost: impossible)
  } else if column.gap == 0 {
    tally.of_run(column.top + column.bottom, @lengths.shortest, @lengths.long)
  } else if (@height - column.gap) % 2 == 0 {
    @if_allowed(column, :white, :unchanged).either(@if_allowed(column, :black, :unchanged))
  } else {
    @if_allowed(column, :unchanged, :white).either(@if_allowed(column, :unchanged, :black))
  }

  prove @bounds(outlook, column, :unchanged, :unchanged)

  @outlooks[@index(column)] = outlook
}

pub spec fn Columns.bounds(
  self,
  bound: Tally,
  column: Column,
  at_top: Square,
  at_bottom: Square,
) -> Bool {
  is_bound(bound, @lengths, @palette, column, gap_start(@height, column.gap), at_top, at_bottom)
}

// Bounds what the two runs and the gap will add, over all the legal ways to fill the gap.
pub fn Columns.outlook(self, column: Column) -> Tally {
  claim if fits(column, @height) { @bounds(result, column, :unchanged, :unchanged) }

  @outlooks[@index(column)]
}

// The same as `after`, but it's impossible unless the palette has these squares too.
pub fn Columns.if_allowed(self, column: Column, at_top: Square, at_bottom: Square) -> Tally {
  claim if fits(column, @height) and is_next(@height, column.gap, at_top, at_bottom) {
    @bounds(result, column, at_top, at_bottom)
  }

  start = (@height - column.gap + 1) / 2
  if at_top != :unchanged and not @palette.has(start, at_top == :white)
      or at_bottom != :unchanged and not @palette.has(start + column.gap - 1, at_bottom == :white) {
    return Tally(cost: impossible)
  }

  @after(column, at_top, at_bottom)
}

// The same as `outlook`, once these squares have been placed at the ends of the gap.
pub fn Columns.after(self, column: Column, at_top: Square, at_bottom: Square) -> Tally {
  claim if fits(column, @height) and is_next(@height, column.gap, at_top, at_bottom) {
    @bounds(result, column, at_top, at_bottom)
  }

  (top, above) = @extend(column.top, at_top)
  (bottom, below) = @extend(column.bottom, at_bottom)
  gap = column.gap - Int(at_top != :unchanged) - Int(at_bottom != :unchanged)
  is_blank = column.is_blank and at_top != :white and at_bottom != :white
  rest = Column { top, gap, bottom, is_blank }
  inner = @outlook(rest)
  lower = inner.plus(below)
  proof if fits(column, @height) and gap >= 0 {
    bottom_placed(
      @lengths,
      @palette,
      rest,
      inner,
      column.bottom,
      at_bottom,
      below,
      gap_start(@height, gap),
    )
    top_placed(
      @lengths,
      @palette,
      Column { ..rest, gap: gap + size_of(at_bottom), bottom: column.bottom },
      lower,
      column.top,
      at_top,
      above,
      at_bottom,
      gap_start(@height, gap),
    )
  }

  lower.plus(above)
}

// Returns the run's new length, and the tally of whatever was finished.
fn Columns.extend(self, run: Int, square: Square) -> (Int, Tally) {
  claim if run >= 0 { is_extension(@lengths, run, square, result.0, result.1) }

  match square {
    :unchanged => (run, Tally())
    :white => (run + 1, Tally())
    :black =>
      (0, tally.of_run(run, @lengths.shortest, @lengths.long).plus(Tally(cost: tally.black_cost)))
  }
}

fn Columns.index(self, column: Column) -> Int {
  2 * ((column.gap * (@height + 1) + column.top) * (@height + 1) + column.bottom)
    + Int(column.is_blank)
}
