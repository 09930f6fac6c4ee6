// Works out ahead of time what can become of a column, taken by itself.
//
// The grid fills from the outside in, so an unfinished column is just three numbers: the white run
// that's coming down from the top, the one that's coming up from the bottom, and the gap between.
// No column may end up all black, so it also matters whether it has a white square yet. And if a
// theme answer has to go in the middle row, the column's square there may be known in advance.
part proofs/outlooks

import ./fillings { Filling }
import ./request { Side }
import ./tally { Tally, impossible }

pub type Columns { pub readonly height: Side, pub readonly lengths: Lengths, outlooks: List<Tally> }
  claim @outlooks.size == 6 * ((@height + 1) * (@height + 1) * (@height + 1))
  claim every column: Column {
    if fits(column, @height) {
      @outlooks.get(position(column, @height)) is some(outlook)
        and is_bound(outlook, @lengths, column, :unchanged, :unchanged)
    }
  }

pub data Lengths { shortest: Int, long: Int }

pub data Column {
  top: Int,
  gap: Int,
  bottom: Int,
  is_blank: Bool = false,       // If so, it has no white square yet.
  middle: Square = :unchanged,  // Unless it's unchanged, the gap's middle square has to be this.
}

pub fn Column.blank(gap: Int) -> Column { Column { top: 0, gap, bottom: 0, is_blank: true } }

// What a step does to one end of a column.
pub type Square = unchanged | white | black

pub spec fn fits(column: Column, height: Int) -> Bool {
  column.top >= 0
    and column.gap >= 0
    and column.bottom >= 0
    and column.top + column.gap + column.bottom <= height
    and (not column.is_blank or column.top == 0 and column.bottom == 0)
}

// It's a bound for each way to fill the gap that has these squares at its ends and in its middle,
// and that leaves the column with a word.
pub spec fn is_bound(
  bound: Tally,
  lengths: Lengths,
  column: Column,
  at_top: Square,
  at_bottom: Square,
) -> Bool {
  is_bound_at(bound, lengths, column, at_top, at_bottom, column.gap / 2)
}

// The same, with the middle square this far down the gap.
spec fn is_bound_at(
  bound: Tally,
  lengths: Lengths,
  column: Column,
  at_top: Square,
  at_bottom: Square,
  middle_at: Int,
) -> Bool {
  every filling: Filling {
    reading = fillings.read(lengths, column.top, filling.squares, column.bottom)
    if filling.squares.size == column.gap
        and has_ends(filling.squares, at_top, at_bottom)
        and has_square(filling.squares, middle_at, column.middle)
        and (not column.is_blank or reading.words > 0) {
      fillings.is_bound(bound, reading)
    }
  }
}

spec fn has_ends(squares: [Bool], at_top: Square, at_bottom: Square) -> Bool {
  (at_top == :unchanged or squares.size > 0 and squares[0] == (at_top == :white))
    and (at_bottom == :unchanged
      or squares.size > 0 and squares[squares.size - 1] == (at_bottom == :white))
}

spec fn has_square(squares: [Bool], at: Int, square: Square) -> Bool {
  if square != :unchanged and 0 <= at < squares.size { squares[at] == (square == :white) }
}

pub fn Columns.new(height: Side, shortest: Int, long: Int) -> Columns {
  claim result.height == height and result.lengths == Lengths { shortest, long }

  // Each outlook starts as one that's true of any column, and is tightened from the smallest gap
  // up.
  outlooks = List.filled(6 * (height + 1).pow(3), Tally(most_words: height + 1))

  var columns = Columns { height, lengths: Lengths { shortest, long }, outlooks }
  for gap in 0..=height {
    for middle in Square.all {
      if middle != :unchanged and gap % 2 == 0 { continue }
      columns.tighten(Column { ..Column.blank(gap), middle })
      for top in 0..=height - gap {
        for bottom in 0..=height - gap - top {
          columns.tighten(Column { top, gap, bottom, middle })
        }
      }
    }
  }

  columns
}

fn Columns.tighten(edit self, column: Column) {
  proved require fits(column, @height)
  claim @height == old @height and @lengths == old @lengths

  outlook = if column.gap == 0 and column.is_blank {
    Tally(cost: impossible)
  } else if column.gap == 0 {
    tally.of_run(column.top + column.bottom, @lengths.shortest, @lengths.long)
  } else if column.middle == :unchanged {
    @after(column, :white, :unchanged).either(@after(column, :black, :unchanged))
  } else if column.gap == 1 {
    @after(column, column.middle, :unchanged)
  } else {
    @after(column, :white, :white)
      .either(@after(column, :white, :black))
      .either(@after(column, :black, :white).either(@after(column, :black, :black)))
  }

  prove is_bound(outlook, @lengths, column, :unchanged, :unchanged)

  @outlooks[@index(column)] = outlook
}

// Bounds what the two runs and the gap will add, over all the legal ways to fill the gap.
pub fn Columns.outlook(self, column: Column) -> Tally {
  claim if fits(column, @height) { is_bound(result, @lengths, column, :unchanged, :unchanged) }

  @outlooks[@index(column)]
}

// The same, once these squares have been placed at the ends of the gap.
pub fn Columns.after(self, column: Column, at_top: Square, at_bottom: Square) -> Tally {
  claim if fits(column, @height) and column.gap >= size_of(at_top) + size_of(at_bottom) {
    is_bound(result, @lengths, column, at_top, at_bottom)
  }

  (top, above) = @extend(column.top, at_top)
  (bottom, below) = @extend(column.bottom, at_bottom)
  gap = column.gap - Int(at_top != :unchanged) - Int(at_bottom != :unchanged)
  is_blank = column.is_blank and at_top != :white and at_bottom != :white

  // The gap only keeps its middle if it shrinks at both ends.
  middle = if column.gap - gap == 2 { column.middle } else { Square.unchanged }
  rest = Column { top, gap, bottom, is_blank, middle }
  inner = @outlook(rest)
  lower = inner.plus(below)
  proof if fits(column, @height) and gap >= 0 {
    bottom_placed(@lengths, rest, inner, column.bottom, at_bottom, below, gap / 2)
    top_placed(
      @lengths,
      Column { ..rest, gap: gap + size_of(at_bottom), bottom: column.bottom },
      lower,
      column.top,
      at_top,
      above,
      at_bottom,
      gap / 2,
    )
  }

  lower.plus(above)
}

// Returns the run's new length, and the tally of whatever was finished.
fn Columns.extend(self, run: Int, square: Square) -> (Int, Tally) {
  claim if run >= 0 { is_extension(@lengths, run, square, result.0, result.1) }

  match square {
    :unchanged => (run, Tally())
    :white => (run + 1, Tally())
    :black =>
      (0, tally.of_run(run, @lengths.shortest, @lengths.long).plus(Tally(cost: tally.block_cost)))
  }
}

fn Columns.index(self, column: Column) -> Int {
  6 * ((column.gap * (@height + 1) + column.top) * (@height + 1) + column.bottom)
    + 2 * Int(column.middle)
    + Int(column.is_blank)
}
