// Works out ahead of time what can become of a column, taken by itself.
//
// The grid fills from the outside in, so an unfinished column is just three numbers: the white run
// that's coming down from the top, the one that's coming up from the bottom, and the gap between.
import ./request { Side }
import ./tally { Tally, impossible }

pub type Columns { height: Side, shortest: Int, long: Int, outlooks: List<Tally> }

pub data Column { top: Int, gap: Int, bottom: Int }

// What a step does to one end of a column.
pub type Square = unchanged | white | black

pub fn Columns.new(height: Side, shortest: Int, long: Int) -> Columns {
  outlooks = List.filled((height + 1).pow(3), Tally(cost: impossible))
  var columns = Columns { height, shortest, long, outlooks }
  for gap in 0..=height {
    for top in 0..=height - gap {
      for bottom in 0..=height - gap - top {
        column = Column { top, gap, bottom }
        columns.outlooks[columns.index(column)] = if gap == 0 {
          tally.of_run(top + bottom, shortest, long)
        } else {
          columns.after(column, :white, :unchanged)
            .either(columns.after(column, :black, :unchanged))
        }
      }
    }
  }

  columns
}

// Bounds what the two runs and the gap will add, over all the legal ways to fill the gap.
pub fn Columns.outlook(self, column: Column) -> Tally { @outlooks[@index(column)] }

// The same, once these squares have been placed at the ends of the gap.
pub fn Columns.after(self, column: Column, at_top: Square, at_bottom: Square) -> Tally {
  (top, above) = @extend(column.top, at_top)
  (bottom, below) = @extend(column.bottom, at_bottom)
  gap = column.gap - Int(at_top != :unchanged) - Int(at_bottom != :unchanged)
  @outlook(Column { top, gap, bottom }).plus(above).plus(below)
}

// Returns the run's new length, and the tally of whatever was finished.
fn Columns.extend(self, run: Int, square: Square) -> (Int, Tally) {
  match square {
    :unchanged => (run, Tally())
    :white => (run + 1, Tally())
    :black => (0, tally.of_run(run, @shortest, @long).plus(Tally(cost: tally.block_cost)))
  }
}

fn Columns.index(self, column: Column) -> Int {
  (column.gap * (@height + 1) + column.top) * (@height + 1) + column.bottom
}
