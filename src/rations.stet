// What a limit on black squares leaves a grid at each step.
//
// A touch is a side that a black square shares with another, or with the edge. Each black square
// adds two words, and each touch takes one away. So a grid that has to reach its word count with
// only so many black squares can only have so many touches, and it runs out of those much sooner.
import ./palette { Palette }
import ./plan { Step }
import ./request { Request, Side }
import ./rows { Row }

// After a step, a grid may have this many of each. What the later rows are sure to add is left out.
pub data Ration {
  blacks: Int,
  touches: Int,
  reserve: Int = 0,  // The guide would rather that this many of the touches were still spare.
}

// Gives each step its ration, unless the request rules out no grid. Each column has a palette.
pub fn hand_out(edit steps: [Step], request: Request, columns: [Palette]) {
  claim steps.size == (old steps).size
  claim every at, step in steps {
    step.y == (old steps)[at].y and step.menu == (old steps)[at].menu
  }

  (width, height) = (request.size.width, request.size.height)
  most = request.most_blacks else return
  if most >= width * height { return }

  var ration = Ration { blacks: most, touches: width + height + 2 * most - request.words.fewest }
  for depth in reverse 0..steps.size {
    edit step = steps[depth]
    step.ration = ration
    row = may_be_white(columns, height, step.y)
    outer = may_be_white(columns, height, step.y - step.inward)
    ration.blacks -= step.row_count() * blacks_in(row, width)
    ration.touches -= step.row_count() * touches_added_by(outer, row, width)
  }

  // The touches that are left to choose are shared out by the squares that are.
  open = steps.map(step => step.row_count() * open_squares(columns, step.y))
  for depth, edit step in steps {
    if edit step.ration is some(own) {
      own.reserve = ration.touches * open[depth + 1..].sum() / max(open.sum(), 1)
    }
  }
}

fn open_squares(columns: [Palette], y: Int) -> Int {
  columns.count(column => column.has(y, true) and column.has(y, false))
}

// Returns the squares of row y that may be white. Beyond the edge there are none.
fn may_be_white(columns: [Palette], height: Side, y: Int) -> Row {
  var row = u32(0)
  for x, column in columns { row |= u32(y < height and column.has(y, true)) << x }
  row
}

pub inline fn blacks_in(row: Row, width: Side) -> Int {
  (rows.all_white(width) & ~row).count_ones()
}

// Counts a row's touches with itself, the sides and the row outside it, which is 0 for the edge.
pub inline fn touches_added_by(outer: Row, row: Row, width: Side) -> Int {
  borders = (u32(2) << width) - 1
  (borders & ~row & ~(row <<% 1)).count_ones() + blacks_in(outer | row, width)
}
