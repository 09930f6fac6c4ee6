// What a limit on black squares leaves a grid at each step.
//
// A touch is a side that a black square shares with another, or with the edge. Each black square
// adds two words, and each touch takes one away. So a grid that has to reach its word count with
// only so many black squares can only have so many touches, and it runs out of those much sooner.
import ./palette { Palette }
import ./plan { Step }
import ./request { Request, Side }
import ./rows { Row }

// After a step, a grid may have this many of each. What the later rows are sure to add is left out.
pub data Ration { blacks: Int, touches: Int }

// Gives each step its ration, unless the request rules out no grid. Each column has a palette.
pub fn hand_out(edit steps: [Step], request: Request, columns: [Palette]) {
  claim steps.size == (old steps).size
  claim every at, step in steps {
    step.y == (old steps)[at].y and step.menu == (old steps)[at].menu
  }

  (width, height) = (request.size.width, request.size.height)
  most = request.most_blacks else return
  if most >= width * height { return }

  var ration = Ration { blacks: most, touches: width + height + 2 * most - request.words.fewest }
  for depth in reverse 0..steps.size {
    edit step = steps[depth]
    step.ration = ration
    row = may_be(columns, step.y, true)
    outer = if 0 <= step.y - step.inward < height {
      may_be(columns, step.y - step.inward, true)
    } else {
      0
    }

    ration.blacks -= step.row_count() * blacks_in(row, width)
    ration.touches -= step.row_count() * touches_added_by(outer, row, width)
  }
}

// Returns the squares of row y that may have this color.
fn may_be(columns: [Palette], y: Int, is_white: Bool) -> Row {
  var row = u32(0)
  for x, column in columns { row |= u32(column.has(y, is_white)) << x }
  row
}

pub inline fn blacks_in(row: Row, width: Side) -> Int {
  (rows.all_white(width) & ~row).count_ones()
}

// Counts a row's touches with itself, the sides and the row outside it, which is 0 for the edge.
pub inline fn touches_added_by(outer: Row, row: Row, width: Side) -> Int {
  borders = (u32(2) << width) - 1
  (borders & ~row & ~(row <<% 1)).count_ones() + blacks_in(outer | row, width)
}
