// What a limit on black squares leaves a grid at each step.
//
// A touch is a side that a black square shares with another, or with the edge. Each black square
// adds two words, and each touch takes one away. So a grid that has to reach its word count with
// only so many black squares can only have so many touches, and it runs out of those much sooner.
import ./bands { Band }
import ./palette { Palette }
import ./request { Request, Side }
import ./rows { Row }

// After a step, a grid may have this many of each. What the later rows are sure to add is left out.
pub data Ration {
  blacks: Int,
  touches: Int,
  reserve: Int,  // The guide would rather that this many of the touches were still spare.
}

// Returns each band's ration, or none if the limit rules out no grid. Each column has a palette.
pub fn for_bands(request: Request, bands: [Band], columns: [Palette]) -> List<Ration>? {
  (width, height) = (request.size.width, request.size.height)
  blacks = try request.most_blacks
  if blacks >= width * height { return none }
  touches = width + height + 2 * blacks - request.words.fewest

  var sure_blacks = List<Int>(), sure_touches = List<Int>()
  for band in bands {
    row = may_be_white(columns, height, band.y)
    outer = may_be_white(columns, height, band.y - band.inward)
    sure_blacks.push(band.row_count() * blacks_in(row, width))
    sure_touches.push(band.row_count() * touches_added_by(outer, row, width))
  }

  // The touches that are left to choose are shared out by the squares that are.
  open = bands.map(band => band.row_count() * open_squares(columns, band.y))
  List.filled_by(bands.size, depth => Ration {
    blacks: blacks - sure_blacks[depth + 1..].sum(),
    touches: touches - sure_touches[depth + 1..].sum(),
    reserve: (touches - sure_touches.sum()) * open[depth + 1..].sum() / max(open.sum(), 1),
  })
}

fn open_squares(columns: [Palette], y: Int) -> Int {
  columns.count(column => column.has(y, true) and column.has(y, false))
}

// Returns the squares of row y that may be white. Beyond the edge there are none.
fn may_be_white(columns: [Palette], height: Side, y: Int) -> Row {
  var row = u32(0)
  for x, column in columns { row |= u32(y < height and column.has(y, true)) << x }
  row
}

pub inline fn blacks_in(row: Row, width: Side) -> Int {
  (rows.all_white(width) & ~row).count_ones()
}

// Counts a row's touches with itself, the sides and the row outside it, which is 0 for the edge.
pub inline fn touches_added_by(outer: Row, row: Row, width: Side) -> Int {
  borders = (u32(2) << width) - 1
  (borders & ~row & ~(row <<% 1)).count_ones() + blacks_in(outer | row, width)
}
