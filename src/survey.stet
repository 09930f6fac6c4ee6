// What's known of each row and column before the search begins, mostly from a sketch. The middle
// rows are filled last, so all that follows from what's drawn there has to be known from the start.
import ./floods
import ./palette { Palette }
import ./request { Request, Side }
import ./rows { Row }

// If no pattern fits, a square may be left with no color.
pub type Survey {
  pub readonly rows: List<Palette>,
  pub readonly columns: List<Palette>,
  // If so, a grid fits just if its left-to-right reflection does.
  pub readonly is_own_mirror_image: Bool,
}

// The middle rows are those that have room for the answers that are left over, if there are any.
pub fn Survey.new(request: Request, middle_rows: List<Row>? = none) -> Survey {
  if request.sketch is none {
    return Survey {
      rows: List.filled(request.size.height, Palette {}),
      columns: middle_squares(request, middle_rows),
      is_own_mirror_image: true,
    }
  }

  var by_row = drawn_rows(request)
  settle(edit by_row, request, middle_rows)
  columns = transposed(by_row, request.size.width)
  Survey { is_own_mirror_image: columns == columns.reversed(), rows: by_row, columns }
}

// Even without a sketch, each column is told of a square that all the middle rows agree on.
fn middle_squares(request: Request, middle_rows: List<Row>?) -> List<Palette> {
  var all = List.filled(request.size.width, Palette {})
  listed = middle_rows else return all
  agreed = Palette {}.among(listed, request.size.width)
  for x, edit palette in all {
    if not agreed.has(x, false) {
      palette.remove(request.size.height / 2, is_white: false)
    } else if not agreed.has(x, true) {
      palette.remove(request.size.height / 2, is_white: true)
    }
  }

  all
}

fn drawn_rows(request: Request) -> List<Palette> {
  var by_row = List.filled(request.size.height, Palette {})
  for y, edit palette in by_row {
    for x in 0..request.size.width {
      for is_white in [false, true] {
        if not request.allows(x, y, is_white) { palette.remove(x, is_white) }
      }
    }
  }

  by_row
}

// Takes away the colors that would cut an entry short or a white square off, until none is left.
fn settle(edit by_row: List<Palette>, request: Request, middle_rows: List<Row>?) {
  (width, height) = (request.size.width, request.size.height)
  loop {
    var across = by_row.map(row => row.narrowed(width, request.shortest))
    if middle_rows is some(listed) { across[height / 2] = across[height / 2].among(listed, width) }
    down = transposed(across, width).map(column => column.narrowed(height, request.shortest))
    var next = transposed(down, height)
    blacken_islands(edit next, width)
    if next == by_row { return }
    by_row = next
  }
}

// A pattern's white squares are all joined, and reach each side of the grid. No two regions can do
// that, so any other has to be black.
fn blacken_islands(edit by_row: [Palette], width: Side) {
  open = by_row.map(row => row.white & rows.all_white(width))
  var mainland = List.filled(open.size, u32(0))
  rows.each_entry(open[0], (x, _) => {
    region = floods.region(open, 0, u32(1) << x)
    reaches_sides = region.any(row => row & 1 != 0) and region.any(row => row >> (width - 1) != 0)
    if reaches_sides and region[open.size - 1] != 0 { mainland = copy region[..open.size] }
  })

  for y, edit row in by_row { row.white &= ~(open[y] & ~mainland[y]) }
}

// Turns the rows' palettes into the columns', or back. Each line has this many squares.
fn transposed(lines: [Palette], size: Int) -> List<Palette> {
  List.filled_by(size, at => {
    var crossing = Palette {}
    for position, line in lines {
      for is_white in [false, true] {
        if not line.has(at, is_white) { crossing.remove(position, is_white) }
      }
    }

    crossing
  })
}
