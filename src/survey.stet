// What a sketch says of each row and column, before the search begins.
import ./palette { Palette }
import ./request { Request }

pub type Survey { pub readonly rows: List<Palette>, pub readonly columns: List<Palette> }

pub fn Survey.new(request: Request) -> Survey {
  var by_row = List.filled(request.size.height, Palette {})
  for y, edit palette in by_row {
    for x in 0..request.size.width {
      for is_white in [false, true] {
        if not request.allows(x, y, is_white) { palette.remove(x, is_white) }
      }
    }
  }

  Survey { columns: transposed(by_row, request.size.width), rows: by_row }
}

// Turns the rows' palettes into the columns', or back. Each line has this many squares.
fn transposed(lines: [Palette], size: Int) -> List<Palette> {
  List.filled_by(size, at => {
    var crossing = Palette {}
    for position, line in lines {
      for is_white in [false, true] {
        if not line.has(at, is_white) { crossing.remove(position, is_white) }
      }
    }

    crossing
  })
}

// If so, a grid fits just if its left-to-right reflection does.
pub fn Survey.is_own_mirror_image(self) -> Bool { @columns == @columns.reversed() }
