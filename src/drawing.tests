// A helper for the other tests.
import ./grid { Grid }
import ./request { Request }
import ./sketch { Sketch }

// Reads rows with spaces between them, in which # is a black square.
pub fn drawn(drawing: Str) -> Grid {
  lines = drawing.words().list()
  var rows = List.filled(lines.size, u32(0))
  for y, line in lines {
    for x, square in line.bytes {
      if square != '#' { rows[y] |= u32(1) << x }
    }
  }

  Grid { width: lines[0].size, rows }
}

pub fn lines_of(grid: Grid) -> List<Text> {
  List.filled_by(grid.height(), y => {
    List.filled_by(grid.width, x => if grid.is_white(x, y) { "." } else { "#" }).join("")
  })
}

// Adds a sketch to a request. It's written with a space between its rows, too.
pub fn sketched(request: Request, drawing: Str) -> Request {
  sketch = Sketch.read(drawing.replace(" ", "\n")) catch _ { panic("the sketch has a mistake") }
  request.with_sketch(sketch)
}
