// The plain version of the search. It tries every way to color a small grid, and shares no code
// with the program.
import ./request { Request, Symmetry }

// A drawing has a text for each row, in which # is a black square and a period is a white one.
pub type Drawing = List<Text>

pub fn legal_drawings(request: Request) -> List<Drawing> {
  var lines: List<Text> = [""]
  for _ in 0..request.size.width { lines = lines.flat_map(line => [line + ".", line + "#"]) }
  lines.retain(line => is_legal_line(line, request.shortest))

  var drawings: List<Drawing> = [[]]
  for _ in 0..request.size.height {
    drawings = drawings.flat_map(drawing => lines.map(line => drawing + [line]))

    // A down entry that has ended too soon can't be mended by the rows below it.
    drawings.retain(drawing => columns_of(drawing).all(column => {
      is_legal_line(column + ".".repeat(request.shortest), request.shortest)
    }))
  }

  drawings.filter(drawing => {
    columns_of(drawing).all(column => is_legal_line(column, request.shortest))
      and is_symmetric(drawing, request.symmetry)
      and request.words.has(entry_lengths(drawing).size)
      and is_connected(drawing)
  })
}

pub fn entry_lengths(drawing: Drawing) -> List<Int> {
  (drawing + columns_of(drawing)).flat_map(line => runs_of(line))
}

// Returns the rows of the answers' slots, for each way to give each answer a slot of its own.
pub fn placements(drawing: Drawing, answer_lengths: [Int]) -> List<Set<Int>> {
  var slots = List<(Int, Int)>()
  for y, line in drawing {
    for length in runs_of(line) { slots.push((y, length)) }
  }

  var ways: List<List<Int>> = [[]]
  for length in answer_lengths {
    var longer = List<List<Int>>()
    for way in ways {
      for index, slot in slots {
        if slot.1 == length and not way.has(index) { longer.push(way + [index]) }
      }
    }

    ways = longer
  }

  ways.map(way => Set.of(way.map(index => slots[index].0)))
}

fn runs_of(line: Str) -> List<Int> {
  line.split('#').map(run => Int(run.size)).filter(length => length > 0)
}

fn is_legal_line(line: Str, shortest: Int) -> Bool {
  line.has('.') and runs_of(line).all(length => length >= shortest)
}

fn columns_of(drawing: Drawing) -> Drawing {
  List.filled_by(drawing[0].size, x => drawing.map(line => line[x..x + 1]).join(""))
}

fn mirrored(drawing: Drawing) -> Drawing { drawing.map(line => line.bytes.reversed().utf8_lossy()) }

fn is_symmetric(drawing: Drawing, symmetry: Symmetry) -> Bool {
  match symmetry {
    :rotational => drawing == mirrored(drawing.reversed())
    :mirror => drawing == mirrored(drawing)
    :flip => drawing == drawing.reversed()
    :both => drawing == mirrored(drawing) and drawing == drawing.reversed()
    :free => true
  }
}

fn is_connected(drawing: Drawing) -> Bool {
  var squares = drawing.map(line => copy line.bytes)
  paint(edit squares, drawing[0].find_or_end('.'), 0)
  squares.all(line => not line.has('.'))
}

fn paint(edit squares: List<List<u8>>, x: Int, y: Int) {
  if squares.get(y)?.get(x) != '.' { return }
  squares[y][x] = '#'
  for (dx, dy) in [(1, 0), (-1, 0), (0, 1), (0, -1)] { paint(edit squares, x + dx, y + dy) }
}

// The same for a drawing and each of its reflections.
pub fn canonical(drawing: Drawing) -> Drawing {
  min(min(drawing, mirrored(drawing)), min(drawing.reversed(), mirrored(drawing.reversed())))
}
