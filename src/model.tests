// The plain version of the search. It tries every way to color a small grid, and shares no code
// with the program.
import ./request { GridSize, Request, Symmetry }

// A drawing has a text for each row, in which # is a black square and a period is a white one.
pub type Drawing = List<Text>

pub fn legal_drawings(request: Request) -> List<Drawing> {
  var lines: List<Text> = [""]
  for _ in 0..request.size.width { lines = lines.flat_map(line => [line + ".", line + "#"]) }
  lines.retain(line => is_legal_line(line, request.shortest))
  if request.symmetry is :mirror | :both { lines.retain(line => is_symmetric([line], :mirror)) }

  var drawings: List<Drawing> = [[]]
  for _ in 0..request.size.height {
    drawings = drawings.flat_map(drawing => {
      next_lines(request, drawing, lines).map(line => drawing + [line])
    })

    // A down entry that has ended too soon can't be mended by the rows below it.
    drawings.retain(drawing => columns_of(drawing).all(column => {
      is_legal_line(column + ".".repeat(request.shortest), request.shortest)
    }))
  }

  drawings.filter(drawing => {
    columns_of(drawing).all(column => is_legal_line(column, request.shortest))
      and is_symmetric(drawing, request.symmetry)
      and request.words.has(entry_lengths(drawing).size)
      and is_connected(drawing)
      and fits_sketch(request, drawing)
      and drawing.join("").count("#") <= (request.most_blacks else Size.largest())
  })
}

// In the bottom half, the symmetry may leave no choice.
fn next_lines(request: Request, drawing: Drawing, lines: List<Text>) -> List<Text> {
  twin = drawing.get(request.size.height - 1 - drawing.size) else return lines
  match request.symmetry {
    :rotational => mirrored([twin])
    :flip | :both => [twin]
    :mirror | :free => lines
  }
}

fn fits_sketch(request: Request, drawing: Drawing) -> Bool {
  sketch = request.sketch else return true
  every y, row in sketch.rows {
    every x, mark in row { mark == :open or (mark == :black) == (drawing[y][x] == '#') }
  }
}

pub fn entry_lengths(drawing: Drawing) -> List<Int> {
  (drawing + columns_of(drawing)).flat_map(line => runs_of(line))
}

pub data Placement { rows: Set<Int>, pairs: Int }

// Lists each way to give each answer a slot of its own. If the theme has to be balanced, so does
// each of those.
pub fn placements(request: Request, drawing: Drawing) -> List<Placement> {
  var slots = List<Slot>()
  for y, line in drawing {
    var x = 0
    for run in line.split('#') {
      slots.push(Slot { x, y, length: run.size })
      x += run.size + 1
    }
  }

  var ways: List<List<Slot>> = [[]]
  for answer in request.answers {
    fitting = slots.filter(slot => slot.length == answer.letters.size)
    ways = ways.flat_map(way => fitting.filter(slot => not way.has(slot)).map(slot => way + [slot]))
  }

  ways.retain(way => keeps_letters(request, way))
  if needs_balance(request) { ways.retain(way => is_balanced(request, way)) }
  ways.map(way => Placement {
    rows: Set.of(way.map(slot => slot.y)),
    pairs: pairs_in(request, way),
  })
}

fn pairs_in(request: Request, slots: [Slot]) -> Int {
  var pairs = 0
  for at, a in slots {
    pairs += slots[..at].count(b => {
      a.length == b.length and a.y + b.y == request.size.height - 1 and match request.symmetry {
        :rotational => a.x + a.length + b.x == request.size.width
        :flip | :both => a.x == b.x
        :mirror | :free => false
      }
    })
  }

  pairs
}

data Slot { x: Int, y: Int, length: Int }

// Each run of the sketch's letters has to be just the slot of an answer that spells it.
fn keeps_letters(request: Request, slots: [Slot]) -> Bool {
  sketch = request.sketch else return true
  every y, row in sketch.rows {
    every x, mark in row {
      mark is not :letter(_) or any i, slot in slots {
        slot.y == y
          and slot.x <= x < slot.x + slot.length
          and every at, letter in request.answers[i].letters { row[slot.x + at] == :letter(letter) }
      }
    }
  }
}

fn needs_balance(request: Request) -> Bool {
  var single = List<Int>()
  for answer in request.answers {
    length = answer.letters.size
    if single.has(length) { single.retain(other => other != length) } else { single.push(length) }
  }

  GridSize { width, height } = request.size
  pairs_off = match single {
    [] => not request.answers.is_empty()
    [length] => height % 2 == 1 and (request.symmetry != :rotational or (width - length) % 2 == 0)
    else => false
  }

  pairs_off and request.symmetry is :rotational | :flip | :both and not request.is_lopsided
}

// It is if a drawing of just the theme's squares survives the turn or the reflection.
fn is_balanced(request: Request, slots: [Slot]) -> Bool {
  theme = List.filled_by(request.size.height, y => {
    List
      .filled_by(request.size.width, x => {
        if slots.any(slot => slot.y == y and slot.x <= x < slot.x + slot.length) {
          "A"
        } else {
          "."
        }
      })
      .join("")
  })

  is_symmetric(theme, if request.symmetry == :rotational { :rotational } else { :flip })
}

fn runs_of(line: Str) -> List<Int> {
  line.split('#').map(run => Int(run.size)).filter(length => length > 0)
}

fn is_legal_line(line: Str, shortest: Int) -> Bool {
  line.has('.') and runs_of(line).all(length => length >= shortest)
}

fn columns_of(drawing: Drawing) -> Drawing {
  List.filled_by(drawing[0].size, x => drawing.map(line => line[x..x + 1]).join(""))
}

fn mirrored(drawing: Drawing) -> Drawing { drawing.map(line => line.bytes.reversed().utf8_lossy()) }

fn is_symmetric(drawing: Drawing, symmetry: Symmetry) -> Bool {
  match symmetry {
    :rotational => drawing == mirrored(drawing.reversed())
    :mirror => drawing == mirrored(drawing)
    :flip => drawing == drawing.reversed()
    :both => drawing == mirrored(drawing) and drawing == drawing.reversed()
    :free => true
  }
}

fn is_connected(drawing: Drawing) -> Bool {
  var squares = drawing.map(line => copy line.bytes)
  paint(edit squares, drawing[0].find_or_end('.'), 0)
  squares.all(line => not line.has('.'))
}

fn paint(edit squares: List<List<u8>>, x: Int, y: Int) {
  if squares.get(y)?.get(x) != '.' { return }
  squares[y][x] = '#'
  for (dx, dy) in [(1, 0), (-1, 0), (0, 1), (0, -1)] { paint(edit squares, x + dx, y + dy) }
}

// The same for a drawing and each of its reflections.
pub fn canonical(drawing: Drawing) -> Drawing {
  min(min(drawing, mirrored(drawing)), min(drawing.reversed(), mirrored(drawing.reversed())))
}
