// A drawing that every pattern has to keep.
import unicode
import ./grid { Entry }
import ./request { Answer, GridSize, Side }

// An open square is left to the search.
pub type Mark = open | black | white | letter(Char)

pub type Sketch { pub readonly size: GridSize, pub readonly rows: List<List<Mark>> }

// An unbroken across run of letters and digits.
pub data Pinned { answer: Answer, slot: Entry }

// Lines count from 1, and blank ones count too.
pub type Mistake =
  | stray(line: Int, character: Char)
  | ragged(line: Int, width: Int, first_width: Int)
  | bad_size(width: Int, height: Int)
  | other_size(drawn: GridSize, given: GridSize)

// A printed row has this between its squares and its clue numbers.
const end_of_row = "    "

pub fn Sketch.read(text: Str) -> Sketch {
  var rows = List<List<Mark>>()
  for index, line in text.lines() {
    row = read_row(line, index + 1)
    if row.is_empty() { continue }
    if rows.first() is some(first) and row.size != first.size {
      fail Mistake.ragged(index + 1, row.size, first.size)
    }

    rows.push(row)
  }

  (width, height) = (rows.first()?.size else 0, rows.size)
  (some(across), some(down)) =
    (Side.of(width), Side.of(height)) else fail Mistake.bad_size(width, height)
  Sketch { size: GridSize { width: across, height: down }, rows }
}

fn read_row(line: Str, number: Int) -> List<Mark> {
  (squares, _) = line.trim_chars(blanks).cut_text(end_of_row)
  var row = List<Mark>()
  for c in unicode.nfc(squares).chars {
    match c {
      ' ' | '\t' => {}
      '?' => row.push(:open)
      '#' => row.push(:black)
      '.' => row.push(:white)
      else => {
        if not request.takes_square(c) { fail Mistake.stray(number, c) }
        for capital in request.capitals_of(c) { row.push(:letter(capital)) }
      }
    }
  }

  row
}

const blanks = ascii_set(" \t")

// In reading order.
pub fn Sketch.pinned(self) -> List<Pinned> {
  var found = List<Pinned>()
  for y, row in @rows {
    var letters = List<Char>()
    for x in 0..=row.size {
      if row.get(x) is some(:letter(letter)) {
        letters.push(letter)
      } else if not letters.is_empty() {
        slot = Entry { x: x - letters.size, y, direction: :across, length: letters.size }
        found.push(Pinned { answer: Answer { letters: replace(edit letters, []) }, slot })
      }
    }
  }

  found
}

// Lists the whole theme: the pinned answers, and then those of the given ones that aren't pinned.
pub fn Sketch.theme(self, take given: List<Answer>) -> List<Answer> {
  pinned = @pinned().map(pin => pin.answer)
  var others = given
  for answer in pinned {
    if others.find(answer) is some(at) { _ = others.remove(at) }
  }

  pinned + others
}
