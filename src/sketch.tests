fn text_of(sketch: Sketch) -> Text {
  lines = sketch.rows.map(row => {
    marks = row.map(mark => match mark {
      :open => "?"
      :black => "#"
      :white => "."
      :letter(letter) => "{letter}"
    })

    marks.join("")
  })

  lines.join(" ")
}

test "blank lines, Windows line ends, spaces and tabs are ignored" {
  sketch = Sketch.read(
    each(
      "#.?\nab1\n",
      "\r\n# . ?\r\n \t \r\n\ta\tb   1",
      "\u{feff}#.?\nab1",
      "      #  \t  .?\nab1 \n\n",
    )
  )

  expect text_of(sketch) == "#.? AB1" and sketch.size == GridSize { width: 3, height: 2 }
}

test "four spaces end a row, once it has a square" {
  expect text_of(Sketch.read("  I N K #     1  2  3 ##\n     . . . .    $5, at most"))
    == "INK# ...."
}

test "letters are read as in an answer" {
  expect text_of(Sketch.read("cafe\u{301}\nmaß\n東京23")) == "CAFÉ MASS 東京23"
}

test "a character takes the squares that it would in an answer, and is refused if that's none" {
  set_time_limit(120s)
  for code in u32(0)..0x11_00_00 {
    c = Char.of(code) else continue
    if c is ' ' | '\t' | '?' | '#' | '.' { continue }
    letters = Answer.read("{c}")?.letters else []
    marks = read_row("{c}", 1) catch _ { List<Mark>() }
    expect (c, marks) == (c, letters.map(letter => Mark.letter(letter)))
  }
}

test "the first line with a mistake is named" {
  expect Sketch.read("???\n\n???\n??\n?!?") fails :ragged(4, 2, 3)
  expect Sketch.read("???\n\n?!?\n??") fails :stray(3, '!')
  expect Sketch.read("??\nß?") fails :ragged(2, 3, 2)
  expect Sketch.read(
    "??\n?{each("-", "&", "＃", "\u{a0}", "\r", "\u{c}", "\u{301}")}?"
  ) fails :stray(2, _)
}

test "each side has from 2 to 25 squares" {
  (width, height) = (each(1, 2, 25, 26), each(1, 2, 25, 26))
  text = "{"?".repeat(width)}\n".repeat(height)
  if width is 2 | 25 and height is 2 | 25 {
    expect Sketch.read(text).size == GridSize { width, height }
  } else {
    expect Sketch.read(text) fails :bad_size(_, _)
  }

  expect Sketch.read(" \n") fails :bad_size(0, 0)
}

test "each across run of letters is pinned where it's written" {
  pinned = Sketch.read("ink?pen\n?a.4u??").pinned()
  expect pinned.map(pin => ("{pin.answer}", pin.slot.x, pin.slot.y, pin.slot.length))
    == [("INK", 0, 0, 3), ("PEN", 4, 0, 3), ("A", 1, 1, 1), ("4U", 3, 1, 2)]
}

test "a given answer with a pinned one's letters is that answer, one for one" {
  sketch = Sketch.read("ink?pen\npen????")
  given = ["Ink!", "pad", "ink", "pen"].filter_map(text => Answer.read(text))
  expect sketch.theme(given).map(answer => "{answer}") == ["INK", "PEN", "PEN", "PAD", "INK"]
}
