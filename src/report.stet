// What the editor sees.
import ./grid { Grid }
import ./pattern { Pattern }
import ./request { Request }
import ./search { Outcome }

pub fn text(request: Request, outcome: Outcome) -> Text {
  var text = ""
  for index, pattern in outcome.patterns {
    text.add("Pattern {index + 1}: {summary(request, pattern)}\n\n")
    text.add("{drawing(pattern)}\n")
  }

  verdict = if outcome.is_exhaustive {
    "No other pattern ranks higher."
  } else {
    "A higher --effort may find better patterns."
  }

  text + "Tried {outcome.tried.with_commas()} partial grids. {verdict}\n"
}

fn summary(request: Request, pattern: Pattern) -> Text {
  [
    pattern.word_count().with_noun("word", "words"),
    pattern.long_entries(request.long).with_noun("long entry", "long entries"),
    pattern.grid.narrow_passages().with_noun("narrow passage", "narrow passages"),
    pattern.grid.block_count().with_noun("black square", "black squares"),
  ].join(", ")
}

// Draws the grid twice, side by side. The second has its clue numbers.
fn drawing(pattern: Pattern) -> Text {
  grid = pattern.grid
  numbers = clue_numbers(grid)
  digits = "{numbers.size}".size
  var text = ""
  for y in 0..grid.height() {
    var left = "", right = ""
    for x in 0..grid.width {
      symbol = if grid.is_white(x, y) { "." } else { "#" }
      label = if numbers.get((x, y)) is some(number) { "{number}" } else { symbol }
      left.add(" {symbol}")
      right.add(" {label.pad_start(digits, if grid.is_white(x, y) { ' ' } else { '#' })}")
    }

    text.add(" {left}   {right}\n")
  }

  text
}

// An across entry and a down entry that start on the same square share a number.
fn clue_numbers(grid: Grid) -> Map<(Int, Int), Int> {
  var numbers = Map<(Int, Int), Int>()
  for entry in grid.entries() {
    if not numbers.has((entry.x, entry.y)) { numbers[(entry.x, entry.y)] = numbers.size + 1 }
  }

  numbers
}
