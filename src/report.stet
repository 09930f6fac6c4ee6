// What the editor sees.
import unicode
import ./balance
import ./grid { Grid }
import ./misfits { Misfit }
import ./pattern { Pattern }
import ./request { Request }
import ./rules
import ./search { Outcome }
import ./sketch { Mistake }

pub fn text(request: Request, outcome: Outcome) -> Text {
  proved require search.is_fit_to_print(request, outcome.patterns)

  var text = ""
  for index, pattern in outcome.patterns {
    text.add("Pattern {index + 1}: {summary(request, pattern)}\n\n")
    text.add("{drawing(request, pattern)}\n")
    if not pattern.slots.is_empty() { text.add("{theme_list(request, pattern)}\n") }
  }

  text + "{verdict(request, outcome)}\n"
}

fn verdict(request: Request, outcome: Outcome) -> Text {
  tried = "Tried {outcome.tried.with_commas()} partial grids."
  kind = if balance.is_required(request) { "balanced pattern" } else { "pattern" }
  if not outcome.is_exhaustive {
    "{tried} A higher --effort may find better patterns."
  } else if request.sketch is none {
    "{tried} No other {kind} ranks higher."
  } else {
    "No other {kind} for this sketch ranks higher."
  }
}

// Says why a search ended with no pattern.
pub table nothing_found(is_exhaustive: Bool, is_balanced: Bool) -> Str {
  true  | false => "no pattern fits this request"
  true  | true  => "no balanced pattern fits this request (see --lopsided)"
  false | false => "found no pattern, but a higher --effort may find one"
  false | true  => "found no balanced pattern, but a higher --effort or --lopsided may find one"
}

pub fn explain(request: Request, misfit: Misfit) -> Text {
  match misfit {
    :contradiction(x, y) => "the sketch contradicts itself at row {y + 1}, column {x + 1}"
    :too_many_letters => "the answers have more letters than the grid has squares"
    :odd_word_count => "a grid of this size and symmetry always has an even number of words"
    :no_slot(answer) => {
      reason = if answer.length() < request.shortest {
        "the shortest word allowed has {request.shortest}"
      } else if answer.length() > request.size.width {
        "the grid is {request.size.width} squares wide"
      } else {
        "no row with this symmetry has a slot of that length"
      }

      "{answer} has {answer.length().with_noun("letter", "letters")}, but {reason}"
    }
  }
}

pub fn describe(mistake: Mistake) -> Text {
  match mistake {
    :stray(line, '\u{fffd}') => "line {line} of the sketch isn't UTF-8 text"
    :stray(line, character) => {
      "line {line} of the sketch has '{character}' (U+{Int(character).hex(4).upper_ascii()}), "
        + "which isn't # . ? or a letter or digit"
    }
    :ragged(line, width, first_width) => {
      "line {line} of the sketch has {width.with_noun("square", "squares")}, "
        + "but the first row has {first_width}"
    }
    :bad_size(width, height) => "the sketch is {width}x{height}, but each side must be from 2 to 25"
    :other_size(drawn, given) => "the sketch is {drawn}, but --size is {given}"
  }
}

fn summary(request: Request, pattern: Pattern) -> Text {
  claim result
    == counted(rules.word_count(pattern.grid), "word", "words")
      + ", "
      + counted(
        rules.long_entries(pattern.grid, pattern.slots, request.long),
        "long entry",
        "long entries",
      )
      + ", "
      + counted(rules.narrow_passages(pattern.grid), "narrow passage", "narrow passages")
      + ", "
      + counted(rules.black_squares(pattern.grid), "black square", "black squares")

  [
    pattern.word_count().with_noun("word", "words"),
    pattern.long_entries(request.long).with_noun("long entry", "long entries"),
    pattern.grid.narrow_passages().with_noun("narrow passage", "narrow passages"),
    pattern.grid.black_count().with_noun("black square", "black squares"),
  ].join(", ")
}

spec fn counted(count: Int, one: [u8], many: [u8]) -> [u8] {
  decimal_with_commas(count) + " " + if count == 1 { one } else { many }
}

// Draws the grid twice, side by side. The first has its theme answers, and the second its clue
// numbers.
fn drawing(request: Request, pattern: Pattern) -> Text {
  grid = pattern.grid
  numbers = clue_numbers(grid)
  var letters = Map<(Int, Int), Char>()
  for index, slot in pattern.slots {
    for offset, letter in request.answers[index].letters {
      letters[(slot.x + offset, slot.y)] = letter
    }
  }

  digits = "{numbers.size}".size
  var text = ""
  for y in 0..grid.height() {
    var left = "", right = ""
    for x in 0..grid.width {
      symbol = if grid.is_white(x, y) { "." } else { "#" }
      label = if numbers.get((x, y)) is some(number) { "{number}" } else { symbol }
      shown = if letters.get((x, y)) is some(letter) { "{letter}" } else { symbol }
      left.add(unicode.pad_start(shown, 2))
      right.add(" {label.pad_start(digits, if grid.is_white(x, y) { ' ' } else { '#' })}")
    }

    text.add(" {left}   {right}\n")
  }

  text
}

fn theme_list(request: Request, pattern: Pattern) -> Text {
  numbers = clue_numbers(pattern.grid)
  var lines = List<(Int, Text)>()
  for index, slot in pattern.slots {
    number = numbers.get((slot.x, slot.y)) else panic("a slot is one of the grid's entries")
    lines.push((number, "  {number}-Across: {request.answers[index]} ({slot.length})\n"))
  }

  lines.sorted().map(((_, line)) => line).join("")
}

// An across entry and a down entry that start on the same square share a number.
fn clue_numbers(grid: Grid) -> Map<(Int, Int), Int> {
  claim has_numbers_before(grid, result, 0, grid.rows.size)

  var numbers = Map<(Int, Int), Int>()
  for y in 0..grid.height() {
    invariant has_numbers_before(grid, numbers, 0, y)

    for x in 0..grid.width {
      invariant has_numbers_before(grid, numbers, x, y)

      if grid.entry_at(x, y, :across) is not none or grid.entry_at(x, y, :down) is not none {
        numbers[(x, y)] = numbers.size + 1
      }
    }
  }

  numbers
}

// Up to this square, each that starts an entry has the next number from 1, and no other has one.
spec fn has_numbers_before(
  grid: Grid,
  numbers: Map<(Int, Int), Int>,
  end_x: Int,
  end_y: Int,
) -> Bool {
  numbers.size == rules.numbered_before(grid, end_x, end_y) and every square: (Int, Int) {
    (x, y) = square
    if rules.is_numbered(grid, x, y) and (y < end_y or y == end_y and x < end_x) {
      numbers.get(square) is some(number) and number == rules.numbered_before(grid, x, y) + 1
    } else {
      not numbers.has(square)
    }
  }
}
