// What the editor asks for.
import unicode
import ./grid { Entry, Grid }
import ./rules
import ./sketch { Mark, Sketch }

// The largest grids that newspapers print are 25 by 25. The search lists every legal row, and each
// further column would make that list about 1.7 times as long.
pub const max_side = 25

pub type Side = Int where 2 <= it <= max_side
pub type Length = Int where it >= 2

pub data Request {
  size: GridSize,
  symmetry: Symmetry,
  shortest: Side,
  words: WordRange,
  answers: List<Answer> = [],
  long: Length = 8,           // An entry with at least this many letters counts against a pattern.
  is_lopsided: Bool = false,  // If so, the theme never has to be balanced.
  sketch: Sketch? = none,     // If there's one, the answers are its `theme`.
  most_blacks: Size? = none,  // This is for the whole grid.
}

// The sketch sets the size, and its pinned answers join the theme.
pub fn Request.with_sketch(self, take sketch: Sketch) -> Request {
  Request { ..self, size: sketch.size, answers: sketch.theme(@answers), sketch }
}

// Without a sketch, every square is open. So is everything outside one.
pub fn Request.mark(self, x: Int, y: Int) -> Mark {
  claim result == rules.mark_at(self, x, y)

  @sketch?.rows.get(y)?.get(x) else :open
}

// Says whether the sketch keeps a square from having this color. A pinned answer has a black square
// at each end.
pub fn Request.rules_out(self, x: Int, y: Int, is_white: Bool) -> Bool {
  claim result
    == if is_white { rules.is_drawn_black(self, x, y) } else { rules.is_drawn_white(self, x, y) }

  is_at_end = @mark(x - 1, y) is :letter(_) or @mark(x + 1, y) is :letter(_)
  match @mark(x, y) {
    :open => is_white and is_at_end
    :black => is_white
    :white => not is_white or is_at_end
    :letter(_) => not is_white
  }
}

// Says whether the sketch and the symmetry let a square have this color.
pub fn Request.allows(self, x: Int, y: Int, is_white: Bool) -> Bool {
  // Rule 7: no pattern is lost to this.
  claim every grid: Grid {
    every slots: List<Entry> {
      if rules.are_kept(self, grid, slots) and 0 <= x < @size.width and 0 <= y < @size.height {
        result or rules.is_white(grid, x, y) != is_white
      }
    }
  }

  (far_x, far_y) = (@size.width - 1 - x, @size.height - 1 - y)
  not (@rules_out(x, y, is_white)
    or @symmetry is :mirror | :both and @rules_out(far_x, y, is_white)
    or @symmetry is :flip | :both and @rules_out(x, far_y, is_white)
    or @symmetry is :rotational | :both and @rules_out(far_x, far_y, is_white))
}

pub data GridSize { width: Side, height: Side }

// A rotational pattern survives a half turn. Mirror swaps left and right, and flip top and bottom.
pub type Symmetry = rotational | mirror | flip | both | free

pub data WordRange { fewest: Size, most: Size } where fewest <= most

pub data BlackLimit { most: Size }

// It has one letter for each square of its slot.
pub data Answer { letters: List<Char> }

pub fn Answer.length(self) -> Int { @letters.size }

pub fn WordRange.has(self, words: Int) -> Bool { @fewest <= words <= @most }

GridSize is Shown {
  fn text(self) -> Text { "{@width}x{@height}" }
}

pub GridSize is FromText {
  misfit = "must be a number from 2 to 25, or two of them as in 15x16"

  fn read(text: Str) -> GridSize? {
    (width, height) = try read_two_numbers(text, 'x')
    GridSize { width: try Side.of(width), height: try Side.of(height) }
  }
}

pub WordRange is Shown {
  fn text(self) -> Text {
    if @fewest == @most { "{@most}" } else { "{@fewest}-{@most}" }
  }
}

pub WordRange is FromText {
  misfit = "must be a number, or a range from low to high as in 72-78"

  fn read(text: Str) -> WordRange? {
    (fewest, most) = try read_two_numbers(text, '-')
    if fewest > most { return none }
    WordRange { fewest: try Size.of(fewest), most: try Size.of(most) }
  }
}

pub BlackLimit is Shown {
  fn text(self) -> Text { "{@most}" }
}

pub BlackLimit is FromText {
  misfit = "must be a whole number, 0 or more"

  // A number that's too large to hold rules out no more than the largest that isn't.
  fn read(text: Str) -> BlackLimit? { BlackLimit { most: try text.parse_size_clamped() } }
}

pub Answer is Shown {
  fn text(self) -> Text {
    var text = ""
    for letter in @letters { text.push_char(letter) }
    text
  }
}

pub Answer is FromText {
  misfit = "must be letters or digits, with any spaces and punctuation. Spell out signs such as & % # and @, or leave them off"

  // As in any crossword, spaces and punctuation take no squares.
  fn read(text: Str) -> Answer? {
    // Rule 9.
    claim if text.chars.any(c => c is '&' | '%' | '#' | '@' | '§' | '¶' | '‰' | '\u{66a}') {
      result is none
    }

    if text.chars.any(stands_for_word) { return none }
    var letters = List<Char>()
    for c in unicode.nfc(text).chars {
      if takes_square(c) {
        letters.extend(capitals_of(c))
      } else if not c.is_space() and not is_punctuation(c) {
        return none
      }
    }

    if letters.is_empty() { none } else { Answer { letters } }
  }
}

// A ligature or a sharp s has several. An accent that can't be joined to a capital is left off.
pub fn capitals_of(c: Char) -> List<Char> {
  unicode.nfc(unicode.upper("{c}")).char_list().filter(is_letter_or_digit)
}

pub fn takes_square(c: Char) -> Bool { is_letter_or_digit(c) and not is_punctuation(c) }

fn is_letter_or_digit(c: Char) -> Bool { unicode.is_letter(c) or unicode.is_digit(c) }

// Only the editor can spell these, though Unicode calls them punctuation. U+066A is the Arabic
// percent sign, and the second line has the wide and small forms of the first four.
fn stands_for_word(c: Char) -> Bool {
  c is '&' | '%' | '#' | '@' | '§' | '¶' | '‰' | '\u{66a}'
    or c is '＆' | '％' | '＃' | '＠' | '﹠' | '﹪' | '﹟' | '﹫'
}

// A symbol such as $ or + isn't punctuation, so it's refused too. The okina and the apostrophe
// U+02BC are, though Unicode calls them letters.
fn is_punctuation(c: Char) -> Bool {
  c is '\u{2bb}' | '\u{2bc}' or unicode.category(c).label.starts_with("P")
}

// Reads two numbers with a separator between them, or one number that stands for both.
fn read_two_numbers(text: Str, separator: Ascii) -> (Int, Int)? {
  (first, second) = text.cut(separator)
  (try first.parse_digits(10), try (second else first).parse_digits(10))
}
