// Why some grids always have an even number of words.
//
// Call two white neighbors a link. Each white square starts an across entry or is linked to the
// square on its left, and likewise downward. So words and links add up to an even number. A half
// turn matches each link with another, unless one lies across the grid's center.
import ../grid { Grid }
import ../request { Symmetry }
import ../rules { is_white }

pub proof fn has_even_words(grid: Grid, symmetry: Symmetry) {
  require symmetry is :rotational | :both, rules.is_symmetric(grid, symmetry)
  require grid.width % 2 == grid.rows.size % 2, grid.width > 0
  claim rules.word_count(grid) % 2 == 0

  words_and_links(grid, grid.rows.size)
  has_even_links(grid, 1, 0)
  has_even_links(grid, 0, 1)
}

spec fn link(grid: Grid, dx: Int, dy: Int, x: Int, y: Int) -> Int {
  Int(is_white(grid, x, y) and is_white(grid, x - dx, y - dy))
}

spec fn links_in_row(grid: Grid, dx: Int, dy: Int, y: Int, end: Int) -> Int {
  range_list(dx, end).sum(x => link(grid, dx, dy, x, y))
}

spec fn links(grid: Grid, dx: Int, dy: Int, end: Int) -> Int {
  range_list(dy, end).sum(y => links_in_row(grid, dx, dy, y, grid.width))
}

proof fn words_and_links(grid: Grid, end: Int) {
  require end >= 0

  spec words = range_list(0, end).sum(y => rules.words_in_row(grid, y, grid.width))
  claim (words + links(grid, 1, 0, end) + links(grid, 0, 1, end)) % 2 == 0

  if end > 0 {
    words_and_links(grid, end - 1)
    words_and_links_in_row(grid, end - 1, grid.width)
  }
}

proof fn words_and_links_in_row(grid: Grid, y: Int, end: Int) {
  require end >= 0
  claim rules.words_in_row(grid, y, end)
      + links_in_row(grid, 1, 0, y, end)
      + links_in_row(grid, 0, 1, y, end)
    == 2 * range_list(0, end).count(x => is_white(grid, x, y))
  claim if y == 0 { links_in_row(grid, 0, 1, y, end) == 0 }

  if end > 0 { words_and_links_in_row(grid, y, end - 1) }
}

proof fn has_even_links(grid: Grid, dx: Int, dy: Int) {
  require rules.is_symmetric(grid, :rotational), grid.width % 2 == grid.rows.size % 2
  require dx >= 0, dy >= 0, dx + dy == 1
  claim links(grid, dx, dy, grid.rows.size) % 2 == 0

  (width, height) = (grid.width, grid.rows.size)
  prove every y in dy..height {
    links_in_row(grid, dx, dy, y, width) == links_in_row(grid, dx, dy, dy + height - 1 - y, width)
  } by {
    sum_backward(
      x => link(grid, dx, dy, x, y),
      x => link(grid, dx, dy, x, dy + height - 1 - y),
      dx,
      width,
      dx + width,
    )
  }

  sum_of_palindrome(y => links_in_row(grid, dx, dy, y, width), dy, height)
  if (height - dy) % 2 == 1 {
    sum_of_palindrome(x => link(grid, dx, dy, x, (dy + height) / 2), dx, width)
  }
}

proof fn sum_backward(f: fn(Int) -> Int, g: fn(Int) -> Int, from: Int, to: Int, pivot: Int) {
  require every i in from..to { f(i) == g(pivot - 1 - i) }
  decreases to - from
  claim range_list(from, to).sum(f) == range_list(pivot - to, pivot - from).sum(g)

  if from < to { sum_backward(f, g, from, to - 1, pivot) }
}

// All but a middle term come twice.
proof fn sum_of_palindrome(f: fn(Int) -> Int, from: Int, to: Int) {
  require from >= 0, every i in from..to { f(i) == f(from + to - 1 - i) }

  spec middle = if from < to and (to - from) % 2 == 1 { f((from + to) / 2) } else { 0 }

  decreases to - from

  claim (range_list(from, to).sum(f) - middle) % 2 == 0

  if to - from >= 2 { sum_of_palindrome(f, from + 1, to - 1) }
}
