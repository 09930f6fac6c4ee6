// Each row of a pattern is one of the legal rows.
import ../grid { Grid }
import ../request { Request, Side }
import ../rows { Row }
import ../rules

pub spec fn is_palindrome(row: Row, width: Int) -> Bool {
  every x in 0..32 {
    x >= width or rows.is_white(row, x) == rows.is_white(row, width - 1 - x)
  }
}

pub proof fn row_is_legal(request: Request, grid: Grid, y: Int) {
  require rules.has_size(grid, request.size), rules.is_fully_crossed(grid, request.shortest)
  require 0 <= y < grid.rows.size
  claim rows.is_legal(grid.rows[y], grid.width, request.shortest)

  prove every start in 0..32 {
    if rules.starts_across(grid, start, y) {
      every x in start..start + request.shortest { rules.is_white(grid, x, y) }
    }
  } by {
    prove rules.is_in_word(grid, start, y, :across, request.shortest)
  }
}

pub proof fn equals_its_image(row: Row, width: Side) {
  claim if rows.is_within(row, width) and is_palindrome(row, width) {
    row == rows.mirrored(row, width)
  } by bits
}
