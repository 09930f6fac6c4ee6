// Lemmas about the entries that run through a square.
import ../grid { Entry, Grid }
import ../rules { covers, is_entry, is_in_word, is_white }

// To keep rule 1, a grid only has to have no run that's too short.
pub proof fn no_short_entry(grid: Grid, shortest: Int) {
  spec has_none = every entry: Entry {
    if is_entry(grid, entry) { entry.length >= shortest }
  }

  claim rules.is_fully_crossed(grid, shortest) == has_none

  if has_none {
    prove every y in 0..grid.rows.size {
      every x in 0..grid.width {
        if is_white(grid, x, y) {
          is_in_word(grid, x, y, :across, shortest) and is_in_word(grid, x, y, :down, shortest)
        }
      }
    } by {
      grow_across(grid, x, y, x, x + 1)
      grow_down(grid, x, y, y, y + 1)
    }
  }
}

// Two entries that run the same way don't share a square.
pub proof fn only_one(grid: Grid, a: Entry, b: Entry, x: Int, y: Int) {
  require is_entry(grid, a), is_entry(grid, b), a.direction == b.direction
  require covers(a, x, y), covers(b, x, y)
  claim a == b
}

// A run of white squares is part of an entry, which is found by extending it at each end.
proof fn grow_across(grid: Grid, x: Int, y: Int, start: Int, end: Int) {
  require start <= x < end, is_white(grid, start, y), is_white(grid, end - 1, y)
  require every column in start..end { is_white(grid, column, y) }
  decreases grid.width - (end - start)
  claim is_in_word(grid, x, y, :across, 1)

  if is_white(grid, start - 1, y) {
    grow_across(grid, x, y, start - 1, end)
  } else if is_white(grid, end, y) {
    grow_across(grid, x, y, start, end + 1)
  } else {
    prove is_entry(grid, Entry { x: start, y, direction: :across, length: end - start })
  }
}

proof fn grow_down(grid: Grid, x: Int, y: Int, start: Int, end: Int) {
  require start <= y < end, is_white(grid, x, start), is_white(grid, x, end - 1)
  require every row in start..end { is_white(grid, x, row) }
  decreases grid.rows.size - (end - start)
  claim is_in_word(grid, x, y, :down, 1)

  if is_white(grid, x, start - 1) {
    grow_down(grid, x, y, start - 1, end)
  } else if is_white(grid, x, end) {
    grow_down(grid, x, y, start, end + 1)
  } else {
    prove is_entry(grid, Entry { x, y: start, direction: :down, length: end - start })
  }
}
