import random
import ./rows

test "it counts the rows that a filter finds" (seed: u32) {
  var rng = random.new(seed)
  (width, shortest) = (2 + rng.below(13), 2 + rng.below(5))
  chosen = rng.next()
  var allowed = Allowed {}
  for x in 0..width {
    allowed.white[x] = rng.next() | rng.next() | rng.next() | rng.next()
    allowed.black[x] = rng.next() | rng.next()
  }

  var census = Census.new(width, shortest)
  legal = rows.legal_rows(width, shortest)
  palindromes = legal.filter(row => row == rows.mirrored(row, width))
  expect census.rows(allowed, chosen) == legal.sum(row => lanes_for(row, width, allowed, chosen))
  expect census.palindromes(allowed, chosen)
    == palindromes.sum(row => lanes_for(row, (width + 1) / 2, allowed, chosen))
}

// Counts the lanes that allow the row's first so many squares.
fn lanes_for(row: u32, squares: Int, allowed: Allowed, chosen: Mask) -> Int {
  var mask = chosen
  for x in 0..squares {
    mask &= if (row >> x) & 1 == 1 { allowed.white[x] } else { allowed.black[x] }
  }

  mask.count_ones()
}

test "the largest count doesn't wrap" {
  all = lanes.first(lanes.count)
  var census = Census.new(max_side, 2)
  expect census.rows(Allowed { white: [all; max_side], black: [all; max_side] }, all)
    == lanes.count * rows.legal_rows(max_side, 2).size
}
