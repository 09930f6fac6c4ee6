import random

test "a narrowed palette has just the colors of the legal lines that it admits" (seed: u32) {
  var rng = random.new(seed), palette = Palette {}
  (size, shortest) = (rng.between(2, 12), rng.between(2, 5))
  for _ in 0..rng.below(5) { palette.remove(rng.below(size), is_white: rng.below(2) == 0) }

  lines = (rows.legal_rows(size, shortest) + [0]).filter(line => palette.admits(line))
  var expected = Palette {}
  for at in 0..size {
    for is_white in [false, true] {
      if not lines.any(line => ((line >> at) & 1 == 1) == is_white) {
        expected.remove(at, is_white)
      }
    }
  }

  expect palette.narrowed(size, shortest) == expected
}
