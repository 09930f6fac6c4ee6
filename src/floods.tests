import random
import ./drawing { drawn }
import ./grid { Grid }

test "a flood follows a path that doubles back" {
  expect is_connected(drawn("...#... .#.#.#. .#.#.#. .#.#.#. .#...#.").rows)
  expect not is_connected(drawn("...#.#. .#.#.#. .#.#.#. .#.#.#. .#...#.").rows)
}

test "a flood agrees with a search of the squares" {
  var rng = random.new(1), connected = 0
  for _ in 0..500 {
    width = rng.between(2, 13)
    mask = u64(rows.all_white(width))
    grid = Grid {
      width,
      rows: List.filled_by(rng.between(1, 13), _ => u32((rng.next() | rng.next() | 1) & mask)),
    }

    expect is_connected(grid.rows) == grid.is_connected()
    connected += Int(grid.is_connected())
  }

  expect 100 < connected < 400
}
