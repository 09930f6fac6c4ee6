import random
import ./grid { Grid }

test "every 4 by 3 grid has as many passages as are counted a square at a time" {
  for squares in 0..1 << 12 {
    grid = Grid { width: 4, rows: List.filled_by(3, y => u32((squares >> (4 * y)) & 15)) }
    expect count(grid.rows) == grid.narrow_passages()
  }
}

test "a wide grid has as many passages as are counted a square at a time, from either end" (
  masks: [(u32, u32); 5],
) {
  grid = Grid { width: 32, rows: masks.map(((a, b)) => ~(a & b)) }
  expect count(grid.rows) == grid.narrow_passages()
  expect count(grid.rows.reversed()) == grid.narrow_passages()
}

test "the three masks count a row's passages, if no entry has just one square" {
  legal = rows.legal_rows(6, 2) + [0]
  for before in legal {
    for row in legal {
      beside = u8(pinched_beside(before, row))
      (at_start, at_end) = (u8(pinched_at_start(before, row)), u8(pinched_at_end(before, row)))
      for next in legal {
        expect Edges.of(next).passages(beside, at_start, at_end) == added_by(before, row, next)
      }
    }
  }
}

test "a passage is only sure if no open square can avoid it" (seed: u32) {
  var rng = random.new(seed)
  three = List.filled_by(3, _ => u32(rng.below(256) | rng.below(256)))
  drawn = three.map(row => Palette { white: row, black: ~row })
  expect surely_added_by(drawn[0], drawn[1], drawn[2]) == added_by(three[0], three[1], three[2])

  rubbed = drawn.map(palette => {
    open = u32(rng.below(256) & rng.below(256))
    Palette { white: palette.white | open, black: palette.black | open }
  })

  expect surely_added_by(rubbed[0], rubbed[1], rubbed[2]) <= added_by(three[0], three[1], three[2])
}
