import ./drawing { drawn, lines_of }
import ./grid { Grid }
import ./model { Drawing }
import ./request { GridSize, Request, Symmetry, WordRange }

// Follows every move to the end, and lists each grid with its cost.
fn finish(plan: Plan, partial: Partial, depth: Int) -> List<(Drawing, Int)> {
  step = plan.steps[depth]
  var found = List<(Drawing, Int)>()
  _ = partial.each_move(plan, step, tally.impossible / 2, move => {
    if not partial.stays_connected(plan, step, move.row) { return }
    next = partial.after(plan, step, move)
    if step.rows_left > 0 {
      found.append(finish(plan, next, depth + 1))
    } else if partial.final_cost(plan, step, move) is some(cost) {
      grid = Grid { width: plan.width, rows: copy next.grid_rows(plan) }
      found.push((model.canonical(lines_of(grid)), cost))
    }
  })

  found
}

fn plain_cost(drawing: Drawing, long: Int) -> Int {
  grid = drawn(drawing.join(" "))
  flaws = model.entry_lengths(drawing).count(length => length >= long) + grid.narrow_passages()
  flaws * flaw_cost + grid.block_count() * tally.block_cost
}

test "the moves lead to every legal grid and to no other, each at its true cost" {
  (width, height, shortest) = each((2, 2, 2), (4, 5, 2), (5, 4, 2), (7, 3, 3), (5, 5, 3), (4, 8, 3))
  request = Request {
    size: GridSize { width, height },
    symmetry: each(Symmetry.all),
    shortest,
    words: each(WordRange { fewest: 0, most: 99 }, WordRange { fewest: 10, most: 10 }),
    long: 4,
  }

  plan = Plan.new(request)
  expected = model.legal_drawings(request).map(drawing => {
    (model.canonical(drawing), plain_cost(drawing, request.long))
  })

  expect Set.of(finish(plan, Partial.empty(plan, []), 0)) == Set.of(expected)
}
