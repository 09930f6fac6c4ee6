import random
import ./grid { Grid }
import ./moves { Way }
import ./request { Symmetry }
import ./samples { request_of }
import ./themes { Unplaced }

test "a lane's counts are those of its rows, read a square at a time" (seed: u32) {
  var rng = random.new(seed)
  (width, height, symmetry) = (2 + rng.below(12), 3 + rng.below(23), Symmetry.all[rng.below(5)])
  lengths = List.filled_by(rng.below(20), _ => 2 + rng.below(10))
  request = request_of(width, height, symmetry, lengths, shortest: 2, long: 2 + rng.below(15))
  plan = Plan.new(request)
  var batch = Batch.new(plan), unplaced = Unplaced.of(request.answers)
  batch.clear(plan)
  lane = rng.below(lanes.count)
  var grid = Grid { width: plan.width, rows: List.filled(plan.height, 0) }, long_answers = 0
  var passage_count = 0
  for step in plan.steps[..plan.steps.size - 1] {
    choices = plan.menus[step.menu].choices
    made = lanes.of(_ => {
      (first, last) = step.ways_to_place(rng.below(2 * step.band.row_count()) > 0)
      moves.move_of(u32(rng.below(choices.size)), Way(rng.between(Int(first), Int(last))))
    })

    row = choices[made[lane].choice()].row
    outside =
      [2, 1].map(distance => grid.rows.get(step.band.y - distance * step.band.inward) else 0)
    passage_count += step.band.row_count() * passages.added_by(outside[0], outside[1], row)
    grid.rows = copy batch.rows_with(plan, lane, row)[..plan.height]
    batch.advance(plan, made)
    unplaced.place(request, step, row, batch.sheet.get_one(batch.fields.theme_rows, lane), slot => {
      long_answers += Int(slot.length >= request.long)
    })
  }

  // An entry is finished unless it's in the last step's rows, or runs through them.
  last = plan.steps[plan.steps.size - 1].band
  finished = grid.entries().filter(entry => {
    bottom = if entry.direction == :down { entry.y + entry.length } else { entry.y + 1 }
    bottom <= last.top_rows or entry.y >= plan.height - last.bottom_rows
  })

  (sheet, fields) = (batch.sheet, batch.fields)
  expect sheet.get_one(fields.blacks, lane) == grid.black_count()
  expect sheet.get_one(fields.words, lane) == finished.size
  expect sheet.get_one(fields.flaws, lane)
    == finished.count(entry => entry.length >= request.long) - long_answers + passage_count
  expect sheet.get_one(fields.unplaced_squares, lane) == unplaced.squares
}
