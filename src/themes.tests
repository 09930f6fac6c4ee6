import random
import ./balance
import ./drawing { sketched }
import ./grid { Grid }
import ./pattern { Pattern }
import ./planting
import ./request { Request, Symmetry }
import ./samples { request_of }

// Returns the slot that has this one's squares once the symmetry has swapped top and bottom.
fn image_of(request: Request, slot: Entry) -> Entry {
  (right, bottom) = (request.size.width - 1, request.size.height - 1)
  last = slot.x + slot.length - 1
  x = if request.symmetry == :rotational { right - last } else { slot.x }
  Entry { ..slot, x, y: bottom - slot.y }
}

fn paired_answers(request: Request, taken: [Entry]) -> Int {
  taken.count(slot => taken.any(other => other != slot and other == image_of(request, slot)))
}

// Returns the pattern for each way to give the answers their slots.
fn every_placement(request: Request, grid: Grid) -> List<Pattern> {
  pinned = (request.sketch?.pinned() else []).map(pin => pin.slot)
  across = grid.entries().filter(entry => entry.direction == :across and not pinned.has(entry))
  var ways: List<List<Entry>> = [pinned]
  for answer in request.answers[pinned.size..] {
    fitting = across.filter(slot => slot.length == answer.length())
    ways = ways.flat_map(way => {
      // Answers of one length are only tried in reading order.
      after = fitting.find_last_where(slot => way.has(slot)) else -1
      fitting[after + 1..].map(slot => way + [slot])
    })
  }

  if balance.is_required(request) { ways.retain(way => balance.holds(request, way)) }
  ways.map(way => Pattern.checked(request, grid, way))
}

// Chooses rows in any order until they hold all the answers, and returns those that got one.
fn any_theme_rows(edit rng: random.Rng, request: Request, plan: Plan, grid: Grid) -> ThemeRows {
  var order = List.filled_by(plan.height, y => y), chosen = u32(0)
  rng.shuffle(edit order)
  for y in order {
    chosen |= u32(1) << y
    var unplaced = Unplaced.of(plan.theme.loose), used = u32(0)
    for step in plan.steps {
      unplaced.place(request, step, grid.rows[step.band.y], chosen, slot => {
        used |= u32(1) << slot.y
      })
    }

    if unplaced.squares == 0 { return used }
  }

  panic("the grid doesn't hold the answers")
}

fn expect_most_pairs(edit rng: random.Rng, request: Request, grid: Grid) {
  plan = Plan.of_rows(request, planting.rows_of([grid]))
  placements = every_placement(request, grid)
  best = placements.min_by(pattern => pattern.rank(request))
    else panic("the answers were taken from the grid")

  for _ in 0..20 {
    theme_rows = any_theme_rows(edit rng, request, plan, grid)
    pattern = Pattern.checked(request, grid, slots(request, plan, grid.rows, theme_rows))
    rank = pattern.rank(request)
    expect rank.crowding == crowding(theme_rows | plan.fixed_rows, plan.height)
    if rank.crowding == best.rank(request).crowding {
      expect paired_answers(request, pattern.slots) == paired_answers(request, best.slots)
    }
  }
}

test "of the placements that rank best, the one that's used has the most pairs" (seed: u32) {
  set_time_limit(120s)
  var rng = random.new(seed)
  symmetry = [Symmetry.rotational, Symmetry.flip, Symmetry.both][rng.below(3)]
  open = request_of(rng.between(5, 11), rng.between(3, 9), symmetry, shortest: rng.between(2, 3))
  grid = planting.any_grid(edit rng, open, 40, is_wordy: true)
  var answers = planting.any_answers(edit rng, grid, 8)
  rng.shuffle(edit answers)
  answers.truncate(rng.between(2, 6))
  expect_most_pairs(edit rng, Request { ..open, answers, is_lopsided: true }, grid)
}

// These grids are wide and low, so that the middle row often has room for a pair.
test "so it has among the balanced placements" (seed: u32) {
  set_time_limit(120s)
  var rng = random.new(seed)
  symmetry = [Symmetry.rotational, Symmetry.flip, Symmetry.both][rng.below(3)]
  open = request_of(rng.between(7, 11), 2 * rng.between(1, 4) + 1, symmetry, shortest: 2)
  grid = planting.any_grid(edit rng, open, 40, is_wordy: true)
  answers = planting.balanced_answers(edit rng, grid, symmetry, 1)

  // The pairs come first, so it stays balanced without some of them.
  kept = copy answers[max(answers.size - 5, 0).round_down(2)..]
  expect_most_pairs(edit rng, Request { ..open, answers: kept }, grid)
}

test "and if some of the answers are pinned" (seed: u32) {
  set_time_limit(120s)
  var rng = random.new(seed)
  symmetry = [Symmetry.rotational, Symmetry.flip, Symmetry.both][rng.below(3)]
  var request = request_of(rng.between(7, 11), rng.between(3, 9), symmetry, shortest: 2)
  grid = planting.any_grid(edit rng, request, 40, is_wordy: true)
  request.is_lopsided = rng.below(3) > 0
  var answers = planting.any_theme(edit rng, request, grid, if request.is_lopsided { 8 } else { 1 })
  if request.is_lopsided { rng.shuffle(edit answers) }
  request.answers = copy answers[max(answers.size - 5, 0).round_down(2)..]
  expect_most_pairs(edit rng, sketched(request, planting.any_sketch(edit rng, request, grid)), grid)
}
