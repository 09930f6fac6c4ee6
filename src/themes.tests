import random
import ./balance
import ./grid { Grid }
import ./pattern { Pattern }
import ./planting { Planted, any_request, one_time_in, with_opposites }
import ./request { Request }

// Returns the slot that has this one's squares once the symmetry has swapped top and bottom.
fn image_of(request: Request, slot: Entry) -> Entry {
  (right, bottom) = (request.size.width - 1, request.size.height - 1)
  last = slot.x + slot.length - 1
  x = if request.symmetry == :rotational { right - last } else { slot.x }
  Entry { ..slot, x, y: bottom - slot.y }
}

fn paired_answers(request: Request, taken: [Entry]) -> Int {
  taken.count(slot => taken.any(other => other != slot and other == image_of(request, slot)))
}

// Returns the pattern for each way to give the answers their slots.
fn every_placement(request: Request, grid: Grid) -> List<Pattern> {
  pinned = (request.sketch?.pinned() else []).map(pin => pin.slot)
  across = grid.entries().filter(entry => entry.direction == :across and not pinned.has(entry))
  var ways: List<List<Entry>> = [pinned]
  for answer in request.answers[pinned.size..] {
    fitting = across.filter(slot => slot.length == answer.length())
    ways = ways.flat_map(way => {
      // Answers of one length are only tried in reading order.
      after = fitting.find_last_where(slot => way.has(slot)) else -1
      fitting[after + 1..].map(slot => way + [slot])
    })
  }

  if balance.is_required(request) { ways.retain(way => balance.holds(request, way)) }
  ways.map(way => Pattern.checked(request, grid, way))
}

// Chooses rows in any order until they hold all the answers, and returns those that got one.
fn any_theme_rows(edit rng: random.Rng, request: Request, plan: Plan, grid: Grid) -> ThemeRows {
  var order = List.filled_by(plan.height, y => y), chosen = u32(0)
  rng.shuffle(edit order)
  for y in order {
    chosen |= u32(1) << y
    var unplaced = Unplaced.of(plan.theme.loose), used = u32(0)
    for step in plan.steps {
      unplaced.place(request, step, grid.rows[step.band.y], chosen, slot => {
        used |= u32(1) << slot.y
      })
    }

    if unplaced.squares == 0 { return used }
  }

  panic("the grid doesn't hold the answers")
}

fn expect_most_pairs(edit rng: random.Rng, request: Request, grid: Grid) {
  plan = Plan.of_rows(request, planting.rows_of([grid]))
  placements = every_placement(request, grid)
  best = placements.min_by(pattern => pattern.rank(request))
    else panic("the answers were taken from the grid")

  for _ in 0..20 {
    theme_rows = any_theme_rows(edit rng, request, plan, grid)
    pattern = Pattern.checked(request, grid, slots(request, plan, grid.rows, theme_rows))
    rank = pattern.rank(request)
    expect rank.crowding == crowding(theme_rows | plan.fixed_rows, plan.height)
    if rank.crowding == best.rank(request).crowding {
      expect paired_answers(request, pattern.slots) == paired_answers(request, best.slots)
    }
  }
}

// Every across entry of a lopsided theme is an answer, in any order, so only a few can be kept.
fn any_planted(edit rng: random.Rng, request: Request) -> Planted {
  var planted = Planted.new(edit rng, request, 40, is_wordy: true)
  planted.add_theme(edit rng, if request.is_lopsided { 8 } else { 1 })
  if request.is_lopsided { rng.shuffle(edit planted.request.answers) }
  planted
}

// The pairs come first, so a balanced theme stays so without some of them.
fn keep_last_few(edit answers: List<Answer>) {
  answers.remove_range(0, max(answers.size - 5, 0).round_down(2))
}

test "of the placements that rank best, the one that's used has the most pairs" (seed: u32) {
  set_time_limit(120s)
  var rng = random.new(seed)
  open = any_request(edit rng, with_opposites, rng.between(2, 3), (5, 11), (3, 9))
  var planted = any_planted(edit rng, Request { ..open, is_lopsided: true })
  planted.request.answers.truncate(rng.between(2, 6))
  expect_most_pairs(edit rng, planted.request, planted.grid)
}

// These grids are wide and low, so that the middle row often has room for a pair.
test "of the balanced placements that rank best, the one that's used has the most pairs" (
  seed: u32,
) {
  set_time_limit(120s)
  var rng = random.new(seed), open = any_request(edit rng, with_opposites, 2, (7, 11), (2, 9))
  open.size.height |= 1
  var planted = any_planted(edit rng, open)
  keep_last_few(edit planted.request.answers)
  expect_most_pairs(edit rng, planted.request, planted.grid)
}

test "the placement that's used has the most pairs, even if some answers are pinned" (seed: u32) {
  set_time_limit(120s)
  var rng = random.new(seed), open = any_request(edit rng, with_opposites, 2, (7, 11), (3, 9))
  open.is_lopsided = not one_time_in(edit rng, 3)
  var planted = any_planted(edit rng, open)
  keep_last_few(edit planted.request.answers)
  planted.add_sketch(edit rng)
  expect_most_pairs(edit rng, planted.request, planted.grid)
}
