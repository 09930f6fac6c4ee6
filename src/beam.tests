import random
import ./drawing { drawn, lines_of, sketched }
import ./grid { Grid }
import ./model { Drawing }
import ./moves { Move }
import ./pattern { Pattern, Rank }
import ./plain_beam
import ./planting
import ./request { Answer, GridSize, Request, Symmetry, WordRange }
import ./samples { any_words, request_of }
import ./tally
import ./themes { Unplaced }

const no_bound = tally.impossible / 2

// Compares the two searches with no bound, and then with one that a grid they found just misses.
fn expect_same_as_plain(request: Request, weights: Weights, room: Int, ticket_bits: Int = 32) {
  plan = Plan.new(request)
  var beam = Beam.new(plan, ticket_bits)
  unbounded = plain_beam.fill(request, plan, weights, room, no_bound)
  expect beam.fill(plan, weights, room, no_bound) == unbounded

  bound = unbounded.drafts.get(unbounded.drafts.size / 2)?.estimate else (2 * tally.flaw_cost)
  bounded = plain_beam.fill(request, plan, weights, room, bound)
  expect beam.fill(plan, weights, room, bound) == bounded
}

test "it's the same as the plain search on real requests" {
  set_time_limit(120s)
  cases: List<(Int, Symmetry, List<Int>, Int, Int)> = [
    (15, :rotational, [11, 12, 12, 11], 72, 78),
    (15, :rotational, [10, 11, 12, 9], 72, 78),
    (15, :rotational, [11, 11], 90, 94),
    (15, :rotational, [10, 11, 7, 11, 10], 72, 78),
    (13, :flip, [9, 10, 9], 54, 60),
    (15, :mirror, [11, 13, 15, 9], 72, 78),
    (21, :both, [15, 17, 21, 21, 17, 15], 134, 140),
  ]
  (side, symmetry, lengths, fewest, most) = each(cases)
  request =
    request_of(side, side, symmetry, lengths, words: (fewest, most), is_lopsided: each(false, true))

  var rng = random.new(0)
  expect_same_as_plain(request, guide.vary_weights(edit rng, 0)[each(0, 3)], 70)
}

test "it's the same as the plain search with more leads and families than are taken at once" {
  set_time_limit(120s)
  symmetry = each(Symmetry.rotational, Symmetry.free)
  request = request_of(20, 6, symmetry, [2, 3, 4, 5, 6, 7, 8, 9, 10], shortest: 2)
  plan = Plan.new(request)
  expect plan.menus[0].choices.size > sieve.most_leads and plan.most_families() > 255

  var rng = random.new(0)
  expect_same_as_plain(request, guide.vary_weights(edit rng, 0)[0], 8)
}

test "it's the same as the plain search on generated requests" (seed: u32) {
  set_time_limit(120s)
  var rng = random.new(seed)
  symmetry = Symmetry.all[rng.below(5)]
  shortest = [2, 3, 3, 4, 6, 13][rng.below(6)]

  // The plain search is only quick enough if there are few legal rows.
  widest = if symmetry is :mirror | :both { 7 * shortest } else { 3 * shortest + 2 }
  (width, height) = (min(shortest + rng.below(widest - shortest + 1), 25), 2 + rng.below(24))
  var lengths =
    List.filled_by(rng.below(7), _ => shortest + rng.below(1 + rng.below(width - shortest + 1)))
  if rng.below(2) == 0 {
    lengths = lengths + lengths.last_items(max(lengths.size - rng.below(2), 0))
  }

  fewest = rng.below(width * height / shortest + 2) * rng.below(2)
  request = request_of(
    width,
    height,
    symmetry,
    lengths,
    shortest: shortest,
    words: (fewest, fewest + [0, 6, 999][rng.below(3)]),
    long: [2, 5, 8, 8, 99][rng.below(5)],
  )

  weights = guide.vary_weights(edit rng, [0, 0, 3, 5000][rng.below(4)])[rng.below(4)]
  expect_same_as_plain(request, weights, [1, 8, 32, 100][rng.below(4)], [12, 32][rng.below(2)])
}

test "it's the same as the plain search with a sketch" (seed: u32) {
  set_time_limit(120s)
  var rng = random.new(seed)
  shortest = rng.between(2, 3)
  (width, height) = (rng.between(shortest, 3 * shortest + 2), rng.between(shortest, 25))
  open = request_of(width, height, Symmetry.all[rng.below(5)], shortest: shortest)
  grid = planting.any_grid(edit rng, open, width * height / 4, is_wordy: rng.below(2) == 0)
  (words, slack) = (grid.entries().size, [0, 3, 999][rng.below(3)])
  is_lopsided = open.symmetry is :mirror | :free or rng.below(2) == 0
  request = Request {
    ..open,
    words: WordRange { fewest: max(words - slack, 0), most: words + slack },
    answers: planting.any_theme(edit rng, Request { ..open, is_lopsided }, grid, rng.below(4)),
    is_lopsided,
    long: [2, 5, 8][rng.below(3)],
  }

  drawing = planting.any_sketch(edit rng, request, grid)
  weights = guide.vary_weights(edit rng, [0, 3][rng.below(2)])[rng.below(4)]
  expect_same_as_plain(sketched(request, drawing), weights, [1, 8, 70][rng.below(3)])
}

// A test with generated inputs would get too few runs to meet each edge of a ration.
test "it's the same as the plain search with a limit on black squares" {
  set_time_limit(120s)
  var rng = random.new(u64(each(0..120)))
  (symmetry, shortest) = (Symmetry.all[rng.below(5)], rng.between(2, 3))
  widest = if symmetry is :mirror | :both { 7 * shortest } else { 3 * shortest + 2 }
  (width, height) = (rng.between(shortest, widest), rng.between(shortest, 25))
  open = request_of(width, height, symmetry, shortest: shortest, is_lopsided: rng.below(2) == 0)

  grid =
    planting.any_grid(edit rng, open, rng.below(width * height / 4), is_wordy: rng.below(2) == 0)
  var request = Request {
    ..open,
    words: WordRange { fewest: max(grid.entries().size - [0, 3, 999][rng.below(3)], 0), most: 999 },
    answers: planting.any_theme(edit rng, open, grid, rng.below(2)),
    long: [2, 5, 8][rng.below(3)],
    most_blacks: max(grid.black_count() + rng.between(-4, 4), 0),
  }

  if rng.below(3) == 0 {
    request = sketched(request, planting.any_sketch(edit rng, request, grid))
  }

  weights = guide.vary_weights(edit rng, [0, 0, 3, 5000][rng.below(4)])[rng.below(4)]
  expect_same_as_plain(request, weights, [1, 8, 70][rng.below(3)])
}

test "and on real requests with one" {
  set_time_limit(120s)
  cases: List<(Symmetry, List<Int>, Int, Size)> = [
    (:rotational, [10, 11, 13, 11, 10], 72, 36),
    (:rotational, [11, 12, 12, 11], 72, 28),
    (:rotational, [], 0, 20),
    (:mirror, [11, 13, 15, 9], 72, 32),
    (:flip, [9, 10, 9], 72, 32),
  ]
  (symmetry, lengths, fewest, most_blacks) = each(cases)
  request = request_of(15, 15, symmetry, lengths, words: (fewest, 78), most_blacks: most_blacks)

  var rng = random.new(0)
  expect_same_as_plain(request, guide.vary_weights(edit rng, 0)[each(0, 3)], 70)
}

// With every legal row, the plain search would be far too slow here. The census counts them all
// whatever the menu has, so the tries aren't compared.
test "it's the same as the plain search on the largest grids, with a few patterns' rows" {
  set_time_limit(120s)
  (symmetry, shortest, eighths) = (each(Symmetry.all), each(2, 3), each(0, 2))
  var rng = random.new(u64(10 * shortest + Int(symmetry)))
  open = request_of(25, 25, symmetry, shortest: shortest)
  grids = [20, 60, 200].map(tries => planting.any_grid(edit rng, open, tries))
  words = grids[1].entries().size
  request = Request {
    ..open,
    answers: planting.any_answers(edit rng, grids[1], eighths),
    words: WordRange { fewest: words - 10, most: words + 10 },
  }

  plan = Plan.of_rows(request, planting.rows_of(grids))
  weights = guide.vary_weights(edit rng, 0)[2]
  var beam = Beam.new(plan), bound = no_bound
  for _ in 0..2 {
    plain = plain_beam.fill(request, plan, weights, 70, bound)
    fast = beam.fill(plan, weights, 70, bound)
    expect fast == Pass { ..plain, tried: fast.tried }

    // Dozens of answers can defeat so narrow a beam, but with none it gets to the last step.
    if eighths == 0 and bound == no_bound { expect not plain.drafts.is_empty() }
    bound = plain.drafts.last()?.estimate else (40 * tally.flaw_cost)
  }
}

fn plain_cost(drawing: Drawing, long: Int) -> Int {
  grid = drawn(drawing.join(" "))
  flaws = model.entry_lengths(drawing).count(length => length >= long) + grid.narrow_passages()
  flaws * tally.flaw_cost + grid.black_count() * tally.black_cost
}

test "the moves lead to every legal grid and to no other, each at its true cost" {
  (width, height, shortest) = each((2, 2, 2), (4, 5, 2), (5, 4, 2), (7, 3, 3), (5, 5, 3), (4, 8, 3))
  request = request_of(
    width,
    height,
    each(Symmetry.all),
    shortest: shortest,
    words: each(any_words, (10, 10)),
    long: 4,
  )

  plan = Plan.new(request)
  expected = model.legal_drawings(request).map(drawing => {
    (model.canonical(drawing), plain_cost(drawing, request.long))
  })

  var rng = random.new(0), beam = Beam.new(plan)
  pass = beam.fill(plan, guide.vary_weights(edit rng, 0)[0], 1 << 17, no_bound)
  found = pass.drafts.map(last => {
    (model.canonical(lines_of(Grid { width, rows: last.rows })), last.estimate)
  })

  expect Set.of(found) == Set.of(expected)
}

// Takes one of the beam's own steps, but only extends the member at this place.
fn Beam.extend_one(edit self, plan: Plan, depth: Size, place: Size, weights: Weights, bound: Int) {
  step = plan.steps[depth]
  guide = Guide.new(plan, step, weights)
  swap(edit @parents, edit @grandparents)
  @parents.reset(u8(@batch.stride(depth)))
  if depth == 0 { @batch.clear(plan) } else { @build(plan, depth, place.round_down(lanes.count)) }

  @roster.open(1 << 30, 1000, moves.move_count(plan.menus[step.menu].choices.size))
  @endings.reset(1 << 30)
  @sieve.begin_step(plan, step, guide)
  @standings.prepare(plan, @batch, bound)
  @sieve.prepare(plan, step, @standings, guide, has_cutoff: false)
  @extend(plan, guide, bound, u64(1) << (place % lanes.count))
  @roster.close()
}

// A doomed grid would take the room of one that could become a pattern.
test "the beam only keeps a grid if each of its columns can be finished" (seed: u32) {
  var rng = random.new(seed)
  shortest = rng.between(2, 4)
  (width, height) = (rng.between(shortest, 10), rng.between(shortest, 12))
  plan = Plan.new(request_of(width, height, Symmetry.all[rng.below(5)], shortest: shortest))
  legal_columns = rows.legal_rows(height, shortest)
  weights = guide.vary_weights(edit rng, 0)[0]
  var beam = Beam.new(plan), place = 0
  for depth, step in plan.steps[..plan.steps.size - 1] {
    beam.extend_one(plan, depth, place, weights, no_bound)
    next = plan.steps[depth + 1].band
    gap = ((u32(1) << (height - next.top_rows - next.bottom_rows)) - 1) << next.top_rows
    for member in 0..beam.roster.size {
      row = plan.menus[step.menu].choices[beam.roster.origins(member).1[0].choice()].row
      grid = beam.batch.rows_with(plan, place % lanes.count, row)
      for x in 0..width {
        var column = u32(0)
        for y in 0..height { column |= ((grid[y] >> x) & 1) << y }
        expect legal_columns.any(legal => legal | gap == column)
      }
    }

    if beam.roster.size == 0 { return }
    place = rng.below(beam.roster.size)
  }
}

// Takes the beam's own steps, but only extends the grid that these moves make. It returns the cost
// of the last, or none if a step dropped it.
fn follow(plan: Plan, made: [Move], weights: Weights, bound: Int) -> Int? {
  var beam = Beam.new(plan), place = 0, theme_rows = u32(0)
  for depth, step in plan.steps {
    beam.extend_one(plan, depth, place, weights, bound)
    theme_rows |= step.band.theme_rows(plan.height, made[depth].way())
    if step.band.rows_left > 0 { place = try place_of(beam.roster, made[depth]) }
  }

  last = plan.steps[plan.steps.size - 1]
  row = plan.menus[last.menu].choices[made[made.size - 1].choice()].row
  endings = copy beam.endings.finish()
  endings.first_where(end => end.rows[last.band.y] == row and end.theme_rows == theme_rows)?.cost
}

fn place_of(roster: Roster, move: Move) -> Int? {
  for first in 0..roster.size by lanes.count {
    if roster.origins(first).1.find(move) is some(lane) { return first + lane }
  }

  none
}

// Returns the moves that make the grid, with answers in each row that has a slot for one.
fn moves_to(request: Request, plan: Plan, grid: Grid) -> (List<Move>, ThemeRows) {
  var made = List<Move>(), unplaced = Unplaced.of(plan.theme.loose), theme_rows = u32(0)
  for step in plan.steps {
    row = grid.rows[step.band.y]
    number = plan.menus[step.menu].choices.find_where(choice => choice.row == row)
    var way = moves.in_neither
    unplaced.place(request, step, row, u32.max_value(), slot => {
      way |= if slot.y == step.band.y { moves.in_own } else { moves.in_twin }
      theme_rows |= u32(1) << slot.y
    })

    made.push(moves.move_of(u32(number else panic("the row isn't on the menu")), way))
  }

  (made, theme_rows)
}

// The grid has to get through with no bound, at the rank that the proved code gives it, and then
// with the tightest bound, word count and limit on black squares that it meets.
fn expect_never_dropped(request: Request, planted: Grid, others: [Row], weights: Weights) {
  listed = Set.of(planting.rows_of([planted]) + others).keys()
  plan = Plan.of_rows(request, listed)

  // Of a pattern and its mirror image, only one is searched for.
  images = [planted, if plan.skips_mirror_images { planted.mirrored() } else { planted }]
  grid = images.min_by(image => plan.steps.map(step => image.rows[step.band.y])) else planted
  (made, theme_rows) = moves_to(request, plan, grid)
  pattern = Pattern.checked(request, grid, themes.slots(request, plan, grid.rows, theme_rows))
  cost = follow(plan, made, weights, no_bound)
  expect cost.map(own => tally.rank_of(own.round_down(tally.black_cost)))
    == Rank { ..pattern.rank(request), lone_answers: 0 }

  exact = Plan {
    ..plan,
    words: WordRange { fewest: pattern.word_count(), most: pattern.word_count() },
  }

  expect follow(exact, made, weights, no_bound) == cost

  // It only just wins on the tie-break, the black squares, the crowding or the flaws.
  for unit in [1, tally.black_cost, tally.crowding_cost, tally.flaw_cost] {
    expect follow(exact, made, weights, ((cost else 0) + 1).round_up(unit)) == cost
  }

  expect follow(exact, made, weights, cost else 0) is none

  for words in [request.words, exact.words] {
    limited = Plan.of_rows(Request { ..request, words, most_blacks: grid.black_count() }, listed)
    expect follow(limited, made, weights, no_bound) == cost
  }
}

fn expect_planted_grid_kept(edit rng: random.Rng, open: Request, has_sketch: Bool = false) {
  area = open.size.width * open.size.height
  tries = [area / 60, area / 10, area][rng.below(3)]
  grid = planting.any_grid(edit rng, open, tries, is_wordy: rng.below(2) == 0)
  eighths = [0, 1, 4, 8][rng.below(4)]
  var request = Request {
    ..open,
    answers: planting.any_theme(edit rng, open, grid, eighths),
    long: [2, 3, 8, 8, 13, 17, 99][rng.below(7)],
  }

  if has_sketch {
    request = sketched(request, planting.any_sketch(edit rng, request, grid))
  }

  // The highest effort has time for about 100,000 rounds.
  weights = guide.vary_weights(edit rng, [0, 3, 100_000][rng.below(3)])[rng.below(4)]
  expect_never_dropped(request, grid, planting.any_grid(edit rng, open, area / 10).rows, weights)
}

test "a beam that has room never drops a planted pattern" (seed: u32) {
  set_time_limit(120s)
  var rng = random.new(seed)
  shortest = [2, 3, 3, 4, 7, 13][rng.below(6)]
  (width, height) = (rng.between(shortest, 25), rng.between(shortest, 25))
  open = request_of(width, height, Symmetry.all[rng.below(5)], shortest: shortest)
  expect_planted_grid_kept(edit rng, Request { ..open, is_lopsided: true })
}

test "nor a balanced one" (seed: u32) {
  set_time_limit(120s)
  var rng = random.new(seed)
  shortest = [2, 3, 3, 4, 7, 13][rng.below(6)]
  (width, height) = (rng.between(shortest, 25), rng.between(shortest, 25) | rng.below(2))
  symmetry = [Symmetry.rotational, Symmetry.flip, Symmetry.both][rng.below(3)]
  expect_planted_grid_kept(edit rng, request_of(width, height, symmetry, shortest: shortest))
}

test "nor one that a sketch was drawn from" (seed: u32) {
  set_time_limit(120s)
  var rng = random.new(seed)
  shortest = [2, 3, 3, 4, 7][rng.below(5)]
  (width, height) = (rng.between(shortest, 25), rng.between(shortest, 25) | rng.below(2))
  open = request_of(width, height, Symmetry.all[rng.below(5)], shortest: shortest)
  is_lopsided = open.symmetry is :mirror | :free or rng.below(2) == 0
  expect_planted_grid_kept(edit rng, Request { ..open, is_lopsided }, has_sketch: true)
}

test "nor on the largest grids" {
  set_time_limit(120s)
  (symmetry, shortest, seed) = (each(Symmetry.all), each(2, 3), each(0..6))
  var rng = random.new(u64(100 * seed + 10 * shortest + Int(symmetry)))
  open = request_of(25, each(24, 25), symmetry, shortest: shortest)
  is_lopsided = symmetry is :mirror | :free or each(false, true)
  expect_planted_grid_kept(edit rng, Request { ..open, is_lopsided })
}

test "nor one that takes the counts to their extremes" {
  set_time_limit(120s)
  (open, stem) = (".".repeat(25), "#".repeat(11) + "..." + "#".repeat(11))
  comb = "..#".repeat(3) + "..###.." + "#..".repeat(3)
  lines = each(
    List.filled(25, open),  // This has the longest runs, and the most theme letters.
    List.filled_by(25, y => if 11 <= y <= 13 { open } else { stem }),  // This is mostly black.
    // This has the most entries in a row.
    List.filled_by(25, y => if 11 <= y <= 13 { open } else { comb }),
  )

  grid = drawn(lines.join(" "))
  var rng = random.new(0)
  request = Request {
    ..request_of(25, 25, each(Symmetry.all), shortest: 2),
    answers: planting.any_answers(edit rng, grid, each(0, 8)),
    long: each(2, 25),
    is_lopsided: each(false, true),
  }

  expect_never_dropped(request, grid, [], guide.vary_weights(edit rng, each(0, 100_000))[2])
}

test "nor one with hundreds of flaws" {
  var rng = random.new(0)
  var request = request_of(25, 25, each(Symmetry.all), shortest: 2, long: 2)
  grid = planting.any_grid(edit rng, request, 2000, is_wordy: true)
  expect grid.entries().size + grid.narrow_passages() > 350

  // If they're drawn, a column can't avoid any of them.
  if each(false, true) { request = sketched(request, lines_of(grid).join(" ")) }
  expect_never_dropped(request, grid, [], guide.vary_weights(edit rng, 0)[0])
}
