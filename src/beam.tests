import random
import ./drawing { drawn, lines_of, sketched }
import ./grid { Grid }
import ./model { Drawing }
import ./moves { Move }
import ./pattern { Pattern, Rank }
import ./plain_beam
import ./planting { Planted, any_request, one_of, one_time_in }
import ./request { Request, Symmetry, WordRange }
import ./samples { answers_of, any_words, request_of }
import ./tally
import ./themes { Unplaced }

const no_bound = tally.impossible / 2

fn area_of(request: Request) -> Int { request.size.width * request.size.height }

// Compares the two searches with no bound, and then with one that a grid they found just misses.
fn expect_same_as_plain(request: Request, weights: Weights, room: Int, ticket_bits: Int = 32) {
  plan = Plan.new(request)
  var beam = Beam.new(plan, ticket_bits)
  unbounded = plain_beam.fill(request, plan, weights, room, no_bound)
  expect beam.fill(plan, weights, room, no_bound) == unbounded

  bound = unbounded.drafts.get(unbounded.drafts.size / 2)?.estimate else (2 * tally.flaw_cost)
  bounded = plain_beam.fill(request, plan, weights, room, bound)
  expect beam.fill(plan, weights, room, bound) == bounded
}

test "it's the same as the plain search on real requests" {
  set_time_limit(120s)
  cases: List<(Int, Symmetry, List<Int>, Int, Int)> = [
    (15, :rotational, [11, 12, 12, 11], 72, 78),
    (15, :rotational, [10, 11, 12, 9], 72, 78),
    (15, :rotational, [11, 11], 90, 94),
    (15, :rotational, [10, 11, 7, 11, 10], 72, 78),
    (13, :flip, [9, 10, 9], 54, 60),
    (15, :mirror, [11, 13, 15, 9], 72, 78),
    (21, :both, [15, 17, 21, 21, 17, 15], 134, 140),
  ]
  (side, symmetry, lengths, fewest, most) = each(cases)
  request =
    request_of(side, side, symmetry, lengths, words: (fewest, most), is_lopsided: each(false, true))

  var rng = random.new(0)
  expect_same_as_plain(request, guide.vary_weights(edit rng, 0)[each(0, 3)], 70)
}

test "it's the same as the plain search with more leads and families than are taken at once" {
  set_time_limit(120s)
  symmetry = each(Symmetry.rotational, Symmetry.free)
  request = request_of(20, 6, symmetry, [2, 3, 4, 5, 6, 7, 8, 9, 10], shortest: 2)
  plan = Plan.new(request)
  expect plan.menus[0].choices.size > sieve.most_leads and plan.most_families() > 255

  var rng = random.new(0)
  expect_same_as_plain(request, guide.vary_weights(edit rng, 0)[0], 8)
}

// The plain search is only quick enough if there are few legal rows.
fn any_narrow_request(edit rng: random.Rng, shortests: [Int]) -> Request {
  (symmetry, shortest) = (one_of(edit rng, Symmetry.all), one_of(edit rng, shortests))
  widest = if symmetry is :mirror | :both { 7 * shortest } else { 3 * shortest + 2 }
  (width, height) = (min(rng.between(shortest, widest), 25), rng.between(shortest, 25))
  request_of(width, height, symmetry, shortest: shortest)
}

// The weights are those of a search that has had one of these numbers of empty rounds.
fn any_weights(edit rng: random.Rng, empty_rounds: [Int]) -> Weights {
  styles = guide.vary_weights(edit rng, one_of(edit rng, empty_rounds))
  one_of(edit rng, styles)
}

// Nothing is planted here, so many of these have no pattern, and some are too low for a word.
test "it's the same as the plain search on generated requests" (seed: u32) {
  set_time_limit(120s)
  var rng = random.new(seed), request = any_narrow_request(edit rng, [2, 3, 3, 4, 6, 13])
  (width, height, shortest) = (request.size.width, rng.between(2, 25), request.shortest)
  var lengths =
    List.filled_by(rng.below(7), _ => shortest + rng.below(1 + rng.below(width - shortest + 1)))
  if rng.below(2) == 0 {
    lengths = lengths + lengths.last_items(max(lengths.size - rng.below(2), 0))
  }

  fewest = rng.below(width * height / shortest + 2) * rng.below(2)
  request.size.height = height
  request.answers = answers_of(lengths)
  request.words = WordRange { fewest, most: fewest + one_of(edit rng, [0, 6, 999]) }
  request.long = one_of(edit rng, [2, 5, 8, 8, 99])
  weights = any_weights(edit rng, [0, 0, 3, 5000])
  (room, ticket_bits) = (one_of(edit rng, [1, 8, 32, 100]), one_of(edit rng, [12, 32]))
  expect_same_as_plain(request, weights, room, ticket_bits)
}

test "it's the same as the plain search with a sketch" (seed: u32) {
  set_time_limit(120s)
  var rng = random.new(seed), open = any_narrow_request(edit rng, [2, 3])
  open.is_lopsided = one_time_in(edit rng, 2)
  open.long = one_of(edit rng, [2, 5, 8])
  var planted = Planted.new(edit rng, open, area_of(open) / 4, is_wordy: one_time_in(edit rng, 2))
  slack = one_of(edit rng, [0, 3, 999])
  planted.allow_words(slack, slack)
  planted.add_theme(edit rng, rng.below(4))
  planted.add_sketch(edit rng)
  expect_same_as_plain(planted.request, any_weights(edit rng, [0, 3]), one_of(edit rng, [1, 8, 70]))
}

// A test with generated inputs would get too few runs to meet each edge of a ration.
test "it's the same as the plain search with a limit on black squares" {
  set_time_limit(120s)
  var rng = random.new(u64(each(0..120))), open = any_narrow_request(edit rng, [2, 3])
  open.is_lopsided = one_time_in(edit rng, 2)
  tries = rng.below(area_of(open) / 4)
  var planted = Planted.new(edit rng, open, tries, is_wordy: one_time_in(edit rng, 2))
  planted.allow_words(one_of(edit rng, [0, 3, 999]), 999)
  planted.add_theme(edit rng, rng.below(2))
  planted.request.long = one_of(edit rng, [2, 5, 8])
  planted.limit_blacks(rng.between(-4, 4))
  if one_time_in(edit rng, 3) { planted.add_sketch(edit rng) }
  weights = any_weights(edit rng, [0, 0, 3, 5000])
  expect_same_as_plain(planted.request, weights, one_of(edit rng, [1, 8, 70]))
}

test "it's the same as the plain search on real requests with a limit on black squares" {
  set_time_limit(120s)
  cases: List<(Symmetry, List<Int>, Int, Size)> = [
    (:rotational, [10, 11, 13, 11, 10], 72, 36),
    (:rotational, [11, 12, 12, 11], 72, 28),
    (:rotational, [], 0, 20),
    (:mirror, [11, 13, 15, 9], 72, 32),
    (:flip, [9, 10, 9], 72, 32),
  ]
  (symmetry, lengths, fewest, most_blacks) = each(cases)
  request = request_of(15, 15, symmetry, lengths, words: (fewest, 78), most_blacks: most_blacks)

  var rng = random.new(0)
  expect_same_as_plain(request, guide.vary_weights(edit rng, 0)[each(0, 3)], 70)
}

// With every legal row, the plain search would be far too slow here. The census counts them all
// whatever the menu has, so the tries aren't compared.
test "it's the same as the plain search on the largest grids, with a few patterns' rows" {
  set_time_limit(120s)
  (symmetry, shortest, eighths) = (each(Symmetry.all), each(2, 3), each(0, 2))
  var rng = random.new(u64(10 * shortest + Int(symmetry)))
  open = request_of(25, 25, symmetry, shortest: shortest)
  grids = [20, 60, 200].map(tries => planting.any_grid(edit rng, open, tries))
  words = grids[1].entries().size
  request = Request {
    ..open,
    answers: planting.any_answers(edit rng, grids[1], eighths),
    words: WordRange { fewest: words - 10, most: words + 10 },
  }

  plan = Plan.of_rows(request, planting.rows_of(grids))
  weights = guide.vary_weights(edit rng, 0)[2]
  var beam = Beam.new(plan), bound = no_bound
  for _ in 0..2 {
    plain = plain_beam.fill(request, plan, weights, 70, bound)
    fast = beam.fill(plan, weights, 70, bound)
    expect fast == Pass { ..plain, tried: fast.tried }

    // Dozens of answers can defeat so narrow a beam, but with none it gets to the last step.
    if eighths == 0 and bound == no_bound { expect not plain.drafts.is_empty() }
    bound = plain.drafts.last()?.estimate else (40 * tally.flaw_cost)
  }
}

fn plain_cost(drawing: Drawing, long: Int) -> Int {
  grid = drawn(drawing.join(" "))
  flaws = model.entry_lengths(drawing).count(length => length >= long) + grid.narrow_passages()
  flaws * tally.flaw_cost + grid.black_count() * tally.black_cost
}

test "the moves lead to every legal grid and to no other, each at its true cost" {
  (width, height, shortest) = each((2, 2, 2), (4, 5, 2), (5, 4, 2), (7, 3, 3), (5, 5, 3), (4, 8, 3))
  request = request_of(
    width,
    height,
    each(Symmetry.all),
    shortest: shortest,
    words: each(any_words, (10, 10)),
    long: 4,
  )

  plan = Plan.new(request)
  expected = model.legal_drawings(request).map(drawing => {
    (model.canonical(drawing), plain_cost(drawing, request.long))
  })

  var rng = random.new(0), beam = Beam.new(plan)
  pass = beam.fill(plan, guide.vary_weights(edit rng, 0)[0], 1 << 17, no_bound)
  found = pass.drafts.map(last => {
    (model.canonical(lines_of(Grid { width, rows: last.rows })), last.estimate)
  })

  expect Set.of(found) == Set.of(expected)
}

// Takes one of the beam's own steps, but only extends the member at this place.
fn Beam.extend_one(edit self, plan: Plan, depth: Size, place: Size, weights: Weights, bound: Int) {
  step = plan.steps[depth]
  guide = Guide.new(plan, step, weights)
  swap(edit @parents, edit @grandparents)
  @parents.reset(u8(@batch.stride(depth)))
  if depth == 0 { @batch.clear(plan) } else { @build(plan, depth, place.round_down(lanes.count)) }

  @roster.open(1 << 30, 1000, moves.move_count(plan.menus[step.menu].choices.size))
  @endings.reset(1 << 30)
  @sieve.begin_step(plan, step, guide)
  @standings.prepare(plan, @batch, bound)
  @sieve.prepare(plan, step, @standings, guide, has_cutoff: false)
  @extend(plan, guide, bound, u64(1) << (place % lanes.count))
  @roster.close()
}

// A doomed grid would take the room of one that could become a pattern.
test "the beam only keeps a grid if each of its columns can be finished" (seed: u32) {
  var rng = random.new(seed)
  plan = Plan.new(any_request(edit rng, Symmetry.all, rng.between(2, 4), (2, 10), (2, 12)))
  (width, height, shortest) = (plan.width, plan.height, plan.shortest)
  legal_columns = rows.legal_rows(height, shortest)
  weights = guide.vary_weights(edit rng, 0)[0]
  var beam = Beam.new(plan), place = 0
  for depth, step in plan.steps[..plan.steps.size - 1] {
    beam.extend_one(plan, depth, place, weights, no_bound)
    next = plan.steps[depth + 1].band
    gap = ((u32(1) << (height - next.top_rows - next.bottom_rows)) - 1) << next.top_rows
    for member in 0..beam.roster.size {
      row = plan.menus[step.menu].choices[beam.roster.origins(member).1[0].choice()].row
      grid = beam.batch.rows_with(plan, place % lanes.count, row)
      for x in 0..width {
        var column = u32(0)
        for y in 0..height { column |= ((grid[y] >> x) & 1) << y }
        expect legal_columns.any(legal => legal | gap == column)
      }
    }

    if beam.roster.size == 0 { return }
    place = rng.below(beam.roster.size)
  }
}

// Takes the beam's own steps, but only extends the grid that these moves make. It returns the cost
// of the last, or none if a step dropped it.
fn follow(plan: Plan, made: [Move], weights: Weights, bound: Int) -> Int? {
  var beam = Beam.new(plan), place = 0, theme_rows = u32(0)
  for depth, step in plan.steps {
    beam.extend_one(plan, depth, place, weights, bound)
    theme_rows |= step.band.theme_rows(plan.height, made[depth].way())
    if step.band.rows_left > 0 { place = try place_of(beam.roster, made[depth]) }
  }

  last = plan.steps[plan.steps.size - 1]
  row = plan.menus[last.menu].choices[made[made.size - 1].choice()].row
  endings = copy beam.endings.finish()
  endings.first_where(end => end.rows[last.band.y] == row and end.theme_rows == theme_rows)?.cost
}

fn place_of(roster: Roster, move: Move) -> Int? {
  for first in 0..roster.size by lanes.count {
    if roster.origins(first).1.find(move) is some(lane) { return first + lane }
  }

  none
}

// Returns the moves that make the grid, with answers in each row that has a slot for one.
fn moves_to(request: Request, plan: Plan, grid: Grid) -> (List<Move>, ThemeRows) {
  var made = List<Move>(), unplaced = Unplaced.of(plan.theme.loose), theme_rows = u32(0)
  for step in plan.steps {
    row = grid.rows[step.band.y]
    number = plan.menus[step.menu].choices.find_where(choice => choice.row == row)
    var way = moves.in_neither
    unplaced.place(request, step, row, u32.max_value(), slot => {
      way |= if slot.y == step.band.y { moves.in_own } else { moves.in_twin }
      theme_rows |= u32(1) << slot.y
    })

    made.push(moves.move_of(u32(number else panic("the row isn't on the menu")), way))
  }

  (made, theme_rows)
}

// The grid has to get through with no bound, at the rank that the proved code gives it, and then
// with the tightest bound, word count and limit on black squares that it meets.
fn expect_never_dropped(request: Request, planted: Grid, others: [Row], weights: Weights) {
  listed = Set.of(planting.rows_of([planted]) + others).keys()
  plan = Plan.of_rows(request, listed)

  // Of a pattern and its mirror image, only one is searched for.
  images = [planted, if plan.skips_mirror_images { planted.mirrored() } else { planted }]
  grid = images.min_by(image => plan.steps.map(step => image.rows[step.band.y])) else planted
  (made, theme_rows) = moves_to(request, plan, grid)
  pattern = Pattern.checked(request, grid, themes.slots(request, plan, grid.rows, theme_rows))
  cost = follow(plan, made, weights, no_bound)
  expect cost.map(own => tally.rank_of(own.round_down(tally.black_cost)))
    == Rank { ..pattern.rank(request), lone_answers: 0 }

  exact = Plan {
    ..plan,
    words: WordRange { fewest: pattern.word_count(), most: pattern.word_count() },
  }

  expect follow(exact, made, weights, no_bound) == cost

  // It only just wins on the tie-break, the black squares, the crowding or the flaws.
  for unit in [1, tally.black_cost, tally.crowding_cost, tally.flaw_cost] {
    expect follow(exact, made, weights, ((cost else 0) + 1).round_up(unit)) == cost
  }

  expect follow(exact, made, weights, cost else 0) is none

  for words in [request.words, exact.words] {
    limited = Plan.of_rows(Request { ..request, words, most_blacks: grid.black_count() }, listed)
    expect follow(limited, made, weights, no_bound) == cost
  }
}

fn expect_planted_grid_kept(edit rng: random.Rng, open: Request, has_sketch: Bool = false) {
  area = area_of(open)
  tries = one_of(edit rng, [area / 60, area / 10, area])
  var planted = Planted.new(edit rng, open, tries, is_wordy: one_time_in(edit rng, 2))
  planted.add_theme(edit rng, one_of(edit rng, [0, 1, 4, 8]))
  planted.request.long = one_of(edit rng, [2, 3, 8, 8, 13, 17, 99])
  if has_sketch { planted.add_sketch(edit rng) }

  // The highest effort has time for about 100,000 rounds.
  weights = any_weights(edit rng, [0, 3, 100_000])
  others = planting.any_grid(edit rng, open, area / 10).rows
  expect_never_dropped(planted.request, planted.grid, others, weights)
}

test "a beam that has room never drops a planted pattern" (seed: u32) {
  set_time_limit(120s)
  var rng = random.new(seed)
  open = any_request(edit rng, Symmetry.all, one_of(edit rng, [2, 3, 3, 4, 7, 13]))
  expect_planted_grid_kept(edit rng, Request { ..open, is_lopsided: true })
}

test "a beam that has room never drops a balanced pattern" (seed: u32) {
  set_time_limit(120s)
  var rng = random.new(seed)
  var open = any_request(edit rng, planting.with_opposites, one_of(edit rng, [2, 3, 3, 4, 7, 13]))
  open.size.height |= rng.below(2)  // An odd height has a middle row.
  expect_planted_grid_kept(edit rng, open)
}

test "a beam that has room never drops a pattern that its sketch was drawn from" (seed: u32) {
  set_time_limit(120s)
  var rng = random.new(seed)
  var open = any_request(edit rng, Symmetry.all, one_of(edit rng, [2, 3, 3, 4, 7]))
  open.size.height |= rng.below(2)
  open.is_lopsided = one_time_in(edit rng, 2)
  expect_planted_grid_kept(edit rng, open, has_sketch: true)
}

test "a beam that has room never drops a pattern on the largest grids" {
  set_time_limit(120s)
  (symmetry, shortest, seed) = (each(Symmetry.all), each(2, 3), each(0..6))
  var rng = random.new(u64(100 * seed + 10 * shortest + Int(symmetry)))
  open = request_of(25, each(24, 25), symmetry, shortest: shortest)
  is_lopsided = symmetry is :mirror | :free or each(false, true)
  expect_planted_grid_kept(edit rng, Request { ..open, is_lopsided })
}

test "a beam that has room never drops a pattern that takes the counts to their extremes" {
  set_time_limit(120s)
  (open, stem) = (".".repeat(25), "#".repeat(11) + "..." + "#".repeat(11))
  comb = "..#".repeat(3) + "..###.." + "#..".repeat(3)
  lines = each(
    List.filled(25, open),  // This has the longest runs, and the most theme letters.
    List.filled_by(25, y => if 11 <= y <= 13 { open } else { stem }),  // This is mostly black.
    // This has the most entries in a row.
    List.filled_by(25, y => if 11 <= y <= 13 { open } else { comb }),
  )

  grid = drawn(lines.join(" "))
  var rng = random.new(0)
  request = Request {
    ..request_of(25, 25, each(Symmetry.all), shortest: 2),
    answers: planting.any_answers(edit rng, grid, each(0, 8)),
    long: each(2, 25),
    is_lopsided: each(false, true),
  }

  expect_never_dropped(request, grid, [], guide.vary_weights(edit rng, each(0, 100_000))[2])
}

test "a beam that has room never drops a pattern with hundreds of flaws" {
  var rng = random.new(0)
  var request = request_of(25, 25, each(Symmetry.all), shortest: 2, long: 2)
  grid = planting.any_grid(edit rng, request, 2000, is_wordy: true)
  expect grid.entries().size + grid.narrow_passages() > 350

  // If they're drawn, a column can't avoid any of them.
  if each(false, true) { request = sketched(request, lines_of(grid).join(" ")) }
  expect_never_dropped(request, grid, [], guide.vary_weights(edit rng, 0)[0])
}
