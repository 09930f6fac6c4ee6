import random
import ./drawing { drawn, lines_of }
import ./grid { Grid }
import ./model { Drawing }
import ./plain_beam
import ./request { GridSize, Request, Symmetry, WordRange }
import ./tally

const no_bound = tally.impossible / 2

fn request_of(width: Int, height: Int, symmetry: Symmetry, lengths: [Int]) -> Request {
  Request {
    size: GridSize { width, height },
    symmetry,
    shortest: 3,
    words: WordRange { fewest: 0, most: 999 },
    answers: lengths.map(length => Answer { letters: List.filled(length, Char('A')) }),
  }
}

// Compares the two searches with no bound, and then with one that a grid they found just misses.
fn expect_same_as_plain(request: Request, weights: Weights, room: Int, ticket_bits: Int = 32) {
  plan = Plan.new(request)
  var beam = Beam.new(plan, request.answers, ticket_bits)
  unbounded = plain_beam.fill(request, weights, room, no_bound)
  expect beam.fill(plan, request.answers, weights, room, no_bound) == unbounded

  bound = unbounded.finished.get(unbounded.finished.size / 2)?.cost else (2 * tally.flaw_cost)
  bounded = plain_beam.fill(request, weights, room, bound)
  expect beam.fill(plan, request.answers, weights, room, bound) == bounded
}

test "it's the same as the plain search on real requests" {
  set_time_limit(120s)
  cases: List<(Int, Symmetry, List<Int>, Int, Int)> = [
    (15, :rotational, [11, 12, 12, 11], 72, 78),
    (15, :rotational, [10, 11, 12, 9], 72, 78),
    (15, :rotational, [11, 11], 90, 94),
    (15, :mirror, [11, 13, 15, 9], 72, 78),
    (21, :both, [15, 17, 21, 21, 17, 15], 134, 140),
  ]
  (side, symmetry, lengths, fewest, most) = each(cases)
  request = Request {
    ..request_of(side, side, symmetry, lengths),
    words: WordRange { fewest, most },
  }

  var rng = random.new(0)
  expect_same_as_plain(request, guide.vary_weights(edit rng, 0)[each(0, 3)], 70)
}

test "it's the same as the plain search with more leads and families than are taken at once" {
  set_time_limit(120s)
  symmetry = each(Symmetry.rotational, Symmetry.free)
  request = Request { ..request_of(20, 6, symmetry, [2, 3, 4, 5, 6, 7, 8, 9, 10]), shortest: 2 }
  plan = Plan.new(request)
  expect plan.menus[0].choices.size > sieve.most_leads and plan.most_families() > 255

  var rng = random.new(0)
  expect_same_as_plain(request, guide.vary_weights(edit rng, 0)[0], 8)
}

test "it's the same as the plain search on generated requests" (seed: u32) {
  set_time_limit(120s)
  var rng = random.new(seed)
  symmetry = Symmetry.all[rng.below(5)]
  shortest = [2, 3, 3, 4, 6, 13][rng.below(6)]

  // The plain search is only quick enough if there are few legal rows.
  widest = if symmetry is :mirror | :both { 7 * shortest } else { 3 * shortest + 2 }
  (width, height) = (min(shortest + rng.below(widest - shortest + 1), 25), 2 + rng.below(24))
  lengths =
    List.filled_by(rng.below(7), _ => shortest + rng.below(1 + rng.below(width - shortest + 1)))
  fewest = rng.below(width * height / shortest + 2) * rng.below(2)
  request = Request {
    ..request_of(width, height, symmetry, lengths),
    shortest,
    words: WordRange { fewest, most: fewest + [0, 6, 999][rng.below(3)] },
    long: [2, 5, 8, 8, 99][rng.below(5)],
  }

  weights = guide.vary_weights(edit rng, [0, 0, 3, 5000][rng.below(4)])[rng.below(4)]
  expect_same_as_plain(request, weights, [1, 8, 32, 100][rng.below(4)], [12, 32][rng.below(2)])
}

fn plain_cost(drawing: Drawing, long: Int) -> Int {
  grid = drawn(drawing.join(" "))
  flaws = model.entry_lengths(drawing).count(length => length >= long) + grid.narrow_passages()
  flaws * tally.flaw_cost + grid.block_count() * tally.block_cost
}

test "the moves lead to every legal grid and to no other, each at its true cost" {
  (width, height, shortest) = each((2, 2, 2), (4, 5, 2), (5, 4, 2), (7, 3, 3), (5, 5, 3), (4, 8, 3))
  request = Request {
    size: GridSize { width, height },
    symmetry: each(Symmetry.all),
    shortest,
    words: each(WordRange { fewest: 0, most: 99 }, WordRange { fewest: 10, most: 10 }),
    long: 4,
  }

  plan = Plan.new(request)
  expected = model.legal_drawings(request).map(drawing => {
    (model.canonical(drawing), plain_cost(drawing, request.long))
  })

  var rng = random.new(0), beam = Beam.new(plan, [])
  pass = beam.fill(plan, [], guide.vary_weights(edit rng, 0)[0], 1 << 17, no_bound)
  found = pass.finished.map(last => {
    (model.canonical(lines_of(Grid { width, rows: last.rows })), last.cost)
  })

  expect Set.of(found) == Set.of(expected)
}
