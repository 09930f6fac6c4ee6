import ./drawing { drawn, lines_of }
import ./model { Drawing }
import ./pattern { Rank }
import ./request { GridSize, Symmetry, WordRange }

const unlimited = 1 << 40

fn plain_rank(request: Request, drawing: Drawing) -> Rank {
  grid = drawn(drawing.join(" "))
  long_entries = model.entry_lengths(drawing).count(length => length >= request.long)
  Rank { flaws: long_entries + grid.narrow_passages(), crowding: 0, blocks: grid.block_count() }
}

fn expect_same_as_model(request: Request, count: Int) {
  drawings = Set.of(model.legal_drawings(request).map(model.canonical))
  expected = drawings.map(drawing => plain_rank(request, drawing)).sorted()

  outcome = run(request, count, unlimited)
  found = outcome.patterns.map(pattern => model.canonical(lines_of(pattern.grid)))
  expect outcome.is_exhaustive
  expect drawings.has_all(Set.of(found)) and Set.of(found).size == found.size
  expect found.map(drawing => plain_rank(request, drawing)) == expected.first_items(count)
}

test "an exhaustive search finds the best patterns that the model does" {
  (width, height, shortest) = each((4, 5, 2), (5, 4, 2), (5, 6, 3), (4, 8, 3), (3, 3, 4))
  request = Request {
    size: GridSize { width, height },
    symmetry: each(Symmetry.all),
    shortest,
    words: each(WordRange { fewest: 0, most: 99 }, WordRange { fewest: 11, most: 12 }),
    long: 4,
  }

  expect_same_as_model(request, each(1, 3, 1000))
}

test "a search that runs out of effort says so" {
  request = Request {
    size: GridSize { width: 11, height: 11 },
    symmetry: :rotational,
    shortest: 3,
    words: WordRange { fewest: 0, most: 99 },
  }

  outcome = run(request, 3, 100_000)
  expect not outcome.is_exhaustive and outcome.patterns.size == 3
  expect 10_000 < outcome.tried < 200_000
}
