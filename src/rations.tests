import random
import ./drawing { sketched }
import ./plan { Plan }
import ./planting
import ./request { Symmetry }
import ./samples { answers_of, request_of }

test "each black square adds two words, and each touch takes one away" (seed: u32) {
  var rng = random.new(seed)
  (width, height) = (rng.between(2, 25), rng.between(2, 25))
  grid = planting.any_grid(edit rng, request_of(width, height, :free, shortest: 2), rng.below(60))
  touches = blacks_in(grid.rows[height - 1], width)
    + List
      .filled_by(height, y => touches_added_by(grid.rows.get(y - 1) else 0, grid.rows[y], width))
      .sum()
  expect grid.entries().size == width + height + 2 * grid.black_count() - touches
}

fn rations_of(request: Request) -> List<(Int, Int)> {
  Plan.new(request).steps.filter_map(step => step.ration.map(own => (own.blacks, own.touches)))
}

test "a ration leaves out what the rows further in are sure to add" {
  request = request_of(7, 7, :rotational, words: (18, 22), most_blacks: 10)

  expect rations_of(request) == [(10, 16), (10, 16), (10, 16), (10, 16)]

  // The middle row is ##INK##.
  themed = Request { ..request, answers: answers_of([3]) }
  expect rations_of(themed) == [(6, 12), (6, 12), (6, 12), (10, 16)]

  // The three squares between this one and the corner have to be black too.
  open = " ???????".repeat(5)
  expect rations_of(sketched(request, "??????? ?#?????{open}"))
    == [(6, 8), (10, 16), (10, 16), (10, 16)]
}

test "the reserve is for the squares that are still open" {
  request = request_of(7, 7, :rotational, words: (20, 22), most_blacks: 10)

  expect Plan.new(request).steps.map(step => step.ration?.reserve else -1) == [10, 6, 2, 0]

  drawn = sketched(request, "??????? ??????? ....... ....... ??????? ??????? ???????")
  expect Plan.new(drawn).steps.map(step => step.ration?.reserve else -1) == [7, 0, 0, 0]
}

test "there's no ration without a limit, or with one that no grid could exceed" {
  request = request_of(7, 7, each(Symmetry.all))
  expect rations_of(request).is_empty()
  expect rations_of(Request { ..request, most_blacks: each(49, Size.largest()) }).is_empty()
}
