import random
import ./drawing { drawn, lines_of, sketched }
import ./grid { Entry }
import ./model { Drawing }
import ./pattern { Rank }
import ./planting { Planted, any_request, one_of, one_time_in }
import ./request { Symmetry }
import ./samples { answers_of, any_words, request_of }

const unlimited = 1 << 40

// Returns the rank of the best way to place the answers, if there's any.
fn plain_rank(request: Request, drawing: Drawing) -> Rank? {
  grid = drawn(drawing.join(" "))
  lengths = request.answers.map(answer => answer.length())
  long_entries = model.entry_lengths(drawing).count(length => length >= request.long)
    - lengths.count(length => length >= request.long)
  margins = [0, 1, drawing.size - 2, drawing.size - 1]
  tie_breaks = model.placements(request, drawing).map(way => {
    ys = way.rows
    (ys.count(y => margins.has(y)) + ys.count(y => ys.has(y + 1)), lengths.size - 2 * way.pairs)
  })

  (crowding, lone_answers) = try tie_breaks.min()
  Rank {
    flaws: long_entries + grid.narrow_passages(),
    crowding,
    blacks: grid.black_count(),
    lone_answers,
  }
}

fn expect_same_as_model(request: Request, count: Int) {
  // A drawing and its reflections have one place. Only a sketch can make their ranks differ.
  drawings = Set.of(model.legal_drawings(request))
  var best = Map<Drawing, Rank>()
  for drawing in drawings {
    shape = model.canonical(drawing)
    if request.sketch is none and drawing != shape { continue }
    rank = plain_rank(request, drawing) else continue
    best[shape] = min(best.get(shape) else rank, rank)
  }

  expected = best.values().sorted()

  outcome = run(request, count, unlimited) catch _ {
    expect expected.is_empty()
    return
  }

  found = outcome.patterns.map(pattern => lines_of(pattern.grid))
  expect outcome.is_exhaustive
  expect drawings.has_all(Set.of(found)) and Set.of(found.map(model.canonical)).size == found.size
  expect found.filter_map(drawing => plain_rank(request, drawing)) == expected.first_items(count)
  expect outcome.patterns.map(pattern => pattern.rank(request)) == expected.first_items(count)
}

test "an exhaustive search finds the best patterns that the model does" {
  (width, height, shortest) =
    each((4, 5, 2), (5, 4, 2), (5, 6, 3), (4, 4, 2), (5, 5, 3), (4, 8, 3), (3, 3, 4))
  request = request_of(
    width,
    height,
    each(Symmetry.all),
    shortest: shortest,
    words: each(any_words, (11, 12), (9, 9)),
    long: 4,
  )

  expect_same_as_model(request, each(1, 3, 1000))
}

test "a search agrees with the model on a lopsided theme" {
  (width, height, shortest) = each((5, 4, 2), (4, 8, 3), (5, 7, 3))
  lengths: List<List<Int>> = [[4], [3, 3], [4, 3], [2, 2, 2], [4, 4, 4, 4], [3, 5, 4], [2, 3, 2, 2]]
  request = request_of(
    width,
    height,
    each(Symmetry.all),
    each(lengths),
    shortest: shortest,
    long: 4,
    is_lopsided: true,
  )

  expect_same_as_model(request, each(2, 1000))
}

// These grids have room for pairs in one row, in the middle row, and around its center.
test "a search agrees with the model on a theme that may have to be balanced" {
  set_time_limit(120s)
  (width, height, shortest) = each((5, 4, 2), (4, 8, 3), (5, 7, 3), (5, 5, 2), (8, 3, 2))
  lengths: List<List<Int>> = [
    [2],
    [3],
    [4],
    [2, 2],
    [3, 3],
    [2, 2, 2],
    [3, 3, 3],
    [2, 3, 2],
    [3, 4, 3],
    [4, 5, 4],
    [2, 2, 2, 2],
    [4, 4, 4, 4],
    [2, 4, 4, 2],
    [2, 2, 2, 2, 2],
    [3, 5, 4],
  ]
  request = request_of(
    width,
    height,
    each(Symmetry.rotational, :flip, :both),
    each(lengths),
    shortest: shortest,
    long: 4,
  )

  expect_same_as_model(request, each(2, 1000))
}

fn any_small_request(edit rng: random.Rng) -> Request {
  sizes = [(4, 4, 2), (5, 4, 2), (4, 5, 2), (8, 3, 2), (5, 5, 3), (5, 7, 3), (4, 8, 3), (7, 5, 3)]
  (width, height, shortest) = one_of(edit rng, sizes)
  symmetry = one_of(edit rng, Symmetry.all)
  request_of(width, height, symmetry, shortest: shortest, long: one_of(edit rng, [2, 4, 8]))
}

// A row of these has two slots of one length, so a pair can be split, or share the middle row. They
// also have the height for a pair that's no more crowded than that.
test "a search agrees with the model on short answers, whose pairs settle many ties" {
  set_time_limit(120s)
  (width, height, symmetry) =
    each((7, 9, Symmetry.rotational), (9, 7, :rotational), (7, 9, :flip), (9, 9, :both))
  lengths: List<List<Int>> = [[3, 3], [3, 3, 3], [3, 3, 4]]
  request = request_of(width, height, symmetry, each(lengths), is_lopsided: each(false, true))

  expect_same_as_model(request, each(2, 1000))
}

test "a search agrees with the model on a sketch" (seed: u32) {
  set_time_limit(120s)
  var rng = random.new(seed), request = any_small_request(edit rng)
  request.is_lopsided = one_time_in(edit rng, 3)

  // Sometimes it's drawn from a grid that breaks the request's rules.
  unruly = Request { ..request, symmetry: :free, shortest: 2 }
  source = if one_time_in(edit rng, 4) { unruly } else { request }
  var planted = Planted { request, grid: planting.any_grid(edit rng, source, rng.below(12)) }
  planted.add_theme(edit rng, rng.below(6))
  planted.request.answers.truncate(5)
  planted.add_sketch(edit rng, ignores_balance: one_time_in(edit rng, 3))
  expect_same_as_model(planted.request, one_of(edit rng, [1, 3, 1000]))
}

test "a search agrees with the model on answers pinned in one row, opposite rows or the middle" {
  set_time_limit(120s)
  drawing = each(
    "aa?????? ???????? ????????",
    "aa????aa ???????? ????????",
    "aa?????? ???????? ???aaaaa",
    "aa?????? ???????? aaa?????",
    "???????? aa?????? ????????",
    "???????? ???aa??? ????????",
    "???????? aa?aaaaa ????????",
  )
  lengths: List<List<Int>> = [
    [],
    [2, 2],
    [2, 2, 2],
    [2, 2, 2, 2],
    [2, 2, 5, 5],
    [2, 2, 3, 3],
    [2, 4],
  ]
  request = request_of(
    8,
    3,
    each(Symmetry.rotational, :flip, :both),
    each(lengths),
    shortest: 2,
    long: 4,
    is_lopsided: each(false, true),
  )

  expect_same_as_model(sketched(request, drawing), 1000)
}

// With a low --long, black squares save flaws, so the limit rules out the patterns that rank
// highest.
test "a search agrees with the model on a limit on black squares" {
  set_time_limit(120s)
  var rng = random.new(u64(each(0..200)))
  open = any_small_request(edit rng)
  var planted = Planted.new(edit rng, open, rng.below(12), is_wordy: one_time_in(edit rng, 2))
  planted.limit_blacks(rng.between(-2, 1))
  if one_time_in(edit rng, 2) { planted.allow_words(0, 999) }
  planted.request.is_lopsided = one_time_in(edit rng, 3)
  planted.add_theme(edit rng, rng.below(4))
  planted.request.answers.truncate(4)
  if one_time_in(edit rng, 2) { planted.add_sketch(edit rng) }
  expect_same_as_model(planted.request, one_of(edit rng, [1, 3, 1000]))
}

test "a pattern isn't passed over for a reflection that doesn't fit the sketch" {
  drawing = each("#???? ????? ????? ????? ?????", "????# ????? ????? ????? ?????")
  request = request_of(5, 5, each(Symmetry.all))
  expect_same_as_model(sketched(request, drawing), 1000)
}

// The counts are OEIS A323839's, for American grids with no all-black edge. A grid that isn't its
// own mirror image stands for two.
test "it finds as many rotational grids as are known to exist" {
  (side, expected) = each((3, 1), (4, 3), (5, 12), (6, 48), (7, 312), (8, 2190))
  request = request_of(side, side, :rotational)

  patterns = run(request, 10_000, unlimited).patterns
  expect patterns.sum(found => if found.grid == found.grid.mirrored() { 1 } else { 2 }) == expected
}

test "equal answers go opposite each other, where that costs nothing" {
  request = request_of(
    11,
    11,
    :rotational,
    each([6, 6, 6, 6], [5, 5, 4, 4], [7, 7, 3, 3]),
    words: (40, 44),
    is_lopsided: each(false, true),
  )

  slots = run(request, 1, 3_000_000).patterns[0].slots
  for slot in slots {
    expect slots.has(Entry { ..slot, x: 11 - slot.x - slot.length, y: 10 - slot.y })
  }
}

test "equal answers go opposite each other, even if one row has a slot for each of them" {
  set_time_limit(120s)
  cases: List<(Int, Int, Int, List<Int>)> = [(15, 70, 78, [4, 4, 3]), (13, 51, 59, [3, 3, 12, 12])]
  (side, fewest, most, lengths) = each(cases)
  request = request_of(
    side,
    side,
    :rotational,
    lengths,
    words: (fewest, most),
    is_lopsided: each(false, true),
  )

  slots = run(request, 3, 100_000_000).patterns[0].slots
  first = slots[0]
  expect slots[1] == Entry { ..first, x: side - first.x - first.length, y: side - 1 - first.y }
}

test "equal answers don't share the middle row for nothing, though that's balanced too" {
  request = request_of(9, 9, each(Symmetry.flip, Symmetry.both), [4, 4])

  for pattern in run(request, 20, 1_000_000).patterns {
    (first, second) = (pattern.slots[0], pattern.slots[1])
    has_opposite_slots = pattern.grid.entries().any(entry => {
      entry.direction == :across and entry.length == 4 and entry.y is 2 | 3
    })

    expect first.y + second.y == 8 and (first.y != second.y or not has_opposite_slots)
  }
}

// The narrow beams find a tied pattern with no pair first, and the one with a pair costs no less.
test "a search isn't complete until it has seen the ties that may have more pairs" {
  cases: List<(Int, Int, List<Int>, Int)> = [(9, 8, [3, 3, 7, 4], 25), (10, 10, [3, 3, 4, 6], 11)]
  (width, long, lengths, blacks) = each(cases)
  request = request_of(width, 9, :flip, lengths, long: long)

  outcome = run(request, 1, 20_000_000)
  expect outcome.is_exhaustive
  expect outcome.patterns[0].rank(request)
    == Rank { flaws: 0, crowding: 1, blacks, lone_answers: 2 }
}

test "a search that runs out of effort says so" {
  request = request_of(11, 11, :rotational)

  outcome = run(request, 3, 100_000)
  expect not outcome.is_exhaustive and outcome.patterns.size == 3
  expect 10_000 < outcome.tried < 200_000
}

// A beam that went by cost alone found nothing for these, even with twenty times the effort.
test "unequal answers and unusual word counts are within reach" {
  cases: List<(List<Int>, Int, Int)> = [
    ([9, 10, 11, 12], 72, 78),
    ([5, 6, 7, 8], 72, 78),
    ([10, 10, 11, 11], 84, 86),
  ]
  (lengths, fewest, most) = each(cases)
  request = request_of(15, 15, :rotational, lengths, words: (fewest, most))

  expect run(request, 1, 10_000_000).patterns.size == 1
}

// Only a grid with one word in each row and column has so few. The all-white one will do.
test "the lowest word count is within reach" {
  set_time_limit(120s)
  (width, height, symmetry, shortest) =
    each((15, 15, Symmetry.flip, 3), (15, 15, :free, 3), (25, 7, :free, 4))
  request =
    request_of(width, height, symmetry, shortest: shortest, words: (width + height, width + height))

  expect run(request, 1, 1_000_000).patterns.size == 1
}

// A beam that didn't look ahead to the middle row found nothing for these.
test "a long answer that's left over is within reach" {
  request = request_of(15, 15, :flip, [9, 10, each(10, 13, 15), 10, 9], words: (72, 78))

  expect run(request, 1, 10_000_000).patterns.size == 1
}

// The middle row and the two beside it have one word each.
test "a long answer that's left over is within reach, even if the word count is high" {
  request = request_of(15, 15, :both, [11, 15, 11], words: (78, 78))

  outcome = run(request, 1, 20_000_000)
  expect outcome.patterns.size == 1 and outcome.is_exhaustive
}

// Draws these rows from this one down, and leaves the rest of a square grid open.
fn drawn_from(top: Int, lines: [Str]) -> Text {
  open = "{"?".repeat(lines[0].size)} "
  open.repeat(top) + lines.join(" ") + " " + open.repeat(lines[0].size - top - lines.size)
}

// A beam that took the rows further in for open ones found nothing for this.
test "a sketch is within reach if its middle rows have few words" {
  request = request_of(15, 15, :rotational, words: (78, 78))

  (answer, open) = ("AAAAAAAAAAAAA??", "???????????????")
  drawing = drawn_from(2, [answer, open, open, open, answer, "###...###...###"])
  themed = Request { ..request, answers: answers_of([13, 13, 13, 13]) }
  expect run(sketched(themed, drawing), 1, 10_000_000).patterns.size == 1
}

// A beam that put its answers off until the middle rows found nothing for this.
test "a sketch is within reach if its middle rows have no room for the answers" {
  request = request_of(15, 15, :rotational, [15, 11, 11, 15], words: (72, 78))

  drawing =
    drawn_from(4, ["????#?????#????", "???????#???????", "??????#????????", "???#???????#???"])
  expect run(sketched(request, drawing), 1, 1_000_000).patterns.size == 1
}

test "if no row has room for an answer, the first round shows it" {
  blacks = [4, 4, 4, 6, 8, 5, 9, 7, 3, 11, 6, 8, 10, 10, 10]
  drawing = blacks.map(x => "?".repeat(x) + "#" + "?".repeat(14 - x)).join(" ")
  open = sketched(request_of(15, 15, :free), drawing)
  outcome = run(Request { ..open, answers: answers_of([12]) }, 1, 1)
  expect outcome.patterns.is_empty() and outcome.is_exhaustive

  // Two rows near the middle have room for this one, so it just takes a wider beam.
  expect run(Request { ..open, answers: answers_of([11]) }, 1, 30_000_000).patterns.size == 1
}

// A beam that didn't count on the passages further in couldn't rule out enough.
test "a search of two corners is complete, even if they're unlike and the rest has flaws" {
  request = request_of(15, 15, :free, [3, 3], words: (72, 78))

  drawing = """
    .......#..????? .......#..????? .......#..????? ...#......????? ....#.....?????
    .....#...#..... ......###...... ###...###...### ......#.......# .....#...#.....
    ?????.....#.... ?????......#... ?????..#....... ?????..#....... ?????..#.......
    """
  outcome = run(sketched(request, drawing), 1, 5_000_000)
  expect outcome.patterns.size == 1 and outcome.is_exhaustive
}

// 72 words take 21 black squares, even if none of them touches another or the edge.
test "if a limit leaves too few black squares for the word count, the first round shows it" {
  request = request_of(15, 15, each(Symmetry.all), words: (72, 78))

  outcome = run(Request { ..request, most_blacks: 20 }, 1, 1)
  expect outcome.patterns.is_empty() and outcome.is_exhaustive
}

test "if a sketch has too many black squares, even in its middle rows, the first round shows it" {
  request = request_of(15, 15, each(Symmetry.all), most_blacks: 11)
  sides = "##???????????##"
  outcome = run(sketched(request, drawn_from(6, [sides, sides, sides])), 1, 1)
  expect outcome.patterns.is_empty() and outcome.is_exhaustive
}

// A beam that spent its touches in the outer rows found nothing for these.
test "a limit that leaves few black squares to spare is within reach" {
  cases: List<(Symmetry, List<Int>, Size)> = [
    (:free, [9, 10, 11, 12], 27),
    (:free, [11, 13, 13, 11, 9], 28),
  ]
  (symmetry, lengths, most_blacks) = each(cases)
  request = request_of(15, 15, symmetry, lengths, words: (72, 78), most_blacks: most_blacks)

  expect run(request, 1, 30_000_000).patterns.size == 1
}

// Each pattern that `before` is shown and `after` allows has to be matched, place for place.
fn expect_nothing_lost(before: Request, after: Request, count: Int, effort: Int) {
  ranks = run(before, count, effort).patterns.map(pattern => pattern.rank(before))
  kept = ranks.filter(rank => rank.blacks <= (after.most_blacks else rank.blacks))
  found = run(after, count, effort).patterns.map(pattern => pattern.rank(after))
  expect found.size >= kept.size
  for place, rank in kept { expect found[place] <= rank }
}

fn expect_options_lose_nothing(plain: Request, most_blacks: Size, count: Int, effort: Int) {
  (lopsided, limited) = (Request { ..plain, is_lopsided: true }, Request { ..plain, most_blacks })
  both = Request { ..lopsided, most_blacks }
  for (before, after) in [(plain, lopsided), (plain, limited), (lopsided, both), (limited, both)] {
    expect_nothing_lost(before, after, count, effort)
  }
}

// The effort is so low that few of these searches are complete, and some find nothing.
test "adding --lopsided or a limit never loses a pattern that still qualifies" {
  set_time_limit(120s)
  var rng = random.new(u64(each(0..80)))
  symmetries = [Symmetry.rotational, :rotational, :flip, :both, :mirror, :free]
  open = any_request(edit rng, symmetries, 3, (9, 12), (9, 13))
  var planted = Planted.new(edit rng, open, 30, is_wordy: true)
  planted.allow_words(0, rng.below(6))
  planted.add_theme(edit rng, rng.between(1, 3))
  if one_time_in(edit rng, 3) { planted.add_sketch(edit rng) }

  most_blacks = planted.grid.black_count() + rng.below(20)
  (count, effort) = (rng.between(1, 5), one_of(edit rng, [1, 100_000]))
  expect_options_lose_nothing(planted.request, most_blacks, count, effort)
}

// The pairing gives up on so many answers, and a lopsided theme fills the middle row from the left.
test "adding --lopsided or a limit loses no pattern, even if a complete search misses a pair" {
  (open, split) = ("...........", "...#...#...")
  drawing = [open, open, open, split, open, open, open].join(" ")
  request = request_of(11, 7, :rotational, [11, 11, 11, 11, 11, 11, 3, 3])

  expect_options_lose_nothing(sketched(request, drawing), 2, 1, unlimited)
}
