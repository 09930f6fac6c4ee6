// Checks "No other balanced pattern ranks higher" at 15 by 15, against a search that shares no code
// with the program. This one fills rows from the top down, and has no beam, no tables and no packed
// counts.
//
// It's only for requests whose best patterns have no flaws and no crowding, and whose answers are
// all long. A pattern that ranks as high then has just the answers as its long entries, and ranks
// by its black squares. It's also balanced, so --lopsided mustn't find a better one.
import exec

const side = 15
const shortest = 3
const long = 8
const white: u32 = (1 << side) - 1

type Symmetry = rotational | both

data Request {
  symmetry: Symmetry,
  fewest_words: Int,
  most_words: Int,
  answers: List<Int>,
  count: Int,
}

// Bit x of a row is set if the square in column x is white.
type Grid = List<u32>

// A row is too short for two long entries.
data Line { row: u32, blacks: Int, has_answer: Bool }

data Search {
  request: Request,
  most_blacks: Int,
  lines: List<Line>,
  palindromes: List<Line>,
  grid: Grid = [],
  found: Set<Grid> = Set(),
}

fn runs_of(row: u32) -> List<Int> {
  var runs = List<Int>(), length = 0
  for x in 0..=side {
    if (row >> x) & 1 == 1 {
      length += 1
    } else if length > 0 {
      runs.push(length)
      length = 0
    }
  }

  runs
}

fn mirrored(row: u32) -> u32 { row.reverse_bits() >> (32 - side) }

fn blacks_of(grid: [u32]) -> Int { grid.sum(row => side - row.count_ones()) }

// The same for a grid and each of its reflections.
fn shape_of(grid: Grid) -> Grid {
  image = grid.map(mirrored)
  min(min(grid, grid.reversed()), min(image, image.reversed()))
}

fn lines_for(request: Request) -> List<Line> {
  var lines = List<Line>()
  for row in u32(1)..=white {
    runs = runs_of(row)
    if runs.any(run => run < shortest or run >= long and not request.answers.has(run)) { continue }
    lines.push(Line { row, blacks: blacks_of([row]), has_answer: runs.any(run => run >= long) })
  }

  lines.sorted_by(line => line.blacks)
}

// Says whether there's a narrow passage in the middle one of three rows, or just below it.
fn is_narrow(above: u32, row: u32, below: u32) -> Bool {
  across = row & (row >> 1) & ~(above & (above >> 1)) & ~(below & (below >> 1))
  both = row & below
  down = both & ~(both << 1) & ~(both >> 1)
  cross = above & both & (row << 1) & (row >> 1)
  (north_west, north_east, south_west, south_east) =
    (above << 1, above >> 1, below << 1, below >> 1)
  diagonal =
    cross & (north_west ^ north_east) & ~(north_west ^ south_east) & ~(north_east ^ south_west)
  across | down | diagonal != 0
}

// Returns the row that's so far above the next one. Outside the grid, rows are black.
fn Search.above(self, distance: Int) -> u32 { @grid.get(@grid.size - distance) else 0 }

// Returns the columns whose last so many squares are white.
fn Search.white_for(self, length: Int) -> u32 {
  var columns = white
  for distance in 1..=length { columns &= @above(distance) }
  columns
}

// Tries each next row of the top half, which has this many black squares so far. So many answers
// are still waiting for a row.
fn Search.extend(edit self, blacks: Int, waiting: Int, has_answer_above: Bool) {
  y = @grid.size
  (must_be_white, must_be_black) = (@above(1) & ~@white_for(shortest), @white_for(long - 1))
  (before, newest, unbroken) = (@above(2), @above(1), @white_for(y))
  is_palindrome = @request.symmetry == :both or y == side / 2
  for number in 0..(if is_palindrome { @palindromes.size } else { @lines.size }) {
    Line { row, blacks: added, has_answer } = if is_palindrome {
      @palindromes[number]
    } else {
      @lines[number]
    }

    if 2 * blacks + added > @most_blacks { break }
    if must_be_white & ~row != 0 or must_be_black & row != 0 { continue }
    if has_answer and (y < 2 or has_answer_above) or is_narrow(before, newest, row) { continue }

    @grid.push(row)
    if y == side / 2 {
      if waiting == Int(has_answer) { @finish() }
    } else {
      // Only every other row can hold an answer, and each column that's still all white needs a
      // black square.
      (left, inner_rows) = (waiting - 2 * Int(has_answer), side - 2 * (y + 1))
      if 0 <= left <= (inner_rows + 1) / 2 - Int(has_answer)
          and 2 * (blacks + added) + (unbroken & row).count_ones() <= @most_blacks {
        @extend(blacks + added, left, has_answer)
      }
    }

    _ = @grid.pop()
  }
}

fn Search.finish(edit self) {
  twins = @grid[..side / 2].reversed()
  grid = @grid + if @request.symmetry == :rotational { twins.map(mirrored) } else { twins }
  if @is_wanted(grid) { @found.add(shape_of(grid)) }
}

fn Search.is_wanted(self, grid: Grid) -> Bool {
  for y, row in grid {
    if is_narrow(grid.get(y - 1) else 0, row, grid.get(y + 1) else 0) { return false }
  }

  columns = List.filled_by(side, x => {
    var column = u32(0)
    for y, row in grid { column |= ((row >> x) & 1) << y }
    column
  })

  (across, down) = (grid.flat_map(runs_of), columns.flat_map(runs_of))
  not columns.has(0)
    and down.all(run => shortest <= run < long)
    and across.filter(run => run >= long).sorted() == @request.answers.sorted()
    and @request.fewest_words <= across.size + down.size <= @request.most_words
    and is_connected(grid)
}

fn is_connected(grid: Grid) -> Bool {
  var unreached = copy grid, waiting: List<(Int, Int)> = [(grid[0].trailing_zeros(), 0)]
  while waiting.pop() is some((x, y)) {
    if x < 0 or ((unreached.get(y) else 0) >> x) & 1 == 0 { continue }
    unreached[y] &= ~(u32(1) << x)
    waiting.extend([(x - 1, y), (x + 1, y), (x, y - 1), (x, y + 1)])
  }

  unreached.all(row => row == 0)
}

// Returns the patterns that the program prints, once it has said that they're the best. A limit on
// black squares is only given for a balanced theme.
fn printed_by(
  program: Setting,
  request: Request,
  is_lopsided: Bool,
  limit: Int? = none,
) -> List<Grid> {
  answers = exec.any_argument(request.answers.map(length => "A".repeat(length)))
  words = exec.any_argument("{request.fewest_words}-{request.most_words}")
  (count, symmetry) = (request.count, exec.any_argument(request.symmetry.name))
  command: Command = if is_lopsided {
    "{program} --lopsided --effort 2000 --count {count} --words {words} --symmetry {symmetry} {answers}"
  } else if limit is some(most) {
    "{program} --most-blacks {most} --effort 2000 --count {count} --words {words} --symmetry {symmetry} {answers}"
  } else {
    "{program} --effort 2000 --count {count} --words {words} --symmetry {symmetry} {answers}"
  }

  output = exec.output(command, timeout: 5m)
  kind = if is_lopsided { "pattern" } else { "balanced pattern" }
  if not output.contains("No other {kind} ranks higher.") { panic("the search wasn't complete") }

  var rows = List<u32>()
  for line in output.lines() {
    squares = line.words().list()
    if squares.size != 2 * side { continue }
    var row = u32(0)
    for x in 0..side { row |= u32(squares[x] != "#") << x }
    rows.push(row)
  }

  rows.chunks(side).map(grid => shape_of(copy grid))
}

fn main() -> u8 {
  program = Env.get("PROGRAM") else panic("PROGRAM isn't set")
  var requests: List<Request> = [
    Request {
      symmetry: :rotational,
      fewest_words: 72,
      most_words: 78,
      answers: [11, 15, 15, 11],
      count: 10,
    },
    Request {
      symmetry: :rotational,
      fewest_words: 72,
      most_words: 78,
      answers: [15, 15, 15, 15],
      count: 3,
    },
    Request {
      symmetry: :both,
      fewest_words: 72,
      most_words: 78,
      answers: [9, 15, 15, 9],
      count: 10,
    },
    Request { symmetry: :both, fewest_words: 60, most_words: 90, answers: [15, 15], count: 100 },
  ]

  // This one takes minutes, so it's left to slow/center.sh.
  if Env.args().any(argument => argument[..] == "center") {
    requests = [Request { ..requests[1], answers: [15, 13, 15] }]
  }

  for request in requests {
    // With --lopsided, an answer that's left over has too many places for a complete search.
    modes: List<Bool> = if request.answers.size % 2 == 0 { [false, true] } else { [false] }
    var outputs = modes.map(is_lopsided => printed_by(program, request, is_lopsided))
    if outputs.any(printed => printed.size != request.count) {
      panic("too few patterns were printed")
    }

    // Nor may a limit that these only just meet lose any of them.
    most_blacks = blacks_of(outputs[0][request.count - 1])
    outputs.push(printed_by(program, request, is_lopsided: false, limit: most_blacks))

    lines = lines_for(request)
    palindromes = lines.filter(line => line.row == mirrored(line.row))
    var search = Search { request, most_blacks, lines, palindromes }

    search.extend(0, request.answers.size, false)
    best = search.found.map(grid => blacks_of(grid)).sorted().first_items(request.count)
    Console.print(
      "{request}: {search.found.size} patterns have up to {search.most_blacks} black squares"
    )
    for printed in outputs {
      if not search.found.has_all(Set.of(printed)) { panic("a printed pattern wasn't found here") }
      if Set.of(printed).size != printed.size { panic("a pattern was printed twice") }
      if printed.map(grid => blacks_of(grid)) != best { panic("a better pattern was missed") }
    }
  }

  0
}
