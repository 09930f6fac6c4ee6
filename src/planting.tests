// Makes legal patterns of any size without a search, along with requests that they meet. A complete
// search has to find them, so they test it where brute force can't.
import random
import ./balance
import ./drawing { sketched }
import ./floods
import ./grid { Entry, Grid }
import ./request { Answer, Request, Symmetry, WordRange }
import ./rows { Row }
import ./samples { answers_of, request_of }

pub const with_opposites = [Symmetry.rotational, :flip, :both]

pub fn one_of<T: Copy>(edit rng: random.Rng, choices: [T]) -> T { choices[rng.below(choices.size)] }

pub fn one_time_in(edit rng: random.Rng, times: Int) -> Bool { rng.below(times) == 0 }

// Each side is within its range, and has room for a word. There are no answers yet.
pub fn any_request(
  edit rng: random.Rng,
  symmetries: [Symmetry],
  shortest: Int,
  widths: (Int, Int) = (2, 25),
  heights: (Int, Int) = (2, 25),
) -> Request {
  symmetry = one_of(edit rng, symmetries)
  width = rng.between(max(widths.0, shortest), widths.1)
  height = rng.between(max(heights.0, shortest), heights.1)
  request_of(width, height, symmetry, shortest: shortest)
}

// A grid, and a request that's fitted to it one part at a time.
pub data Planted { request: Request, grid: Grid }

pub fn Planted.new(
  edit rng: random.Rng,
  take request: Request,
  tries: Int,
  is_wordy: Bool = false,
) -> Planted {
  Planted { grid: any_grid(edit rng, request, tries, is_wordy), request }
}

// The range goes this far below and above the grid's word count.
pub fn Planted.allow_words(edit self, below: Int, above: Int) {
  words = @grid.entries().size
  @request.words = WordRange { fewest: max(words - below, 0), most: words + above }
}

// If there are fewer than none to spare, the grid itself is ruled out.
pub fn Planted.limit_blacks(edit self, spare: Int) {
  @request.most_blacks = max(@grid.black_count() + spare, 0)
}

// About so many in eight of the across entries become answers. They're balanced if they can be,
// unless the request is lopsided.
pub fn Planted.add_theme(edit self, edit rng: random.Rng, eighths: Int) {
  @request.answers = if @request.is_lopsided or @request.symmetry is :mirror | :free {
    any_answers(edit rng, @grid, eighths)
  } else {
    balanced_answers(edit rng, @grid, @request.symmetry, eighths)
  }
}

// This comes after the theme, since it pins some of the answers.
pub fn Planted.add_sketch(edit self, edit rng: random.Rng, ignores_balance: Bool = false) {
  pinning = Request { ..@request, is_lopsided: @request.is_lopsided or ignores_balance }
  @request = sketched(@request, any_sketch(edit rng, pinning, @grid))
}

// Starts from an all-white grid, and keeps each try at more black squares that leaves it legal. A
// try that cuts an entry too short blackens the rest of it, unless the grid is to have many words.
pub fn any_grid(
  edit rng: random.Rng,
  request: Request,
  tries: Int,
  is_wordy: Bool = false,
) -> Grid {
  (width, height) = (request.size.width, request.size.height)
  var grid = Grid { width, rows: List.filled(height, rows.all_white(width)) }
  for _ in 0..tries {
    var darker = copy grid.rows
    blacken(edit darker, request, rng.below(width), rng.below(height))
    if is_wordy and short_square(darker, request.shortest) is not none { continue }
    while short_square(darker, request.shortest) is some((x, y)) {
      blacken(edit darker, request, x, y)
    }

    var used_columns = u32(0)
    for row in darker { used_columns |= row }
    if darker.has(0) or used_columns != rows.all_white(width) { continue }
    if floods.is_connected(darker) { grid.rows = darker }
  }

  grid
}

fn blacken(edit grid: [Row], request: Request, x: Int, y: Int) {
  (far_x, far_y) = (request.size.width - 1 - x, request.size.height - 1 - y)
  images: List<(Int, Int)> = match request.symmetry {
    :rotational => [(far_x, far_y)]
    :mirror => [(far_x, y)]
    :flip => [(x, far_y)]
    :both => [(far_x, y), (x, far_y), (far_x, far_y)]
    :free => []
  }

  for (column, row) in images + [(x, y)] { grid[row] &= ~(u32(1) << column) }
}

// Returns the first square of an entry that's too short.
fn short_square(grid: [Row], shortest: Int) -> (Int, Int)? {
  for y, row in grid {
    (across, down) = (rows.starts(row), row & ~(grid.get(y - 1) else 0))
    var short = u32(0)
    for offset in 1..shortest {
      short |= (across & ~(row >> offset)) | (down & ~(grid.get(y + offset) else 0))
    }

    if short != 0 { return (short.trailing_zeros(), y) }
  }

  none
}

// Makes theme answers of about so many in eight of the grid's across entries.
pub fn any_answers(edit rng: random.Rng, grid: Grid, eighths: Int) -> List<Answer> {
  var lengths = List<Int>()
  for entry in grid.entries() {
    if entry.direction == :across and rng.below(8) < eighths { lengths.push(entry.length) }
  }

  answers_of(lengths)
}

// The same, but each answer has one opposite it, and the grid's middle row may hold an odd one out.
// The symmetry has to give slots opposites.
fn balanced_answers(
  edit rng: random.Rng,
  grid: Grid,
  symmetry: Symmetry,
  eighths: Int,
) -> List<Answer> {
  across = grid.entries().filter(entry => entry.direction == :across)
  var lengths = List<Int>(), singles = List<Int>()
  for entry in across {
    (is_middle, is_left) =
      (2 * entry.y + 1 == grid.height(), 2 * entry.x + entry.length < grid.width)
    if 2 * entry.y + 1 < grid.height() or is_middle and is_left and symmetry == :rotational {
      if rng.below(8) < eighths { lengths += [entry.length, entry.length] }
    } else if is_middle and (symmetry != :rotational or 2 * entry.x + entry.length == grid.width) {
      singles.push(entry.length)
    }
  }

  rng.shuffle(edit singles)
  while singles.pop() is some(length) {
    if singles.find(length) is some(at) and rng.below(2) == 0 {
      lengths += [length, singles.remove(at)]
    } else if lengths.size % 2 == 0 and rng.below(4) > 0 {
      lengths.push(length)
    }
  }

  answers_of(lengths)
}

// Chooses slots for some of the answers. If the grid can hold them all, it still can.
fn any_pins(edit rng: random.Rng, request: Request, grid: Grid) -> List<Entry> {
  var lengths = request.answers.map(answer => answer.length()), pinned = List<Entry>()
  var free = grid.entries().filter(entry => entry.direction == :across)
  rng.shuffle(edit free)
  quarters = rng.below(5)
  while free.pop() is some(slot) {
    // In a balanced theme, an answer is pinned or passed over along with the one opposite it.
    var together: List<Entry> = [slot]
    waiting = lengths.count(length => length == slot.length)
    if balance.is_required(request) {
      together.push_unique(balance.opposite(request, slot))
      free.retain(other => not together.has(other))
      if together.size == 1 and waiting % 2 == 0 { continue }
    }

    if waiting < together.size { continue }
    for taken in together {
      if lengths.find(taken.length) is some(at) { _ = lengths.remove(at) }
      if rng.below(4) < quarters { pinned.push(taken) }
    }
  }

  pinned
}

// Draws a few of the grid's squares, or a patch of them, or all but a patch, or all of them. It
// also pins some of the answers, whose letters are all A.
fn any_sketch(edit rng: random.Rng, request: Request, grid: Grid) -> Text {
  pinned = any_pins(edit rng, request, grid)
  (left, top) = (rng.below(grid.width), rng.below(grid.height()))
  (right, bottom) = (rng.between(left, grid.width), rng.between(top, grid.height()))
  (inside, outside) = [(1, 1), (3, 3), (16, 0), (0, 16), (8, 0), (16, 16)][rng.below(6)]
  lines = List.filled_by(grid.height(), y => {
    squares = List.filled_by(grid.width, x => {
      if pinned.any(slot => slot.y == y and slot.x <= x < slot.x + slot.length) { return "A" }
      sixteenths = if left <= x <= right and top <= y <= bottom { inside } else { outside }
      if rng.below(16) >= sixteenths { "?" } else if grid.is_white(x, y) { "." } else { "#" }
    })

    squares.join("")
  })

  lines.join(" ")
}

// Lists the grids' rows and their mirror images.
pub fn rows_of(grids: [Grid]) -> List<Row> {
  Set.of(grids.flat_map(grid => grid.rows + grid.mirrored().rows)).keys()
}
