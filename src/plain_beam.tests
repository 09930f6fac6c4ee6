// The plain version of one beam search. It takes one grid and one row at a time, and `beam.fill`
// has to return just what it does, down to the order of ties and the number of grids tried.
import sorted
import ./beam { Draft, Pass }
import ./columns { Column, Columns, Square }
import ./floods
import ./grid { Entry }
import ./guide { Guide, Pace, Weights }
import ./palette { Palette }
import ./passages
import ./plan { Plan }
import ./request { Request }
import ./rows { Row }
import ./steps { Step }
import ./tally { Tally, crowding_cost, flaw_cost, lone_answer_cost }
import ./themes { ThemeRows, Unplaced }
import ./tracks

type Search { request: Request, plan: Plan, columns: List<Columns>, bound: Int }

type Partial {
  rows: List<Row>,        // The unfilled ones are all white, so that a flood passes through them.
  tally: Tally,           // This leaves out the unfilled rows' across entries.
  outlooks: List<Tally>,  // The tally has this much for what each column has still to finish.
  passages: Int = 0,      // The tally has the cost of this many.
  blacks: Int = 0,        // These two are for the filled rows.
  touches: Int = 0,
  theme_rows: ThemeRows = 0,
  unplaced: Unplaced,
}

type Scored { score: Int, grid: Partial }

pub fn fill(request: Request, plan: Plan, weights: Weights, room: Int, bound: Int) -> Pass {
  // Each column has bounds of its own, though the fast beam only has those of a track's left one.
  columns = List.filled_by(plan.width, x => {
    Columns.new(plan.height, request.shortest, request.long, palette_of(request, plan, x))
  })

  search = Search { request, plan, columns, bound }
  empty = Partial {
    rows: List.filled(plan.height, rows.all_white(plan.width)),
    tally: Tally(cost: crowding_cost * themes.crowding(plan.fixed_rows, plan.height)),
    outlooks: List.filled(plan.width, Tally()),
    unplaced: Unplaced.of(plan.theme.loose),
  }

  var beam: List<Scored> = [Scored { score: 0, grid: empty }], pass = Pass {}
  for step in plan.steps {
    guide = Guide.new(plan, step, weights)
    menu = plan.menus[step.menu].choices.map(choice => choice.row)
    var next = List<Scored>(), cutoff: Int? = none
    for parent in beam {
      pass.overhead += 20 + menu.size / 64
      pass.tried += search.each_child(step, menu, parent.grid, child => {
        score = search.score(step, guide, child) else return
        if cutoff is some(dropped) and score >= dropped { return }
        next.push(Scored { score, grid: child })
        if next.size == 2 * room { cutoff = trim(edit next, room) }
      })
    }

    if next.size > room { cutoff = trim(edit next, room) }
    if cutoff is not none { pass.had_room = false }
    beam = next.sorted_by(scored => scored.score)
  }

  pass.drafts = beam.map(last => {
    Draft { estimate: last.score, rows: last.grid.rows, theme_rows: last.grid.theme_rows }
  })

  pass
}

// Returns the lowest score that was dropped.
fn trim(edit grids: List<Scored>, room: Int) -> Int {
  sorted.select_nth(edit grids, room, (a, b) => a.score < b.score)
  grids.split_off(room)[0].score
}

// Visits each grid that one more step can make, and returns how many rows it tried.
fn Search.each_child(self, step: Step, menu: [Row], parent: Partial, visit: fn(Partial)) -> Int {
  (width, twin_y) = (@plan.width, @plan.height - 1 - step.band.y)
  gap = step.band.rows_left + step.band.row_count()
  filled = parent.rows[..step.band.top_rows] + parent.rows.last_items(step.band.bottom_rows)
  columns = List.filled_by(width, x => Column {
    top: run_length(parent.rows, x, step.band.top_rows - 1, -1),
    gap,
    bottom: run_length(parent.rows, x, step.band.top_rows + gap, 1),
    is_blank: filled.all(row => square(row, x) == :black),
  })

  (may_be_white, may_be_black) = (@allowed(step, columns, :white), @allowed(step, columns, :black))
  is_palindrome =
    @plan.skips_mirror_images and parent.rows.all(row => row == rows.mirrored(row, width))
  var tried = 0
  for row in menu {
    if row & ~may_be_white != 0 or rows.all_white(width) & ~row & ~may_be_black != 0 { continue }

    // Of a pattern and its mirror image, only one is searched for.
    if is_palindrome and rows.mirrored(row, width) < row { continue }
    tried += 1

    var child = copy parent
    child.rows[step.band.y] = row
    if step.band.twin == :copied { child.rows[twin_y] = row }
    if step.band.twin == :mirrored { child.rows[twin_y] = rows.mirrored(row, width) }
    for x, column in columns {
      far_end = if step.band.twin == :no_twin { :unchanged } else { square(child.rows[twin_y], x) }
      after = @after(step, x, column, square(row, x), far_end)
      child.tally = child.tally.plus(after).minus(child.outlooks[x])
      child.outlooks[x] = after.minus(@finished_by(step, column, square(row, x), far_end))
    }

    if not child.tally.is_possible() { continue }
    outside =
      [2, 1].map(distance => parent.rows.get(step.band.y - distance * step.band.inward) else 0)
    for _ in 0..step.band.row_count() {
      added = passages.added_by(outside[0], outside[1], row)
      child.passages += added
      child.blacks += width - row.count_ones()
      child.touches += touches_of(outside[1], row, width)
      child.tally = child.tally.plus(@tally_of(row)).plus(Tally(cost: flaw_cost * added))
    }

    (own, twin) = (u32(1) << step.band.y, u32(1) << twin_y)
    for chosen in [0, own, twin, own | twin].first_items(2 * step.band.row_count()) {
      if @with_answers(step, child, chosen) is some(themed) { visit(themed) }
    }
  }

  tried
}

// All that's beyond a row's ends counts as black.
fn touches_of(outer: Row, row: Row, width: Int) -> Int {
  var touches = 0
  for x in 0..=width {
    if square(row, x) == :white { continue }
    touches += Int(x == 0 or square(row, x - 1) == :black)
      + Int(x < width and square(outer, x) == :black)
  }

  touches
}

// A half turn makes a track's right column its left one upside down.
fn palette_of(request: Request, plan: Plan, x: Int) -> Palette {
  track = plan.tracks.first_where(track => x == track.left or x == track.right)
    else panic("each column is in a track")
  left = plan.kinds[track.kind].columns.palette
  if x == track.left or request.symmetry != :rotational { return left }
  left.reversed(plan.height)
}

// The near square is in the step's own row.
fn Search.after(self, step: Step, x: Int, column: Column, near: Square, far: Square) -> Tally {
  (at_top, at_bottom) = if step.band.inward == 1 { (near, far) } else { (far, near) }
  if @request.sketch is none { return @columns[x].after(column, at_top, at_bottom) }

  // The fast beam's tables only count so many flaws.
  var after = @columns[x].if_allowed(column, at_top, at_bottom)
  while after.is_possible() and tally.rank_of(after.cost).flaws > tracks.most_flaws {
    after.cost -= flaw_cost
  }

  after
}

// Returns the black squares that a step puts in a column, and the entries that those finish.
fn Search.finished_by(self, step: Step, column: Column, near: Square, far: Square) -> Tally {
  runs = if step.band.inward == 1 {
    [column.top, column.bottom]
  } else {
    [column.bottom, column.top]
  }

  var total = Tally()
  for end, color in [near, far] {
    if color != :black { continue }
    total = total.plus(tally.of_run(runs[end], @request.shortest, @request.long))
    total.cost += tally.black_cost
  }

  total
}

fn run_length(grid: [Row], x: Int, y: Int, direction: Int) -> Int {
  var length = 0
  while grid.get(y + length * direction) is some(row) and square(row, x) == :white { length += 1 }
  length
}

fn square(row: Row, x: Int) -> Square {
  if (row >> x) & 1 == 1 { :white } else { :black }
}

// Returns the columns that could still be finished with this square in the step's row.
fn Search.allowed(self, step: Step, columns: [Column], color: Square) -> Row {
  var allowed = u32(0)
  for x, column in columns {
    far_ends: List<Square> = match step.band.twin {
      :no_twin => [:unchanged]
      :mirrored if 2 * x + 1 != @plan.width => [:white, :black]
      :mirrored | :copied => [color]
    }

    allowed |= u32(far_ends.any(far => @after(step, x, column, color, far).is_possible())) << x
  }

  allowed
}

// Returns what a row's across entries add.
fn Search.tally_of(self, row: Row) -> Tally {
  var total = Tally()
  rows.each_entry(row, (_, length) => {
    total = total.plus(tally.of_run(length, @request.shortest, @request.long))
  })

  total
}

// Puts answers in the chosen rows, or returns none if one of them would get none.
fn Search.with_answers(self, step: Step, plain: Partial, chosen: ThemeRows) -> Partial? {
  var unplaced = plain.unplaced, placed = List<Entry>()
  unplaced.place(@request, step, plain.rows[step.band.y], chosen, slot => placed.push(slot))
  if themes.rows_of(placed) != chosen { return none }

  in_step = step.band.theme_rows(@plan.height, step.band.fullest_way())
  slots = placed + @plan.theme.fixed.filter(slot => (in_step >> slot.y) & 1 == 1)
  var cost = -flaw_cost * slots.count(slot => slot.length >= @request.long)
  (theme_rows, before) = (plain.theme_rows | chosen, plain.theme_rows | @plan.fixed_rows)
  cost += crowding_cost
    * (themes.crowding(before | chosen, @plan.height) - themes.crowding(before, @plan.height))
  if step.band.twin != :no_twin {
    cost += lone_answer_cost * slots.count(slot => not slots.has(@opposite(step, slot)))
  }

  Partial { ..plain, tally: plain.tally.plus(Tally(cost: cost)), theme_rows, unplaced }
}

// This is only for a step that has a twin.
fn Search.opposite(self, step: Step, slot: Entry) -> Entry {
  x = if step.band.twin == :mirrored { @plan.width - slot.x - slot.length } else { slot.x }
  Entry { ..slot, x, y: @plan.height - 1 - slot.y }
}

// Returns none if the grid is to be dropped. In the last step, a score is a cost.
fn Search.score(self, step: Step, guide: Guide, filled: Partial) -> Int? {
  grid = Partial { ..filled, tally: filled.tally.plus(step.later.words) }
  if grid.tally.fewest_words > @request.words.most
      or grid.tally.most_words < @request.words.fewest
      or grid.tally.cost + flaw_cost * step.later.flaws >= @bound
      or grid.unplaced.squares > step.band.rows_left * @plan.width
      or not @has_room(step, grid.unplaced)
      or step.ration is some(ration)
        and (grid.blacks > ration.blacks or grid.touches > ration.touches)
      or not floods.is_connected(grid.rows) {
    return none
  }

  if step.band.rows_left > 0 { return guess(step, guide, grid) }

  var used_columns = u32(0)
  for row in grid.rows { used_columns |= row }
  cost = grid.tally.cost + flaw_cost * (passages.count(grid.rows) - grid.passages)
  if used_columns == rows.all_white(@plan.width) and cost < @bound { cost } else { none }
}

fn Search.has_room(self, step: Step, unplaced: Unplaced) -> Bool {
  room = step.later.room else return true
  unplaced.squares <= room.letters
    and every index, length in @plan.lengths() { unplaced.count(length) <= room.slots[index] }
}

fn guess(step: Step, guide: Guide, grid: Partial) -> Int {
  (rank, weights) = (tally.rank_of(grid.tally.cost), guide.weights)
  drift = max(max(-lead(guide.low_pace, grid.tally), lead(guide.high_pace, grid.tally)), 0.0)
  lateness = max(F32(grid.unplaced.squares) - guide.unplaced_allowance, 0.0)
  early = F32(max(step.ration.map(own => grid.touches + own.reserve - own.touches) else 0, 0))
  score = F32(rank.blacks)
    + F32(rank.flaws) * weights.flaw
    + F32(rank.crowding) * weights.crowding
    + drift * drift * weights.drift
    + lateness * weights.lateness
    + early * early * weights.darkness
  (score * 256.0).to_int_clamped(0, 1 << 40)
}

fn lead(pace: Pace, grid: Tally) -> F32 {
  F32(grid.fewest_words) + F32(grid.most_words - grid.fewest_words) * pace.share - pace.words
}
