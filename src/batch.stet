// Up to 64 partial grids that have all had the same steps, one in each lane.
import ./bands { Band }
import ./bridges { Bridges }
import ./counters
import ./families
import ./lanes { Lane, Lanes, Mask }
import ./menus { Menu }
import ./moves { Move }
import ./packed { Field, Layout, Sheet, Shift, Store }
import ./passages
import ./placing { Placed }
import ./plan { Plan }
import ./request { max_side }
import ./rows { Row }
import ./steps
import ./themes

// What a grid's record holds. The counts are of what's finished, and leave out any outlook.
pub data Fields {
  flaws: Field,
  blacks: Field,
  words: Field,
  lone_answers: Field,
  theme_rows: Field,     // These are the rows that hold a loose answer.
  is_palindrome: Field,  // This is never set unless the plan skips mirror images.
  unplaced_squares: Field,
  unplaced: List<Field>,  // These count the answers of each of the families' lengths.
  counters: List<Field>,
  used_tracks: Field,   // A track's bit is set once it has a white square.
  bridges: [Field; 2],  // The second is for the bottom half, if that's filled by steps of its own.
  rows: List<Field>,    // There's one for each step but the last.
}

pub type Batch {
  pub readonly fields: Fields,
  pub readonly sheet: Sheet,
  pub readonly depth: Size = 0,  // This is the number of steps that have been taken.
  strides: List<Size>,           // This has the size of a record at each depth.
  has_two_halves: Bool,          // If so, the steps take turns at the top and the bottom.
}

// The caller has checked that the answers could fit in a grid.
pub fn Batch.new(plan: Plan) -> Batch {
  var layout = Layout.new()
  area = u32(plan.width * plan.height)
  word_count = plan.tracks.size.ceil_div(4)
  counter_words = List.filled_by(word_count, _ => layout.add(u32.max_value()))
  top = layout.add(bridges.largest(plan.width))
  has_two_halves = plan.steps.any(step => step.band.inward == -1)
  var fields = Fields {
    counters: counter_words,
    used_tracks: layout.add((u32(1) << plan.tracks.size) - 1),
    bridges: [top, if has_two_halves { layout.add(bridges.largest(plan.width)) } else { top }],
    theme_rows: layout.add((u32(1) << plan.height) - 1),
    // Each square has two passages at most, and each entry two squares at least.
    flaws: layout.add(3 * area),
    blacks: layout.add(area),
    words: layout.add(area),
    unplaced_squares: layout.add(u32(plan.theme.loose_letters())),
    lone_answers: layout.add(u32(plan.theme.loose.size + plan.theme.fixed.size)),
    is_palindrome: layout.add(1),
    unplaced: plan.lengths().map(length => layout.add(u32(plan.theme.loose_count(length)))),
    rows: [],
  }

  // If every row is a palindrome, only its left half is kept.
  kept = if plan.has_only_palindromes { (plan.width + 1) / 2 } else { plan.width }
  var strides: List<Size> = [layout.word_count()]
  for _ in 1..plan.steps.size {
    fields.rows.push(layout.add((u32(1) << kept) - 1))
    strides.push(layout.word_count())
  }

  Batch { fields, sheet: Sheet.new(layout), strides, has_two_halves }
}

// Puts the empty grid in every lane.
pub fn Batch.clear(edit self, plan: Plan) {
  @depth = 0
  @sheet.clear()
  @sheet.set(@fields.is_palindrome, [u32(plan.skips_mirror_images); lanes.count])
  letters = u32(plan.theme.loose_letters())
  @sheet.set(@fields.unplaced_squares, [letters; lanes.count])
  for index, length in plan.lengths() {
    @sheet.set(@fields.unplaced[index], [u32(plan.theme.loose_count(length)); lanes.count])
  }
}

pub fn Batch.save(edit self, chosen: Mask, edit store: Store) { @sheet.save(chosen, edit store) }

// Returns how many words a record needs after this many steps.
pub fn Batch.stride(self, depth: Size) -> Size { @strides[depth] }

// The store has grids that have had this many steps.
pub fn Batch.load(edit self, store: Store, depth: Size, records: [u32]) {
  @depth = depth
  @sheet.load(store, records)
}

// Takes the next step, with each lane's own move.
pub simd fn Batch.advance(edit self, plan: Plan, made: Lanes<Move>) {
  step = plan.steps[@depth]
  menu = plan.menus[step.menu]
  var row = [u32(0); lanes.count], counts = [u32(0); lanes.count]
  for k in 0..lanes.count {
    choice = menu.choices[made[k].choice()]
    (row[k], counts[k]) = (choice.row, choice.first_counts)
  }

  mirrored = lanes.of(k => rows.mirrored(row[k], plan.width))
  (before, newest) = (@outside(plan, 2), @outside(plan, 1))
  (times, white) = (u32(step.band.row_count()), rows.all_white(plan.width))
  @sheet.add(@fields.blacks, lanes.of(k => times * u32((white & ~row[k]).count_ones())))
  @sheet.add(@fields.words, lanes.of(k => {
    times * u32(rows.starts(row[k]).count_ones() + (newest[k] & ~row[k]).count_ones())
  }))

  @sheet.add(
    @fields.flaws,
    lanes.of(k => times * u32(passages.added_by(before[k], newest[k], row[k]))),
  )

  side = @fields.bridges[Int(step.band.inward == -1)]
  spans = @sheet.get(side)
  @sheet.set(side, lanes.of(k => bridges.after(spans[k], newest[k], row[k])))
  was_palindrome = @sheet.get(@fields.is_palindrome)
  @sheet.set(@fields.is_palindrome, lanes.of(k => if row[k] == mirrored[k] {
    was_palindrome[k]
  } else {
    0
  }))

  @extend_runs(plan, row, if step.band.inward == 1 { counters.top } else { counters.bottom })
  if step.band.twin == :copied { @extend_runs(plan, row, counters.bottom) }
  if step.band.twin == :mirrored { @extend_runs(plan, mirrored, counters.bottom) }
  @place_answers(plan, made, counts)

  kept = @fields.rows[@depth]
  @sheet.set(kept, lanes.of(k => row[k] & kept.mask))
  @depth += 1
}

// Puts a row at one end of the columns, and counts the long down entries that it finishes.
simd fn Batch.extend_runs(edit self, plan: Plan, row: Lanes<Row>, end: counters.End) {
  (long, present) = (u32(plan.long.clamp(1, 16)), (u32(1) << plan.tracks.size) - 1)
  doubled = if plan.tracks[0].has_two_columns() { (u32(1) << (plan.width / 2)) - 1 } else { 0 }
  used = @sheet.get(@fields.used_tracks)
  @sheet.set(@fields.used_tracks, lanes.of(k => used[k] | (row[k] & present)))
  var flaws = [u32(0); lanes.count]
  for index, field in @fields.counters {
    (word, shift) = (@sheet.get(field), Shift(4 * index))
    if lanes.union(lanes.of(k => counters.full(word[k]))) != 0 { panic("a counter is full") }
    squares = lanes.of(k => (row[k] & present) >> shift)
    @sheet.set(field, lanes.of(k => counters.extended(word[k], squares[k], end)))
    twice = counters.spread(doubled >> shift)
    flaws = lanes.of(k => {
      ended = counters.ending(word[k], squares[k], end, long)
      flaws[k] + u32((ended | ((ended & twice) <<% 1)).count_ones())
    })
  }

  @sheet.add(@fields.flaws, flaws)
}

// Places each lane's answers by the rule in placing.stet, and counts the other long entries as
// flaws. The middle row is never built, since it's the last.
simd fn Batch.place_answers(edit self, plan: Plan, made: Lanes<Move>, first_counts: Lanes<u32>) {
  step = plan.steps[@depth]
  (own, twin) = (
    step.band.theme_rows(plan.height, moves.in_own),
    step.band.theme_rows(plan.height, moves.in_twin),
  )
  @sheet.add(@fields.theme_rows, lanes.of(k => {
    (if made[k].way().has_own() { own } else { 0 })
      | (if made[k].way().has_twin() { twin } else { 0 })
  }))

  lone_masks = lanes.of(k => placing.lone_mask(step.band, made[k].way()))
  row_counts = lanes.of(k => u8(made[k].way().row_count()))
  var placed = Placed.new(step, lanes.of(k => u8(families.count_in(first_counts[k], 0))))
  var counts = first_counts
  for index, length in plan.lengths() {
    position = index + 1
    if position % 8 == 0 {
      counts = later_counts(plan.menus[step.menu], made, position / 8)
    }

    // Most steps have no fixed slots, and mustn't pay for them.
    (unplaced, share) = (@sheet.get(@fields.unplaced[index]), step.pins.shares[index])
    slots = if share.reserved == 0 {
      lanes.of(k => u8(families.count_in(counts[k], position)) * row_counts[k])
    } else {
      lanes.of(k => u8(share.slots(made[k].way(), families.count_in(counts[k], position))))
    }

    taken = lanes.of(k => placing.taken(step, placing.waiting(unplaced[k]), slots[k]))
    @sheet.subtract(@fields.unplaced[index], widened(taken))
    placed.add(
      plan,
      length,
      taken,
      share.reserved != 0,
      k => u8(share.partners(made[k].way())),
      k => lone_masks[k],
    )
  }

  @sheet.add(@fields.flaws, widened(placed.long_entries))
  @sheet.subtract(@fields.unplaced_squares, widened(placed.squares))
  @sheet.add(@fields.lone_answers, widened(placed.lone_answers))
}

inline fn widened(bytes: Lanes<u8>) -> Lanes<u32> { lanes.of(k => u32(bytes[k])) }

// These are only needed if the answers have eight lengths or more.
fn later_counts(menu: Menu, made: Lanes<Move>, word: Int) -> Lanes<u32> {
  lanes.of(k => menu.families.all[menu.choices[made[k].choice()].family].counts[word])
}

// Returns the row that lies so far outside the next step's. Past the edge, rows are all black.
pub inline fn Batch.outside(self, plan: Plan, distance: Int) -> Lanes<Row> {
  steps_back = if @has_two_halves { 2 * distance } else { distance }
  if steps_back > @depth { return [0; lanes.count] }
  kept = @sheet.get(@fields.rows[@depth - steps_back])
  if plan.has_only_palindromes {
    lanes.of(k => kept[k] | rows.mirrored(kept[k], plan.width))
  } else {
    kept
  }
}

pub inline fn Batch.bridges(self, band: Band) -> Lanes<Bridges> {
  @sheet.get(@fields.bridges[Int(band.inward == -1)])
}

// Returns the states of a counter word's four tracks, for the next step's tables.
pub inline fn Batch.states(self, band: Band, index: Size) -> [Lanes<u8>; 4] {
  (word, stride) = (@sheet.get(@fields.counters[index]), band.state_stride())
  (used, shift, blank) = (@sheet.get(@fields.used_tracks), Shift(4 * index), band.blank_state())

  // A blank track has no runs, so its byte is free.
  packed =
    lanes.of(k => counters.states(word[k], stride) | (counters.spread(~used[k] >> shift) * blank))
  [
    lanes.of(k => u8.wrap(packed[k])),
    lanes.of(k => u8.wrap(packed[k] >> 8)),
    lanes.of(k => u8.wrap(packed[k] >> 16)),
    lanes.of(k => u8.wrap(packed[k] >> 24)),
  ]
}

// Returns one lane's rows, with this one added by the next step. The unfilled ones are all white,
// so that a flood passes through them.
pub fn Batch.rows_with(self, plan: Plan, lane: Lane, next: Row) -> [Row; max_side] {
  var grid = [rows.all_white(plan.width); max_side]
  for depth, step in plan.steps[..@depth + 1] {
    var row = if depth == @depth { next } else { @sheet.get_one(@fields.rows[depth], lane) }
    if plan.has_only_palindromes { row |= rows.mirrored(row, plan.width) }
    grid[step.band.y] = row
    match step.band.twin {
      :no_twin => {}
      :copied => grid[plan.height - 1 - step.band.y] = row
      :mirrored => grid[plan.height - 1 - step.band.y] = rows.mirrored(row, plan.width)
    }
  }

  grid
}
