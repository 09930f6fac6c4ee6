// How each grid of a batch stands before its next step. This is all that's the same for every move,
// unpacked into the narrowest lanes that hold it.
import ./batch { Batch }
import ./bridges { Bridges }
import ./census { Allowed, Census }
import ./families { Family }
import ./lanes { Lanes, Mask }
import ./moves { Way, way_count }
import ./passages
import ./placing { Placed }
import ./plan { Plan }
import ./prospects { Room }
import ./rations { Ration }
import ./rows { Row }
import ./steps { Step }
import ./tally
import ./themes
import ./tracks { Outlooks }

// What a row of one family does, with answers put in one way. Two rows have 50 squares, so none of
// the counts can wrap.
pub data Placement {
  possible: Mask = 0,
  squares: Lanes<u8> = [0; lanes.count],
  lone_answers: Lanes<u8> = [0; lanes.count],
  long_entries: Lanes<u8> = [0; lanes.count],  // These are the ones that hold no answer.

  // To cost less than the bound, the tracks and passages have to add fewer flaws than this. If they
  // add just one fewer, they also have to add fewer black squares than the second.
  flaw_room: Lanes<u8> = [0; lanes.count],
  black_room: Lanes<i16> = [0; lanes.count],
}

// A step and its tracks never add this many (see `judge.sums_of`), so these are as good as no
// limit.
pub const any_flaws = 254
pub const any_blacks = 1000
pub const any_words = 255

// This has `Edges.passages`'s masks, for eight columns.
pub data Pinches {
  beside: Lanes<u8> = [0; lanes.count],
  at_start: Lanes<u8> = [0; lanes.count],
  at_end: Lanes<u8> = [0; lanes.count],
}

pub data Standings {
  // These are the tracks', in fours. Any that are spare add nothing.
  outlooks: List<[Outlooks; 4]>,
  states: List<[Lanes<u8>; 4]>,
  pinches: List<[Pinches; 2]>,
  placements: List<Placement>,  // There's one for each family and way, at `placement_number`.
  crowding: [Lanes<u8>; way_count] = [[0; lanes.count]; way_count],  // This is after each way.
  flaw_room: Lanes<u8> = [0; lanes.count],  // This is a placement's, before its long entries.

  flaws: Lanes<F32> = [0.0; lanes.count],
  blacks: Lanes<F32> = [0.0; lanes.count],
  unplaced_squares: Lanes<F32> = [0.0; lanes.count],
  words: Lanes<F32> = [0.0; lanes.count],

  // If the step has a ration, this is how much of it is left for the step's own rows.
  spare_blacks: Lanes<i16> = [0; lanes.count],
  spare_touches: Lanes<i16> = [0; lanes.count],

  // For the word count to be in range, the fewest that the step and the tracks add has to be less
  // than the first, and the most that they add has to be at least the second.
  word_room: Lanes<u8> = [0; lanes.count],
  words_needed: Lanes<u8> = [0; lanes.count],

  newest: Lanes<Row> = [0; lanes.count],
  bridges: Lanes<Bridges> = [0; lanes.count],
  tangled: Mask = 0,
  palindromes: Mask = 0,
  unplaced: List<Lanes<u8>>,
}

pub fn Standings.new(plan: Plan) -> Standings {
  Standings {
    outlooks: List.filled(plan.tracks.size.ceil_div(4), [Outlooks.new(); 4]),
    states: List.filled(plan.tracks.size.ceil_div(4), [[0; lanes.count]; 4]),
    pinches: List.filled(plan.width.ceil_div(16), [Pinches {}; 2]),
    placements: List.filled(way_count * plan.most_families(), Placement {}),
    unplaced: List.filled(plan.lengths().size, [0; lanes.count]),
  }
}

pub inline fn placement_number(family: Size, way: Way) -> Size { way_count * family + Int(way) }

pub inline fn Standings.outlooks_of(self, track: Size) -> read Outlooks {
  @outlooks[track / 4][track % 4]
}

pub inline fn Standings.pinches_at(self, x: Size) -> read Pinches { @pinches[x / 16][x / 8 % 2] }

// After the batch's next step, a grid has to cost less than the bound.
pub fn Standings.prepare(edit self, plan: Plan, batch: Batch, bound: Int) {
  step = plan.steps[batch.depth]
  @look_down(plan, step, batch)
  @look_across(plan, step, batch)
  @count_words(plan, step, batch)
  @place_answers(plan, step, batch, bound)
  if step.later.room is some(room) { @place_due_answers(plan, step, batch, room) }
  if step.ration is some(ration) { @count_spares(step, batch, ration) }
}

simd fn Standings.look_down(edit self, plan: Plan, step: Step, batch: Batch) {
  for index, edit four in @states { four = batch.states(step.band, index) }
  for index, track in plan.tracks {
    table = step.outlooks[track.kind]
    @outlooks[index / 4][index % 4].look_up(table, @states[index / 4][index % 4])
  }
}

simd fn Standings.look_across(edit self, plan: Plan, step: Step, batch: Batch) {
  (before, newest, spans) =
    (batch.outside(plan, 2), batch.outside(plan, 1), batch.bridges(step.band))
  @newest = newest
  @bridges = spans
  @tangled = lanes.wide_mask_of(k => bridges.is_tangled(spans[k]))
  is_palindrome = batch.sheet.get(batch.fields.is_palindrome)
  @palindromes = lanes.wide_mask_of(k => is_palindrome[k] != 0)

  beside = lanes.of(k => passages.pinched_beside(before[k], newest[k]))
  at_start = lanes.of(k => passages.pinched_at_start(before[k], newest[k]))
  at_end = lanes.of(k => passages.pinched_at_end(before[k], newest[k]))
  for index in 0..2 * @pinches.size {
    edit pinches = @pinches[index / 2][index % 2]
    shift = 8 * (index & 3)
    pinches.beside = lanes.of(k => u8.wrap(beside[k] >> shift))
    pinches.at_start = lanes.of(k => u8.wrap(at_start[k] >> shift))
    pinches.at_end = lanes.of(k => u8.wrap(at_end[k] >> shift))
  }
}

simd fn Standings.count_words(edit self, plan: Plan, step: Step, batch: Batch) {
  words = batch.sheet.count(batch.fields.words)
  room = small(plan.words.most + 1 - step.later.words.fewest_words)
  needed = small(plan.words.fewest - step.later.words.most_words)
  @words = lanes.of(k => F32(words[k]))
  @word_room = lanes.of(k => u8((room - words[k]).clamp(0, any_words)))
  @words_needed = lanes.of(k => u8((needed - words[k]).clamp(0, any_words)))
}

// A row's touches needn't be stored. It has one, plus two for each black square, less one for each
// word that it finishes.
simd fn Standings.count_spares(edit self, step: Step, batch: Batch, ration: Ration) {
  (blacks, words) = (batch.sheet.count(batch.fields.blacks), batch.sheet.count(batch.fields.words))
  (most_blacks, most_touches) =
    (small(ration.blacks), small(ration.touches - step.band.top_rows - step.band.bottom_rows))
  @spare_blacks = lanes.of(k => most_blacks - blacks[k])
  @spare_touches = lanes.of(k => most_touches - (2 * blacks[k] - words[k]))
}

// A grid's counts are under 2^11, so a limit that's beyond 2^14 either way is the same as that.
fn small(limit: Int) -> i16 { i16(limit.clamp(-16_384, 16_384)) }

simd fn Standings.place_answers(edit self, plan: Plan, step: Step, batch: Batch, bound: Int) {
  sheet = batch.sheet
  fields = batch.fields
  (flaws, blacks) = (sheet.count(fields.flaws), sheet.count(fields.blacks))
  (squares, lone) = (sheet.count(fields.unplaced_squares), sheet.count(fields.lone_answers))
  @flaws = lanes.of(k => F32(flaws[k]))
  @blacks = lanes.of(k => F32(blacks[k]))
  @unplaced_squares = lanes.of(k => F32(squares[k]))

  for index, field in fields.unplaced {
    unplaced = sheet.get(field)
    @unplaced[index] = lanes.of(k => placing.waiting(unplaced[k]))
  }

  theme_rows = sheet.get(fields.theme_rows)
  for way in moves.in_neither..=step.band.fullest_way() {
    chosen = step.band.theme_rows(plan.height, way) | plan.fixed_rows
    @crowding[Int(way)] = lanes.of(k => u8(themes.crowding(theme_rows[k] | chosen, plan.height)))
  }

  limit = tally.rank_of(bound)
  (flaw_limit, black_limit) = (small(limit.flaws + 1 - step.later.flaws), small(limit.blacks))
  (crowding_limit, lone_limit) = (u8(limit.crowding), small(limit.lone_answers))
  squares_left = small(step.later.room?.letters else (step.band.rows_left * plan.width))
  overdue = lanes.of(k => u8((squares[k] - squares_left).clamp(0, 255)))
  flaw_room = lanes.of(k => u8((flaw_limit - flaws[k]).clamp(0, any_flaws)))
  @flaw_room = flaw_room
  black_room = lanes.of(k => black_limit - blacks[k])
  lone_room = lanes.of(k => u8((lone_limit - lone[k]).clamp(0, 255)))
  families = plan.menus[step.menu].families
  for number, family in families.all {
    (first, last) = step.ways_to_place(families.has_slots(number))
    for way in first..=last {
      edit placement = @placements[placement_number(number, way)]
      if not step.has_family[number] {
        placement.possible = 0
        continue
      }

      placement.fill_slots(plan, step, family, way, @unplaced)
      crowding = @crowding[Int(way)]
      placement.flaw_room = lanes.of(k => flaw_room[k].saturating_sub(placement.long_entries[k]))
      wins_tie = lanes.mask_of(k => placement.lone_answers[k] < lone_room[k])
      is_tied = lanes.mask_of(k => crowding[k] == crowding_limit)
      is_ahead = lanes.mask_of(k => crowding[k] < crowding_limit)
      placement.black_room = lanes.of(k => {
        tied = if lanes.has(wins_tie, k) { black_room[k] + 1 } else { black_room[k] }
        untied: i16 = if lanes.has(is_ahead, k) { any_blacks } else { 0 }
        if lanes.has(is_tied, k) { tied } else { untied }
      })

      placement.possible &= lanes.mask_of(k => placement.squares[k] >= overdue[k])
        & lanes.mask_of(k => placement.flaw_room[k] != 0)
    }
  }
}

// Rules out the placements that leave more answers of a length than the later rows have slots for.
simd fn Standings.place_due_answers(edit self, plan: Plan, step: Step, batch: Batch, room: Room) {
  families = plan.menus[step.menu].families
  for index, field in batch.fields.unplaced {
    (unplaced, later) = (batch.sheet.count(field), small(room.slots[index]))
    if lanes.mask_of(k => unplaced[k] > later) == 0 { continue }
    for number, family in families.all {
      if not step.has_family[number] { continue }
      (first, last) = step.ways_to_place(families.has_slots(number))
      for way in first..=last {
        slots = later + i16(step.pins.shares[index].slots(way, family.slots(index)))
        @placements[placement_number(number, way)].possible &= lanes.mask_of(
          k => unplaced[k] <= slots
        )
      }
    }
  }
}

// Places answers by the rule in placing.stet. It's only possible if each chosen row gets one.
inline fn Placement.fill_slots(
  edit self,
  plan: Plan,
  step: Step,
  family: Family,
  way: Way,
  unplaced: [Lanes<u8>],
) {
  var own_gets_one = if way == moves.in_neither { u64.max_value() } else { 0 }
  var twin_gets_one = own_gets_one
  var placed = Placed.new(step, [u8(family.long_entries()); lanes.count])
  lone_mask = placing.lone_mask(step.band, way)
  for index, length in plan.lengths() {
    share = step.pins.shares[index]
    slots = u8(share.slots(way, family.slots(index)))
    if slots == 0 { continue }
    (waiting, partners) = (unplaced[index], u8(share.partners(way)))
    taken = lanes.of(k => placing.taken(step, waiting[k], slots))
    (own_turn, twin_turn) = if way == moves.in_both { share.turns() } else { (1, 1) }
    own_gets_one |= lanes.mask_of(k => taken[k] >= own_turn)
    twin_gets_one |= lanes.mask_of(k => taken[k] >= twin_turn)
    placed.add(plan, length, taken, partners != 0, _ => partners, _ => lone_mask)
  }

  @possible = own_gets_one & twin_gets_one
  @squares = placed.squares
  @lone_answers = placed.lone_answers
  @long_entries = placed.long_entries
}

// Returns how many rows the chosen grids try: all that suit each of their columns, taken by itself.
pub fn Standings.count_tries(
  self,
  plan: Plan,
  step: Step,
  chosen: Mask,
  edit census: Census,
) -> Int {
  var allowed = Allowed {}
  for index, track in plan.tracks {
    possible = @outlooks_of(index).possible
    allowed.black[track.right] = possible[0b00] | possible[0b01]
    allowed.white[track.right] = possible[0b11] | possible[0b10]
    allowed.black[track.left] = possible[0b00] | possible[0b10]
    allowed.white[track.left] = possible[0b11] | possible[0b01]
  }

  if step.has_only_palindromes() { return census.palindromes(allowed, chosen) }
  tries = census.rows(allowed, chosen)

  // A grid that's still its own mirror image only tries one of each row and its mirror image.
  halved = chosen & @palindromes
  if halved == 0 { return tries }
  tries - (census.rows(allowed, halved) - census.palindromes(allowed, halved)) / 2
}
