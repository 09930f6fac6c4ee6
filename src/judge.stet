// Works out exactly how a move would turn out for each grid of a batch.
import hint
import ./batch { Batch, Move, Placed }
import ./bridges { Bridges }
import ./census { Allowed, Census }
import ./floods
import ./guide { Guide }
import ./lanes { Lane, Lanes, Mask }
import ./passages
import ./plan { Plan, Step }
import ./rows { Row }
import ./tally { ShortCost }
import ./themes
import ./tracks { Outlooks }

// The lanes in which a move is worth making, and its score in each. In the last step there's
// nothing left to guess, so a score is a short cost.
pub data Verdict { move: Move = 0, chosen: Mask = 0, scores: Lanes<u32> = [0; lanes.count] }

// How the grids would stand after a row of one family, with answers put in one way, if the row did
// nothing else.
pub data Placement {
  possible: Mask = 0,
  cost: Lanes<ShortCost> = [0; lanes.count],
  lone_answers: Lanes<u32> = [0; lanes.count],
  lateness: Lanes<F32> = [0.0; lanes.count],
}

// This has all that's the same for each move of a batch. None of its counts comes near 2^16.
pub type Judge {
  pub readonly outlooks: List<Outlooks>,  // There's one for each track.
  // A family's are at four times its number, plus the last two bits of a move.
  pub readonly placements: List<Placement>,
  pub readonly pinched_beside: Lanes<Row> = [0; lanes.count],
  pub readonly pinched_at_start: Lanes<Row> = [0; lanes.count],
  pub readonly pinched_at_end: Lanes<Row> = [0; lanes.count],
  newest: Lanes<Row> = [0; lanes.count],
  bridges: Lanes<Bridges> = [0; lanes.count],
  words: Lanes<u32> = [0; lanes.count],
  tangled: Mask = 0,
  palindromes: Mask = 0,
  pub readonly limit: ShortCost = 0,
  census: Census,
}

pub fn Judge.new(plan: Plan) -> Judge {
  family_count = plan.menus.map(menu => menu.families.all.size).max() else 0
  Judge {
    outlooks: List.filled(plan.tracks.size, Outlooks.new()),
    placements: List.filled(4 * family_count, Placement {}),
    census: Census.new(plan.width, plan.shortest),
  }
}

// Prepares for the batch's next step, after which a grid has to cost less than the bound.
pub simd fn Judge.prepare(edit self, plan: Plan, batch: Batch, guide: Guide, bound: Int) {
  step = plan.steps[batch.depth]
  for index, track in plan.tracks {
    @outlooks[index].look_up(step.outlooks[Int(track.is_pair())], batch.states(step, index))
  }

  (before, newest, spans) = (batch.outside(plan, 2), batch.outside(plan, 1), batch.bridges(step))
  @pinched_beside = lanes.of(k => passages.pinched_beside(before[k], newest[k]))
  @pinched_at_start = lanes.of(k => passages.pinched_at_start(before[k], newest[k]))
  @pinched_at_end = lanes.of(k => passages.pinched_at_end(before[k], newest[k]))
  @newest = newest
  @bridges = spans
  @words = batch.sheet.get(batch.fields.words)
  @tangled = lanes.wide_mask_of(k => bridges.is_tangled(spans[k]))
  is_palindrome = batch.sheet.get(batch.fields.is_palindrome)
  @palindromes = lanes.wide_mask_of(k => is_palindrome[k] != 0)
  @limit = tally.short_limit(bound)
  @place_answers(plan, batch, guide, tally.lone_answers_of(bound))
}

inline fn Judge.place_answers(edit self, plan: Plan, batch: Batch, guide: Guide, lone_limit: u32) {
  step = plan.steps[batch.depth]
  sheet = batch.sheet
  fields = batch.fields
  squares_left = u32(step.rows_left * plan.width)
  for number, family in plan.menus[step.menu].families.all {
    (first, end) = step.ways_to_place(family.has_slots())
    for way in first..end {
      edit placement = @placements[4 * number + way]
      row_count = u32(way.count_ones())

      // Each chosen row has to get an answer, and a twin only gets the second of a length.
      var placed = Placed {}, possible = if way == 0 { u64.max_value() } else { 0 }
      for index, length in plan.lengths() {
        slots = row_count * family.slots(index)
        if slots == 0 { continue }
        unplaced = sheet.get(fields.unplaced[index])
        possible |= lanes.wide_mask_of(k => unplaced[k] >= row_count)
        placed.add(plan, step, length, lanes.of(k => min(unplaced[k], slots)), _ => way == 3)
      }

      had = sheet.get(fields.unplaced_squares)
      squares = lanes.of(k => had[k] -% placed.squares[k])
      placement.possible = possible & lanes.wide_mask_of(k => squares[k] <= squares_left)
      if placement.possible == 0 { continue }

      (flaws, blocks) = (sheet.get(fields.flaws), sheet.get(fields.blocks))
      (theme_rows, lone) = (sheet.get(fields.theme_rows), sheet.get(fields.lone_answers))
      chosen_rows = step.theme_rows(plan.height, u32(way))
      long_entries = u32(step.row_count()) * family.long_entries()
      placement.lone_answers = lanes.of(k => lone[k] +% placed.lone[k])
      placement.lateness = lanes.of(k => guide.lateness(u16.wrap(squares[k])))
      placement.cost = lanes.of(
        k => tally.short_cost(
          flaws[k] +% long_entries -% placed.long[k],
          u32(themes.crowding(theme_rows[k] | chosen_rows, plan.height)),
          blocks[k],
          lone[k] +% placed.lone[k] >= lone_limit,
        )
      )
    }
  }
}

// Returns how many rows the chosen grids try: all that suit each of their columns, taken by itself.
pub simd fn Judge.count_tries(edit self, plan: Plan, step: Step, chosen: Mask) -> Int {
  var allowed = Allowed {}
  for index, track in plan.tracks {
    possible = @outlooks[index].possible
    allowed.black[track.right] = possible[0b00] | possible[0b01]
    allowed.white[track.right] = possible[0b11] | possible[0b10]
    allowed.black[track.left] = possible[0b00] | possible[0b10]
    allowed.white[track.left] = possible[0b11] | possible[0b01]
  }

  if step.has_only_palindromes() { return @census.palindromes(allowed, chosen) }
  tries = @census.rows(allowed, chosen)
  halved = chosen & @palindromes
  if halved == 0 { return tries }
  tries - (@census.rows(allowed, halved) - @census.palindromes(allowed, halved)) / 2
}

// A verdict is only written in, so the list's memory serves one batch after another.
pub type Verdicts { slots: List<Verdict> = [], pub readonly size: Size = 0 }

pub fn Verdicts.new() -> Verdicts { Verdicts {} }
pub fn Verdicts.clear(edit self) { @size = 0 }
pub fn Verdicts.all(self) -> [Verdict] { @slots[..@size] }

// An option is the number of a choice on the menu, times two, plus one if it's to hold answers.
pub type Option = u32

// Adds a verdict for each of these options' moves that's worth making in any of the chosen lanes.
// The grid has to stay connected, be able to hold the answers and the right number of words, cost
// less than the bound, and score less than the cutoff.
pub simd fn Judge.weigh(
  self,
  plan: Plan,
  batch: Batch,
  guide: Guide,
  options: [Option],
  chosen: Mask,
  cutoff: u32,
  edit verdicts: Verdicts,
) {
  step = plan.steps[batch.depth]
  menu = plan.menus[step.menu]
  times = u32(step.row_count())
  (fewest_allowed, most_allowed) =
    (u32(min(plan.words.fewest, 1 << 16)), u32(min(plan.words.most, 1 << 16)))
  verdicts.slots.grow_to(verdicts.size + 3 * options.size, Verdict {})
  for option in options {
    choice = menu.choices[option >> 1]
    row = choice.row
    var open = chosen

    // Of a pattern and its mirror image, only one is searched for.
    if @palindromes != 0 and rows.mirrored(row, plan.width) < row { open &= ~@palindromes }

    // No sum of outlooks reaches 256, apart from their black squares.
    var flaws = [u8(0); lanes.count], blocks = [u16(0); lanes.count]
    var fewest = [u8(0); lanes.count], most = [u8(0); lanes.count]
    for index, track in plan.tracks {
      (outlooks, squares) = (@outlooks[index], track.squares(row))
      open &= outlooks.possible[squares]
      flaws = lanes.of(k => flaws[k] +% outlooks.flaws(squares)[k])
      blocks = lanes.of(k => blocks[k] +% u16(outlooks.blocks(squares)[k]))
      fewest = lanes.of(k => fewest[k] +% outlooks.fewest_words(squares)[k])
      most = lanes.of(k => most[k] +% outlooks.most_words(squares)[k])
    }

    across = times * u32(rows.starts(row).count_ones())
    (low, high) =
      (across + u32(step.rows_left), across + u32(step.rows_left * plan.unfilled_row.most_words()))
    fewest_words = lanes.of(k => @words[k] +% low +% u32(fewest[k]))
    most_words = lanes.of(k => @words[k] +% high +% u32(most[k]))
    open &= lanes.wide_mask_of(
      k => (fewest_words[k] <= most_allowed) & (most_words[k] >= fewest_allowed)
    )
    drift = lanes.of(k => guide.drift(i32.wrap(fewest_words[k]), i32.wrap(most_words[k])))
    extra = lanes.of(k => {
      narrow = passages.made_by(@pinched_beside[k], @pinched_at_start[k], @pinched_at_end[k], row)
      tally.short_cost(u32(flaws[k]) + (narrow <<% (times - 1)), 0, u32(blocks[k]), false)
    })

    // Where the two halves meet, it takes a flood to tell.
    if step.rows_left > 0 {
      cut = lanes.wide_mask_of(k => not bridges.are_continued(@bridges[k], @newest[k], row))
      doubtful = open & cut & @tangled
      open &= ~cut
      if doubtful != 0 { open |= still_connected(plan, batch, row, doubtful) }
    }

    is_themed = option & 1 == 1
    family = Int(if is_themed { choice.family } else { choice.long_entries })
    (first, end) = step.ways_to_place(is_themed)
    for way in first..end {
      placement = @placements[4 * family + way]
      if placement.possible & open == 0 { continue }
      costs = lanes.of(k => placement.cost[k] +% extra[k])
      var worthwhile = open & placement.possible & lanes.wide_mask_of(k => costs[k] < @limit)
      edit verdict = verdicts.slots[verdicts.size]
      if step.rows_left > 0 {
        scores = lanes.of(k => guide.score(costs[k], drift[k], placement.lateness[k]))
        worthwhile &= lanes.wide_mask_of(k => scores[k] < cutoff)
        verdict.scores = scores
      } else {
        verdict.scores = costs
      }

      verdict.move = 4 * (option >> 1) + u32(way)
      verdict.chosen = worthwhile
      verdicts.size += Int(worthwhile != 0)
    }
  }
}

fn still_connected(plan: Plan, batch: Batch, row: Row, doubtful: Mask) -> Mask {
  hint.no_inline()
  var connected = u64(0)
  rows.each_bit(doubtful, lane => {
    connected |= u64(floods.is_connected(batch.rows_with(plan, lane, row)[..plan.height])) << lane
  })

  connected
}

// Returns a grid's cost after the last step, but for the passages where its two halves meet.
pub fn Judge.last_cost(self, plan: Plan, step: Step, verdict: Verdict, lane: Lane) -> Int {
  (choice, way) = (plan.menus[step.menu].choices[verdict.move >> 2], verdict.move & 3)
  family = Int(if way != 0 { choice.family } else { choice.long_entries })
  tally.full_cost(verdict.scores[lane], @placements[4 * family + way].lone_answers[lane])
}
