// Works out exactly how a move would turn out for each grid of a batch. It counts in bytes, and
// then scores only those quarters of the batch in which the move is still allowed.
part proofs/sums

import masks
import ./batch { Batch }
import ./bridges
import ./floods
import ./guide { Guide }
import ./lanes { Lane, Lanes, Mask }
import ./menus { Choice }
import ./moves { Move, Option }
import ./passages
import ./pattern { Rank }
import ./plan { Plan }
import ./rations
import ./request { Side, max_side }
import ./rows { Row }
import ./standings { Standings, any_blacks, any_flaws, any_words, placement_number }
import ./steps { Step }
import ./tally
import ./tracks { Outlook, Outlooks }

// An option, and the lanes in which it may be worth making.
pub data Lead { option: Option = 0, lanes: Mask = 0 }

// What an option's row adds to each lane's standing, with no answers put in.
data Sums {
  flaws: Lanes<u8> = [0; lanes.count],
  blacks: Lanes<i16> = [0; lanes.count],
  fewest_words: Lanes<u8> = [0; lanes.count],
  most_words: Lanes<u8> = [0; lanes.count],
}

// The lanes in which a move is worth making.
pub data Verdict {
  move: Move = 0,
  row: Row = 0,
  sums: u32 = 0,
  placement: u32 = 0,
  chosen: Mask = 0,
  doubtful: Mask = 0,  // Only a flood can tell if these stay connected.
}

// Sixteen of a verdict's lanes. The lowest two bits say which, and the verdict's number is above
// them.
type Quarter = distinct u32

inline fn quarter_of(verdict: Size, quarter: Int) -> Quarter { Quarter.wrap(4 * verdict + quarter) }

inline fn Quarter.verdict(self) -> u32 { u32(self) >> 2 }

inline fn Quarter.first_lane(self) -> Int { Int(16 * (u32(self) & 3)) }

// The lists are only ever made longer, so that their memory serves one batch after another.
pub type Judge {
  sums: List<Sums> = [],
  slots: List<Verdict> = [],
  size: Size = 0,
  pub readonly scores: List<Lanes<u32>> = [],  // There's one for each verdict.
  quarters: List<Quarter> = [],
}

pub fn Judge.new() -> Judge { Judge {} }

pub fn Judge.verdicts(self) -> [Verdict] { @slots[..@size] }

// Gives a verdict on each of these leads' moves that's allowed in any of their lanes. The grid has
// to be able to hold the answers and the right number of words, and cost less than the bound.
pub fn Judge.count(edit self, plan: Plan, step: Step, standings: Standings, leads: [Lead]) {
  choices = plan.menus[step.menu].choices
  @sums.grow_to(leads.size, Sums {})
  add_up(standings, choices, leads, step.band.row_count() == 2, edit @sums[..leads.size])

  // An option that holds answers may suit every way but one.
  @slots.grow_to((moves.way_count - 1) * leads.size, Verdict {})
  @size = allow(step, standings, choices, leads, @sums[..leads.size], edit @slots)
}

simd fn add_up(
  standings: Standings,
  choices: [Choice],
  leads: [Lead],
  is_doubled: Bool,
  edit all_sums: [Sums],
) {
  require all_sums.size == leads.size
  require standings.outlooks.size <= 8, standings.pinches.size <= 2
  require standings.outlooks.sum(columns_of) <= max_side

  for number, lead in leads {
    all_sums[number] = sums_of(standings, choices[lead.option.choice()], is_doubled)
  }
}

inline fn columns_of(four: [Outlooks; 4]) -> Int {
  four[0].columns + four[1].columns + four[2].columns + four[3].columns
}

// Guards here would slow the whole search, so it's proved instead that nothing wraps.
inline fn sums_of(standings: Standings, choice: Choice, is_doubled: Bool) -> Sums {
  spec fours = standings.outlooks
  proved require fours.size <= 8, standings.pinches.size <= 2
  proved require fours.sum(columns_of) <= max_side
  claim every k in 0..lanes.count {
    exact = with_tracks(of_row(standings, choice.row, is_doubled, k), fours, choice.squares, k)
    result.agrees(k, exact) and is_below_limits(exact)
  }

  passage_count = narrow_passages(standings, choice.row)
  var flaws = lanes.of(k => passage_count[k] +% if is_doubled { passage_count[k] } else { 0 })
  across = u8.wrap(rows.starts(choice.row).count_ones() << Int(is_doubled))
  var fewest = lanes.of(_ => across), most = lanes.of(_ => across)
  var blacks = lanes.of(_ => i16(0)), remaining = choice.squares
  proof few_entries(choice.row)
  for index, four in standings.outlooks {
    invariant index == 8 or remaining == choice.squares >> (8 * index)
    invariant every k in 0..lanes.count {
      exact =
        with_tracks(of_row(standings, choice.row, is_doubled, k), fours[..index], choice.squares, k)
      Sums { flaws, blacks, fewest_words: fewest, most_words: most }.agrees(k, exact)
        and is_within(exact, fours[..index].sum(columns_of))
    }

    prove fours[..index].sum(columns_of) + columns_of(four) <= max_side
    a = four[0].after(Int(remaining & 3))
    b = four[1].after(Int((remaining >> 2) & 3))
    c = four[2].after(Int((remaining >> 4) & 3))
    d = four[3].after(Int((remaining >> 6) & 3))
    flaws = lanes.of(k => {
      flaws[k]
        .saturating_add(a.flaws[k])
        .saturating_add(b.flaws[k])
        .saturating_add(c.flaws[k])
        .saturating_add(d.flaws[k])
    })

    blacks =
      lanes.of(k => blacks[k] +% i16(a.blacks[k] +% b.blacks[k] +% c.blacks[k] +% d.blacks[k]))
    fewest = lanes.of(k => fewest[k] +% a.fewest[k] +% b.fewest[k] +% c.fewest[k] +% d.fewest[k])
    most = lanes.of(k => most[k] +% a.most[k] +% b.most[k] +% c.most[k] +% d.most[k])
    remaining >>= 8
  }

  Sums { flaws, blacks, fewest_words: fewest, most_words: most }
}

inline fn narrow_passages(standings: Standings, row: Row) -> Lanes<u8> {
  proved require standings.pinches.size <= 2
  claim every k in 0..lanes.count {
    result[k] == passages_in(standings, row, k, 2 * standings.pinches.size)
  }

  var count = lanes.of(_ => u8(0)), edges = passages.Edges.of(row)
  for index, halves in standings.pinches {
    invariant edges == edges_from(row, 2 * index)

    for half in 0..2 {
      invariant edges == edges_from(row, 2 * index + half)
      invariant every k in 0..lanes.count {
        count[k] == passages_in(standings, row, k, 2 * index + half)
      }

      pinches = halves[half]
      count = lanes.of(k => {
        count[k] +% edges.passages(pinches.beside[k], pinches.at_start[k], pinches.at_end[k])
      })

      edges = edges.next_eight()
    }
  }

  count
}

// Returns the number of verdicts.
simd fn allow(
  step: Step,
  standings: Standings,
  choices: [Choice],
  leads: [Lead],
  all_sums: [Sums],
  edit verdicts: [Verdict],
) -> Size {
  require all_sums.size == leads.size

  var size = 0
  for number, lead in leads {
    option = lead.option
    (choice, sums) = (choices[option.choice()], all_sums[number])

    // Of a pattern and its mirror image, only one is searched for.
    open = (if choice.is_second_image { lead.lanes & ~standings.palindromes } else { lead.lanes })
      & lanes.mask_of(k => sums.fewest_words[k] < standings.word_room[k])
      & lanes.mask_of(k => sums.most_words[k] >= standings.words_needed[k])
    needed = lanes.of(k => sums.flaws[k].saturating_add(1))

    is_themed = option.is_themed()
    family = u32(if is_themed { choice.family } else { u16(choice.long_entries) })
    (first, last) = step.ways_to_place(is_themed)
    for way in first..=last {
      place = placement_number(family, way)
      placement = standings.placements[place]
      just_fits = lanes.mask_of(k => needed[k] == placement.flaw_room[k])
        & lanes.mask_of(k => sums.blacks[k] < placement.black_room[k])
      fits = just_fits | lanes.mask_of(k => needed[k] < placement.flaw_room[k])
      allowed = open & placement.possible & fits

      // This is written in any case, so that there's no branch to mispredict.
      verdicts[size] = Verdict {
        move: moves.move_of(option.choice(), way),
        row: choice.row,
        sums: u32(number),
        placement: u32(place),
        chosen: allowed,
      }

      size += Int(allowed != 0)
    }
  }

  size
}

// Scores the verdicts, and keeps the lanes that score less than the cutoff, keep to any ration and
// stay connected. This isn't for the last step, where it takes a flood to tell, and a grid goes by
// its cost.
pub fn Judge.score(
  edit self,
  plan: Plan,
  batch: Batch,
  standings: Standings,
  guide: Guide,
  cutoff: u32,
) {
  @scores.grow_to(@size, [0; lanes.count])
  @quarters.grow_to(4 * @size, 0)
  var count = 0
  for number, verdict in @slots[..@size] {
    for quarter in 0..4 {
      @quarters[count] = quarter_of(number, quarter)
      count += Int(u16.wrap(verdict.chosen >> (16 * quarter)) != 0)
    }
  }

  doubts = score_quarters(
    plan.steps[batch.depth],
    plan.width,
    standings,
    guide,
    cutoff,
    @sums,
    @quarters[..count],
    edit @slots,
    edit @scores,
  )
  if doubts != 0 { @settle_doubts(plan, batch) }
}

// Returns the lanes that have any doubtful move.
simd fn score_quarters(
  step: Step,
  width: Side,
  standings: Standings,
  guide: Guide,
  cutoff: u32,
  all_sums: [Sums],
  quarters: [Quarter],
  edit verdicts: [Verdict],
  edit all_scores: [Lanes<u32>],
) -> Mask {
  var doubts = u64(0)
  fewest_later = F32(step.later.words.fewest_words)
  spread_later = F32(step.later.words.most_words - step.later.words.fewest_words)
  for quarter in quarters {
    edit verdict = verdicts[quarter.verdict()]
    first = quarter.first_lane()
    (sums, placement) = (all_sums[verdict.sums], standings.placements[verdict.placement])
    crowding = standings.crowding[Int(verdict.move.way())]
    var darkness = [F32(0.0); 16]
    if step.ration is not none {
      verdict.chosen &= ~over_ration(
        step,
        width,
        standings,
        guide,
        verdict.row,
        first,
        edit darkness,
      )
    }

    var scores = [u32(0); 16]
    for lane in 0..16 {
      // A lane that's ruled out is scored too, and its flaws are already at 255.
      k = first + lane
      fewest = F32(sums.fewest_words[k])
      scores[lane] = guide.score(
        flaws: standings.flaws[k] + F32(sums.flaws[k].saturating_add(placement.long_entries[k])),
        crowding: F32(crowding[k]),
        blacks: standings.blacks[k] + F32(sums.blacks[k]),
        fewest_words: standings.words[k] + (fewest + fewest_later),
        word_spread: spread_later + (F32(sums.most_words[k]) - fewest),
        unplaced_squares: standings.unplaced_squares[k] - F32(placement.squares[k]),
        darkness: darkness[lane],
      )
    }

    for lane in 0..16 { all_scores[quarter.verdict()][first + lane] = scores[lane] }
    row = verdict.row
    too_high = u64(masks.bitmask_x16(lane => scores[lane] >= cutoff)) << first
    cut = u64(masks.bitmask_x16(lane => {
      not bridges.are_continued(
        standings.bridges[first + lane],
        standings.newest[first + lane],
        row,
      )
    })) << first

    allowed = verdict.chosen & ~too_high
    verdict.chosen = allowed & ~cut
    verdict.doubtful |= allowed & cut & standings.tangled
    doubts |= verdict.doubtful
  }

  doubts
}

// Returns the lanes that can't afford this row, among the quarter that starts at the first. It also
// gives each of that quarter its darkness.
inline fn over_ration(
  step: Step,
  width: Side,
  standings: Standings,
  guide: Guide,
  row: Row,
  first: Int,
  edit darkness: [F32; 16],
) -> Mask {
  (times, blacks) = (F32(step.band.row_count()), F32(rations.blacks_in(row, width)))
  var spare = [F32(0.0); 16]
  for lane in 0..16 {
    touches = F32(u8(rations.touches_added_by(standings.newest[first + lane], row, width)))
    spare[lane] = F32(standings.spare_touches[first + lane]) - times * touches
    darkness[lane] = guide.darkness(spare[lane])
  }

  u64(masks.bitmask_x16(lane => {
    (spare[lane] < 0.0) | (F32(standings.spare_blacks[first + lane]) < times * blacks)
  })) << first
}

fn Judge.settle_doubts(edit self, plan: Plan, batch: Batch) {
  band = plan.steps[batch.depth].band
  for edit verdict in @slots[..@size] {
    rows.each_bit(verdict.doubtful, lane => {
      grid = batch.rows_with(plan, lane, verdict.row)

      // The other half is connected already, and so is the gap.
      half = if band.inward == 1 { grid[..band.y + 2] } else { grid[band.y - 1..plan.height] }
      verdict.chosen |= u64(floods.is_connected(half)) << lane
    })
  }
}

// Returns a grid's cost after the last step, but for the passages where its two halves meet.
pub fn Judge.cost(self, batch: Batch, standings: Standings, verdict: Verdict, lane: Lane) -> Int {
  (sums, placement) = (@sums[verdict.sums], standings.placements[verdict.placement])
  flaws = Int(batch.sheet.get_one(batch.fields.flaws, lane))
    + sums.flaws[lane]
    + placement.long_entries[lane]
  blacks = Int(batch.sheet.get_one(batch.fields.blacks, lane)) + sums.blacks[lane]
  lone_answers =
    Int(batch.sheet.get_one(batch.fields.lone_answers, lane)) + placement.lone_answers[lane]
  crowding = standings.crowding[Int(verdict.move.way())][lane]
  tally.cost_of(Rank { flaws, crowding, blacks, lone_answers })
}
