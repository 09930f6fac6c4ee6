// Finds the few options that are worth weighing for a batch, by walking the menu's trie.
//
// Each lane starts with two budgets: how far its score is from the cutoff, and its cost from the
// bound. Each track and each narrow passage takes something from both, and a branch is dropped once
// every lane has run out of one. The sieve may keep an option in vain, but never drops a useful
// one.
//
// While the bound is too far off to matter, the second budget is for words instead (see Pacing).
// If the step has a ration, there's a third budget, for touches (see touch_prices.stet).
import ./guide { Guide }
import ./judge { Lead }
import ./lanes { Lanes, Mask }
import ./menus { Menu }
import ./moves { Option }
import ./pacing { Pacing, Tolls }
import ./plan { Plan }
import ./standings { Standings, placement_number }
import ./steps { Step }
import ./tally { Tally }
import ./touch_prices
import ./tracks { Table }
import ./trie { Node, Trie }

// A budget is one more than what can be spent, so 0 means that a lane is out. A price of 255 stands
// for that or more.
type Amounts { score: Lanes<u8> = [0; lanes.count], cost: Lanes<u8> = [0; lanes.count] }

// A budget this large is never spent.
const boundless = 255

// A flaw takes this much from the cost's budget, and a black square takes 1. No column has as many
// black squares, so the squares that cost a track least also have the lowest price.
const flaw_price = 64

// With room for more flaws than this, a grid's cost would hardly ever rule out a move.
const far_off = 8

// These are a table's fields. Each kind of squares has a price, which is how much more it takes
// than the cheapest.
const score_price = 0
const cost_price = 4
const least_score = 8
const least_flaws = 9
const least_blacks = 10  // This goes with the least flaws.
const most_extra_blacks = 11
const field_count = 12

// What each kind of squares takes in one track, and across its borders with the last.
type Level {
  possible: [Mask; 4] = [0; 4],
  track: [Amounts; 4] = [Amounts {}; 4],
  left_border: [Amounts; 4] = [Amounts {}; 4],
  right_border: [Amounts; 4] = [Amounts {}; 4],
  has_ration: Bool = false,
  touches: touch_prices.Prices = touch_prices.Prices.new(),
}

// A level's nodes are visited this many at a time, which bounds the budgets that have to be kept.
const chunk = 255

// The nodes that are waiting for a visit, each with the place of its parent's budgets.
type Frontier {
  budgets: [Amounts; chunk + 1] = [Amounts {}; chunk + 1],
  touches: [Lanes<u8>; chunk + 1] = [[0; lanes.count]; chunk + 1],  // These are the third budgets.
  nodes: [Node; 4 * chunk + 8] = [Node {}; 4 * chunk + 8],
  parents: [u8; 4 * chunk + 8] = [0; 4 * chunk + 8],
  size: Size = 0,
}

pub type Sieve {
  tables: List<Table<field_count>> = [],  // There's one for each kind of track.
  flaw_score: u8 = 0,                     // This is what a flaw takes from the score's budget.
  levels: List<Level>,
  frontiers: List<Frontier>,

  // The sums of the tracks' least amounts.
  base_score: Lanes<u16> = [0; lanes.count],
  base_flaws: Lanes<u8> = [0; lanes.count],
  base_blacks: Lanes<i16> = [0; lanes.count],
  extra_blacks: Lanes<u8> = [0; lanes.count],

  is_for_words: Bool = false,  // This says what the second budget is for.
  pacing: Pacing,

  finds: Finds,
  marks_before: List<u32>,
  next_word: Size = 0,  // None of the marks before this word is set.
}

pub fn Sieve.new(plan: Plan) -> Sieve {
  word_count = plan.menus.map(mark_words).max() else 0
  Sieve {
    levels: List.filled(plan.tracks.size, Level {}),
    frontiers: List.filled(plan.tracks.size + 1, Frontier {}),
    pacing: Pacing.new(plan),
    finds: Finds { marks: List.filled(word_count, 0) },
    marks_before: List.filled(word_count, 0),
  }
}

// There's a bit for each option.
fn mark_words(menu: Menu) -> Size { moves.option_count(menu.choices.size).ceil_div(64) }

pub fn Sieve.begin_step(edit self, plan: Plan, step: Step, guide: Guide) {
  flaw_score = guide.weights.flaw.to_int_clamped(0, 255)
  @flaw_score = u8(flaw_score)
  for edit level in @levels { level.has_ration = step.ration is not none }
  @tables = plan.kinds.map(kind => {
    Table.new(tracks.outlooks(step.band, kind).map(after => prices(after, flaw_score)))
  })
}

fn prices(after: [Tally; 4], flaw_score: Int) -> [u8; field_count] {
  var entry = [u8(0); field_count], lowest_score = 255, lowest_cost = tally.impossible
  for outlook in after {
    if not outlook.is_possible() { continue }
    rank = tally.rank_of(outlook.cost)
    lowest_score = min(lowest_score, rank.flaws * flaw_score + rank.blacks)
    lowest_cost = min(lowest_cost, outlook.cost)
  }

  least = tally.rank_of(lowest_cost)
  for squares, outlook in after {
    if not outlook.is_possible() { continue }
    rank = tally.rank_of(outlook.cost)
    extra_blacks = rank.blacks - least.blacks
    entry[score_price + squares] = price(rank.flaws * flaw_score + rank.blacks - lowest_score)
    entry[cost_price + squares] = price((rank.flaws - least.flaws) * flaw_price + extra_blacks)
    entry[least_score] = u8(lowest_score)
    entry[least_flaws] = u8(least.flaws)
    entry[least_blacks] = u8(least.blacks)
    entry[most_extra_blacks] = max(entry[most_extra_blacks], u8(max(extra_blacks, 0)))
  }

  entry
}

fn price(amount: Int) -> u8 { u8(min(amount, 255)) }

// Works out the prices for a batch.
pub fn Sieve.prepare(
  edit self,
  plan: Plan,
  step: Step,
  standings: Standings,
  guide: Guide,
  has_cutoff: Bool,
) {
  @price_tracks(plan, step, standings)
  if step.ration is not none {
    for index, track in plan.tracks { @levels[index].touches.prepare(plan, step, standings, track) }
  }

  if not @is_for_words { return }
  @pacing.prepare(plan, step, standings, guide, has_cutoff)
  for index, prices in @pacing.prices {
    for squares in 0..4 { @levels[index].track[squares].cost = prices[squares] }
  }
}

simd fn Sieve.price_tracks(edit self, plan: Plan, step: Step, standings: Standings) {
  // As for the judge, only the black squares can add up to 256.
  var score = [u16(0); lanes.count], blacks = [i16(0); lanes.count]
  var flaws = [u8(0); lanes.count], extra = [u8(0); lanes.count]
  for index, track in plan.tracks {
    found = @tables[track.kind].look_up(standings.states[index / 4][index % 4])
    edit level = @levels[index]
    level.possible = standings.outlooks_of(index).possible
    for squares in 0..4 {
      if squares is 0b01 | 0b10 and step.band.twin != :mirrored { continue }
      level.track[squares].score = found[score_price + squares]
      level.track[squares].cost = found[cost_price + squares]
    }

    score = lanes.of(k => score[k] + u16(found[least_score][k]))
    blacks = lanes.of(k => blacks[k] + i16(found[least_blacks][k]))
    flaws = lanes.of(k => flaws[k] + found[least_flaws][k])
    extra = lanes.of(k => extra[k].saturating_add(found[most_extra_blacks][k]))
  }

  @base_score = score
  @base_flaws = flaws
  @base_blacks = blacks
  @extra_blacks = extra
  @is_for_words =
    lanes.mask_of(k => standings.flaw_room[k].saturating_sub(flaws[k]) <= far_off) == 0
  @price_borders(plan, step, standings)
}

inline fn Sieve.price_borders(edit self, plan: Plan, step: Step, standings: Standings) {
  // If the two sides are always alike, the left pays for both.
  has_right = plan.tracks[0].has_two_columns() and not plan.has_only_palindromes
  times = step.band.row_count() * if plan.has_only_palindromes { 2 } else { 1 }
  score = price(times * @flaw_score)
  cost: u8 = if @is_for_words { 0 } else { price(times * flaw_price) }
  end = if has_right { plan.width - 1 } else { plan.tracks.size - 1 }

  // The border is between column x and the next. In the very middle, it's left to the judge.
  for x in 0..end {
    if has_right and 2 * x + 2 == plan.width { continue }
    edit border = if x + 1 < plan.tracks.size {
      @levels[x + 1].left_border
    } else {
      @levels[plan.width - 1 - x].right_border
    }

    (here, next) = (standings.pinches_at(x), standings.pinches_at(x + 1))
    (bit, next_bit) = (u8(1) << (x % 8), u8(1) << ((x + 1) % 8))
    both_black = Amounts.where_set(here.beside, bit, score, cost)
    border[0b00] = both_black
    border[0b01] = both_black.plus(Amounts.where_set(here.at_end, bit, score, cost))
    border[0b10] = both_black.plus(Amounts.where_set(next.at_start, next_bit, score, cost))
  }
}

inline fn Amounts.plus(self, other: Amounts) -> Amounts {
  Amounts {
    score: lanes.of(k => @score[k].saturating_add(other.score[k])),
    cost: lanes.of(k => @cost[k].saturating_add(other.cost[k])),
  }
}

// Returns the prices in the lanes that have this bit, and nothing in the others.
inline fn Amounts.where_set(bits: Lanes<u8>, bit: u8, score: u8, cost: u8) -> Amounts {
  Amounts {
    score: lanes.of(k => if bits[k] & bit != 0 { score } else { 0 }),
    cost: lanes.of(k => if bits[k] & bit != 0 { cost } else { 0 }),
  }
}

// A batch's verdicts are all held until its offers can be put in order, so it can't have more leads
// than this at a time.
pub const most_leads = 2048

// Finds the options that may be worth making in any of the chosen lanes, which all have to be taken
// before the next call. If there are several lanes and too many options, it returns false instead.
pub fn Sieve.sift(
  edit self,
  plan: Plan,
  step: Step,
  standings: Standings,
  guide: Guide,
  chosen: Mask,
  cutoff: u32,
) -> Bool {
  menu = plan.menus[step.menu]
  tolls: Tolls = if @is_for_words { @pacing.tolls } else { [0; 16] }
  (@finds.size, @finds.chosen, @next_word) = (0, chosen, 0)
  for first in 0..menu.families.all.size by chunk {
    @plant(menu, step, standings, guide, chosen, cutoff, first)
    descend(
      menu.trie,
      @levels,
      tolls,
      0,
      edit @frontiers[0],
      edit @frontiers[1],
      edit @frontiers[2..],
      edit @finds,
    )
  }

  @finds.size <= most_leads
}

// Replaces the leads with the next that were found, in the menu's order, and says if there are any.
pub fn Sieve.take_leads(edit self, menu: Menu, edit leads: List<Lead>) -> Bool {
  (words, is_for_one_lane) = (mark_words(menu), @finds.is_for_one_lane())
  edit marks = @finds.marks[..words]
  leads.truncate(@finds.size)
  if @finds.size > 0 {
    leads.grow_to(@finds.size, Lead {})
    put_in_order(@finds.leads[..@finds.size], edit marks, edit @marks_before[..words], edit leads)
    @finds.size = 0
  } else if is_for_one_lane {
    while leads.size < most_leads and @next_word < words {
      bits = marks[@next_word]
      if bits == 0 {
        @next_word += 1
      } else {
        leads.push(Lead {
          option: Option(64 * @next_word + bits.trailing_zeros()),
          lanes: @finds.chosen,
        })

        marks[@next_word] = bits & (bits - 1)
      }
    }
  }

  not leads.is_empty()
}

inline fn mark(found: [Lead], edit marks: [u64]) {
  for lead in found {
    marks[u32(lead.option) / 64] |= u64(1) << (u32(lead.option) % 64)
  }
}

// An option's place is the number of marks before its own.
simd fn put_in_order(found: [Lead], edit marks: [u64], edit before: [u32], edit ordered: [Lead]) {
  require before.size == marks.size

  mark(found, edit marks)
  var total = 0
  for word, bits in marks {
    before[word] = u32.wrap(total)
    total += bits.count_ones()
  }

  for lead in found {
    below = marks[u32(lead.option) / 64] & ((u64(1) << (u32(lead.option) % 64)) - 1)
    ordered[before[u32(lead.option) / 64] + below.count_ones()] = lead
  }

  marks.fill(0)
}

// Gives each family's root the largest budgets that any way of placing its answers has.
simd fn Sieve.plant(
  edit self,
  menu: Menu,
  step: Step,
  standings: Standings,
  guide: Guide,
  chosen: Mask,
  cutoff: u32,
  first_family: Size,
) {
  ceiling = Guide.ceiling(cutoff)
  edit frontier = @frontiers[0]
  frontier.size = 0
  for place, root in menu.trie.roots[first_family..].first_items(chunk) {
    number = first_family + place
    if root.child_count == 0 { continue }
    var open = u64(0), squares = [u8(0); lanes.count], flaw_room = [u8(0); lanes.count]
    var long_entries = [u8(255); lanes.count], crowding = [u8(255); lanes.count]
    var black_room = [i16(0); lanes.count]
    (first, last) = step.ways_to_place(menu.families.has_slots(number))
    for way in first..=last {
      placement = standings.placements[placement_number(number, way)]
      if placement.possible & chosen == 0 { continue }
      open |= placement.possible & chosen
      squares = lanes.of(k => max(squares[k], placement.squares[k]))
      long_entries = lanes.of(k => min(long_entries[k], placement.long_entries[k]))
      crowding = lanes.of(k => min(crowding[k], standings.crowding[Int(way)][k]))
      flaw_room = lanes.of(k => max(flaw_room[k], placement.flaw_room[k]))
      black_room = lanes.of(k => max(black_room[k], placement.black_room[k]))
    }

    if open == 0 { continue }
    slack = lanes.of(k => {
      ceiling - guide.floor(
        flaws: standings.flaws[k] + F32(long_entries[k]),
        crowding: F32(crowding[k]),
        blacks: standings.blacks[k] + F32(@base_score[k]),
        unplaced_squares: standings.unplaced_squares[k] - F32(squares[k]),
      )
    })

    scores = lanes.of(k => u8(slack[k].to_int_clamped(0, boundless)))
    frontier.budgets[place] = Amounts {
      score: lanes.of(k => if lanes.has(open, k) { scores[k] } else { 0 }),
      cost: if @is_for_words {
        @pacing.budgets(slack)
      } else {
        lanes.of(
          k => cost_budget(
            flaw_room[k].saturating_sub(@base_flaws[k]),
            black_room[k] - @base_blacks[k],
            @extra_blacks[k],
          )
        )
      },
    }

    if step.ration is not none {
      frontier.touches[place] = touch_prices.budgets(standings, guide, slack)
    }

    frontier.write_children(frontier.size, menu.trie.levels[0], root, u8(place))
    frontier.size += root.child_count
  }
}

// The rooms are a placement's, less what the tracks add at the least. A move with fewer flaws than
// it could have may have any number of black squares.
inline fn cost_budget(flaw_room: u8, black_room: i16, extra_blacks: u8) -> u8 {
  (for_flaws, for_any_blacks) = ((i16(flaw_room) - 1) * flaw_price, i16(extra_blacks) + 1)
  at_most = for_flaws + min(black_room, for_any_blacks)
  with_fewer = if flaw_room > 1 { for_flaws - flaw_price + for_any_blacks } else { 0 }
  if flaw_room == 0 { 0 } else { u8(max(at_most, with_fewer).clamp(0, boundless)) }
}

// This writes four, whether or not they're wanted, so that there's no branch to mispredict.
inline fn Frontier.write_children(edit self, at: Size, level: [Node], node: Node, parent: u8) {
  first = Int(node.first_child)
  @nodes[at..at + 4].copy_from(level[first..first + 4])
  @parents[at..][..4].store_le32(0, u32(parent) * 0x01_01_01_01)
}

// What a walk has found. A single lane may have a million leads, so those are only kept as marks.
type Finds {
  chosen: Mask = 0,
  leads: List<Lead> = [],  // This is only ever made longer.
  size: Size = 0,
  marks: List<u64>,  // There's a bit for each option.
}

inline fn Finds.is_for_one_lane(self) -> Bool { @chosen.count_ones() == 1 }

// Visits the waiting nodes, and all that are below them. Once a frontier is done with, a deeper
// level takes it over, so that a walk mostly stays in the same memory.
fn descend(
  trie: Trie,
  levels: [Level],
  tolls: Tolls,
  level: Size,
  edit waiting: Frontier,
  edit next: Frontier,
  edit spare: [Frontier],
  edit finds: Finds,
) {
  size = waiting.size
  if level + 1 == levels.size {
    finds.leads.grow_to(finds.size + size, Lead {})
    count = visit_leaves(levels[level], tolls, waiting, edit finds.leads[finds.size..])
    if finds.is_for_one_lane() {
      mark(finds.leads[..count], edit finds.marks)
    } else {
      finds.size += count
    }

    return
  }

  for first in 0..size by chunk {
    if finds.size > most_leads { return }
    visit(levels[level], tolls, waiting, first, trie.levels[level + 1], edit next)
    if first + chunk >= size {
      descend(trie, levels, tolls, level + 1, edit next, edit waiting, edit spare, edit finds)
    } else {
      descend(trie, levels, tolls, level + 1, edit next, edit spare[0], edit spare[1..], edit finds)
    }
  }
}

// Visits a chunk of nodes, and fills the next frontier with the children of those that survive.
simd fn visit(
  prices: Level,
  tolls: Tolls,
  waiting: Frontier,
  first: Size,
  below: [Node],
  edit next: Frontier,
) {
  // Each has a loop of its own, so that a search with no limit doesn't pay for one.
  if prices.has_ration {
    visit_each(prices, tolls, waiting, first, below, edit next, has_ration: true)
  } else {
    visit_each(prices, tolls, waiting, first, below, edit next, has_ration: false)
  }
}

inline fn visit_each(
  prices: Level,
  tolls: Tolls,
  waiting: Frontier,
  first: Size,
  below: [Node],
  edit next: Frontier,
  has_ration: Bool,
) {
  require waiting.size <= 4 * chunk

  var kept = 0, size = 0
  for index in first..min(first + chunk, waiting.size) {
    // This lets the compiler drop the guards on the next frontier.
    invariant 0 <= kept <= index - first, 0 <= size <= 4 * kept

    node = waiting.nodes[index]
    budgets = prices.charge(node, waiting.budgets[waiting.parents[index]])
    var open = budgets.open_lanes(tolls[node.most_entries()])
    if has_ration {
      touches = prices.touches.charge(node, waiting.touches[waiting.parents[index]])
      open &= lanes.mask_of(k => touches[k] != 0)
      next.touches[kept] = touches
    }

    survives = open != 0
    next.budgets[kept] = budgets
    next.write_children(size, below, node, u8(kept))
    kept += Int(survives)
    size += Int(survives) * node.child_count
  }

  next.size = size
}

// Returns how many leads it found.
simd fn visit_leaves(prices: Level, tolls: Tolls, waiting: Frontier, edit found: [Lead]) -> Size {
  require waiting.size <= 4 * chunk

  var count = 0
  for index in 0..waiting.size {
    node = waiting.nodes[index]
    var open = prices.charge(node, waiting.budgets[waiting.parents[index]])
      .open_lanes(tolls[node.most_entries()])
    if prices.has_ration {
      touches = prices.touches.charge(node, waiting.touches[waiting.parents[index]])
      open &= lanes.mask_of(k => touches[k] != 0)
    }

    found[count] = Lead { option: Option(node.first_child), lanes: open }
    count += Int(open != 0)
  }

  count
}

inline fn Level.charge(self, node: Node, had: Amounts) -> Amounts {
  track = @track[node.squares()]
  left = @left_border[node.left_border]
  right = @right_border[node.right_border]
  allowed = @possible[node.squares()]
  Amounts {
    score: lanes.of(k => {
      rest = spend(had.score[k], track.score[k], left.score[k], right.score[k])
      if lanes.has(allowed, k) { rest } else { 0 }
    }),
    cost: lanes.of(k => spend(had.cost[k], track.cost[k], left.cost[k], right.cost[k])),
  }
}

inline fn Amounts.open_lanes(self, toll: u8) -> Mask {
  lanes.mask_of(k => (@score[k] != 0) & (@cost[k] > toll))
}

inline fn spend(budget: u8, a: u8, b: u8, c: u8) -> u8 {
  if budget == boundless {
    budget
  } else {
    budget.saturating_sub(a.saturating_add(b).saturating_add(c))
  }
}
