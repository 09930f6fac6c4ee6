// Finds the few options that are worth weighing for a batch, by walking the menu's trie.
//
// Each lane starts with two budgets: how far its score is from the cutoff, and its cost from the
// bound. Each track and each narrow passage takes something from both, and a branch is dropped once
// every lane has run out of one. The sieve may keep an option in vain, but never drops a useful
// one.
import ./guide { Guide }
import ./judge { Option }
import ./lanes { Lanes, Mask }
import ./plan { Plan, Step }
import ./standings { Standings }
import ./tally { Tally }
import ./tracks { Table }
import ./trie { Node }

// A budget is one more than what can be spent, so 0 means that a lane is out. A price of 255 stands
// for that or more.
type Amounts { score: Lanes<u8> = [0; lanes.count], cost: Lanes<u8> = [0; lanes.count] }

// A budget this large is never spent.
const boundless = 255

// A flaw takes this much from the cost's budget, and a black square takes 1. No column has as many
// black squares, so the squares that cost a track least also have the lowest price.
const flaw_price = 64

// These are a table's fields. A price is for each kind of squares, beyond what the cheapest comes
// to.
const score_price = 0
const cost_price = 4
const least_score = 8
const least_flaws = 9
const least_blocks = 10  // This goes with the least flaws.
const most_extra_blocks = 11
const field_count = 12

// The next nodes to visit, each with the place of its parent's budgets.
type Visit { node: u32, parent: u32 }

// What each kind of squares takes in one track, and across its borders with the last.
type Level {
  track: [Amounts; 4] = [Amounts {}; 4],
  left_border: [Amounts; 4] = [Amounts {}; 4],
  right_border: [Amounts; 4] = [Amounts {}; 4],
}

// A level's nodes are visited this many at a time, which bounds the budgets that have to be kept.
const chunk = 256

type Frontier { budgets: List<Amounts>, visits: List<Visit>, visit_count: Size = 0 }

fn Frontier.new(size: Size) -> Frontier {
  Frontier {
    budgets: List.filled(size + 1, Amounts {}),
    visits: List.filled(4 * (size + 1), Visit { node: 0, parent: 0 }),
  }
}

pub type Sieve {
  // The first is for a single column, and the second for a pair.
  tables: List<Table<field_count>> = [],
  flaw_score: u8 = 0,  // This is what a flaw takes from the score's budget.
  levels: List<Level>,
  frontiers: List<Frontier>,  // These have the visits to each level, and last those to the options.

  // The sums of the tracks' least amounts.
  base_score: Lanes<u16> = [0; lanes.count],
  base_flaws: Lanes<u8> = [0; lanes.count],
  base_blocks: Lanes<i16> = [0; lanes.count],
  extra_blocks: Lanes<u8> = [0; lanes.count],

  found: List<Option> = [],
  marks: List<u64>,  // There's a bit for each option, and between calls none is set.
  marks_before: List<u32>,
}

pub fn Sieve.new(plan: Plan) -> Sieve {
  word_count = plan.menus.map(menu => menu.choices.size.ceil_div(32)).max() else 0
  Sieve {
    levels: List.filled(plan.tracks.size, Level {}),
    frontiers: List.filled_by(
      plan.tracks.size + 1,
      level => Frontier.new(if level == 0 { plan.most_families() } else { chunk }),
    ),
    marks: List.filled(word_count, 0),
    marks_before: List.filled(word_count, 0),
  }
}

pub fn Sieve.begin_step(edit self, plan: Plan, step: Step, guide: Guide) {
  flaw_score = guide.weights.flaw.to_int_clamped(0, 255)
  @flaw_score = u8(flaw_score)
  @tables = [false, true].map(is_pair => {
    Table.new(tracks.outlooks(plan.columns, step, is_pair).map(after => prices(after, flaw_score)))
  })
}

fn prices(after: [Tally; 4], flaw_score: Int) -> [u8; field_count] {
  var entry = [u8(0); field_count], lowest_score = 255, lowest_cost = tally.impossible
  for outlook in after {
    if not outlook.is_possible() { continue }
    rank = tally.rank_of(outlook.cost)
    lowest_score = min(lowest_score, rank.flaws * flaw_score + rank.blocks)
    lowest_cost = min(lowest_cost, outlook.cost)
  }

  least = tally.rank_of(lowest_cost)
  for squares, outlook in after {
    if not outlook.is_possible() { continue }
    rank = tally.rank_of(outlook.cost)
    extra_blocks = rank.blocks - least.blocks
    entry[score_price + squares] = price(rank.flaws * flaw_score + rank.blocks - lowest_score)
    entry[cost_price + squares] = price((rank.flaws - least.flaws) * flaw_price + extra_blocks)
    entry[least_score] = u8(lowest_score)
    entry[least_flaws] = u8(least.flaws)
    entry[least_blocks] = u8(least.blocks)
    entry[most_extra_blocks] = max(entry[most_extra_blocks], u8(max(extra_blocks, 0)))
  }

  entry
}

fn price(amount: Int) -> u8 { u8(min(amount, 255)) }

// Works out the prices for a batch.
pub simd fn Sieve.prepare(edit self, plan: Plan, step: Step, standings: Standings) {
  // As for the judge, only the black squares can add up to 256.
  var score = [u16(0); lanes.count], blocks = [i16(0); lanes.count]
  var flaws = [u8(0); lanes.count], extra = [u8(0); lanes.count]
  for index, track in plan.tracks {
    found = @tables[Int(track.is_pair())].look_up(standings.outlooks_of(index).states)
    edit level = @levels[index]
    for squares in 0..4 {
      level.track[squares].score = found[score_price + squares]
      level.track[squares].cost = found[cost_price + squares]
    }

    score = lanes.of(k => score[k] +% u16(found[least_score][k]))
    blocks = lanes.of(k => blocks[k] +% i16(found[least_blocks][k]))
    flaws = lanes.of(k => flaws[k] +% found[least_flaws][k])
    extra = lanes.of(k => extra[k].saturating_add(found[most_extra_blocks][k]))
  }

  @base_score = score
  @base_flaws = flaws
  @base_blocks = blocks
  @extra_blocks = extra
  @price_borders(plan, step, standings)
}

inline fn Sieve.price_borders(edit self, plan: Plan, step: Step, standings: Standings) {
  // If the two sides are always alike, the left pays for both.
  has_right = plan.tracks[0].is_pair() and not plan.has_only_palindromes
  times = step.row_count() * if plan.has_only_palindromes { 2 } else { 1 }
  (score, cost) = (price(times * @flaw_score), price(times * flaw_price))
  end = if has_right { plan.width - 1 } else { plan.tracks.size - 1 }

  // The border is between column x and the next. In the very middle, it's left to the judge.
  for x in 0..end {
    if has_right and 2 * x + 2 == plan.width { continue }
    edit border = if x + 1 < plan.tracks.size {
      @levels[x + 1].left_border
    } else {
      @levels[plan.width - 1 - x].right_border
    }

    (here, next) = (standings.pinches_at(x), standings.pinches_at(x + 1))
    (bit, next_bit) = (u8(1) << (x % 8), u8(1) << ((x + 1) % 8))
    both_black = Amounts {}.plus_where(here.beside, bit, score, cost)
    border[0b00] = both_black
    border[0b01] = both_black.plus_where(here.at_end, bit, score, cost)
    border[0b10] = both_black.plus_where(next.at_start, next_bit, score, cost)
  }
}

inline fn Amounts.plus_where(self, bits: Lanes<u8>, bit: u8, score: u8, cost: u8) -> Amounts {
  Amounts {
    score: lanes.of(k => if bits[k] & bit != 0 {
      @score[k].saturating_add(score)
    } else {
      @score[k]
    }),
    cost: lanes.of(k => if bits[k] & bit != 0 { @cost[k].saturating_add(cost) } else { @cost[k] }),
  }
}

// Lists in order the options that may be worth making in any of the chosen lanes. If there are more
// than the limit, it returns false instead.
pub fn Sieve.sift(
  edit self,
  plan: Plan,
  step: Step,
  standings: Standings,
  guide: Guide,
  chosen: Mask,
  cutoff: u32,
  limit: Size,
  edit options: List<Option>,
) -> Bool {
  @found.clear()
  @plant(plan, step, standings, guide, chosen, cutoff)
  @descend(plan.menus[step.menu].trie.levels, standings, 0, limit)
  if @found.size > limit { return false }

  // An option's place is the number of marks before its own.
  marks = plan.menus[step.menu].choices.size.ceil_div(32)
  for option in @found { @marks[option / 64] |= u64(1) << (option % 64) }
  var total = u32(0)
  for word in 0..marks {
    @marks_before[word] = total
    total += u32(@marks[word].count_ones())
  }

  options.truncate(@found.size)
  options.grow_to(@found.size, 0)
  for option in @found {
    below = @marks[option / 64] & ((u64(1) << (option % 64)) - 1)
    options[@marks_before[option / 64] + below.count_ones()] = option
  }

  @marks[..marks].fill(0)
  true
}

// Gives each family's root the largest budgets that any way of placing its answers has.
simd fn Sieve.plant(
  edit self,
  plan: Plan,
  step: Step,
  standings: Standings,
  guide: Guide,
  chosen: Mask,
  cutoff: u32,
) {
  menu = plan.menus[step.menu]
  ceiling = Guide.ceiling(cutoff)
  edit frontier = @frontiers[0]
  frontier.visit_count = 0
  for number, family in menu.families.all {
    root = menu.trie.roots[number]
    if root.child_count() == 0 { continue }
    var open = u64(0), squares = [u8(0); lanes.count], flaw_room = [u8(0); lanes.count]
    var long_entries = [u8(255); lanes.count], crowding = [u8(255); lanes.count]
    var block_room = [i16(0); lanes.count]
    (first, end) = step.ways_to_place(family.has_slots())
    for way in first..end {
      placement = standings.placements[4 * number + way]
      if placement.possible & chosen == 0 { continue }
      open |= placement.possible & chosen
      squares = lanes.of(k => max(squares[k], placement.squares[k]))
      long_entries = lanes.of(k => min(long_entries[k], placement.long_entries[k]))
      crowding = lanes.of(k => min(crowding[k], standings.crowding[way][k]))
      flaw_room = lanes.of(k => max(flaw_room[k], placement.flaw_room[k]))
      block_room = lanes.of(k => max(block_room[k], placement.block_room[k]))
    }

    if open == 0 { continue }
    scores = lanes.of(k => {
      floor = guide.floor(
        flaws: standings.flaws[k] + F32(long_entries[k]),
        crowding: F32(crowding[k]),
        blocks: standings.blocks[k] + F32(@base_score[k]),
        unplaced_squares: standings.unplaced_squares[k] - F32(squares[k]),
      )

      u8((ceiling - floor).to_int_clamped(0, boundless))
    })

    frontier.budgets[number] = Amounts {
      score: lanes.of(k => if lanes.has(open, k) { scores[k] } else { 0 }),
      cost: lanes.of(
        k => cost_budget(
          flaw_room[k].saturating_sub(@base_flaws[k]),
          block_room[k] -% @base_blocks[k],
          @extra_blocks[k],
        )
      ),
    }

    frontier.add_children(root, u32(number), true)
  }
}

// The rooms are a placement's, less what the tracks add at the least. A move with fewer flaws than
// it could have may have any number of black squares.
inline fn cost_budget(flaw_room: u8, block_room: i16, extra_blocks: u8) -> u8 {
  (for_flaws, for_any_blocks) = ((i16(flaw_room) - 1) * flaw_price, i16(extra_blocks) + 1)
  at_most = for_flaws +% min(block_room, for_any_blocks)
  with_fewer = if flaw_room > 1 { for_flaws - flaw_price + for_any_blocks } else { 0 }
  if flaw_room == 0 { 0 } else { u8(max(at_most, with_fewer).clamp(0, boundless)) }
}

// All four places are written, so that there's no branch to mispredict.
inline fn Frontier.add_children(edit self, node: Node, parent: u32, is_alive: Bool) {
  edit visits = @visits[@visit_count..][..4]
  for child in 0..4 {
    visits[child] = Visit { node: node.first_child() + u32(child), parent }
  }

  @visit_count += Int(is_alive) * node.child_count()
}

fn Sieve.descend(edit self, levels: [List<Node>], standings: Standings, level: Size, limit: Size) {
  count = @frontiers[level].visit_count
  for first in 0..count by chunk {
    if @found.size > limit { return }
    visit(
      levels[level],
      @levels[level],
      standings.outlooks_of(level).possible,
      @frontiers[level],
      first,
      edit @frontiers[level + 1],
    )

    if level + 1 < levels.size {
      @descend(levels, standings, level + 1, limit)
    } else {
      leaves = @frontiers[level + 1]
      for leaf in leaves.visits[..leaves.visit_count] { @found.push(leaf.node) }
    }
  }
}

// Takes a chunk of visits, and replaces the next level's with the children of the nodes that
// survive.
simd fn visit(
  nodes: [Node],
  level: Level,
  possible: [Mask; 4],
  from: Frontier,
  first: Size,
  edit next: Frontier,
) {
  next.visit_count = 0
  var kept = 0
  for waiting in from.visits[first..min(first + chunk, from.visit_count)] {
    (node, had) = (nodes[waiting.node], from.budgets[waiting.parent])
    track = level.track[node.squares()]
    left = level.left_border[node.left_border()]
    right = level.right_border[node.right_border()]
    allowed = possible[node.squares()]
    cost = lanes.of(k => spend(had.cost[k], track.cost[k], left.cost[k], right.cost[k]))
    score = lanes.of(k => {
      rest = spend(had.score[k], track.score[k], left.score[k], right.score[k])
      if lanes.has(allowed, k) { rest } else { 0 }
    })

    is_alive = lanes.mask_of(k => min(score[k], cost[k]) != 0) != 0
    next.budgets[kept] = Amounts { score, cost }
    next.add_children(node, u32(kept), is_alive)
    kept += Int(is_alive)
  }
}

inline fn spend(budget: u8, a: u8, b: u8, c: u8) -> u8 {
  if budget == boundless {
    budget
  } else {
    budget.saturating_sub(a.saturating_add(b).saturating_add(c))
  }
}
