// One beam search. Each step extends all the partial grids in the beam, a batch at a time, and
// keeps the most promising results.
import ./batch { Batch }
import ./census { Census }
import ./floods
import ./guide { Guide, Weights }
import ./judge { Judge, Lead }
import ./lanes { Mask }
import ./leaders { Contender }
import ./moves
import ./packed { Store }
import ./passages
import ./plan { Plan }
import ./request { max_side }
import ./roster { Roster }
import ./rows { Row }
import ./shortlist { Scored, Shortlist }
import ./sieve { Sieve }
import ./standings { Standings }
import ./tally
import ./themes { ThemeRows }

pub data Pass {
  drafts: List<Draft> = [],  // The cheapest is first.
  tried: Int = 0,
  // This is the rest of its effort, as a number of tries.
  overhead: Int = 0,
  had_room: Bool = true,  // If so, nothing that could cost less than the bound was left out.
}

// A grid whose rows are all filled, but whose answers have no slots yet. Those are left to
// `ties.Referee`, so this cost is exact but for its lone answers.
pub data Draft { estimate: Int, rows: List<Row>, theme_rows: ThemeRows }

pub Draft is Contender {
  fn cost(self) -> Int { @estimate }
  fn grid(self) -> read List<Row> { @rows }
}

type Ending { cost: Int, rows: [Row; max_side], theme_rows: ThemeRows }

Ending is Scored {
  fn score(self) -> Int { @cost }
}

// A beam's working memory, which serves one round after another.
pub type Beam {
  batch: Batch,
  standings: Standings,
  census: Census,
  sieve: Sieve,
  judge: Judge = Judge.new(),
  leads: List<Lead> = [],
  roster: Roster,
  endings: Shortlist<Ending> =
    Shortlist.new(Ending { cost: 0, rows: [0; max_side], theme_rows: 0 }),
  // Only the grids that offered a move are stored: those of the last step, and those of this one.
  grandparents: Store = Store.new(),
  parents: Store = Store.new(),
}

// The caller has checked that the answers could fit in a grid.
pub fn Beam.new(plan: Plan, ticket_bits: Int = 32) -> Beam {
  Beam {
    batch: Batch.new(plan),
    standings: Standings.new(plan),
    census: Census.new(plan.width, plan.shortest),
    sieve: Sieve.new(plan),
    roster: Roster.new(ticket_bits),
  }
}

// Looks for grids that cost less than the bound, with room for this many at each step.
pub fn Beam.fill(edit self, plan: Plan, weights: Weights, room: Int, bound: Int) -> Pass {
  var pass = Pass {}
  @endings.reset(room)
  for depth, step in plan.steps {
    guide = Guide.new(plan, step, weights)
    swap(edit @parents, edit @grandparents)
    @parents.reset(u8(@batch.stride(depth)))
    @sieve.begin_step(plan, step, guide)
    size = if depth == 0 { 1 } else { @roster.size }

    // A grid whose options are taken in parts may be stored for each.
    choice_count = plan.menus[step.menu].choices.size
    parts = moves.option_count(choice_count).ceil_div(sieve.most_leads)
    @roster.open(room, size * parts, moves.move_count(choice_count))
    for first in 0..size by lanes.count {
      if depth == 0 { @batch.clear(plan) } else { @build(plan, depth, first) }
      present = lanes.first(min(size - first, lanes.count))
      limit = min(bound, @endings.cutoff else bound)
      @standings.prepare(plan, @batch, limit)
      @sieve.prepare(plan, step, @standings, guide, @roster.cutoff() is not none)
      pass.tried += @standings.count_tries(plan, step, present, edit @census)
      @extend(plan, guide, bound, present)
    }

    pass.overhead += size * overhead_per_grid(choice_count)
    @roster.close()
    if @roster.cutoff() is not none { pass.had_room = false }
  }

  best = @endings.finish().sorted_by(last => last.cost)
  if @endings.cutoff is not none { pass.had_room = false }
  pass.drafts = best.map(last => {
    Draft { estimate: last.cost, rows: copy last.rows[..plan.height], theme_rows: last.theme_rows }
  })

  pass
}

// A grid takes time even if no row suits it, so a search with few tries would otherwise hardly
// spend its effort. Building one is charged as 20 tries, and looking through the menu as one for
// each 64 choices. Those are rough prices, set for an earlier search that looked rows up in an
// index. They decide when a search stops, so changing them changes what's printed.
fn overhead_per_grid(choice_count: Size) -> Int { 20 + choice_count / 64 }

// Makes a batch of the members from this one on. If there are too few, the last is repeated.
simd fn Beam.build(edit self, plan: Plan, depth: Size, first: Size) {
  (next_parents, _) = @roster.origins(first + lanes.count)
  @grandparents.prefetch(next_parents)
  (parents, made) = @roster.origins(first)
  @batch.load(@grandparents, depth - 1, parents)
  @batch.advance(plan, made)
}

// Offers the chosen grids' moves: all those of one grid, in the menu's order, and then the next's.
fn Beam.extend(edit self, plan: Plan, guide: Guide, bound: Int, chosen: Mask) {
  step = plan.steps[@batch.depth]
  if not @sieve.sift(plan, step, @standings, guide, chosen, @cutoff()) {
    half = chosen & ((u64(1) << (chosen.trailing_zeros() + chosen.count_ones() / 2)) - 1)
    @extend(plan, guide, bound, half)
    @extend(plan, guide, bound, chosen & ~half)
    return
  }

  while @sieve.take_leads(plan.menus[step.menu], edit @leads) {
    @judge.count(plan, step, @standings, @leads)
    if step.band.rows_left > 0 {
      @judge.score(plan, @batch, @standings, guide, @cutoff())
      fertile = @roster.offer(@judge.verdicts(), @judge.scores, u32(@parents.size))
      if fertile != 0 { @batch.save(fertile, edit @parents) }
    } else {
      @finish(plan, bound)
    }
  }
}

fn Beam.cutoff(self) -> u32 { @roster.cutoff() else u32.max_value() }

// Offers the grids that the last step makes. These go by their costs, and not by the guide.
fn Beam.finish(edit self, plan: Plan, bound: Int) {
  step = plan.steps[@batch.depth]
  var fertile = u64(0)
  for verdict in @judge.verdicts() { fertile |= verdict.chosen }
  rows.each_bit(fertile, lane => {
    for verdict in @judge.verdicts() {
      if not lanes.has(verdict.chosen, lane) { continue }
      cost = @judge.cost(@batch, @standings, verdict, lane)
      if @endings.cutoff is some(cutoff) and cost >= cutoff { continue }
      if step.ration is some(ration) and tally.rank_of(cost).blacks > ration.blacks { continue }

      grid = @batch.rows_with(plan, lane, verdict.row)
      extra = cost_of_meeting(plan, grid[..plan.height]) else continue
      theme_rows = @batch.sheet.get_one(@batch.fields.theme_rows, lane)
        | step.band.theme_rows(plan.height, verdict.move.way())
      if cost + extra < bound {
        @endings.offer(Ending { cost: cost + extra, rows: grid, theme_rows })
      }
    }
  })
}

// Returns the cost of the passages that no step could see, or none if the grid isn't connected.
fn cost_of_meeting(plan: Plan, grid: [Row]) -> Int? {
  if not floods.is_connected(grid) { return none }

  seen = plan.steps.sum(step => {
    band = step.band
    before = grid.get(band.y - 2 * band.inward) else 0
    newest = grid.get(band.y - band.inward) else 0
    band.row_count() * passages.added_by(before, newest, grid[band.y])
  })

  tally.flaw_cost * (passages.count(grid) - seen)
}
