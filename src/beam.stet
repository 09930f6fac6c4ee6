// One beam search. Each step extends all the partial grids in the beam, a batch at a time, and
// keeps the most promising results.
import ./batch { Batch, Move }
import ./census { Census }
import ./floods
import ./guide { Guide, Weights }
import ./judge { Judge, Option }
import ./lanes { Mask }
import ./packed { Store }
import ./passages
import ./plan { Plan }
import ./request { Answer, max_side }
import ./rows { Row }
import ./sieve { Sieve }
import ./shortlist { Scored, Shortlist }
import ./themes { ThemeRows }
import ./standings { Standings }
import ./tally

pub data Pass {
  finished: List<Finished> = [],  // The cheapest is first.
  tried: Int = 0,
  // This is the rest of its effort, as a number of tries.
  overhead: Int = 0,
  had_room: Bool = true,  // If so, nothing that could cost less than the bound was left out.
}

pub data Finished { cost: Int, rows: List<Row>, theme_rows: ThemeRows }

// A grid in the beam is only built when its batch comes up. Until then it's a move from its parent.
type Candidate { score: u32, parent: u32, move: Move }

Candidate is Scored {
  fn score(self) -> Int { @score }
}

type Ending { cost: Int, rows: [Row; max_side], theme_rows: ThemeRows }

Ending is Scored {
  fn score(self) -> Int { @cost }
}

// A beam's working memory, which serves one round after another.
pub type Beam {
  batch: Batch,
  standings: Standings,
  census: Census,
  sieve: Sieve,
  judge: Judge = Judge.new(),
  options: List<Option> = [],
  offers: List<Candidate> = [],
  members: List<Candidate> = [],
  shortlist: Shortlist<Candidate> = Shortlist.new(1),
  endings: Shortlist<Ending> = Shortlist.new(1),
  // Only the grids that offered a move are stored: those of the last step, and those of this one.
  grandparents: Store = Store.new(),
  parents: Store = Store.new(),
}

// A batch's verdicts are all held until its offers can be put in order. With more options than
// this, it's taken in parts.
const most_options = 2048

// The caller has checked that the answers could fit in a grid.
pub fn Beam.new(plan: Plan, answers: [Answer]) -> Beam {
  Beam {
    batch: Batch.new(plan, answers),
    standings: Standings.new(plan),
    census: Census.new(plan.width, plan.shortest),
    sieve: Sieve.new(plan),
  }
}

// Looks for grids that cost less than the bound, with room for this many at each step.
pub fn Beam.fill(
  edit self,
  plan: Plan,
  answers: [Answer],
  weights: Weights,
  room: Int,
  bound: Int,
) -> Pass {
  var pass = Pass {}
  @endings.reset(room)
  for depth, step in plan.steps {
    guide = Guide.new(plan, step, answers, weights)
    swap(edit @parents, edit @grandparents)
    @parents.reset(@batch.stride(depth))
    @shortlist.reset(room)
    @sieve.begin_step(plan, step, guide)
    size = if depth == 0 { 1 } else { @members.size }
    for first in 0..size by lanes.count {
      if depth == 0 { @batch.clear(plan, answers) } else { @build(plan, depth, first) }
      present = lanes.first(min(size - first, lanes.count))
      limit = min(bound, @endings.cutoff else bound)
      @standings.prepare(plan, @batch, limit)
      @sieve.prepare(plan, step, @standings)
      pass.tried += @standings.count_tries(plan, step, present, edit @census)
      @extend(plan, guide, bound, present)
    }

    pass.overhead += size * (20 + plan.menus[step.menu].choices.size / 64)
    @shortlist.move_best(edit @members)
    if @shortlist.cutoff is not none { pass.had_room = false }
  }

  var best = List<Ending>()
  @endings.move_best(edit best)
  if @endings.cutoff is not none { pass.had_room = false }
  pass.finished = best.map(last => {
    Finished { cost: last.cost, rows: copy last.rows[..plan.height], theme_rows: last.theme_rows }
  })

  pass
}

// Makes a batch of the members from this one on. If there are too few, the last is repeated.
fn Beam.build(edit self, plan: Plan, depth: Size, first: Size) {
  var parents = [u32(0); lanes.count], moves = [u32(0); lanes.count]
  last = @members.size - 1
  for k in 0..lanes.count {
    member = @members[min(first + k, last)]
    (parents[k], moves[k]) = (member.parent, member.move)
    @grandparents.prefetch(@members[min(first + lanes.count + k, last)].parent)
  }

  @batch.load(@grandparents, depth - 1, parents)
  @batch.advance(plan, moves)
}

// Offers the chosen grids' moves: all those of one grid, in the menu's order, and then the next's.
fn Beam.extend(edit self, plan: Plan, guide: Guide, bound: Int, chosen: Mask) {
  step = plan.steps[@batch.depth]
  limit = if chosen.count_ones() > 1 {
    most_options
  } else {
    2 * plan.menus[step.menu].choices.size
  }

  if not @sieve.sift(plan, step, @standings, guide, chosen, @cutoff(), limit, edit @options) {
    half = chosen & ((u64(1) << (chosen.trailing_zeros() + chosen.count_ones() / 2)) - 1)
    @extend(plan, guide, bound, half)
    @extend(plan, guide, bound, chosen & ~half)
    return
  }

  for start in 0..@options.size by most_options {
    options = @options[start..min(start + most_options, @options.size)]
    @judge.count(plan, step, @standings, options, chosen)
    if step.rows_left > 0 {
      @judge.score(plan, @batch, @standings, guide, @cutoff())
      @offer()
    } else {
      @finish(plan, bound)
    }
  }
}

fn Beam.cutoff(self) -> u32 { u32(@shortlist.cutoff else u32.max_value()) }

simd fn Beam.offer(edit self) {
  var counts = [u16(0); lanes.count], fertile = u64(0)
  for verdict in @judge.verdicts() {
    chosen = verdict.chosen

    // There are under 2^13 verdicts.
    counts = lanes.of(k => counts[k] +% u16(lanes.has(chosen, k)))
    fertile |= chosen
  }

  if fertile == 0 { return }
  var places = [u32(0); lanes.count], parents = [u32(0); lanes.count]
  var total = u32(0), parent = u32(@parents.size)
  for k in 0..lanes.count {
    (places[k], parents[k]) = (total, parent)
    total += u32(counts[k])
    parent += u32(counts[k] != 0)
  }

  @batch.sheet.save(fertile, edit @parents)
  @offers.grow_to(total, Candidate { score: 0, parent: 0, move: 0 })
  for number, verdict in @judge.verdicts() {
    scores = @judge.scores[number]
    rows.each_bit(verdict.chosen, lane => {
      @offers[places[lane]] = Candidate {
        score: scores[lane],
        parent: parents[lane],
        move: verdict.move,
      }

      places[lane] += 1
    })
  }

  @shortlist.offer_all(@offers[..total])
}

// Offers the grids that the last step makes, at their exact costs.
fn Beam.finish(edit self, plan: Plan, bound: Int) {
  step = plan.steps[@batch.depth]
  var fertile = u64(0)
  for verdict in @judge.verdicts() { fertile |= verdict.chosen }
  rows.each_bit(fertile, lane => {
    for verdict in @judge.verdicts() {
      if not lanes.has(verdict.chosen, lane) { continue }
      cost = @judge.cost(@batch, @standings, verdict, lane)
      if @endings.cutoff is some(cutoff) and cost >= cutoff { continue }

      grid = @batch.rows_with(plan, lane, verdict.row)
      extra = cost_of_meeting(plan, grid[..plan.height]) else continue
      theme_rows = @batch.sheet.get_one(@batch.fields.theme_rows, lane)
        | step.theme_rows(plan.height, verdict.move)
      if cost + extra < bound {
        @endings.offer(Ending { cost: cost + extra, rows: grid, theme_rows })
      }
    }
  })
}

// Returns the cost of the passages that no step could see, or none if the grid isn't connected, or
// has an edge that's all black.
fn cost_of_meeting(plan: Plan, grid: [Row]) -> Int? {
  var used_columns = u32(0)
  for row in grid { used_columns |= row }
  if used_columns != rows.all_white(plan.width) or not floods.is_connected(grid) { return none }

  seen = plan.steps.sum(step => {
    before = grid.get(step.y - 2 * step.inward) else 0
    newest = grid.get(step.y - step.inward) else 0
    step.row_count() * passages.added_by(before, newest, grid[step.y])
  })

  tally.flaw_cost * (passages.count(grid) - seen)
}
