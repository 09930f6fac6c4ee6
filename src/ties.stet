// Gives finished grids their slots, and ranks them by the pairs that they then have. A beam's count
// may be off either way: it takes no answer in the middle row for lone, and the pairing may do
// better than it did.
import parallel
import ./balance
import ./beam { Finished }
import ./leaders { Leaders }
import ./pairing
import ./plan { Plan }
import ./request { Request }
import ./tally
import ./themes

pub type Referee {
  pub readonly leaders: Leaders,
  batch_size: Int,
  fewest_lone: Int,
  seen: Set<Finished> = Set(),
}

pub fn Referee.new(request: Request, count: Int) -> Referee {
  Referee {
    leaders: Leaders.new(request.size.width, count),
    batch_size: count,
    fewest_lone: balance.fewest_lone_answers(request),
  }
}

// Only a grid that a beam gives a lower cost can gain a place, however many pairs it turns out to
// have. That includes those that tie with the last leader, unless it has as many as there can be.
pub fn Referee.bound(self) -> Int { (@leaders.bound() - @fewest_lone).round_up(tally.block_cost) }

// Says whether a leader might have had more pairs, had its slots been chosen some other way.
pub fn Referee.may_miss_pairs(self, plan: Plan) -> Bool {
  not pairing.finds_most(plan)
    and @leaders.grids.any(grid => tally.rank_of(grid.cost).lone_answers > @fewest_lone)
}

// The cheapest grid is first. Choosing slots takes time, so it stops when the rest can't gain a
// place.
pub fn Referee.consider(edit self, request: Request, plan: Plan, finished: [Finished]) {
  var batch = List<Finished>()
  for grid in finished {
    if grid.cost >= @bound() { break }
    if @seen.add(essence_of(plan, grid)) { batch.push(grid) }
    if batch.size == @batch_size { @admit(request, plan, replace(edit batch, [])) }
  }

  @admit(request, plan, batch)
}

// A grid may be found hundreds of times, with its answers in other rows. If the pairing tries all
// of those anyway, they'd all end up with the same rank.
fn essence_of(plan: Plan, grid: Finished) -> Finished {
  theme_rows = if pairing.finds_most(plan) { 0 } else { grid.theme_rows }
  Finished { cost: grid.cost.round_down(tally.block_cost), rows: grid.rows, theme_rows }
}

fn Referee.admit(edit self, request: Request, plan: Plan, batch: [Finished]) {
  @leaders.merge(parallel.map(batch, grid => {
    slots = themes.slots(plan, request.answers, grid.rows, grid.theme_rows)
    cost = grid.cost.round_down(tally.block_cost) + balance.lone_answers(request, slots)
    Finished { ..grid, cost, slots }
  }))
}
