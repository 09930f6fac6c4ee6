// Gives drafts their slots, and ranks them by the pairs that they then have. A beam's count may be
// off either way: it takes no answer in the middle row for lone, and the pairing may do better than
// it did.
import parallel
import ./balance
import ./beam { Draft }
import ./grid { Entry }
import ./leaders { Contender, Leaders }
import ./pairing
import ./plan { Plan }
import ./request { Request }
import ./rows { Row }
import ./tally
import ./themes { ThemeRows }

// A grid with a slot for each answer, at its true cost.
pub data Ranked { true_cost: Int, rows: List<Row>, slots: List<Entry> }

pub Ranked is Contender {
  fn cost(self) -> Int { @true_cost }
  fn grid(self) -> read List<Row> { @rows }
}

// Drafts that have the same essence end up with the same rank, so only the first is ranked.
data Essence { cost_without_pairs: Int, rows: List<Row>, theme_rows: ThemeRows? }

pub type Referee {
  pub readonly leaders: Leaders<Ranked>,
  group_size: Int,  // This many drafts are ranked at once, on all cores.
  fewest_lone: Int,
  seen: Set<Essence> = Set(),
}

pub fn Referee.new(request: Request, count: Int) -> Referee {
  Referee {
    leaders: Leaders.new<Ranked>(request.size.width, count),
    group_size: count,
    fewest_lone: balance.fewest_lone_answers(request),
  }
}

// Only a draft with a lower estimate can gain a place, however many pairs it turns out to have.
// That includes those that tie with the last leader, unless it has as many as there can be.
pub fn Referee.bound(self) -> Int { (@leaders.bound() - @fewest_lone).round_up(tally.black_cost) }

// Says whether a leader might have had more pairs, had its slots been chosen some other way.
pub fn Referee.may_miss_pairs(self, request: Request, plan: Plan) -> Bool {
  not pairing.finds_most(request, plan)
    and @leaders.grids.any(grid => tally.rank_of(grid.true_cost).lone_answers > @fewest_lone)
}

// The cheapest draft is first. Choosing slots takes time, so it stops when the rest can't gain a
// place.
pub fn Referee.consider(edit self, request: Request, plan: Plan, drafts: [Draft]) {
  var group = List<Draft>()
  for draft in drafts {
    if draft.estimate >= @bound() { break }
    if @seen.add(essence_of(request, plan, draft)) { group.push(draft) }
    if group.size == @group_size { @admit(request, plan, replace(edit group, [])) }
  }

  @admit(request, plan, group)
}

// A grid may be found hundreds of times, with its answers in other rows. Those rows don't matter if
// the pairing tries all of them anyway.
fn essence_of(request: Request, plan: Plan, draft: Draft) -> Essence {
  Essence {
    cost_without_pairs: cost_without_pairs(draft),
    rows: draft.rows,
    theme_rows: if pairing.finds_most(request, plan) { none } else { draft.theme_rows },
  }
}

fn cost_without_pairs(draft: Draft) -> Int { draft.estimate.round_down(tally.black_cost) }

fn Referee.admit(edit self, request: Request, plan: Plan, drafts: [Draft]) {
  @leaders.merge(parallel.map(drafts, draft => {
    slots = themes.slots(request, plan, draft.rows, draft.theme_rows)
    true_cost = cost_without_pairs(draft) + balance.lone_answers(request, slots)
    Ranked { true_cost, rows: draft.rows, slots }
  }))
}
