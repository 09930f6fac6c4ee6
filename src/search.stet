// Searches for a request's best patterns, in rounds. The beams widen until one has room for
// everything that could beat the leaders, or the effort is spent.
//
// An option changes what a full beam keeps, for better or worse. So a request with --lopsided or a
// limit may be searched for without them too.
import parallel
import ./balance
import ./budget { Budget }
import ./grid { Grid }
import ./leaders { Leaders }
import ./misfits
import ./pattern { Pattern, Rank }
import ./plan { Plan }
import ./request { Request }
import ./rounds { Rounds, Target }
import ./rules
import ./tally
import ./ties { Ranked, Referee }

pub data Outcome {
  patterns: List<Pattern>,  // The best is first.
  tried: Int,               // This counts partial grids.
  is_exhaustive: Bool,      // If so, no pattern that was left out ranks above one that's here.
}

// Each pattern keeps rules 1 to 5, 8, 10 and 11, and together they keep rule 6.
pub spec fn is_fit_to_print(request: Request, patterns: [Pattern]) -> Bool {
  (every pattern in patterns { rules.may_be_shown(request, pattern.grid, pattern.slots) })
    and every j in 0..patterns.size {
      every i in 0..j { rank(request, patterns[i]) <= rank(request, patterns[j]) }
    }
}

spec fn rank(request: Request, pattern: Pattern) -> Rank {
  rules.rank(request, pattern.grid, pattern.slots)
}

// Finds up to `count` patterns. Each search takes about as long as trying `effort` partial grids.
pub fn run(request: Request, count: Int, effort: Int) -> Outcome {
  claim if succeeds { is_fit_to_print(request, result.patterns) }
  claim if fails { misfits.has_no_pattern(request) }

  if misfits.find(request) is some(misfit) { fail misfit }
  own = search(request, count, effort)
  var leaders = copy own.leaders, tried = own.tried

  // Rule 12. Even a complete search may miss a pair that a balanced one has to find.
  if not own.is_exhaustive or request.is_lopsided and own.may_miss_pairs {
    for plainer in plainer_requests(request) {
      other = search(plainer, count, effort)
      tried += other.tried
      leaders.merge(other.leaders.grids.filter(grid => is_light_enough(request, grid)))
    }
  }

  Outcome { patterns: patterns_of(request, leaders), tried, is_exhaustive: own.is_exhaustive }
}

// Lists the request without --lopsided, without its limit and without either, where those differ.
fn plainer_requests(request: Request) -> List<Request> {
  var all: List<Request> = [request]
  balanced = Request { ..request, is_lopsided: false }
  if request.is_lopsided and balance.is_required(balanced) { all.push(balanced) }
  if request.most_blacks is not none {
    all += all.map(limited => Request { ..limited, most_blacks: none })
  }

  all.split_off(1)
}

fn is_light_enough(request: Request, grid: Ranked) -> Bool {
  most = request.most_blacks else return true
  tally.rank_of(grid.true_cost).blacks <= most
}

type Findings {
  leaders: Leaders<Ranked>,
  tried: Int,
  is_exhaustive: Bool,
  may_miss_pairs: Bool = false,
}

// The caller has checked for misfits. It always runs one round.
fn search(request: Request, count: Int, effort: Int) -> Findings {
  plan = Plan.new(request)
  var referee = Referee.new(request, count)
  if plan.theme.is_short {
    return Findings { leaders: referee.leaders, tried: 0, is_exhaustive: true }
  }

  var rounds = Rounds.new(plan, count), budget = Budget.new(effort)
  var target = Target.best_drafts, tried = 0
  loop {
    round = rounds.run(request, plan, target, budget.room, edit referee)
    budget.pay_for_round(round.effort)
    tried += round.tried
    match round.coverage {
      // The search is so nearly complete that it goes on, whatever that costs.
      :all_but_ties => {
        target = :ranked_grids
        budget.widen()
      }
      :partial if budget.affords_round() => if budget.affords_wider_round() { budget.widen() }
      :partial | :complete => {
        (is_exhaustive, may_miss_pairs) =
          (round.coverage == :complete, referee.may_miss_pairs(request, plan))
        return Findings { leaders: referee.leaders, tried, is_exhaustive, may_miss_pairs }
      }
    }
  }
}

fn patterns_of(request: Request, leaders: Leaders<Ranked>) -> List<Pattern> {
  claim is_fit_to_print(request, result)

  grids = leaders.grids
  patterns = parallel.map(grids, grid => pattern_of(request, grid))
  prove every j in 0..grids.size {
    every i in 0..j { rank(request, patterns[i]) <= rank(request, patterns[j]) }
  }

  patterns
}

fn pattern_of(request: Request, ranked: Ranked) -> Pattern {
  claim rules.may_be_shown(request, result.grid, result.slots)
  claim rank(request, result) == tally.rank_of(ranked.true_cost)

  grid = Grid { width: request.size.width, rows: ranked.rows }
  pattern = Pattern.checked(request, grid, ranked.slots) catch fault {
    panic("the search made a grid that breaks a rule: {fault.name}")
  }

  if pattern.rank(request) != tally.rank_of(ranked.true_cost) {
    panic("the search misjudged a rank")
  }

  pattern
}
