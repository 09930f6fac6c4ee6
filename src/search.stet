// Runs rounds of beam searches. The beams of a round run side by side, each with its own idea of
// what's promising, and the patterns that they find let the next round prune harder. The beams
// widen until one has room for everything that could beat the leaders, or the effort is spent.
//
// An option changes what a full beam keeps, for better or worse. So a request with --lopsided or a
// limit may be searched for without them too.
import parallel
import random
import ./balance
import ./beam { Beam, Draft, Pass }
import ./grid { Grid }
import ./guide
import ./leaders { Leaders }
import ./misfits
import ./pattern { Pattern, Rank }
import ./plan { Plan }
import ./request { Request }
import ./rules
import ./tally
import ./ties { Ranked, Referee }

const narrowest_beam = 8
const growth = 4

// This bounds the memory. Any further effort goes into more rounds, with other weights.
const widest_beam = 1 << 17

pub data Outcome {
  patterns: List<Pattern>,  // The best is first.
  tried: Int,               // This counts partial grids.
  is_exhaustive: Bool,      // If so, no pattern that was left out ranks above one that's here.
}

// Each pattern keeps rules 1 to 5, 8, 10 and 11, and together they keep rule 6.
pub spec fn is_fit_to_print(request: Request, patterns: [Pattern]) -> Bool {
  (every pattern in patterns { rules.may_be_shown(request, pattern.grid, pattern.slots) })
    and every j in 0..patterns.size {
      every i in 0..j { rank(request, patterns[i]) <= rank(request, patterns[j]) }
    }
}

spec fn rank(request: Request, pattern: Pattern) -> Rank {
  rules.rank(request, pattern.grid, pattern.slots)
}

// Finds up to `count` patterns. Each search takes about as long as trying `effort` partial grids.
pub fn run(request: Request, count: Int, effort: Int) -> Outcome {
  claim if succeeds { is_fit_to_print(request, result.patterns) }
  claim if fails { misfits.has_no_pattern(request) }

  if misfits.find(request) is some(misfit) { fail misfit }
  own = search(request, count, effort)
  var leaders = copy own.leaders, tried = own.tried

  // Rule 12. Even a complete search may miss a pair that a balanced one has to find.
  if not own.is_exhaustive or request.is_lopsided and own.may_miss_pairs {
    for plainer in plainer_requests(request) {
      other = search(plainer, count, effort)
      tried += other.tried
      leaders.merge(other.leaders.grids.filter(grid => is_light_enough(request, grid)))
    }
  }

  Outcome { patterns: patterns_of(request, leaders), tried, is_exhaustive: own.is_exhaustive }
}

// Lists the request without --lopsided, without its limit and without either, where those differ.
fn plainer_requests(request: Request) -> List<Request> {
  var all: List<Request> = [request]
  balanced = Request { ..request, is_lopsided: false }
  if request.is_lopsided and balance.is_required(balanced) { all.push(balanced) }
  if request.most_blacks is not none {
    all += all.map(limited => Request { ..limited, most_blacks: none })
  }

  all.split_off(1)
}

fn is_light_enough(request: Request, grid: Ranked) -> Bool {
  most = request.most_blacks else return true
  tally.rank_of(grid.true_cost).blocks <= most
}

type Findings {
  leaders: Leaders<Ranked>,
  tried: Int,
  is_exhaustive: Bool,
  may_miss_pairs: Bool = false,
}

// The caller has checked for misfits. It always runs one round.
fn search(request: Request, count: Int, effort: Int) -> Findings {
  plan = Plan.new(request)
  var referee = Referee.new(request, count)
  if plan.theme.is_short {
    return Findings { leaders: referee.leaders, tried: 0, is_exhaustive: true }
  }

  // The seed is fixed, so a request gets the same patterns every time, on any number of cores.
  var rng = random.new(0)
  var leaders = Leaders.new<Draft>(plan.width, count)
  var beams = List.filled_by(guide.style_count, _ => Beam.new(plan, plan.theme.loose))
  var room = narrowest_beam
  var tried = 0
  var spent = 0
  var empty_rounds = 0
  var is_for_ties = false
  loop {
    bound = if is_for_ties { referee.bound() } else { leaders.bound() }
    weights = guide.vary_weights(edit rng, empty_rounds)
    var passes = List.filled(weights.size, Pass {})
    parallel.each_index(weights.size, index => {
      passes[index] = beams[index].fill(plan, plan.theme.loose, weights[index], room, bound)
    })

    round = passes.sum(pass => pass.tried + pass.overhead)
    spent += round
    tried += passes.sum(pass => pass.tried)
    had_room = passes.any(pass => pass.had_room)
    for pass in take passes {
      referee.consider(request, plan, pass.drafts)
      leaders.merge(take pass.drafts)
    }

    // The leaders go by the beams' costs, so their bound may have cut a tie that has more pairs.
    is_exhaustive = had_room and bound >= referee.bound()
    if had_room and not is_exhaustive {
      is_for_ties = true
      room = min(growth * room, widest_beam)
      continue
    }

    if is_exhaustive or spent + round > effort {
      may_miss_pairs = referee.may_miss_pairs(plan)
      return Findings { leaders: referee.leaders, tried, is_exhaustive, may_miss_pairs }
    }

    if leaders.grids.is_empty() { empty_rounds += 1 }
    if room < widest_beam and spent + growth * round <= effort { room *= growth }
  }
}

fn patterns_of(request: Request, leaders: Leaders<Ranked>) -> List<Pattern> {
  claim is_fit_to_print(request, result)

  grids = leaders.grids
  patterns = parallel.map(grids, grid => pattern_of(request, grid))
  prove every j in 0..grids.size {
    every i in 0..j { rank(request, patterns[i]) <= rank(request, patterns[j]) }
  }

  patterns
}

fn pattern_of(request: Request, ranked: Ranked) -> Pattern {
  claim rules.may_be_shown(request, result.grid, result.slots)
  claim rank(request, result) == tally.rank_of(ranked.true_cost)

  grid = Grid { width: request.size.width, rows: ranked.rows }
  pattern = Pattern.checked(request, grid, ranked.slots) catch fault {
    panic("the search made a grid that breaks a rule: {fault.name}")
  }

  if pattern.rank(request) != tally.rank_of(ranked.true_cost) {
    panic("the search misjudged a rank")
  }

  pattern
}
