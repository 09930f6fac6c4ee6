// The beams of a round run side by side, each with its own idea of what's promising, and the grids
// that they find let the next round prune harder.
import parallel
import random
import ./beam { Beam, Draft, Pass }
import ./guide
import ./leaders { Leaders }
import ./plan { Plan }
import ./request { Request }
import ./ties { Referee }

// What a round has to beat. The best drafts give the tighter bound, but it may cut a tie that would
// turn out to have more pairs. The referee's bound lets those through.
pub type Target = best_drafts | ranked_grids

// How much a round saw of the grids that could gain a place.
pub type Coverage = complete | all_but_ties | partial

// The effort is in tries, but it also has the beams' overhead.
pub data Round { coverage: Coverage, tried: Int, effort: Int }

// This is what's carried from one round to the next, apart from what the referee has.
pub type Rounds {
  beams: List<Beam>,
  // The seed is fixed, so a request gets the same patterns every time, on any number of cores.
  rng: random.Rng = random.new(0),
  best_drafts: Leaders<Draft>,
  empty_rounds: Int = 0,  // This many have ended with no draft at all.
}

pub fn Rounds.new(plan: Plan, count: Int) -> Rounds {
  Rounds {
    beams: List.filled_by(guide.style_count, _ => Beam.new(plan)),
    best_drafts: Leaders.new<Draft>(plan.width, count),
  }
}

// Runs one round with beams that have this much room, and hands their drafts to the referee.
pub fn Rounds.run(
  edit self,
  request: Request,
  plan: Plan,
  target: Target,
  room: Int,
  edit referee: Referee,
) -> Round {
  bound = match target {
    :best_drafts => @best_drafts.bound()
    :ranked_grids => referee.bound()
  }

  passes = @fill_beams(plan, room, bound)
  (tried, overhead) = (passes.sum(pass => pass.tried), passes.sum(pass => pass.overhead))
  had_room = passes.any(pass => pass.had_room)
  for pass in take passes {
    referee.consider(request, plan, pass.drafts)
    @best_drafts.merge(take pass.drafts)
  }

  if @best_drafts.grids.is_empty() { @empty_rounds += 1 }
  Round { coverage: coverage_of(had_room, bound, referee), tried, effort: tried + overhead }
}

fn Rounds.fill_beams(edit self, plan: Plan, room: Int, bound: Int) -> List<Pass> {
  weights = guide.vary_weights(edit @rng, @empty_rounds)
  edit beams = @beams
  var passes = List.filled(weights.size, Pass {})
  parallel.each_index(weights.size, index => {
    passes[index] = beams[index].fill(plan, weights[index], room, bound)
  })

  passes
}

// Rule 7. A beam that had room saw every grid below its bound, and no other can gain a place unless
// the referee's bound is higher.
fn coverage_of(had_room: Bool, bound: Int, referee: Referee) -> Coverage {
  if not had_room { :partial } else if bound < referee.bound() { :all_but_ties } else { :complete }
}
