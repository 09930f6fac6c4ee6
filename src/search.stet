// A beam search. Each step extends all the partial grids in the beam, and keeps the most promising
// results. The search is repeated with wider beams until one has room for everything that could
// beat the leaders, or the effort is spent.
import ./grid { Grid }
import ./guide { Guide, Weights }
import ./leaders { Leaders }
import ./partial { Move, Partial }
import ./pattern { Pattern }
import ./plan { Plan, Step }
import ./request { Answer, Request }
import ./shortlist { Shortlist }
import ./tally
import ./themes

const first_beam = 16
const growth = 4
const weights = Weights { flaw: 8.0, crowding: 4.0, drift: 0.5, lateness: 0.6 }

pub data Outcome {
  patterns: List<Pattern>,  // The best is first.
  tried: Int,               // This counts partial grids.
  is_exhaustive: Bool,      // If so, no pattern that was left out ranks above one that's here.
}

// Why the answers can't go in any grid of this kind.
pub type Misfit = no_slot(Answer) | too_many_letters

type Search { request: read Request, plan: Plan, leaders: Leaders, tried: Int = 0 }

type Candidate { parent: u32, move: Move }

// Finds up to `count` patterns, by trying about `effort` partial grids.
pub fn run(request: Request, count: Int, effort: Int) -> Outcome {
  plan = Plan.new(request)
  if request.answers.first_where(answer => not plan.has_slot(answer.length())) is some(answer) {
    fail Misfit.no_slot(answer)
  }

  if request.answers.sum(answer => answer.length()) > plan.width * plan.height {
    fail Misfit.too_many_letters
  }

  var search = Search { request, plan, leaders: Leaders.new(count) }
  var room = first_beam
  loop {
    tried_before = search.tried
    is_exhaustive = search.pass(room)
    next_pass = growth * (search.tried - tried_before)
    if is_exhaustive or search.tried + next_pass > effort {
      return Outcome { patterns: search.leaders.patterns(), tried: search.tried, is_exhaustive }
    }

    room *= growth
  }
}

// Fills the grid once, with a beam of this size. Returns false if anything didn't fit in it.
fn Search.pass(edit self, room: Int) -> Bool {
  var beam: List<Partial> = [Partial.empty(@plan, @request.answers)], had_room = true
  for step in @plan.steps {
    guide = Guide.new(@plan, step, @request.answers, weights)
    var shortlist = Shortlist.new<Candidate>(room)
    for parent, partial in beam {
      @tried += @extend(step, guide, partial, u32(parent), edit shortlist)
    }

    best = shortlist.best()
    beam = best.map(scored => beam[scored.item.parent].after(@plan, step, scored.item.move))
    if step.rows_left == 0 {
      for index, scored in best {
        if scored.score >= @leaders.bound() { break }
        @leaders.offer(scored.score, @pattern_of(beam[index], scored.score))
      }
    }

    if shortlist.cutoff is not none { had_room = false }
  }

  had_room
}

// Offers each of the partial grid's moves, and returns how many it tried.
simd fn Search.extend(
  self,
  step: Step,
  guide: Guide,
  partial: Partial,
  parent: u32,
  edit shortlist: Shortlist<Candidate>,
) -> Int {
  partial.each_move(@plan, step, @leaders.bound(), move => {
    var score = if step.rows_left == 0 { move.tally.cost } else { guide.score(move) }
    if shortlist.cutoff is some(cutoff) and score >= cutoff { return }
    if not partial.stays_connected(@plan, step, move.row) { return }
    if step.rows_left == 0 { score = partial.final_cost(@plan, step, move) else return }
    shortlist.offer(score, Candidate { parent, move })
  })
}

fn Search.pattern_of(self, finished: Partial, cost: Int) -> Pattern {
  grid = Grid { width: @plan.width, rows: copy finished.grid_rows(@plan) }
  slots = themes.slots(@plan, @request.answers, grid.rows, finished.theme_rows)
  pattern = Pattern.checked(@request, grid, slots) catch fault {
    panic("the search made a grid that breaks a rule: {fault.name}")
  }

  if tally.cost_of(pattern.rank(@request.long)) != cost { panic("the search misjudged a rank") }
  pattern
}
