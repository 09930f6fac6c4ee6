// One beam search. Each step extends all the partial grids in the beam, and keeps the most
// promising results.
import ./guide { Guide, Weights }
import ./partial { Move, Partial }
import ./plan { Plan, Step }
import ./request { Answer }
import ./rows { Row }
import ./shortlist { Shortlist }
import ./themes { ThemeRows }

pub data Pass {
  finished: List<Finished> = [],  // The cheapest is first.
  tried: Int = 0,
  // This is the rest of its work, as the number of tries that would take as long.
  overhead: Int = 0,
  had_room: Bool = true,  // If so, nothing that could cost less than the bound was left out.
}

pub data Finished { cost: Int, rows: List<Row>, theme_rows: ThemeRows }

type Candidate { parent: u32, move: Move }

// Looks for grids that cost less than the bound, with room for this many at each step.
pub fn fill(plan: Plan, answers: [Answer], weights: Weights, room: Int, bound: Int) -> Pass {
  var beam: List<Partial> = [Partial.empty(plan, answers)], pass = Pass {}
  for step in plan.steps {
    guide = Guide.new(plan, step, answers, weights)
    var shortlist = Shortlist.new<Candidate>(room)
    pass.tried += extend(plan, step, guide, bound, beam, edit shortlist)
    pass.overhead += beam.size * overhead_per_grid(plan, step)
    best = shortlist.best()
    if shortlist.cutoff is not none { pass.had_room = false }

    beam = best.map(scored => beam[scored.item.parent].after(plan, step, scored.item.move))
    if step.rows_left == 0 {
      pass.finished = List.filled_by(beam.size, index => Finished {
        cost: best[index].score,
        rows: copy beam[index].grid_rows(plan),
        theme_rows: beam[index].theme_rows,
      })
    }
  }

  pass
}

// A grid in the beam has to be built, and looked up in the index, even if no row then fits it.
fn overhead_per_grid(plan: Plan, step: Step) -> Int { 20 + plan.menus[step.menu].choices.size / 64 }

// Offers every move of every grid in the beam, and returns how many it tried. In the last step
// there's nothing left to guess, so a score is a cost.
simd fn extend(
  plan: Plan,
  step: Step,
  guide: Guide,
  bound: Int,
  beam: [Partial],
  edit shortlist: Shortlist<Candidate>,
) -> Int {
  var tried = 0
  for parent, partial in beam {
    tried += partial.each_move(plan, step, bound, move => {
      var score = if step.rows_left == 0 { move.tally.cost } else { guide.score(move) }
      if shortlist.cutoff is some(cutoff) and score >= cutoff { return }
      if not partial.stays_connected(plan, step, move.row) { return }
      if step.rows_left == 0 {
        score = partial.final_cost(plan, step, move) else return
        if score >= bound { return }
      }

      shortlist.offer(score, Candidate { parent: u32(parent), move })
    })
  }

  tried
}
