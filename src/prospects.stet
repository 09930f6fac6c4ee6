// What the rows that a sketch allows can add to a grid. A full beam keeps the grids that look best,
// so each step has to know what the rows further in will ask of them.
import ./palette { Palette }
import ./plan { Menu, Step }
import ./rows
import ./tally { Tally }

// Bounds the across entries of a step's rows.
fn words_in(step: Step, menu: Menu, palette: Palette) -> Tally {
  var total = Tally(cost: tally.impossible)
  for choice in menu.choices {
    if not palette.admits(choice.row) { continue }
    words = step.row_count() * rows.starts(choice.row).count_ones()
    total = total.either(Tally(fewest_words: words, most_words: words))
  }

  total
}

// Tightens what each step knows of the later ones. It returns the bounds for all the rows.
pub fn look_ahead(edit steps: [Step], menus: [Menu], by_row: [Palette]) -> Tally {
  var later = Tally()
  for depth in reverse 0..steps.size {
    edit step = steps[depth]
    step.later = Tally(
      fewest_words: max(step.later.fewest_words, later.fewest_words),
      most_words: min(step.later.most_words, later.most_words),
    )

    later = step.later.plus(words_in(step, menus[step.menu], by_row[step.y]))
  }

  later
}
