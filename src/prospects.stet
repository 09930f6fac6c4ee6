// What the rows that a sketch allows can add to a grid. A full beam keeps the grids that look best,
// so each step has to know what the rows further in will ask of them.
import ./families { Families }
import ./palette { Palette }
import ./plan { Menu, Step }
import ./request { Answer }
import ./rows
import ./tally { Tally }

// Bounds the across entries of a step's rows.
fn words_in(step: Step, menu: Menu, palette: Palette) -> Tally {
  var total = Tally(cost: tally.impossible)
  for choice in menu.choices {
    if not palette.admits(choice.row) { continue }
    words = step.row_count() * rows.starts(choice.row).count_ones()
    total = total.either(Tally(fewest_words: words, most_words: words))
  }

  total
}

// Tightens what each step knows of the later ones. It returns the bounds for all the rows.
pub fn look_ahead(edit steps: [Step], menus: [Menu], by_row: [Palette], loose: [Answer]) -> Tally {
  var later = Tally(), room = Room.empty(menus[0].families.lengths.size)
  for depth in reverse 0..steps.size {
    edit step = steps[depth]
    step.later = Tally(
      fewest_words: max(step.later.fewest_words, later.fewest_words),
      most_words: min(step.later.most_words, later.most_words),
    )

    step.later_room = room
    later = step.later.plus(words_in(step, menus[step.menu], by_row[step.y]))
    room.add(step, menus[step.menu].families, loose)
  }

  later
}

// The most that some rows can hold of the loose answers.
pub data Room {
  slots: List<Int>,  // There's a count for each of the families' lengths.
  rows: List<Int>,   // This many rows have a slot of each.
  letters: Int = 0,
}

fn Room.empty(length_count: Size) -> Room {
  Room { slots: List.filled(length_count, 0), rows: List.filled(length_count, 0) }
}

// Adds the room in a step's rows.
fn Room.add(edit self, step: Step, families: Families, loose: [Answer]) {
  var slots = List.filled(families.lengths.size, 0), letters = 0
  waiting = families.lengths.map(length => loose.count(answer => answer.length() == length))
  for number, family in families.all {
    if not step.has_family[number] or not families.has_slots(number) { continue }
    var held = 0
    for index, length in families.lengths {
      open = Int(step.pins.shares[index].slots(u32(2 * step.row_count() - 1), family.slots(index)))
      slots[index] = max(slots[index], open)
      held += length * min(open, waiting[index])
    }

    letters = max(letters, held)
  }

  for index, count in slots {
    @slots[index] += count
    @rows[index] += min(count, step.row_count())
  }

  @letters += letters
}
