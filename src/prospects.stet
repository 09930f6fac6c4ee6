// What the rows that a sketch allows can add to a grid. A full beam keeps the grids that look best,
// so each step has to know what the rows further in will ask of them.
import ./families { Families }
import ./menus { Menu }
import ./palette { Palette }
import ./passages
import ./plan { Step }
import ./request { Answer, Request }
import ./rows
import ./tally { Tally }

// The most that some rows can hold of the loose answers.
pub data Room {
  slots: List<Int>,  // There's a count for each of the families' lengths.
  rows: List<Int>,   // This many rows have a slot of each.
  letters: Int = 0,
}

// Tightens what each step knows of the later ones. It returns the bounds for all the rows' words.
pub fn look_ahead(
  edit steps: [Step],
  request: Request,
  menus: [Menu],
  by_row: [Palette],
  loose: [Answer],
) -> Tally {
  claim steps.size == (old steps).size
  claim every at, step in steps {
    step.band.y == (old steps)[at].band.y and step.menu == (old steps)[at].menu
  }

  lengths = menus[0].families.lengths
  waiting = lengths.map(length => loose.count(answer => answer.length() == length))
  var room = Room { slots: List.filled(lengths.size, 0), rows: List.filled(lengths.size, 0) }
  var words = Tally()

  // No step sees the passages where the two halves meet.
  var flaws = List.filled_by(by_row.size + 1, y => sure_passages(request, by_row, y, 1)).sum()
    - steps.sum(
      step => step.band.row_count() * sure_passages(request, by_row, step.band.y, step.band.inward)
    )
  for depth in reverse 0..steps.size {
    edit step = steps[depth]
    step.later.fewest_words = max(step.later.fewest_words, words.fewest_words)
    step.later.most_words = min(step.later.most_words, words.most_words)
    step.later_room = room
    step.later_flaws = flaws

    menu = menus[step.menu]
    words = step.later.plus(words_in(step, menu, by_row[step.band.y]))
    flaws += room.add(step, menu.families, waiting, request.long)
    flaws += step.band.row_count() * sure_passages(request, by_row, step.band.y, step.band.inward)
  }

  words
}

// Bounds the across entries of a step's rows. If the sketch allows no row, any bounds will do.
fn words_in(step: Step, menu: Menu, palette: Palette) -> Tally {
  counts = menu.choices.filter_map(choice => {
    if palette.admits(choice.row) { rows.starts(choice.row).count_ones() } else { none }
  })

  (fewest, most) = (counts.min() else 0, counts.max() else 0)
  Tally(fewest_words: step.band.row_count() * fewest, most_words: step.band.row_count() * most)
}

// Adds the room in a step's rows, and returns the fewest long entries that they can be left with.
// So many answers of each length are waiting.
fn Room.add(edit self, step: Step, families: Families, waiting: [Int], long: Int) -> Int {
  all_rows = u32(2 * step.band.row_count() - 1)
  var slots = List.filled(waiting.size, 0), letters = 0, fewest_long: Int? = none
  for number, family in families.all {
    if not step.has_family[number] { continue }
    var held = 0
    var long_entries = step.band.row_count() * family.long_entries() - step.pins.long_answers
    if families.has_slots(number) {
      for index, length in families.lengths {
        open = Int(step.pins.shares[index].slots(all_rows, family.slots(index)))
        slots[index] = max(slots[index], open)
        held += length * min(open, waiting[index])
        if length >= long { long_entries -= min(open, waiting[index]) }
      }
    }

    letters = max(letters, held)
    fewest_long = min(fewest_long else long_entries, long_entries)
  }

  for index, count in slots {
    @slots[index] += count
    @rows[index] += min(count, step.band.row_count())
  }

  @letters += letters
  fewest_long else 0
}

// Counts the passages that a row is sure to add, if it's placed after the two outside it.
fn sure_passages(request: Request, by_row: [Palette], y: Int, inward: Int) -> Int {
  three = [y - 2 * inward, y - inward, y].map(at => {
    palette = by_row.get(at) else Palette { white: 0 }
    Palette { ..palette, white: palette.white & rows.all_white(request.size.width) }
  })

  passages.surely_added_by(three[0], three[1], three[2])
}
