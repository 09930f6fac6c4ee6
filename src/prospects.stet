// What the rows that are still to be filled can add to a grid. A full beam keeps the grids that
// look best, so each step has to know what the rows further in will ask of them. A sketch says much
// more about that than the rest of a request does.
import ./balance
import ./bands { Band }
import ./columns { Column, Columns }
import ./families { Families }
import ./groundwork { Groundwork }
import ./menus { Menu }
import ./palette { Palette }
import ./passages
import ./request { Request }
import ./rows
import ./steps { Step }
import ./tally { Tally }

pub data Prospect {
  words: Tally,  // This bounds the across entries.
  // These two are only worked out for a sketch. The flaws are the long across entries and the
  // passages that are sure to come.
  room: Room? = none,
  flaws: Int = 0,
}

// The most that some rows can hold of the loose answers.
pub data Room {
  slots: List<Int>,  // There's a count for each of the families' lengths.
  rows: List<Int>,   // This many rows have a slot of each.
  letters: Int = 0,
}

// Returns the prospect of the rows inside a band. If there are any, the next step is among them.
pub fn after(request: Request, ground: Groundwork, band: Band, next: read Step?) -> Prospect {
  open = inner_rows(request, band.rows_left)
  if request.sketch is none { return Prospect { words: open } }

  var drawn = if next is some(step) {
    before(request, ground, step)
  } else {
    at_end(request, ground)
  }

  drawn.words.fewest_words = max(drawn.words.fewest_words, open.fewest_words)
  drawn.words.most_words = min(drawn.words.most_words, open.most_words)
  drawn
}

// Bounds all the words of a grid that has had no step yet, across and down.
pub fn of_empty_grid(request: Request, ground: Groundwork, first: Step) -> Tally {
  if request.sketch is none { open_grid(request) } else { drawn_grid(request, ground, first) }
}

fn open_grid(request: Request) -> Tally {
  (width, height) = (request.size.width, request.size.height)
  column = whole_column(Columns.new(height, request.shortest, request.long))
  var total = Tally()
  for _ in 0..height { total = total.plus(row_with(request, request.shortest)) }
  for _ in 0..width { total = total.plus(column) }
  total
}

fn drawn_grid(request: Request, ground: Groundwork, first: Step) -> Tally {
  var total = before(request, ground, first).words
  for track in ground.tracks {
    column = whole_column(ground.kinds[track.kind].columns)
    total = total.plus(if track.has_two_columns() { column.plus(column) } else { column })
  }

  total
}

// This lets a column have no word, since a pace that starts from one in each finds worse patterns
// for low word counts.
fn whole_column(columns: Columns) -> Tally {
  columns.outlook(Column { top: 0, gap: columns.height, bottom: 0 })
}

// Until it's filled, a row is only known to have from one entry to as many as will fit beside one
// of this length.
pub fn row_with(request: Request, length: Int) -> Tally {
  others = (request.size.width - length).floor_div(request.shortest + 1)
  Tally(fewest_words: 1, most_words: 1 + others)
}

// Bounds the across entries of this many rows in the middle of the grid. An answer that's left over
// takes up room in the middle one. If the halves reflect each other, so do its down entries, in
// each row that they need to be long enough.
fn inner_rows(request: Request, count: Int) -> Tally {
  var total = Tally(), taken = 0
  if balance.middle_length(request) is some(length) {
    taken = min(count, if request.symmetry == :rotational { 1 } else { request.shortest | 1 })
    for _ in 0..taken { total = total.plus(row_with(request, length)) }
  }

  for _ in taken..count { total = total.plus(row_with(request, request.shortest)) }
  total
}

// Once a sketch's rows are all filled, there are just the passages where the two halves meet. No
// step sees those.
fn at_end(request: Request, ground: Groundwork) -> Prospect {
  by_row = ground.survey.rows
  all = List.filled_by(by_row.size + 1, y => sure_passages(request, by_row, y, 1)).sum()
  seen = ground.bands.sum(band => passages_in(request, by_row, band))
  zeros = List.filled(ground.menus[0].families.lengths.size, 0)
  Prospect { words: Tally(), room: Room { slots: zeros, rows: zeros }, flaws: all - seen }
}

// Adds what a sketch allows in a step's own rows to the prospect of those inside them.
fn before(request: Request, ground: Groundwork, step: Step) -> Prospect {
  (menu, by_row) = (ground.menus[step.menu], ground.survey.rows)
  waiting = menu.families.lengths.map(length => ground.theme.loose_count(length))
  var room = step.later.room else panic("each step has one if there's a sketch")
  long_entries = room.add(step, menu.families, waiting, request.long)
  Prospect {
    words: step.later.words.plus(words_in(step.band, menu, by_row[step.band.y])),
    room,
    flaws: step.later.flaws + long_entries + passages_in(request, by_row, step.band),
  }
}

// Bounds the across entries of a band. If the sketch allows no row, any bounds will do.
fn words_in(band: Band, menu: Menu, palette: Palette) -> Tally {
  counts = menu.choices.filter_map(choice => {
    if palette.admits(choice.row) { rows.starts(choice.row).count_ones() } else { none }
  })

  (fewest, most) = (counts.min() else 0, counts.max() else 0)
  Tally(fewest_words: band.row_count() * fewest, most_words: band.row_count() * most)
}

// Adds the room in a step's rows, and returns the fewest long entries that they can be left with.
// So many answers of each length are waiting.
fn Room.add(edit self, step: Step, families: Families, waiting: [Int], long: Int) -> Int {
  var slots = List.filled(waiting.size, 0), letters = 0, fewest_long: Int? = none
  for number, family in families.all {
    if not step.has_family[number] { continue }
    var held = 0
    var long_entries = step.band.row_count() * family.long_entries() - step.pins.long_answers
    if families.has_slots(number) {
      for index, length in families.lengths {
        open = Int(step.pins.shares[index].slots(step.band.fullest_way(), family.slots(index)))
        slots[index] = max(slots[index], open)
        held += length * min(open, waiting[index])
        if length >= long { long_entries -= min(open, waiting[index]) }
      }
    }

    letters = max(letters, held)
    fewest_long = min(fewest_long else long_entries, long_entries)
  }

  for index, count in slots {
    @slots[index] += count
    @rows[index] += min(count, step.band.row_count())
  }

  @letters += letters
  fewest_long else 0
}

fn passages_in(request: Request, by_row: [Palette], band: Band) -> Int {
  band.row_count() * sure_passages(request, by_row, band.y, band.inward)
}

// Counts the passages that a row is sure to add, if it's placed after the two outside it.
fn sure_passages(request: Request, by_row: [Palette], y: Int, inward: Int) -> Int {
  three = [y - 2 * inward, y - inward, y].map(at => {
    palette = by_row.get(at) else Palette { white: 0 }
    Palette { ..palette, white: palette.white & rows.all_white(request.size.width) }
  })

  passages.surely_added_by(three[0], three[1], three[2])
}
