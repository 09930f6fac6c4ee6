// A track is a column, along with the opposite one if the symmetry ties the two together. The
// search keeps one counter for each track, and looks up what a row does to it in a small table.
import ./bands { Band }
import ./columns { Column, Columns, Square }
import ./lanes { Lanes, Mask }
import ./palette { Palette }
import ./request { Request, Side, Symmetry, max_side }
import ./rows { Row }
import ./tally { Tally }

// Track t has column t on its left. If it has just the one column, that's its right too.
pub data Track { left: Int, right: Int, kind: Size = 0 }

// Tracks of one kind share their tables. The columns are for the one on the left.
pub data Kind {
  has_two_columns: Bool,
  columns: Columns,
  // If so, a step has to keep to the palette. Otherwise that only tightens the bounds before it.
  is_sketched: Bool = false,
}

// Bounds all that one of the columns will add, once these squares are at the ends of its gap.
pub fn Kind.after(self, column: Column, at_top: Square, at_bottom: Square) -> Tally {
  claim if columns.fits(column, @columns.height)
      and columns.is_next(@columns.height, column.gap, at_top, at_bottom) {
    @columns.bounds(result, column, at_top, at_bottom)
  }

  if not @is_sketched { return @columns.after(column, at_top, at_bottom) }

  // A sketch can force more long entries on a column than a table has room for. A bound that leaves
  // some out still holds, and none is left out by the last step, which can only finish two.
  outlook = @columns.if_allowed(column, at_top, at_bottom)
  if not outlook.is_possible() { return outlook }
  left_out = max(tally.rank_of(outlook.cost).flaws - most_flaws, 0)
  outlook.minus(Tally(cost: left_out * tally.flaw_cost))
}

// Gives each track the number of its kind, and returns the kinds. Each column has a palette.
pub fn sort_into_kinds(edit all: [Track], request: Request, palettes: [Palette]) -> List<Kind> {
  var numbers = Map<(Bool, Palette), Size>()
  for edit track in all {
    track.kind =
      numbers.get_or_insert((track.has_two_columns(), palettes[track.left]), numbers.size)
  }

  numbers.keys().map(((has_two_columns, palette)) => Kind {
    has_two_columns,
    columns: Columns.new(request.size.height, request.shortest, request.long, palette),
    is_sketched: request.sketch is not none,
  })
}

// The squares that a row has in a track. Bit 0 is set if the left is white, and bit 1 is for the
// right one.
pub type Squares = Int where 0 <= it < 4

pub fn list(width: Side, symmetry: Symmetry) -> List<Track> {
  match symmetry {
    :rotational | :mirror | :both => {
      List.filled_by((width + 1) / 2, left => Track { left, right: width - 1 - left })
    }
    :flip | :free => List.filled_by(width, left => Track { left, right: left })
  }
}

pub inline fn Track.squares(self, row: Row) -> Squares {
  Int((row >> @left) & 1) + 2 * Int((row >> @right) & 1)
}

// Returns each track's squares, with the first's in the lowest two bits.
pub fn squares_of(all: [Track], row: Row) -> u64 {
  var squares = u64(0)
  for index, track in all { squares |= u64(track.squares(row)) << (2 * index) }
  squares
}

pub inline fn Track.has_two_columns(self) -> Bool { @left != @right }

// For each state (see `Batch.states`), this bounds all that a track will add once the step has put
// each kind of squares in it. That includes any entries which the step finishes, but not those that
// were finished before.
pub fn outlooks(band: Band, kind: Kind) -> List<[Tally; 4]> {
  gap = band.rows_left + band.row_count()
  var states = List<Column>()
  for top in 0..=band.top_rows {
    for bottom in 0..=band.bottom_rows { states.push(Column { top, gap, bottom }) }
  }

  states.push(Column.blank(gap))
  states.map(column => {
    var after = [Tally(cost: tally.impossible); 4]
    for squares in 0..4 {
      // Only a half turn lets a track's two columns differ. Each is then the other upside down.
      (left, right) = (square(squares & 1), square(squares >> 1))
      if left != right and band.twin != :mirrored { continue }
      one = if band.twin != :no_twin {
        kind.after(column, left, right)
      } else if band.inward == 1 {
        kind.after(column, left, :unchanged)
      } else {
        kind.after(column, :unchanged, left)
      }

      after[squares] = if kind.has_two_columns { one.plus(one) } else { one }
    }

    after
  })
}

fn square(bit: Int) -> Square {
  if bit == 1 { :white } else { :black }
}

// This has n bytes for each state, laid out so that one shuffle looks up a byte for every lane.
// A page holds 64 states.
pub type Table<n> { pages: List<[Lanes<u8>; n]> }

pub fn Table.new<n>(entries: [[u8; n]]) -> Table<n> {
  var pages = List.filled(entries.size.ceil_div(64), [[u8(0); 64]; n])
  for index, entry in entries {
    for field, byte in entry { pages[index / 64][field][index % 64] = byte }
  }

  Table { pages }
}

pub inline fn Table.look_up<n>(self, states: Lanes<u8>) -> [Lanes<u8>; n] {
  claim @pages.size > 0 and @has_found(result, states, @pages.size)

  var found = [states; n]
  first = @pages[0]
  for field in 0..n { found[field] = lanes.of(k => first[field][states[k] & 63]) }

  for number in 1..@pages.size {
    (page, high) = (@pages[number], u8(number))
    for field in 0..n {
      invariant every other in 0..n {
        every k in 0..lanes.count {
          found[other][k]
            == @byte(other, states[k], if other < field { number + 1 } else { number })
        }
      }

      found[field] = lanes.of(k => {
        if states[k] >> 6 == high { page[field][states[k] & 63] } else { found[field][k] }
      })
    }
  }

  found
}

// A state that's past the first so many pages is looked up in the first.
spec fn Table.byte<n>(self, field: Int, state: u8, pages: Int) -> u8 {
  require 0 <= field < n, 0 < pages <= @pages.size

  @pages[if state >> 6 < pages { state >> 6 } else { 0 }][field][state & 63]
}

spec fn Table.has_found<n>(self, found: [Lanes<u8>; n], states: Lanes<u8>, pages: Int) -> Bool {
  require 0 < pages <= @pages.size

  every field in 0..n {
    every k in 0..lanes.count { found[field][k] == @byte(field, states[k], pages) }
  }
}

// What a track will add, in each lane.
pub data Outlook {
  flaws: Lanes<u8> = [0; lanes.count],
  blacks: Lanes<u8> = [0; lanes.count],
  fewest: Lanes<u8> = [0; lanes.count],  // These two count words.
  most: Lanes<u8> = [0; lanes.count],
}

// An impossible outlook has this many flaws.
pub const ruled_out = 255

// Without a sketch, a column can always be finished with no entries but the two that it has begun
// and one through its middle square. It has room for eight at most. The judge adds these up in
// bytes.
pub const most_flaws = 3
pub const most_words = (max_side + 1) / 3

// A spare track has no columns.
pub type ColumnCount = Int where 0 <= it <= 2

pub fn is_small(flaws: u8, blacks: u8, fewest: u8, most: u8, columns: ColumnCount) -> Bool {
  (flaws == ruled_out or flaws <= most_flaws * columns)
    and blacks <= max_side * columns
    and fewest <= most_words * columns
    and most <= most_words * columns
}

// These have an outlook's four fields, for two kinds of squares each. Squares can only be unlike in
// a track of two columns, in a band whose twin is mirrored.
pub type OutlookTable { columns: ColumnCount, alike: Table<8>, unlike: Table<8>? }
  where has_small_entries(@alike, @columns)
    and if @unlike is some(more) { has_small_entries(more, @columns) } else { true }

fn has_small_entries(table: Table<8>, columns: ColumnCount) -> Bool {
  every _, page in table.pages {
    every k in 0..lanes.count {
      is_small(page[0][k], page[1][k], page[2][k], page[3][k], columns)
        and is_small(page[4][k], page[5][k], page[6][k], page[7][k], columns)
    }
  }
}

const alike: [Squares; 2] = [0b00, 0b11]
const unlike: [Squares; 2] = [0b01, 0b10]

pub fn OutlookTable.new(band: Band, kind: Kind) -> OutlookTable {
  all = outlooks(band, kind)
  OutlookTable {
    columns: 1 + Int(kind.has_two_columns),
    alike: table_of(all, alike),
    unlike: if kind.has_two_columns and band.twin == :mirrored {
      table_of(all, unlike)
    } else {
      none
    },
  }
}

fn table_of(all: [[Tally; 4]], kinds: [Squares; 2]) -> Table<8> {
  Table.new(all.map(after => {
    var entry: [u8; 8] = [ruled_out, 0, 0, 0, ruled_out, 0, 0, 0]
    for index, squares in kinds {
      outlook = after[squares]
      if not outlook.is_possible() { continue }
      rank = tally.rank_of(outlook.cost)
      fields = [rank.flaws, rank.blacks, outlook.fewest_words, outlook.most_words]
      for offset, field in fields { entry[4 * index + offset] = u8(field) }
    }

    entry
  }))
}

// One track's outlooks, after each kind of squares.
pub type Outlooks {
  pub readonly columns: ColumnCount = 0,
  kinds: [Outlook; 4] = [Outlook {}; 4],
  pub readonly possible: [Mask; 4] = [0; 4],
}
  claim every outlook in @kinds { outlook.is_small(@columns) }

pub spec fn Outlook.is_small(self, columns: ColumnCount) -> Bool {
  every k in 0..lanes.count {
    is_small(@flaws[k], @blacks[k], @fewest[k], @most[k], columns)
  }
}

pub fn Outlooks.new() -> Outlooks { Outlooks {} }

pub inline fn Outlooks.after(self, squares: Squares) -> read Outlook { @kinds[squares] }

pub inline fn Outlooks.look_up(edit self, table: OutlookTable, states: Lanes<u8>) {
  @columns = max(@columns, table.columns)
  @fill(alike, table.alike.look_up(states))
  if table.unlike is some(more) {
    @fill(unlike, more.look_up(states))
  } else {
    for squares in unlike { @possible[squares] = 0 }
  }
}

inline fn Outlooks.fill(edit self, kinds: [Squares; 2], found: [Lanes<u8>; 8]) {
  proved require every k in 0..lanes.count {
    is_small(found[0][k], found[1][k], found[2][k], found[3][k], @columns)
      and is_small(found[4][k], found[5][k], found[6][k], found[7][k], @columns)
  }

  claim @columns == old @columns

  for index in 0..2 {
    edit outlook = @kinds[kinds[index]]
    outlook.flaws = found[4 * index]
    outlook.blacks = found[4 * index + 1]
    outlook.fewest = found[4 * index + 2]
    outlook.most = found[4 * index + 3]
    @possible[kinds[index]] = lanes.mask_of(k => found[4 * index][k] != ruled_out)
  }
}
