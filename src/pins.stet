// The theme slots that a sketch fixes. The search only places the answers that are left.
import ./balance
import ./bands { Band }
import ./grid { Entry }
import ./menus { Menu }
import ./moves { Way }
import ./request { Answer, Request, Side }
import ./rows { Row }

pub data Theme {
  // The pinned answers' slots are first. If the theme has to be balanced, an answer has to go
  // opposite each of them, so those slots are fixed too.
  fixed: List<Entry>,
  pinned_count: Size,
  loose: List<Answer>,     // These are left to the search, which only looks at their lengths.
  is_short: Bool = false,  // If so, there's no answer for one of the fixed slots.
  // To be balanced, a loose answer of each of these lengths has to go in the middle row.
  middle_lengths: List<Int> = [],
}

pub fn Theme.new(request: Request) -> Theme {
  pinned = (request.sketch?.pinned() else []).map(pin => pin.slot)
  var theme = Theme {
    fixed: pinned,
    pinned_count: pinned.size,
    loose: copy request.answers[pinned.size..],
  }

  if not balance.is_required(request) { return theme }

  for slot in pinned {
    opposite = balance.opposite(request, slot)
    if pinned.has(opposite) { continue }
    theme.fixed.push(opposite)
    match theme.loose.find_where(answer => answer.length() == slot.length) {
      some(at) => _ = theme.loose.remove(at)
      none => theme.is_short = true
    }
  }

  theme.middle_lengths = balance.left_over(theme.loose)
  theme
}

pub fn Theme.loose_letters(self) -> Int { @loose.sum(answer => answer.length()) }

pub fn Theme.loose_count(self, length: Int) -> Int {
  @loose.count(answer => answer.length() == length)
}

// If any answer has to go in the middle row, this lists the rows that have a slot for each.
pub fn Theme.middle_rows(self, request: Request, all: [Menu]) -> List<Row>? {
  if @middle_lengths.is_empty() { return none }
  menu = all[if request.symmetry == :flip { menus.any_row } else { menus.palindrome }]
  listed = menu.choices.map(choice => choice.row)
  listed.filter(row => @middle_lengths.all(length => @fits_middle(request, row, length)))
}

// Says whether a loose answer of this length could be its own opposite in this middle row.
fn Theme.fits_middle(self, request: Request, row: Row, length: Int) -> Bool {
  var fits = false
  rows.each_entry(row, (x, found) => {
    slot = Entry { x, y: request.size.height / 2, direction: :across, length }
    if found == length and balance.opposite(request, slot) == slot and not @fixed.has(slot) {
      fits = true
    }
  })

  fits
}

// What the fixed slots in a step's rows mean for the loose answers.
pub data Pins {
  // These start the entries of the step's own row that are fixed, or whose opposites are.
  reserved: Row = 0,
  partners: List<Entry> = [],  // These are the slots that are open, and opposite a fixed one.
  long_answers: u8 = 0,        // This many of the fixed slots are long.
  shares: List<Share> = [],    // There's one for each of the families' lengths.
}

// How many entries of one length are reserved, and how many of those leave a partner in each row.
pub data Share { reserved: u8, own: u8, twin: u8 }

pub fn Pins.new(request: Request, theme: Theme, band: Band, lengths: [Side]) -> Pins {
  var pins = Pins {}, reserved = List<Entry>()
  for slot in theme.fixed {
    opposite = if band.twin == :no_twin { slot } else { balance.opposite(request, slot) }
    if slot.y != band.y and opposite.y != band.y { continue }
    own = if slot.y == band.y { slot } else { opposite }
    reserved.push_unique(own)
    pins.reserved |= u32(1) << own.x
    pins.long_answers += u8(slot.length >= request.long)
    if not theme.fixed.has(opposite) { pins.partners.push(opposite) }
  }

  pins.partners.sort_by(slot => slot.y != band.y)
  pins.shares = lengths.map(length => Share {
    reserved: u8(reserved.count(slot => slot.length == length)),
    own: u8(pins.partners.count(slot => slot.length == length and slot.y == band.y)),
    twin: u8(pins.partners.count(slot => slot.length == length and slot.y != band.y)),
  })

  pins
}

// Counts the partners in the rows that this way chooses.
pub inline fn Share.partners(self, way: Way) -> u32 {
  (if way.has_own() { u32(@own) } else { 0 }) + if way.has_twin() { u32(@twin) } else { 0 }
}

// Counts all the open slots in those rows, if each has this many entries of the length.
pub inline fn Share.slots(self, way: Way, entries: u32) -> u32 {
  chosen = way.row_count()
  entries * chosen - u32(@reserved) * chosen + @partners(way)
}

// If answers go in both rows, this is how many it takes for each row to get one. The partners are
// filled first, and the step's own row goes before its twin.
pub inline fn Share.turns(self) -> (u8, u8) {
  (if @own > 0 { 1 } else { @twin + 1 }, @own + if @twin > 0 { 1 } else { 2 })
}
