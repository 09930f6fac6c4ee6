// The colors that each square of a row or a column may have.
import ./request { Side }
import ./rows

// The first square is in the lowest bit, and the bits beyond the last are all set.
pub data Palette { white: u32 = u32.max_value(), black: u32 = u32.max_value() }

pub spec fn Palette.allows(self, at: Int, is_white: Bool) -> Bool {
  rows.is_white(if is_white { @white } else { @black }, at)
}

pub fn Palette.has(self, at: Int, is_white: Bool) -> Bool {
  claim result == @allows(at, is_white)

  0 <= at < 32 and ((if is_white { @white } else { @black }) >> at) & 1 == 1
}

// Says whether each square of a line has one of its colors. A bit is set if its square is white.
pub inline fn Palette.admits(self, line: u32) -> Bool { (line & ~@white) | (~line & ~@black) == 0 }

// Returns just the colors of those lines that it admits.
pub fn Palette.among(self, lines: [u32], size: Side) -> Palette {
  claim every line in lines {
    if @admits(line) { result.admits(line) }
  }

  var found = Palette { white: ~rows.all_white(size), black: ~rows.all_white(size) }
  for line in lines {
    if @admits(line) {
      (found.white, found.black) = (found.white | line, found.black | ~line)
    }
  }

  found
}

pub fn Palette.remove(edit self, at: Int, is_white: Bool) {
  if is_white { @white &= ~(u32(1) << at) } else { @black &= ~(u32(1) << at) }
}

// Leaves each square just the colors that it has in the lines that this palette admits, and that
// have no entry too short.
pub fn Palette.narrowed(self, size: Side, shortest: Side) -> Palette {
  // An entry may start at bit n of the first, and one may end just before bit n of the second.
  starts = @openings(size, shortest)
  ends = @reversed(size).openings(size, shortest).reverse_bits() >> (31 - size)

  beyond = ~rows.all_white(size)
  var narrow = Palette { white: beyond, black: beyond | ((starts >> 1) & ends) }
  rows.each_bit(starts & ~beyond, start => {
    reach = start + (~((@white & ~beyond) >> start)).trailing_zeros()
    end = (ends & ((u32(2) << reach) - 1)).bit_width() - 1
    if end - start >= shortest { narrow.white |= (u32(1) << end) - (u32(1) << start) }
  })

  narrow
}

// Bit n is set if the first n squares can be filled so that an entry may start at the next.
fn Palette.openings(self, size: Side, shortest: Side) -> u32 {
  var openings = u32(1), run = 0, may_end = false
  for at in 0..size {
    if @has(at, false) and (may_end or (openings >> at) & 1 == 1) { openings |= u32(2) << at }
    run = if @has(at, true) { run + 1 } else { 0 }
    may_end = run >= shortest and (may_end or (openings >> (at + 1 - shortest)) & 1 == 1)
  }

  openings
}

pub fn Palette.reversed(self, size: Side) -> Palette {
  beyond = ~rows.all_white(size)
  Palette {
    white: rows.mirrored(@white, size) | beyond,
    black: rows.mirrored(@black, size) | beyond,
  }
}
