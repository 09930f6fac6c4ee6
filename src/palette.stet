// The colors that each square of a row or a column may have. Its first square is in the lowest bit.
pub data Palette { white: u32 = u32.max_value(), black: u32 = u32.max_value() }

pub fn Palette.has(self, at: Int, is_white: Bool) -> Bool {
  0 <= at < 32 and ((if is_white { @white } else { @black }) >> at) & 1 == 1
}

// Says whether each square of a line has one of its colors. A bit is set if its square is white.
pub inline fn Palette.admits(self, line: u32) -> Bool { (line & ~@white) | (~line & ~@black) == 0 }

pub fn Palette.remove(edit self, at: Int, is_white: Bool) {
  if is_white { @white &= ~(u32(1) << at) } else { @black &= ~(u32(1) << at) }
}
