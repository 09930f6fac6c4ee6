// The colors that each square of a row or a column may have. Its first square is in the lowest bit.
pub data Palette { white: u32 = u32.max_value(), black: u32 = u32.max_value() }

pub fn Palette.has(self, at: Int, is_white: Bool) -> Bool {
  0 <= at < 32 and ((if is_white { @white } else { @black }) >> at) & 1 == 1
}

pub fn Palette.remove(edit self, at: Int, is_white: Bool) {
  if is_white { @white &= ~(u32(1) << at) } else { @black &= ~(u32(1) << at) }
}
