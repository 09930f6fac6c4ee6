// Facts about shifted masks.
part of packed

proof fn lies_above(below: u32, below_shift: Shift, mask: u32, shift: Shift) {
  claim if (u64(below) <<% below_shift) >> shift == 0 {
    (below <<% below_shift) & (mask <<% shift) == 0
  }
}

proof fn stays_inside(word: u32, value: u32, mask: u32, shift: Shift) {
  spec written = (word & ~(mask <<% shift)) | (value <<% shift)
  claim if value & ~mask == 0 { (word ^ written) & ~(mask <<% shift) == 0 } by bits
}

proof fn is_unseen(a: u32, b: u32, changed: u32, mask: u32, shift: Shift) {
  claim if (a ^ b) & ~changed == 0 and changed & (mask <<% shift) == 0 {
    (a >> shift) & mask == (b >> shift) & mask
  } by bits
}
