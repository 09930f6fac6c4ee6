// The search works on 64 partial grids at once. Each has a lane: one item of every small array, and
// one bit of every mask. In a `simd fn`, such an array is a few vectors.
import masks

pub const count = 64

pub type Lane = masks.Lane64
pub type Lanes<T> = [T; count]

// Bit k is for lane k.
pub type Mask = u64

pub inline fn of<T: Plain>(value: fn(Lane) -> T) -> Lanes<T> {
  var values = [value(0); count]
  for k in 0..count { values[k] = value(k) }
  values
}

pub inline fn mask_of(test: fn(Lane) -> Bool) -> Mask { masks.bitmask_x64(test) }

pub inline fn has(mask: Mask, lane: Lane) -> Bool { (mask >> lane) & 1 == 1 }

// Returns the mask of the first n lanes.
pub inline fn first(n: Int) -> Mask {
  require 1 <= n <= count

  u64.max_value() >> (count - n)
}
