// The search works on 64 partial grids at once. Each has a lane: one item of every small array, and
// one bit of every mask. In a `simd fn`, such an array is a few vectors.
import masks

pub const count = 64

pub type Lane = masks.Lane64
pub type Lanes<T> = [T; count]

// Bit k is for lane k.
pub type Mask = u64

pub trait Zero { zero() -> Self }

pub u8 is Zero {
  inline fn zero() -> u8 { 0 }
}

pub u16 is Zero {
  inline fn zero() -> u16 { 0 }
}

pub i16 is Zero {
  inline fn zero() -> i16 { 0 }
}

pub u32 is Zero {
  inline fn zero() -> u32 { 0 }
}

pub F32 is Zero {
  inline fn zero() -> F32 { 0.0 }
}

pub inline fn of<T: Plain + Zero>(value: fn(Lane) -> T) -> Lanes<T> {
  var values = [T.zero(); count]
  for k in 0..count { values[k] = value(k) }
  values
}

pub inline fn mask_of(test: fn(Lane) -> Bool) -> Mask { masks.bitmask_x64(test) }

// The same, in fewer instructions if the test is of 32-bit numbers.
pub inline fn wide_mask_of(test: fn(Lane) -> Bool) -> Mask {
  var mask = u64(0)
  for quarter in 0..4 {
    mask |= u64(masks.bitmask_x16(k => test(16 * quarter + k))) << (16 * quarter)
  }

  mask
}

pub inline fn has(mask: Mask, lane: Lane) -> Bool { (mask >> lane) & 1 == 1 }

// Returns the mask of the first n lanes.
pub inline fn first(n: Int) -> Mask {
  require 1 <= n <= count

  u64.max_value() >> (count - n)
}

// Returns the bits that any lane has.
pub inline fn union(values: Lanes<u32>) -> u32 {
  claim every k in 0..count { values[k] & ~result == 0 }

  var bits = u32(0)
  for k in 0..count { bits |= values[k] }

  bits
}

// Each lane gets the sum of its own value and those before it. The total has to fit.
pub inline fn running_sums(values: Lanes<u32>) -> Lanes<u32> {
  var sums = values
  for power in 0..6 {
    distance = 1 << power
    sums = of(k => if k >= distance { sums[k] + sums[(k - distance) & 63] } else { sums[k] })
  }

  sums
}
