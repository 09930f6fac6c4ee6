// Counts the legal rows that suit each grid's columns, without going through them. These are the
// rows that the search has tried, though it rules out nearly all of them in bulk.
import ./lanes { Lanes, Mask }
import ./request { Side, max_side }

// For each column, these are the lanes in which its next square may be of each color.
pub data Allowed {
  white: [Mask; max_side] = [0; max_side],
  black: [Mask; max_side] = [0; max_side],
}

// `closed[n]` has the number of ways to fill the first n squares so that an entry may start at the
// next. None reaches 2^26, so nothing that's added up in a lane can wrap.
pub type Census { width: Side, shortest: Side, closed: [Lanes<u32>; max_side + 1] }

pub fn Census.new(width: Side, shortest: Side) -> Census {
  Census { width, shortest, closed: [[0; lanes.count]; max_side + 1] }
}

// Returns the total for the chosen lanes.
pub simd fn Census.rows(edit self, allowed: Allowed, chosen: Mask) -> Int {
  open = @fill(allowed, chosen, @width)
  closed = @closed[@width]
  sum(lanes.of(k => closed[k] +% open[k])) - all_of(chosen, allowed.black[..@width]).count_ones()
}

// The same, for the rows that are their own mirror images. It only looks at the left half.
pub simd fn Census.palindromes(edit self, allowed: Allowed, chosen: Mask) -> Int {
  half = (@width + 1) / 2
  _ = @fill(allowed, chosen, half)

  // Either the middle is black, or an entry runs across it.
  var ways = @closed[half], is_white = chosen
  for start in reverse 0..half {
    is_white &= allowed.white[start]
    if @width - 2 * start < @shortest { continue }
    before = @closed[start]
    ways = lanes.of(k => if lanes.has(is_white, k) { ways[k] +% before[k] } else { ways[k] })
  }

  sum(ways) - all_of(chosen, allowed.black[..half]).count_ones()
}

// Works out `closed` up to the end, and returns the number of ways that finish with an entry there.
inline fn Census.fill(edit self, allowed: Allowed, chosen: Mask, end: Int) -> Lanes<u32> {
  var closed = lanes.of(k => u32(lanes.has(chosen, k))), open = [u32(0); lanes.count]
  @closed[0] = closed
  for x in 0..end {
    (black, white) = (allowed.black[x], allowed.white[x])
    closed = lanes.of(k => if lanes.has(black, k) { closed[k] +% open[k] } else { 0 })
    @closed[x + 1] = closed
    open = lanes.of(k => if lanes.has(white, k) { open[k] } else { 0 })

    // An entry counts from the square at which it's long enough.
    start = x + 1 - @shortest
    if start < 0 { continue }
    (fits, before) = (all_of(white, allowed.white[start..x]), @closed[start])
    open = lanes.of(k => if lanes.has(fits, k) { open[k] +% before[k] } else { open[k] })
  }

  open
}

inline fn all_of(first: Mask, others: [Mask]) -> Mask {
  var common = first
  for mask in others { common &= mask }
  common
}

// There are fewer than 2^21 legal rows, so 64 such counts fit.
inline fn sum(ways: Lanes<u32>) -> Int {
  var total = u32(0)
  for k in 0..lanes.count { total +%= ways[k] }
  total
}
