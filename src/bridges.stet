// Remembers which entries of a half grid's newest row are already joined, so that it takes one
// addition and not a flood to see whether the next row seals anything off.
import ./floods
import ./request { Side }
import ./rows { Row, is_white }

// Above its lowest bit, this is the newest row, with the gap between two entries filled in if
// they're known to be joined. Unless it's tangled, each run stands for exactly one region of white
// squares.
pub type Bridges = u32

// A new entry that begins under a bridge isn't joined to it. One row can't show that, so the
// bridges are forgotten, and from then on two runs may belong to one region.
const tangled: Bridges = 1

pub fn largest(width: Side) -> Bridges { (rows.all_white(width) << 1) | tangled }

pub inline fn is_tangled(bridges: Bridges) -> Bool { bridges & tangled != 0 }

// Says whether each run has a square that `row` continues. If so, nothing is sealed off. If not,
// something is, unless the bridges are tangled.
pub inline fn are_continued(bridges: Bridges, newest: Row, row: Row) -> Bool {
  past_unseeded(bridges >> 1, newest & row) == 0
}

pub inline fn after(bridges: Bridges, newest: Row, row: Row) -> Bridges {
  (runs, seeds) = (bridges >> 1, newest & row)
  between = floods.rightward(seeds, runs) & floods.leftward(seeds, runs)
  if past_unseeded(row, seeds) & between != 0 {
    (row <<% 1) | tangled
  } else {
    ((row | between) <<% 1) | (bridges & tangled)
  }
}

// Marks the square just past each run that holds no seed.
inline fn past_unseeded(runs: Row, seeds: Row) -> Row {
  claim every x in -1..31 {
    is_white(result, x + 1)
      == (not is_white(runs, x + 1) and any start in 0..32 {
        start <= x and not is_white(runs, start - 1) and floods.is_run(runs & ~seeds, start, x)
      })
  } by bits

  // A carry starts at the head of each run, and only a seed stops it.
  ((runs & ~seeds) +% rows.starts(runs)) & ~runs
}
