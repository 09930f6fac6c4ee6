// The best grids that have been found so far.
import ./request { Side }
import ./rows { Row }
import ./tally

// A search keeps two such lists: `beam.Draft`s by their estimates, and `ties.Ranked` grids.
pub trait Contender {
  cost(self) -> Int
  grid(self) -> read List<Row>
}

pub type Leaders<T: Contender + Copy> { width: Side, room: Int, pub readonly grids: List<T> = [] }
  where room > 0
  claim @grids.size <= @room and is_cheapest_first(@grids)

spec fn is_cheapest_first<T: Contender + Copy>(grids: [T]) -> Bool {
  every j in 0..grids.size {
    every i in 0..j { grids[i].cost() <= grids[j].cost() }
  }
}

pub fn Leaders.new<T: Contender + Copy>(width: Side, room: Int) -> Leaders<T> {
  Leaders { width, room }
}

// Only a grid that costs less than this can gain a place.
pub fn Leaders.bound(self) -> Int {
  // No grid is ruled out while there's room for it, or a costlier one that it could replace.
  claim result >= tally.impossible / 2
    or @grids.size == @room and every grid in @grids { grid.cost() <= result }

  if @grids.size < @room { tally.impossible / 2 } else { @grids[@room - 1].cost() }
}

// If two grids cost the same, the one that came first stays ahead.
pub fn Leaders.merge(edit self, take newcomers: List<T>) {
  // A grid is only left out for a reflection that costs no more, or if the list is full of grids
  // that cost no more.
  claim every grid in old @grids + newcomers { is_matched(@grids, @room, @width, grid) }

  var contenders = replace(edit @grids, []) + newcomers, shapes = Set<List<Row>>()
  contenders.sort_by_int(grid => grid.cost())
  spec sorted = contenders
  for at, grid in take contenders {
    invariant every kept in @grids {
      every later in sorted[at..] { kept.cost() <= later.cost() }
    }

    invariant every shape in shapes {
      any kept in @grids { shape_of(kept.grid(), @width) == shape }
    }

    invariant every done in sorted[..at] { is_matched(@grids, @room, @width, done) }

    if @grids.size == @room { break }
    shape = shape_of(grid.grid(), @width)
    if shapes.has(shape) { continue }
    shapes.add(shape)
    @grids.push(grid)
  }
}

spec fn is_matched<T: Contender + Copy>(kept: [T], room: Int, width: Side, grid: T) -> Bool {
  kept.size == room and (every other in kept { other.cost() <= grid.cost() }) or any other in kept {
    other.cost() <= grid.cost() and shape_of(other.grid(), width) == shape_of(grid.grid(), width)
  }
}

// A grid has the same shape as its reflections, which the editor can make for herself.
fn shape_of(grid: List<Row>, width: Side) -> List<Row> {
  mirrored = grid.map(row => rows.mirrored(row, width))
  min(min(grid, grid.reversed()), min(mirrored, mirrored.reversed()))
}
