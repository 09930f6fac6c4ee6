// The best grids that have been found so far.
import ./beam { Finished }
import ./request { Side }
import ./rows { Row }
import ./tally

pub type Leaders { width: Side, room: Int, pub readonly grids: List<Finished> = [] } where room > 0

pub fn Leaders.new(width: Side, room: Int) -> Leaders { Leaders { width, room } }

// Only a grid that costs less than this can gain a place.
pub fn Leaders.bound(self) -> Int {
  if @grids.size < @room { tally.impossible / 2 } else { @grids[@room - 1].cost }
}

// If two grids cost the same, the one that came first stays ahead.
pub fn Leaders.merge(edit self, take newcomers: List<Finished>) {
  var contenders = replace(edit @grids, []) + newcomers, shapes = Set<List<Row>>()
  contenders.sort_by_int(grid => grid.cost)
  for grid in take contenders {
    if @grids.size == @room { break }
    shape = shape_of(grid.rows, @width)
    if shapes.has(shape) { continue }
    shapes.add(shape)
    @grids.push(grid)
  }
}

// A grid has the same shape as its reflections, which the editor can make for herself.
fn shape_of(grid: List<Row>, width: Side) -> List<Row> {
  mirrored = grid.map(row => rows.mirrored(row, width))
  min(min(grid, grid.reversed()), min(mirrored, mirrored.reversed()))
}
