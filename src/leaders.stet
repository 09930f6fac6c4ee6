// The best patterns that have been found so far.
import ./grid { Grid }
import ./pattern { Pattern }
import ./tally

pub type Leaders { room: Int, places: List<Place> = [] } where room > 0

// The shape is the same for a grid and each of its reflections, which the editor can make herself.
type Place { cost: Int, shape: List<u32>, pattern: Pattern }

pub fn Leaders.new(room: Int) -> Leaders { Leaders { room } }

// Only a pattern that costs less than this can gain a place.
pub fn Leaders.bound(self) -> Int {
  if @places.size < @room { tally.impossible / 2 } else { @places[@room - 1].cost }
}

// If two patterns cost the same, the one that was offered first stays ahead.
pub fn Leaders.offer(edit self, cost: Int, take pattern: Pattern) {
  shape = shape_of(pattern.grid)
  if @places.any(place => place.shape == shape and place.cost <= cost) { return }
  @places.retain(place => place.shape != shape)
  @places.insert(@places.partition_point(place => place.cost <= cost), Place {
    cost,
    shape,
    pattern,
  })

  @places.truncate(@room)
}

pub fn Leaders.patterns(self) -> List<Pattern> { @places.map(place => place.pattern) }

fn shape_of(grid: Grid) -> List<u32> {
  mirrored = grid.mirrored()
  min(min(grid.rows, grid.flipped().rows), min(mirrored.rows, mirrored.flipped().rows))
}
