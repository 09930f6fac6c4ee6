// Lemmas about walks, for the proof that a grid's connection test is right.
import ../grid { Grid }
import ../rules { Square, Walk, are_joined, are_neighbors, is_walk, is_white }

proof fn joins(grid: Grid, walk: Walk, from: Square, to: Square) {
  require is_walk(grid, walk.squares, from, to)
  claim are_joined(grid, from, to)
}

pub proof fn stay(grid: Grid, square: Square) {
  require is_white(grid, square.x, square.y)
  claim are_joined(grid, square, square)

  joins(grid, Walk { squares: [square] }, square, square)
}

pub proof fn go_on(grid: Grid, from: Square, to: Square, next: Square) {
  require are_joined(grid, from, to), are_neighbors(to, next), is_white(grid, next.x, next.y)
  claim are_joined(grid, from, next)

  prove every walk: Walk {
    if is_walk(grid, walk.squares, from, to) { are_joined(grid, from, next) }
  } by {
    joins(grid, Walk { squares: walk.squares + [next] }, from, next)
  }
}

// To get from one to the other, go back to the middle and out again.
pub proof fn go_through(grid: Grid, middle: Square, from: Square, to: Square) {
  require are_joined(grid, middle, from), are_joined(grid, middle, to)
  claim are_joined(grid, from, to)

  prove every back: Walk {
    every out: Walk {
      if is_walk(grid, back.squares, middle, from) and is_walk(grid, out.squares, middle, to) {
        are_joined(grid, from, to)
      }
    }
  } by {
    joins(grid, Walk { squares: back.squares.reversed() + out.squares[1..] }, from, to)
  }
}

// Each white square that's next to one of the set's is in the set too, or else in the fence.
pub spec fn is_fenced(grid: Grid, set: Set<(Int, Int)>, fence: [(Int, Int)]) -> Bool {
  every a: Square {
    every b: Square {
      if set.has((a.x, a.y)) and are_neighbors(a, b) and is_white(grid, b.x, b.y) {
        set.has((b.x, b.y)) or any (x, y) in fence { x == b.x and y == b.y }
      }
    }
  }
}

proof fn cannot_leave(grid: Grid, set: Set<(Int, Int)>, from: Square, to: Square) {
  require is_fenced(grid, set, []), set.has((from.x, from.y)), are_joined(grid, from, to)
  claim set.has((to.x, to.y))

  prove every walk: Walk {
    if is_walk(grid, walk.squares, from, to) { set.has((to.x, to.y)) }
  } by {
    prove every i in 0..walk.squares.size { set.has((walk.squares[i].x, walk.squares[i].y)) }
  }
}

// A grid is connected just if one square's region has all of its white squares.
pub proof fn one_region(grid: Grid, region: Set<(Int, Int)>, start: Square) {
  require is_white(grid, start.x, start.y),
    region.has((start.x, start.y)),
    is_fenced(grid, region, [])
  require every (x, y) in region { are_joined(grid, start, Square { x, y }) }

  spec has_all = every y in 0..grid.rows.size {
    every x in 0..grid.width {
      if is_white(grid, x, y) { region.has((x, y)) }
    }
  }

  claim rules.is_connected(grid) == has_all

  if has_all {
    prove every from: Square {
      every to: Square {
        if is_white(grid, from.x, from.y) and is_white(grid, to.x, to.y) {
          are_joined(grid, from, to)
        }
      }
    } by {
      go_through(grid, start, from, to)
    }
  }

  if rules.is_connected(grid) {
    prove every y in 0..grid.rows.size {
      every x in 0..grid.width {
        if is_white(grid, x, y) { region.has((x, y)) }
      }
    } by {
      cannot_leave(grid, region, start, Square { x, y })
    }
  }
}
