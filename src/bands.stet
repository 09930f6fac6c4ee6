// The order in which rows are filled, from the outside inward.
import ./moves { Way }
import ./request { Side, Symmetry }
import ./themes { ThemeRows }

// The rows that one step fills: its own, and that row's twin in the other half if the symmetry
// gives it one.
pub data Band {
  y: Int,
  inward: Int,  // This is 1 in the top half and -1 in the bottom.
  twin: Twin,
  top_rows: Int,  // This many are filled at the top before the band.
  bottom_rows: Int,
  rows_left: Int,  // This many are further in.
}

pub type Twin = no_twin | copied | mirrored

pub type RowCount = Int where 1 <= it <= 2

// Each band lies in the grid, and only the middle row has no twin after a half turn.
pub spec fn are_for(height: Side, symmetry: Symmetry, bands: [Band]) -> Bool {
  every band in bands {
    0 <= band.y < height
      and 0 <= band.bottom_rows <= band.top_rows <= 12
      and if symmetry == :rotational { (band.twin == :no_twin) == (2 * band.y + 1 == height) }
  }
}

pub fn list(height: Side, symmetry: Symmetry) -> List<Band> {
  claim are_for(height, symmetry, result)

  var bands = List<Band>(), gap: Int = height
  while gap > 0 {
    invariant gap == 0 or symmetry is :mirror | :free or (height - gap) % 2 == 0

    twin: Twin = match symmetry {
      :rotational if gap > 1 => :mirrored
      :flip | :both if gap > 1 => :copied
      :rotational | :flip | :both | :mirror | :free => :no_twin
    }

    filled = height - gap
    (y, inward) = if filled % 2 == 0 { (filled / 2, 1) } else { (height - 1 - filled / 2, -1) }
    gap -= if twin == :no_twin { 1 } else { 2 }
    (top_rows, bottom_rows) = ((filled + 1) / 2, filled / 2)
    bands.push(Band { y, inward, twin, top_rows, bottom_rows, rows_left: gap })
  }

  bands
}

pub inline fn Band.row_count(self) -> RowCount {
  if @twin == :no_twin { 1 } else { 2 }
}

// This is how many lengths a bottom run may have.
pub inline fn Band.state_stride(self) -> u32 { u32(@bottom_rows + 1) }

// This is the state of a track that has no white square yet. It comes after those of all the runs.
pub inline fn Band.blank_state(self) -> u32 { u32(@top_rows + 1) * @state_stride() }

// This way has answers in each of its rows.
pub inline fn Band.fullest_way(self) -> Way {
  if @twin == :no_twin { moves.in_own } else { moves.in_both }
}

pub inline fn Band.theme_rows(self, height: Side, way: Way) -> ThemeRows {
  (u32(way.has_own()) <<% @y) | (u32(way.has_twin()) <<% (height - 1 - @y))
}
