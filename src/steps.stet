// A step adds one band to each partial grid.
import ./balance
import ./bands { Band }
import ./groundwork { Groundwork }
import ./menus { any_row, palindrome }
import ./moves { Way }
import ./pins { Pins }
import ./prospects { Prospect }
import ./rations { Ration }
import ./request { Request }
import ./tracks { OutlookTable }

pub data Step {
  band: Band,
  menu: Int,
  // If so, an answer only goes in along with one opposite it, unless its slot is in the very
  // center.
  takes_pairs: Bool,
  has_family: List<Bool>,  // This says which of the menu's families the sketch allows here.
  pins: Pins,
  outlooks: List<OutlookTable>,  // There's one for each kind of track.
  later: Prospect,               // This is for the rows that are left after the step.
  ration: Ration?,               // There's only one if the black squares are limited.
}

pub fn Step.has_only_palindromes(self) -> Bool { @menu == palindrome }

// Returns the first and the last way that suit an option.
pub inline fn Step.ways_to_place(self, is_themed: Bool) -> (Way, Way) {
  if not is_themed { return (moves.in_neither, moves.in_neither) }
  fullest = @band.fullest_way()
  (if @takes_pairs { fullest } else { moves.in_own }, fullest)
}

// A row has to be its own mirror image if the symmetry says so, or a half turn leaves it in place.
pub spec fn menu_for(request: Request, y: Int) -> Int {
  is_middle = 2 * y + 1 == request.size.height
  if request.symmetry is :mirror | :both or request.symmetry == :rotational and is_middle {
    palindrome
  } else {
    any_row
  }
}

// Lists the steps in the order that they're taken.
pub fn list(request: Request, ground: Groundwork) -> List<Step> {
  proved require bands.are_for(request.size.height, request.symmetry, ground.bands)
  claim every step in result {
    0 <= step.band.y < request.size.height and step.menu == menu_for(request, step.band.y)
  }

  // So a run fits in a counter, and a track's state in a byte.
  claim every step in result { 0 <= step.band.bottom_rows <= step.band.top_rows <= 12 }

  all_rations = rations.for_bands(request, ground.bands, ground.survey.columns)

  // A step's prospect comes from the next step, so they're built from the middle outward.
  var steps = List<Step>()
  for depth, band in reverse ground.bands {
    number = menu_at(request, band)
    menu = ground.menus[number]
    step = Step {
      band,
      menu: number,
      takes_pairs: takes_pairs(request, band),
      has_family: menu.families_within(ground.survey.rows[band.y]),
      pins: Pins.new(request, ground.theme, band, menu.families.lengths),
      outlooks: ground.kinds.map(kind => OutlookTable.new(band, kind)),
      later: prospects.after(request, ground, band, steps.first()),
      ration: all_rations.map(listed => listed[depth]),
    }

    steps.insert(0, step)
  }

  steps
}

fn menu_at(request: Request, band: Band) -> Int {
  match request.symmetry {
    :mirror | :both => palindrome
    :rotational if band.twin == :no_twin => palindrome
    :rotational | :flip | :free => any_row
  }
}

// A reflection leaves every slot of the middle row in place.
fn takes_pairs(request: Request, band: Band) -> Bool {
  balance.is_required(request) and (band.twin != :no_twin or request.symmetry == :rotational)
}
