// All that can be worked out before the search begins.
import ./balance
import ./bands { Band }
import ./columns { Column, Columns }
import ./grid { Grid }
import ./menus { Menu, any_row, palindrome }
import ./pins { Pins, Theme }
import ./proofs/legal
import ./prospects { Room }
import ./rations { Ration }
import ./request { Request, Side, WordRange }
import ./rows { Row }
import ./rules
import ./survey { Survey }
import ./tally { Tally }
import ./themes { ThemeRows }
import ./tracks { Kind, OutlookTable, Track }

pub data Plan {
  width: Side,
  height: Side,
  shortest: Side,
  words: WordRange,
  long: Int,
  has_only_palindromes: Bool,
  // If so, a pattern's mirror image is as good as the pattern, so only one is searched for.
  skips_mirror_images: Bool,
  theme: Theme,
  fixed_rows: ThemeRows,  // These hold a theme answer, wherever the loose ones go.
  tracks: List<Track>,
  kinds: List<Kind>,
  steps: List<Step>,
  menus: List<Menu>,
  unfilled_row: Tally,
  // The guide's pace is measured from this. It lets a column have no word, since a pace that starts
  // from one in each finds worse patterns for low word counts.
  empty_grid: Tally,
}

// All that's known in advance about filling one band.
pub data Step {
  band: Band,
  menu: Int,
  // If so, an answer only goes in along with one opposite it, unless its slot is in the very
  // center.
  takes_pairs: Bool,
  has_family: List<Bool>,  // This says which of the menu's families the sketch allows here.
  pins: Pins,
  outlooks: List<OutlookTable>,  // There's one for each kind of track.
  // These two are only worked out for a sketch. The flaws are the long across entries and the
  // passages that are sure to come after the step.
  later_room: Room? = none,
  later_flaws: Int = 0,
  later: Tally,     // This bounds the across entries of the rows that are left.
  ration: Ration?,  // There's only one if the black squares are limited.
}

// At every step, the row that this grid has there is on the menu.
spec fn offers(menus: [Menu], steps: [Step], grid: Grid) -> Bool {
  every step in steps {
    0 <= step.menu < menus.size
      and 0 <= step.band.y < grid.rows.size
      and any choice in menus[step.menu].choices { choice.row == grid.rows[step.band.y] }
  }
}

spec fn is_wanted(request: Request, grid: Grid) -> Bool {
  rules.has_size(grid, request.size)
    and rules.is_fully_crossed(grid, request.shortest)
    and rules.is_symmetric(grid, request.symmetry)
}

pub fn Plan.new(request: Request) -> Plan {
  claim every grid: Grid {
    if is_wanted(request, grid) { offers(result.menus, result.steps, grid) }
  }

  Plan.of_rows(request, rows.legal_rows(request.size.width, request.shortest))
}

// Tests pass a few of the legal rows, so that they can afford the largest grids.
pub fn Plan.of_rows(request: Request, take given: List<Row>) -> Plan {
  spec has_all = every row: Row {
    if rows.is_legal(row, request.size.width, request.shortest) { (old given).has(row) }
  }

  claim every grid: Grid {
    if has_all and is_wanted(request, grid) { offers(result.menus, result.steps, grid) }
  }

  (width, height) = (request.size.width, request.size.height)

  columns = Columns.new(height, request.shortest, request.long)

  unfilled_row = row_with(request, request.shortest)
  var empty_grid = Tally()
  for _ in 0..height { empty_grid = empty_grid.plus(unfilled_row) }
  for _ in 0..width {
    empty_grid = empty_grid.plus(columns.outlook(Column { top: 0, gap: height, bottom: 0 }))
  }

  theme = Theme.new(request)
  all_menus = menus.of_rows(request, theme.loose, given)
  survey = Survey.new(request, theme.middle_rows(request, all_menus))
  var by_track = tracks.list(width, request.symmetry)
  kinds = tracks.sort_into_kinds(edit by_track, request, survey.columns)
  var steps = list_steps(request, theme, survey, all_menus, kinds)
  if request.sketch is not none {
    empty_grid = prospects.look_ahead(edit steps, request, all_menus, survey.rows, theme.loose)
    for track in by_track {
      column = kinds[track.kind].columns.outlook(Column { top: 0, gap: height, bottom: 0 })
      empty_grid = empty_grid.plus(if track.is_pair() { column.plus(column) } else { column })
    }
  }

  prove every grid: Grid {
    every step in steps {
      if has_all and is_wanted(request, grid) { all_menus[step.menu].has(grid.rows[step.band.y]) }
    }
  } by {
    legal.row_is_legal(request, grid, step.band.y)
    legal.equals_its_image(grid.rows[step.band.y], width)
    if step.menu == palindrome { prove legal.is_palindrome(grid.rows[step.band.y], width) }
  }

  Plan {
    width,
    height,
    shortest: request.shortest,
    words: request.words,
    long: request.long,
    has_only_palindromes: menus.has_only_palindromes(request),
    skips_mirror_images: survey.is_own_mirror_image,
    fixed_rows: themes.rows_of(theme.fixed),
    theme,
    tracks: by_track,
    kinds,
    steps,
    menus: all_menus,
    unfilled_row,
    empty_grid,
  }
}

// Returns the lengths that the loose answers have.
pub inline fn Plan.lengths(self) -> [Side] { @menus[0].families.lengths }

pub fn Plan.most_families(self) -> Size { @menus.map(menu => menu.families.all.size).max() else 0 }

pub fn Step.has_only_palindromes(self) -> Bool { @menu == palindrome }

// The last two bits of a move say which of the step's rows hold answers. This returns the range of
// them for a row that holds none, or for one that does.
pub inline fn Step.ways_to_place(self, is_themed: Bool) -> (Int, Int) {
  end = 2 * @band.row_count()
  if not is_themed { (0, 1) } else if @takes_pairs { (end - 1, end) } else { (1, end) }
}

// Until it's filled, a row is only known to have from one entry to as many as will fit beside one
// of this length.
fn row_with(request: Request, length: Int) -> Tally {
  others = (request.size.width - length).floor_div(request.shortest + 1)
  Tally(fewest_words: 1, most_words: 1 + others)
}

// Bounds the across entries of this many rows in the middle of the grid. An answer that's left over
// takes up room in the middle one. If the halves reflect each other, so do its down entries, in
// each row that they need to be long enough.
fn inner_rows(request: Request, count: Int) -> Tally {
  var total = Tally(), taken = 0
  if balance.middle_length(request) is some(length) {
    taken = min(count, if request.symmetry == :rotational { 1 } else { request.shortest | 1 })
    for _ in 0..taken { total = total.plus(row_with(request, length)) }
  }

  for _ in taken..count { total = total.plus(row_with(request, request.shortest)) }
  total
}

// A row has to be its own mirror image if the symmetry says so, or a half turn leaves it in place.
spec fn menu_for(request: Request, y: Int) -> Int {
  is_middle = 2 * y + 1 == request.size.height
  if request.symmetry is :mirror | :both or request.symmetry == :rotational and is_middle {
    palindrome
  } else {
    any_row
  }
}

fn list_steps(
  request: Request,
  theme: Theme,
  survey: Survey,
  menus: [Menu],
  kinds: [Kind],
) -> List<Step> {
  claim every step in result {
    0 <= step.band.y < request.size.height and step.menu == menu_for(request, step.band.y)
  }

  // So a run fits in a counter, and a track's state in a byte.
  claim every step in result { 0 <= step.band.bottom_rows <= step.band.top_rows <= 12 }

  all_bands = bands.list(request.size.height, request.symmetry)
  all_rations = rations.for_bands(request, all_bands, survey.columns)
  var steps = List<Step>()
  for depth, band in all_bands {
    menu = menu_at(request, band)
    steps.push(Step {
      band,
      menu,
      takes_pairs: takes_pairs(request, band),
      has_family: menus[menu].families_within(survey.rows[band.y]),
      pins: Pins.new(request, theme, band, menus[menu].families.lengths),
      outlooks: kinds.map(kind => OutlookTable.new(band, kind)),
      later: inner_rows(request, band.rows_left),
      ration: all_rations.map(listed => listed[depth]),
    })
  }

  steps
}

fn menu_at(request: Request, band: Band) -> Int {
  match request.symmetry {
    :mirror | :both => palindrome
    :rotational if band.twin == :no_twin => palindrome
    :rotational | :flip | :free => any_row
  }
}

// A reflection leaves every slot of the middle row in place.
fn takes_pairs(request: Request, band: Band) -> Bool {
  balance.is_required(request) and (band.twin != :no_twin or request.symmetry == :rotational)
}
