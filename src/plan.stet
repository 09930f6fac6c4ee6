// All that can be worked out before the search begins.
import ./grid { Grid }
import ./groundwork { Groundwork }
import ./menus { Menu }
import ./pins { Theme }
import ./proofs/legal
import ./prospects
import ./request { Request, Side, WordRange }
import ./rows { Row }
import ./rules
import ./steps { Step }
import ./tally { Tally }
import ./themes { ThemeRows }
import ./tracks { Kind, Track }

pub data Plan {
  width: Side,
  height: Side,
  shortest: Side,
  words: WordRange,
  long: Int,
  has_only_palindromes: Bool,
  // If so, a pattern's mirror image is as good as the pattern, so only one is searched for.
  skips_mirror_images: Bool,
  theme: Theme,
  fixed_rows: ThemeRows,  // These hold a theme answer, wherever the loose ones go.
  tracks: List<Track>,
  kinds: List<Kind>,
  steps: List<Step>,
  menus: List<Menu>,
  unfilled_row: Tally,
  empty_grid: Tally,  // The guide's pace is measured from this.
}

// At every step, the row that this grid has there is on the menu.
spec fn offers(menus: [Menu], steps: [Step], grid: Grid) -> Bool {
  every step in steps {
    0 <= step.menu < menus.size
      and 0 <= step.band.y < grid.rows.size
      and any choice in menus[step.menu].choices { choice.row == grid.rows[step.band.y] }
  }
}

spec fn is_wanted(request: Request, grid: Grid) -> Bool {
  rules.has_size(grid, request.size)
    and rules.is_fully_crossed(grid, request.shortest)
    and rules.is_symmetric(grid, request.symmetry)
}

pub fn Plan.new(request: Request) -> Plan {
  claim every grid: Grid {
    if is_wanted(request, grid) { offers(result.menus, result.steps, grid) }
  }

  Plan.of_rows(request, rows.legal_rows(request.size.width, request.shortest))
}

// Tests pass a few of the legal rows, so that they can afford the largest grids.
pub fn Plan.of_rows(request: Request, take given: List<Row>) -> Plan {
  spec has_all = every row: Row {
    if rows.is_legal(row, request.size.width, request.shortest) { (old given).has(row) }
  }

  claim every grid: Grid {
    if has_all and is_wanted(request, grid) { offers(result.menus, result.steps, grid) }
  }

  ground = Groundwork.new(request, given)
  all_steps = steps.list(request, ground)
  prove every grid: Grid {
    every step in all_steps {
      if has_all and is_wanted(request, grid) {
        ground.menus[step.menu].has(grid.rows[step.band.y])
      }
    }
  } by {
    legal.row_is_legal(request, grid, step.band.y)
    legal.equals_its_image(grid.rows[step.band.y], request.size.width)
    if step.menu == menus.palindrome {
      prove legal.is_palindrome(grid.rows[step.band.y], request.size.width)
    }
  }

  Plan {
    width: request.size.width,
    height: request.size.height,
    shortest: request.shortest,
    words: request.words,
    long: request.long,
    has_only_palindromes: menus.has_only_palindromes(request),
    skips_mirror_images: ground.survey.is_own_mirror_image,
    fixed_rows: themes.rows_of(ground.theme.fixed),
    unfilled_row: prospects.row_with(request, request.shortest),
    empty_grid: prospects.of_empty_grid(request, ground, all_steps[0]),
    theme: take ground.theme,
    tracks: take ground.tracks,
    kinds: take ground.kinds,
    menus: take ground.menus,
    steps: all_steps,
  }
}

// Returns the lengths that the loose answers have.
pub inline fn Plan.lengths(self) -> [Side] { @menus[0].families.lengths }

pub fn Plan.most_families(self) -> Size { @menus.map(menu => menu.families.all.size).max() else 0 }
