// Puts theme answers of one length opposite each other, in a finished grid. The search can't be
// left to do that, since a theme row takes every answer that it can, and a full beam keeps any
// placement.
import ./balance
import ./grid { Entry }
import ./plan { Plan }
import ./request { Request }
import ./rows { Row }
import ./themes { ThemeRows }

// Every set of theme rows is tried. For this many answers there are 250,000 at most, and each
// further answer would multiply that by about three.
const most_answers = 6

type Method = no_pairs_to_make | try_all_rows | too_many_answers

fn method_for(request: Request, plan: Plan) -> Method {
  if not balance.has_opposites(request) { return :no_pairs_to_make }
  if plan.theme.loose.size <= most_answers { :try_all_rows } else { :too_many_answers }
}

// Says whether `improved` finds as many pairs as a grid can have, whichever slots it's given.
pub fn finds_most(request: Request, plan: Plan) -> Bool {
  method_for(request, plan) != :too_many_answers
}

// Returns slots for the same loose answers, with as many pairs as it finds. The crowding stays the
// same, since the grid has been ranked by it, and a theme that has to be balanced stays so.
pub fn improved(request: Request, plan: Plan, grid: [Row], given: [Entry]) -> List<Entry> {
  var best = copy given
  if method_for(request, plan) != :try_all_rows { return best }

  lengths = given.map(slot => slot.length)
  usable = slots_with(grid, lengths).filter(slot => not plan.theme.fixed.has(slot))
  ideal = fill(request, plan, usable, lengths) else panic("the given slots are among the grid's")
  fewest_lone = lone_with(request, plan, ideal)
  if lone_with(request, plan, best) == fewest_lone { return best }

  crowding = crowding_of(plan, themes.rows_of(given))

  // Most sets have no slot at all for one of the answers, and that's quick to see.
  rows_by_answer =
    lengths.map(length => themes.rows_of(usable.filter(slot => slot.length == length)))
  for theme_rows in row_sets(plan, themes.rows_of(usable), given.size, crowding) {
    if rows_by_answer.any(own => own & theme_rows == 0) { continue }
    open = usable.filter(slot => themes.is_in(theme_rows, slot))
    filled = fill(request, plan, open, lengths) else continue
    if crowding_of(plan, themes.rows_of(filled)) != crowding { continue }
    if lone_with(request, plan, filled) < lone_with(request, plan, best) { best = filled }
    if lone_with(request, plan, best) == fewest_lone { break }
  }

  best
}

fn crowding_of(plan: Plan, loose_rows: ThemeRows) -> Int {
  themes.crowding(loose_rows | plan.fixed_rows, plan.height)
}

fn slots_with(grid: [Row], lengths: [Int]) -> List<Entry> {
  var found = List<Entry>()
  for y, row in grid {
    rows.each_entry(row, (x, length) => {
      if lengths.has(length) { found.push(Entry { x, y, direction: :across, length }) }
    })
  }

  found
}

// Lists the ways to choose among these rows that keep within both limits.
fn row_sets(plan: Plan, among: ThemeRows, most_rows: Int, most_crowding: Int) -> List<ThemeRows> {
  var sets: List<ThemeRows> = [0]
  rows.each_bit(among, y => {
    larger = sets.map(set => set | (u32(1) << y))
    sets += larger.filter(set => {
      set.count_ones() <= most_rows and crowding_of(plan, set) <= most_crowding
    })
  })

  sets
}

// Takes a slot for each length. Those that are opposite a fixed slot go first, and then those that
// can make a pair, each along with its opposite.
fn fill(request: Request, plan: Plan, open: [Entry], lengths: [Int]) -> List<Entry>? {
  var free = open.sorted_by(slot => {
    opposite = balance.opposite(request, slot)
    (
      not plan.theme.fixed.has(opposite),
      not balance.is_paired(request, open, slot),
      min((slot.y, slot.x), (opposite.y, opposite.x)),
    )
  })

  if plan.steps[0].takes_pairs {
    free.retain(slot => open.has(balance.opposite(request, slot)))
  }

  var filled = List<Entry>()
  for at, length in lengths {
    // In a balanced theme, an answer that's left over needs a slot that's its own opposite.
    is_left_over = plan.theme.middle_lengths.has(length) and not lengths[at + 1..].has(length)
    index = try free.find_where(slot => {
      slot.length == length and (not is_left_over or balance.opposite(request, slot) == slot)
    })

    filled.push(free.remove(index))
  }

  filled
}

fn lone_with(request: Request, plan: Plan, loose: [Entry]) -> Int {
  balance.lone_answers(request, plan.theme.fixed + loose)
}
