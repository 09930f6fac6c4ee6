// A grid whose outer rows are filled, and the ways to fill its next one.
import ./counters { Counters }
import ./floods
import ./passages
import ./plan { Plan, Step }
import ./request { Answer, max_side }
import ./rows { Row }
import ./tally { Tally, crowding_cost, flaw_cost, lone_answer_cost }
import ./themes { ThemeRows, Unplaced }

pub type Partial {
  rows: [Row; max_side],  // The unfilled ones are all white, so that a flood passes through them.
  near: Counters,         // These are the down entries on the side that the next step fills.
  far: Counters,
  tally: Tally,
  passages: Int,  // The tally has the cost of this many.
  is_palindrome: Bool,
  pub readonly theme_rows: ThemeRows,
  unplaced: Unplaced,
}

// A row to add, and how the grid stands afterward.
pub data Move { row: Row, theme_rows: ThemeRows, unplaced_squares: Int, tally: Tally }

pub fn Partial.empty(plan: Plan, answers: [Answer]) -> Partial {
  Partial {
    rows: [rows.all_white(plan.width); max_side],
    near: Counters.new(),
    far: Counters.new(),
    tally: plan.empty_grid,
    passages: 0,
    is_palindrome: true,
    theme_rows: 0,
    unplaced: Unplaced.of(answers),
  }
}

pub fn Partial.grid_rows(self, plan: Plan) -> [Row] { @rows[..plan.height] }

// Visits the moves after which the grid could still hold the answers and the right number of words,
// and cost less than the bound. Returns how many rows it tried.
pub inline fn Partial.each_move(self, plan: Plan, step: Step, bound: Int, visit: fn(Move)) -> Int {
  var start = @tally, whites = u32(0), blacks = u32(0), extras = [[Tally(); 2]; max_side]
  for x in 0..plan.width {
    effect = plan.effect(step, @near.get(x), @far.get(x))
    start = start.plus(effect.if_white)
    extras[x] = effect.extra_if_black
    whites |= u32(not effect.may_be_black) << x
    blacks |= u32(not effect.may_be_white) << x
  }

  menu = plan.menus[step.menu]
  (before, previous) = @last_rows(plan, step.y, step.inward)
  (wanted, squares_left) = (@unplaced.lengths(), step.rows_left * plan.width)
  var tried = 0
  menu.index.each_match(whites, blacks, index => {
    choice = menu.choices[index]
    (row, mirrored) = (choice.row, choice.mirrored)

    // Of a pattern and its mirror image, only one is searched for.
    if @is_palindrome and mirrored < row { return }

    tried += 1
    var own = choice.tally
    own.cost += flaw_cost * passages.added_by(before, previous, row)
    var total = start.plus(own)
    if step.twin != :no_twin { total = total.plus(own) }
    rows.each_bit(rows.all_white(plan.width) & ~row, x => {
      total = total.plus(extras[x][Int((~mirrored >> x) & 1)])
    })

    if total.fewest_words() > plan.words.most or total.most_words() < plan.words.fewest { return }

    move = Move { row, theme_rows: @theme_rows, unplaced_squares: @unplaced.squares, tally: total }
    if total.cost < bound and @unplaced.squares <= squares_left { visit(move) }
    if choice.lengths & wanted != 0 {
      @each_themed_move(plan, step, move, themed => if themed.tally.cost < bound { visit(themed) })
    }
  })

  tried
}

// Visits the ways to put answers in the move's row, its twin, or both.
inline fn Partial.each_themed_move(self, plan: Plan, step: Step, plain: Move, visit: fn(Move)) {
  (own, twin) = (u32(1) << step.y, u32(1) << (plan.height - 1 - step.y))
  choices = [own, twin, own | twin]
  for chosen in choices[..if step.twin == :no_twin { 1 } else { 3 }] {
    var move = Move { ..plain, theme_rows: @theme_rows | chosen }
    var unplaced = @unplaced, used = u32(0), imbalance = 0
    unplaced.place(plan, step, move.row, chosen, slot => {
      used |= u32(1) << slot.y
      imbalance += if slot.y == step.y { 1 } else { -1 }
      if slot.length >= plan.long { move.tally.cost -= flaw_cost }
    })

    if used != chosen or unplaced.squares > step.rows_left * plan.width { continue }
    move.tally.cost += crowding_cost
      * (themes.crowding(move.theme_rows, plan.height) - themes.crowding(@theme_rows, plan.height))
    if step.twin != :no_twin { move.tally.cost += lone_answer_cost * imbalance.abs() }
    move.unplaced_squares = unplaced.squares
    visit(move)
  }
}

// Says whether every white square can still reach the others, once the row is added.
pub fn Partial.stays_connected(self, plan: Plan, step: Step, row: Row) -> Bool {
  // Until the two halves meet, a row can only cut squares off by covering a whole entry.
  (_, previous) = @last_rows(plan, step.y, step.inward)
  if step.rows_left > 0 and floods.spread(row, previous) == previous { return true }

  floods.is_connected(@rows_with(plan, step, row)[..plan.height])
}

// Returns the exact cost of the grid that the last step's move makes, or none if it has an edge
// that's all black.
pub fn Partial.final_cost(self, plan: Plan, step: Step, move: Move) -> Int? {
  finished = @after(plan, step, move)
  var used_columns = u32(0)
  for row in finished.grid_rows(plan) { used_columns |= row }
  if used_columns != rows.all_white(plan.width) { return none }

  where_halves_meet = passages.count(finished.grid_rows(plan)) - finished.passages
  move.tally.cost + flaw_cost * where_halves_meet
}

pub fn Partial.after(self, plan: Plan, step: Step, move: Move) -> Partial {
  (before, previous) = @last_rows(plan, step.y, step.inward)
  var next = Partial {
    rows: @rows_with(plan, step, move.row),
    near: @near,
    far: @far,
    tally: move.tally,
    passages: @passages + step.row_count() * passages.added_by(before, previous, move.row),
    is_palindrome: @is_palindrome and move.row == rows.mirrored(move.row, plan.width),
    theme_rows: move.theme_rows,
    unplaced: @unplaced,
  }

  next.unplaced.place(plan, step, move.row, move.theme_rows, _ => {})
  next.near.advance(move.row)
  if step.twin == :no_twin {
    swap(edit next.near, edit next.far)
  } else {
    next.far.advance(next.rows[plan.height - 1 - step.y])
  }

  next
}

fn Partial.rows_with(self, plan: Plan, step: Step, row: Row) -> [Row; max_side] {
  var filled = @rows
  filled[step.y] = row
  match step.twin {
    :no_twin => {}
    :copied => filled[plan.height - 1 - step.y] = row
    :mirrored => filled[plan.height - 1 - step.y] = rows.mirrored(row, plan.width)
  }

  filled
}

// Returns the two rows that lie outside row y, outermost first. Past the edge, they're all black.
inline fn Partial.last_rows(self, plan: Plan, y: Int, inward: Int) -> (Row, Row) {
  grid = @grid_rows(plan)
  (grid.get(y - 2 * inward) else 0, grid.get(y - inward) else 0)
}
