import ./beam { Draft }
import ./drawing { drawn }

fn draft(cost: Int, drawing: Str) -> Draft {
  Draft { estimate: cost, rows: drawn(drawing).rows, theme_rows: 0 }
}

test "a shape has one place, at its lowest cost, and the bound waits for a full list" {
  var leaders = Leaders.new<Draft>(3, 2)
  leaders.merge([draft(7, "#.. ..."), draft(8, "... ..#")])
  expect leaders.grids == [draft(7, "#.. ...")] and leaders.bound() > 1 << 30

  leaders.merge([draft(6, "#.# ..."), draft(6, "... ..."), draft(5, "... #..")])
  expect leaders.grids == [draft(5, "... #.."), draft(6, "#.# ...")] and leaders.bound() == 6
}
