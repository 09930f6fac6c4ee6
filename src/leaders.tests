import ./drawing { drawn }

fn finished(cost: Int, drawing: Str) -> Finished {
  Finished { cost, rows: drawn(drawing).rows, theme_rows: 0 }
}

test "a shape has one place, at its lowest cost, and the bound waits for a full list" {
  var leaders = Leaders.new(3, 2)
  leaders.merge([finished(7, "#.. ..."), finished(8, "... ..#")])
  expect leaders.grids == [finished(7, "#.. ...")] and leaders.bound() > 1 << 30

  leaders.merge([finished(6, "#.# ..."), finished(6, "... ..."), finished(5, "... #..")])
  expect leaders.grids == [finished(5, "... #.."), finished(6, "#.# ...")] and leaders.bound() == 6
}
