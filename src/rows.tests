import ./grid { Grid }

fn plain_entries(row: Row, width: Int) -> List<(Int, Int)> {
  across = Grid { width, rows: [row] }.entries().filter(entry => entry.direction == :across)
  across.map(entry => (entry.x, entry.length))
}

test "a row's entries are those that are found a square at a time" (row: u32) {
  var entries = List<(Int, Int)>()
  each_entry(row, (x, length) => entries.push((x, length)))
  expect entries == plain_entries(row, 32)
}

test "the legal rows are those that are found by trying every mask" {
  width = each(2..=10)
  shortest = each(2, 3, 4, 10)
  expected = List.filled_by(1 << width, mask => u32(mask)).filter(row => {
    row != 0 and plain_entries(row, width).all(((_, length)) => length >= shortest)
  })

  expect legal_rows(width, shortest).sorted() == expected
}
