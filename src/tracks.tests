import ./bands
import ./plan { Plan }
import ./request
import ./samples { request_of }

test "each column is in one track" {
  width = each(2, 3, 15, 16)
  tracks = list(width, each(Symmetry.all))
  for x in 0..width {
    expect tracks.count(track => x == track.left or x == track.right) == 1
  }
}

test "a track's outlook is that of its two columns, each taken by itself" {
  band = bands.list(25, :rotational)[each(0, 4, 11)]
  columns = Columns.new(25, 3, 8)
  table = outlooks(band, Kind { has_two_columns: true, columns })
  (top, bottom) = (each(0, band.y), each(0, band.y / 2))
  (gap, track) = (band.rows_left + 2, Track { left: 0, right: 3 })
  for (row, left, right) in [(0b0111, Square.white, Square.black), (0b1110, :black, :white)] {
    expected = columns.after(Column { top, gap, bottom }, left, right)
      .plus(columns.after(Column { top: bottom, gap, bottom: top }, right, left))
    found = table[top * band.state_stride() + bottom][track.squares(u32(row))]
    expect found.is_possible() == expected.is_possible()
    if found.is_possible() { expect found == expected }
  }
}

test "a table gives each lane the entry for its state" (picks: [u8; 64]) {
  entries = List.filled_by(each(1, 64, 65, 169), index => [u8(index), u8(255 - index)])
  states = lanes.of(k => u8(picks[k] % entries.size))
  found = Table.new(entries).look_up(states)
  for k in 0..lanes.count { expect [found[0][k], found[1][k]] == entries[states[k]] }
}

// An outlook doesn't depend on the grid's height, and has the most flaws if every entry is long.
test "no column has more flaws or words than a table allows" {
  set_time_limit(120s)
  var palette = Palette {}
  middle = each(Square.all)
  if middle != :unchanged { palette.remove(max_side / 2, is_white: middle == :black) }
  columns = Columns.new(max_side, each(2..=max_side), 2, palette)
  for gap in 1..=max_side {
    var cases: List<Column> = [Column.blank(gap)]
    for top in 0..=min(max_side - gap, 12) {
      for bottom in 0..=min(max_side - gap - top, 12) { cases.push(Column { top, gap, bottom }) }
    }

    for column in cases {
      for at_top in Square.all {
        for at_bottom in Square.all {
          if gap == 1 and at_top != :unchanged and at_bottom != :unchanged { continue }
          outlook = columns.after(column, at_top, at_bottom)
          if not outlook.is_possible() { continue }
          rank = tally.rank_of(outlook.cost)
          expect rank.flaws <= most_flaws and rank.blacks <= max_side
          expect outlook.fewest_words <= outlook.most_words <= most_words
        }
      }
    }
  }
}

test "a track knows its middle square if an answer that's left over settles it" {
  cases: List<(Symmetry, List<Int>, Text)> = [
    (:rotational, [10, 7, 10], "???#...."),
    (:rotational, [9], "###....."),
    (:both, [7], "????...?"),
    (:both, [11], "##......"),
    (:flip, [10], "?????.....?????"),
    (:rotational, [9, 9], "????????"),
    (:rotational, [9, 11], "????????"),
  ]
  (symmetry, lengths, expected) = each(cases)
  plan = Plan.new(request_of(15, 7, symmetry, lengths))
  middles = plan.tracks.map(track => {
    palette = plan.kinds[track.kind].columns.palette
    if not palette.has(3, true) { "#" } else if not palette.has(3, false) { "." } else { "?" }
  })

  expect middles.join("") == expected
}
