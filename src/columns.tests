import ./pattern { Rank }

// Returns the rank and the word count of each legal way to fill the gap.
fn every_filling(column: Column, shortest: Int, long: Int, known: Str) -> List<(Rank, Int)> {
  var fillings = List<(Rank, Int)>()
  for mask in 0..1 << column.gap {
    var squares = ".".repeat(column.top)
    for y in 0..column.gap {
      squares.push(if (mask >> y) & 1 == 1 { '#' } else { '.' })
    }

    drawn = known[(known.size - column.gap + 1) / 2..][..column.gap]
    if any y in 0..column.gap { drawn[y] != '?' and drawn[y] != squares[column.top + y] } {
      continue
    }

    squares.add(".".repeat(column.bottom))

    lengths = squares.split('#').map(run => run.size).filter(length => length > 0)
    if lengths.any(length => length < shortest) or column.is_blank and lengths.is_empty() {
      continue
    }

    flaws = lengths.count(length => length >= long)
    fillings.push((Rank { flaws, crowding: 0, blacks: squares.count("#") }, lengths.size))
  }

  fillings
}

test "an outlook has the best and the worst of all the ways to fill the gap" {
  (shortest, long) = (each(2, 3, 5), each(4, 6))
  known = each(
    "???????????????",
    "???????.???????",
    "???????#???????",
    "????#???.?.????",
    "?????..??#??????",
  )
  var palette = Palette {}
  for y, square in known.bytes {
    if square != '?' { palette.remove(y, is_white: square == '#') }
  }

  columns = Columns.new(known.size, shortest, long, palette)
  for gap in 0..=7 {
    var cases: List<Column> = [Column.blank(gap)]
    for top in 0..=4 {
      for bottom in 0..=4 { cases.push(Column { top, gap, bottom }) }
    }

    for column in cases {
      fillings = every_filling(column, shortest, long, known)
      outlook = columns.outlook(column)
      expect outlook.is_possible() == not fillings.is_empty()
      if fillings.is_empty() { continue }
      expect tally.rank_of(outlook.cost) == fillings.map(((rank, _)) => rank).min()
      expect outlook.fewest_words == fillings.map(((_, words)) => words).min()
      expect outlook.most_words == fillings.map(((_, words)) => words).max()
    }
  }
}
