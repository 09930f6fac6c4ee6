import ./pattern { Rank }

// Returns the rank and the word count of each legal way to fill the gap.
fn every_filling(column: Column, shortest: Int, long: Int) -> List<(Rank, Int)> {
  var fillings = List<(Rank, Int)>()
  for mask in 0..1 << column.gap {
    var squares = ".".repeat(column.top)
    for y in 0..column.gap {
      squares.push(if (mask >> y) & 1 == 1 { '#' } else { '.' })
    }

    squares.add(".".repeat(column.bottom))
    if column.middle != :unchanged
        and (squares[column.top + column.gap / 2] == '.') != (column.middle == :white) {
      continue
    }

    lengths = squares.split('#').map(run => run.size).filter(length => length > 0)
    if lengths.any(length => length < shortest) or column.is_blank and lengths.is_empty() {
      continue
    }

    flaws = lengths.count(length => length >= long)
    fillings.push((Rank { flaws, crowding: 0, blocks: squares.count("#") }, lengths.size))
  }

  fillings
}

test "an outlook has the best and the worst of all the ways to fill the gap" {
  (shortest, long, middle) = (each(2, 3, 5), each(4, 6), each(Square.all))
  columns = Columns.new(15, shortest, long)
  for gap in 0..=7 {
    if middle != :unchanged and gap % 2 == 0 { continue }
    var cases: List<Column> = [Column { ..Column.blank(gap), middle }]
    for top in 0..=4 {
      for bottom in 0..=4 { cases.push(Column { top, gap, bottom, middle }) }
    }

    for column in cases {
      fillings = every_filling(column, shortest, long)
      outlook = columns.outlook(column)
      expect outlook.is_possible() == not fillings.is_empty()
      if fillings.is_empty() { continue }
      expect tally.rank_of(outlook.cost) == fillings.map(((rank, _)) => rank).min()
      expect outlook.fewest_words == fillings.map(((_, words)) => words).min()
      expect outlook.most_words == fillings.map(((_, words)) => words).max()
    }
  }
}
