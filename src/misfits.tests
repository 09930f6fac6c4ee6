import ./request { GridSize, Symmetry, WordRange }
import ./rows

// That a refusal is true is proved. This checks that none is left to a search.
test "a length has a slot just if one of the legal rows has it" {
  (width, shortest, symmetry) = (each(2..=12), each(2, 3, 5, 13), each(Symmetry.all))
  request = Request {
    size: GridSize { width, height: 4 },
    symmetry,
    shortest,
    words: WordRange { fewest: 0, most: 99 },
  }

  var lengths = Set<Int>()
  for row in rows.legal_rows(width, shortest) {
    if symmetry is :mirror | :both and row != rows.mirrored(row, width) { continue }
    rows.each_entry(row, (_, length) => lengths.add(length))
  }

  for length in 0..=26 { expect has_slot(request, length) == lengths.has(length) }
}
