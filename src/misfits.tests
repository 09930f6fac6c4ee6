import ./drawing { sketched }
import ./request { Symmetry }
import ./rows
import ./samples { request_of }

// That a refusal is true is proved. This checks that none is left to a search.
test "a length has a slot just if one of the legal rows has it" {
  (width, shortest, symmetry) = (each(2..=12), each(2, 3, 5, 13), each(Symmetry.all))
  request = request_of(width, 4, symmetry, shortest: shortest)
  var lengths = Set<Int>()
  for row in rows.legal_rows(width, shortest) {
    if symmetry is :mirror | :both and row != rows.mirrored(row, width) { continue }
    rows.each_entry(row, (_, length) => lengths.add(length))
  }

  for length in 0..=26 { expect has_slot(request, length) == lengths.has(length) }
}

test "a contradiction is named by the first of its squares that's drawn" {
  cases: List<(Symmetry, Text, (Int, Int)?)> = [
    (:rotational, "?#?? ???? ??.?", (1, 0)),
    (:mirror, "?#?? ???? ??.?", none),
    (:mirror, "???? ???? .??#", (0, 2)),
    (:flip, "???? ???? .??#", none),
    (:flip, "???. ???? ???#", (3, 0)),
    (:both, "???? ???? .??#", (0, 2)),
    (:both, "???. ???? #???", (3, 0)),
    (:free, "???. ???? #???", none),
    (:free, "???? ink. ????", (3, 1)),
    (:free, "???? .ink ????", (0, 1)),
    (:free, "ink# ?ink ????", none),
    (:rotational, "ink? ???? .???", (0, 2)),
    (:rotational, "???? ink? ????", (0, 1)),
    (:mirror, "???? ???? ?ink", (3, 2)),
    (:rotational, "???# ???? ink?", (3, 0)),
  ]
  (symmetry, drawing, square) = each(cases)
  request = sketched(request_of(4, 3, symmetry), drawing)
  expect find(request) == square.map(((x, y)) => Misfit.contradiction(x, y))
}

test "a contradiction is named before an answer that has no slot" {
  request = sketched(request_of(4, 3, :free), "op.? ???? ????")
  expect find(request) == :contradiction(2, 0)
}
