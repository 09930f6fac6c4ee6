test "a round is affordable if it would use just the effort that's left" {
  (effort, affords_round, affords_wider_round) =
    each((199, false, false), (200, true, false), (499, true, false), (500, true, true))
  var budget = Budget.new(effort)
  budget.pay_for_round(100)
  expect budget.affords_round() == affords_round
  expect budget.affords_wider_round() == affords_wider_round
}

test "the beams widen by four at a time, up to a limit" {
  var budget = Budget.new(1), rooms = List<Int>()
  for _ in 0..9 {
    rooms.push(budget.room)
    budget.widen()
  }

  expect rooms == [8, 32, 128, 512, 2048, 8192, 32_768, 131_072, 131_072]
}
