type Item { value: u8 }

Item is Scored {
  fn score(self) -> Int { @value }
}

test "it keeps the lowest scores, and has a cutoff only if it dropped one" (scores: List<u8>) {
  room = each(1, 2, 5)
  var shortlist = Shortlist.new<Item>(room), best = List<Item>()
  for value in scores { shortlist.offer(Item { value }) }
  shortlist.move_best(edit best)
  expect best.map(item => item.value) == scores.sorted().first_items(room)
  expect (shortlist.cutoff is none) == (scores.size <= room)
}
