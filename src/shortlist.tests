type Item { value: u8 }

Item is Scored {
  fn score(self) -> Int { @value }
}

test "it keeps the lowest scores, and has a cutoff only if it dropped one" (scores: List<u8>) {
  room = each(1, 2, 5)
  var shortlist = Shortlist.new(Item { value: 0 })
  shortlist.reset(room)
  for value in scores { shortlist.offer(Item { value }) }
  expect shortlist.finish().map(item => item.value).sorted() == scores.sorted().first_items(room)
  expect (shortlist.cutoff is none) == (scores.size <= room)
}

test "offering many is the same as offering each" (scores: List<u8>) {
  var singly = Shortlist.new(Item { value: 0 }), together = Shortlist.new(Item { value: 0 })
  singly.reset(3)
  together.reset(3)
  for group in scores.chunks(each(1, 4, 20)) {
    items = group.filter(value => value < (singly.cutoff else 256)).map(value => Item { value })
    for item in items { singly.offer(item) }
    together.offer_many(items.size, (edit slots) => slots.copy_from(items))
  }

  expect together.finish() == singly.finish() and together.cutoff == singly.cutoff
}
