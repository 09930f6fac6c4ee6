test "it keeps the lowest scores, and has a cutoff only if it dropped one" (scores: List<u8>) {
  room = each(1, 2, 5)
  var shortlist = Shortlist.new<u8>(room)
  for score in scores { shortlist.offer(score, score) }
  expect shortlist.best().map(scored => scored.item) == scores.sorted().first_items(room)
  expect (shortlist.cutoff is none) == (scores.size <= room)
}
