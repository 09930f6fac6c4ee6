import random

test "members are in order of score, then of parent, then of move" (seed: u32) {
  var rng = random.new(seed), roster = Roster.new(each(32, 4))
  verdicts = List.filled_by(1 + rng.below(9), move => Verdict {
    move: Move(move),
    chosen: rng.next() & rng.next(),
  })

  spread = each(3, 1 << 30)
  scores = verdicts.map(_ => lanes.of(_ => u32(7 + rng.below(spread))))
  roster.open(1000, 5 + lanes.count, verdicts.size)
  fertile = roster.offer(verdicts, scores, 5)
  roster.close()

  var expected = List<(u32, u32, Move)>(), parent = u32(5)
  for lane in 0..lanes.count {
    own = verdicts.filter(verdict => lanes.has(verdict.chosen, lane))
    expect lanes.has(fertile, lane) == not own.is_empty()
    for verdict in own {
      expected.push((scores[Int(verdict.move)][lane], parent, verdict.move))
    }

    parent += u32(not own.is_empty())
  }

  expect roster.size == expected.size
  for index, (_, wanted_parent, wanted_move) in expected.sorted() {
    (parents, moves) = roster.origins(index.round_down(lanes.count))
    expect (parents[index % lanes.count], moves[index % lanes.count])
      == (wanted_parent, wanted_move)
  }
}
