test "each counter has the number of white squares since its last black one" (grid: [u32; 25]) {
  var counters = Counters.new(), expected = [0; 32]
  for blocks in grid {
    counters.advance(~blocks)
    for x in 0..32 {
      expected[x] = if (blocks >> x) & 1 == 1 { 0 } else { expected[x] + 1 }
      expect counters.get(x) == expected[x]
    }
  }
}
