test "each counter has the number of white squares since its last black one" (grid: [u8; 12]) {
  var word = u32(0), expected = [[u32(0); 4]; 2]
  for squares in grid {
    for index, end in [top, bottom] {
      row = u32(squares) >> end
      word = extended(word, row, end)
      for track in 0..4 {
        expected[index][track] = if (row >> track) & 1 == 1 {
          expected[index][track] + 1
        } else {
          0
        }

        expect run(word, track, end) == expected[index][track]
      }
    }
  }
}
