import ./drawing { drawn }

test "entries are listed in the order of their clue numbers" {
  expect drawn("#.. ... .#.")
      .entries()
      .map(entry => (entry.x, entry.y, entry.direction.name, entry.length))
    == [
      (1, 0, "across", 2),
      (1, 0, "down", 2),
      (2, 0, "down", 3),
      (0, 1, "across", 3),
      (0, 1, "down", 2),
      (0, 2, "across", 1),
      (2, 2, "across", 1),
    ]
}

test "white squares don't connect at a corner, or around the edge" {
  expect drawn("... ##. ... .## ...").is_connected()
  expect not drawn(each("..## ..## ##.. ##..", ".#. .#.", ".. ## ..")).is_connected()
}

test "a narrow passage is one square wide" {
  expect drawn(each("... ...", "#... .... ...#", "..#.. ..... ..... ..#..")).narrow_passages() == 0
  expect drawn(each("..#.. ..#.. ..... .....", "#.... ..... ..... ....#")).narrow_passages() == 0
  expect drawn(each("... ... ##. ... ...", "..#.. ..... ..#..")).narrow_passages() == 2
  expect drawn(each("..## .... ##..", "#... #... .### .###")).narrow_passages() == 1
  expect drawn(each("#.. ... ..#", "..# ... #..")).narrow_passages() == 1
}

test "mirroring swaps left and right, and flipping swaps top and bottom" {
  expect drawn("#.. ...").mirrored() == drawn("..# ...")
  expect drawn("#.. ...").flipped() == drawn("... #..")
}
