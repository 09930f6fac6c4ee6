import ./drawing { drawn, sketched }
import ./request { Answer }
import ./samples { across, request_of }

test "the check finds each fault in the black squares" {
  (drawing, fault) = each(
    ("#... #... #...", Fault.wrong_size),
    ("... ... ... ###", Fault.wrong_size),
    ("..#. .... .... ....", Fault.short_entry),
    (".... .... #... #...", Fault.short_entry),
    ("#... .... #... #...", Fault.short_entry),
    ("...### ...### ...### ###... ###... ###...", Fault.disconnected),
  )

  grid = drawn(drawing)
  expect find_fault(request_of(grid.width, grid.height(), :free), grid, []) == fault
}

test "the size and the word count are those that were asked for" {
  grid = drawn(".... .... ....")
  expect find_fault(each(request_of(3, 3, :free), request_of(4, 2, :free)), grid, []) == :wrong_size
  for count in 6..=8 {
    request = request_of(4, 3, :free, words: (count, count))
    expect find_fault(request, grid, []) == if count == 7 { none } else { Fault.word_count }
  }
}

test "each symmetry accepts only its own grids" {
  (drawing, accepted) = each(
    ("#.... ..... ..... ..... ....#", "rotational free"),
    ("#...# ..... ..... ..... .....", "mirror free"),
    ("#.... ..... ..... ..... #....", "flip free"),
    ("#...# ..... ..... ..... #...#", "rotational mirror flip both free"),
    ("#.... ..... ..... ..... .....", "free"),
  )

  grid = drawn(drawing)
  passing =
    Symmetry.all.filter(symmetry => find_fault(request_of(5, 5, symmetry), grid, []) is none)
  expect passing.map(symmetry => symmetry.name).join(" ") == accepted
}

test "each answer needs an across entry of its own, and of its own length" {
  grid = drawn("#.... ..... ..... ..... ....#")
  request = request_of(5, 5, :free, [4, 4])
  first = across(1, 0, 4)
  down = Entry { x: 0, y: 1, direction: :down, length: 4 }
  expect find_fault(request, grid, [first, across(0, 4, 4)]) is none
  expect Pattern.checked(request, grid, [first]) fails :missing_slot
  expect find_fault(request, grid, [first, each(first, down, across(0, 1, 4), across(0, 1, 5))])
    == :missing_slot
}

test "a theme answer isn't a long entry, and crowding counts stacks and margins" {
  grid = drawn("#.... ..... ..... ..... ....#")
  request = request_of(5, 5, :free, [5, 5])
  pattern = Pattern.checked(request, grid, [across(0, 1, 5), across(0, 2, 5)])
  expect pattern.word_count() == 10
  expect pattern.rank(Request { ..request, long: 5 })
    == Rank { flaws: 4, crowding: 2, blacks: 2, lone_answers: 2 }
}

test "two answers in the middle row are only a pair after a half turn" {
  grid = drawn("....... ....... ....... ...#... ....... ....... .......")
  symmetry = each(Symmetry.all)
  request = request_of(7, 7, symmetry, [3, 3])
  pattern = Pattern.checked(request, grid, [across(0, 3, 3), across(4, 3, 3)])
  expect pattern.rank(request).lone_answers == if symmetry == :rotational { 0 } else { 2 }
}

test "a lopsided theme is a fault, unless the editor allows it" {
  grid = drawn("..... ..... ..... ..... .....")
  request = request_of(5, 5, :rotational, [5, 5])
  lopsided = [across(0, 1, 5), across(0, 2, 5)]
  expect find_fault(request, grid, [across(0, 1, 5), across(0, 3, 5)]) is none
  expect find_fault(request, grid, lopsided) == :lopsided
  expect find_fault(Request { ..request, is_lopsided: true }, grid, lopsided) is none
}

// The answer's letters matter here, since they say whether it's the pinned one.
fn sketched_with(answer: Str, drawing: Str) -> Request {
  answers: List<Answer> = [Answer { letters: answer.char_list() }]
  sketched(Request { ..request_of(5, 5, :free), answers }, drawing)
}

test "a pattern has to keep each square of the sketch, and each pinned answer where it's written" {
  grid = drawn("#.... ..... ..... ..... ....#")
  (sketch, y, is_kept) = each(
    ("#.??? ????? PRESS ????? ???.#", 2, true),
    ("????? ????? ????? ????? ?????", 1, true),
    (".???? ????? PRESS ????? ?????", 2, false),
    ("????# ????? PRESS ????? ?????", 2, false),
    ("????? ????? PRESS ????? ?????", 1, false),
  )

  request = sketched_with("PRESS", sketch)
  expect find_fault(request, grid, [across(0, y, 5)])
    == if is_kept { none } else { Fault.unlike_sketch }
}

test "another answer can't stand in for a pinned one, even if it starts with its letters" {
  grid = drawn("#.... ..... ..... ..... ....#")
  swapped = sketched_with("PRINT", "????? PRESS ????? ????? ?????")
  expect find_fault(swapped, grid, [across(0, 3, 5), across(0, 1, 5)]) == :unlike_sketch

  longer = sketched_with("PAGES", "????? PAGE? ????? ????? ?????")
  expect find_fault(longer, grid, [across(1, 0, 4), across(0, 1, 5)]) == :unlike_sketch
}

test "a pattern may have as many black squares as the editor allows, and no more" {
  (drawing, blacks) = each(("... ... ...", 0), ("#.... ..... ..... ....# ....#", 3))
  grid = drawn(drawing)
  for most in 0..=4 {
    request = request_of(grid.width, grid.height(), :free, most_blacks: most)
    expect find_fault(request, grid, []) == if most < blacks { Fault.too_dark } else { none }
  }
}
