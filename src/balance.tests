import ./request { Symmetry }
import ./samples { across, answers_of, request_of }

test "balance is required if the answers pair off, or all but one that can go in the middle" {
  cases: List<(Int, Int, List<Int>, Text)> = [
    (15, 15, [], ""),
    (15, 15, [9, 11, 11, 9], "rotational flip both"),
    (16, 16, [9, 9, 9, 9], "rotational flip both"),
    (15, 15, [7], "rotational flip both"),
    (15, 15, [11, 11, 11], "rotational flip both"),
    (16, 15, [11, 8, 11], "rotational flip both"),
    (15, 15, [11, 8, 11], "flip both"),
    (16, 15, [7], "flip both"),
    (15, 16, [11, 7, 11], ""),
    (15, 15, [7, 9], ""),
    (15, 15, [7, 7, 7, 9, 11], ""),
  ]
  (width, height, lengths, expected) = each(cases)
  requests = Symmetry.all.map(symmetry => request_of(width, height, symmetry, lengths))
  expect requests.filter(is_required).map(request => request.symmetry.name).join(" ") == expected
  expect not requests.any(request => is_required(Request { ..request, is_lopsided: true }))
}

test "a slot's opposite depends on the symmetry, and may be the slot itself" {
  cases: List<(List<Entry>, Text)> = [
    ([across(0, 1, 3), across(4, 5, 3)], "rotational"),
    ([across(0, 1, 3), across(0, 5, 3)], "flip both"),
    ([across(0, 1, 3), across(4, 1, 3)], ""),
    ([across(0, 1, 3), across(0, 5, 4)], ""),
    ([across(2, 3, 3)], "rotational flip both"),
    ([across(0, 3, 3)], "flip both"),
    ([across(0, 3, 3), across(4, 3, 3)], "rotational flip both"),
    ([across(2, 2, 3)], ""),
  ]
  (slots, expected) = each(cases)
  balanced = [Symmetry.rotational, Symmetry.flip, Symmetry.both].filter(
    symmetry => holds(request_of(7, 7, symmetry), slots)
  )
  expect balanced.map(symmetry => symmetry.name).join(" ") == expected
}

test "a length is left over if an odd number of answers have it" {
  cases: List<(List<Int>, List<Int>)> = [([], []), ([4, 4], []), ([5, 3, 4, 3, 5, 5], [5, 4])]
  (lengths, expected) = each(cases)
  expect left_over(answers_of(lengths)) == expected
}
