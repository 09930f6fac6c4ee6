test "an option and a move give back what they were made of" (
  choice: u16,
  way: Way,
  is_themed: Bool,
) {
  (option, move) = (option_of(choice, is_themed), move_of(choice, way))
  expect option.choice() == choice and option.is_themed() == is_themed
  expect move.choice() == choice and move.way() == way
  expect Int(option) < option_count(Int(choice) + 1) and Int(move) < move_count(Int(choice) + 1)
}
