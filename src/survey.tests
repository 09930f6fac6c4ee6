import ./drawing { sketched }
import ./planting
import ./request { Symmetry }

// Draws what's known of each square. An ! has no color left.
fn surveyed(symmetry: Symmetry, drawing: Str) -> Text {
  request = sketched(planting.open_request(2, 2, symmetry, 3), drawing)
  lines = Survey.new(request).rows.map(row => {
    squares = List.filled_by(request.size.width, x => {
      ["!", ".", "#", "?"][Int(row.has(x, true)) + 2 * Int(row.has(x, false))]
    })

    squares.join("")
  })

  lines.join(" ")
}

test "a square settles those that would leave an entry too short, across and down" {
  expect surveyed(:free, "?????? ?#???? ?????? ?????? ??????")
    == "##???? ##???? ?????? ?????? ??????"
  expect surveyed(:free, ".????? ?????? ?????? ?????? ??????")
    == "...??? ...??? ...??? ?????? ??????"
}

test "the symmetry draws the other half, and a pinned answer its ends" {
  expect surveyed(:mirror, "??ink?? ??????? ??????? ???????") == "##...## ??...?? ??...?? ???????"
}

test "squares that are walled off have to be black" {
  expect surveyed(:free, ".??#??? ???#??? ???#???") == "...#### ...#### ...####"
  expect surveyed(:free, ".??#??. ???#??? ???#???") == "!!!!!!! !!!!!!! !!!!!!!"
}
