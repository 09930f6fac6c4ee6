import ./drawing { sketched }
import ./plan { Plan }
import ./request { Symmetry }
import ./samples { request_of }

// Draws what's known of each square. An ! has no color left.
fn surveyed(symmetry: Symmetry, drawing: Str) -> Text {
  request = sketched(request_of(2, 2, symmetry), drawing)
  lines = Survey.new(request).rows.map(row => {
    squares = List.filled_by(request.size.width, x => {
      ["!", ".", "#", "?"][Int(row.has(x, true)) + 2 * Int(row.has(x, false))]
    })

    squares.join("")
  })

  lines.join(" ")
}

test "a square settles those that would leave an entry too short, across and down" {
  expect surveyed(:free, "?????? ?#???? ?????? ?????? ??????")
    == "##???? ##???? ?????? ?????? ??????"
  expect surveyed(:free, ".????? ?????? ?????? ?????? ??????")
    == "...??? ...??? ...??? ?????? ??????"
}

test "the symmetry draws the other half, and a pinned answer its ends" {
  expect surveyed(:mirror, "??ink?? ??????? ??????? ???????") == "##...## ??...?? ??...?? ???????"
}

test "squares that are walled off have to be black, and a wall can't cut off a whole side" {
  open = " ???????".repeat(3)
  expect surveyed(:free, "???#??? ???#??? ???#??? ####???{open}")
    == "####??? ####??? ####??? ####???{open}"
  expect surveyed(:free, "???#??? ???#??? ???#???") == "####### ####### #######"
  expect surveyed(:free, ".??#??? ???#??? ???#??? ####???{open}").starts_with("!")
}

test "an answer that's left over settles squares too, in a slot that isn't pinned" {
  request = request_of(9, 7, :flip, [3])
  open = "????????? ".repeat(3)
  plan = Plan.new(sketched(request, "{open}ink?????? {open}"))
  may_be_black = plan.tracks.map(track => plan.kinds[track.kind].columns.palette.has(3, false))
  expect may_be_black == [false, false, false, true, true, true, false, true, true]
}
