import random
import ./drawing { drawn }
import ./grid { Grid }

fn bridges_of(half: [Row]) -> Bridges {
  var bridges = u32(0)
  for y, row in half { bridges = after(bridges, half.get(y - 1) else 0, row) }
  bridges
}

test "a bridge spans the entries that are joined further out" {
  expect bridges_of(drawn(".....#.. ..#..#..").rows) == drawn(".....#..").rows[0] << 1
  expect is_tangled(bridges_of(drawn("........ ..####.. ..#..#..").rows))
}

test "bridges agree with a search of the squares, or else say that they're tangled" {
  var rng = random.new(1), sealed = 0, tangles = 0
  for _ in 0..200 {
    width = rng.between(2, 25)
    white = rows.all_white(width)
    var half = List<Row>()
    for _ in 0..12 {
      row = u32.wrap(rng.next() | rng.next()) & white
      if row == 0 { continue }
      bridges = bridges_of(half)
      is_connected = Grid { width, rows: half + [row, white] }.is_connected()
      if are_continued(bridges, half.last() else 0, row) {
        expect is_connected
      } else {
        expect not is_connected or is_tangled(bridges)
        sealed += Int(not is_tangled(bridges))
        tangles += Int(is_connected)
      }

      if is_connected { half.push(row) }
    }
  }

  expect sealed > 50 and tangles > 5
}
