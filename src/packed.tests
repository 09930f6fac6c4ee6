import random

test "each field of a saved record comes back, in whichever lane it's loaded" (seed: u32) {
  var rng = random.new(seed), layout = Layout.new()
  fields = List.filled_by(1 + rng.below(40), _ => layout.add(u32.wrap(rng.next()) >> rng.below(32)))
  var sheet = Sheet.new(layout), store = Store.new(), saved = List<List<u32>>()
  store.reset(u8(layout.word_count()))
  for _ in 0..2 {
    values = fields.map(field => lanes.of(_ => u32.wrap(rng.next()) & field.mask))
    for index, field in fields { sheet.set(field, values[index]) }
    chosen = rng.next() | 1
    sheet.save(chosen, edit store)
    rows.each_bit(chosen, lane => saved.push(values.map(each_lane => each_lane[lane])))
  }

  records = lanes.of(_ => u32(rng.below(saved.size)))
  sheet.load(store, records)
  expect store.size == saved.size
  for index, field in fields {
    expect sheet.get(field) == lanes.of(k => saved[records[k]][index])
  }
}
