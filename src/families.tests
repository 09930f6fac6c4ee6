import ./grid { Grid }
import ./samples { request_of }

test "a row's family has its long entries and its slots" {
  lengths: List<List<Int>> = [[], [4, 3, 4], [1, 2, 3, 4, 5, 6, 7, 8, 9, 10, 11, 12, 30]]
  request = request_of(11, 11, :free, each(lengths), shortest: 2, long: each(2, 5, 99))
  legal = rows.legal_rows(11, 2)
  (families, numbers) = of_rows(request, request.answers, legal)
  for at, row in legal {
    across = Grid { width: 11, rows: [row] }.entries().filter(entry => entry.direction == :across)
    family = families.all[numbers[at]]
    expect family.long_entries() == across.count(entry => entry.length >= request.long)
    for index, length in families.lengths {
      expect family.slots(index) == across.count(entry => entry.length == length)
    }

    expect families.has_slots(numbers[at])
      == across.any(entry => families.lengths.has(entry.length))
    expect families.has_slots(numbers[at]) == (numbers[at] != family.long_entries())
  }
}
