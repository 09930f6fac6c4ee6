// The rows that a step may choose from. One menu has any row, and the other just the palindromes.
import ./families { Families }
import ./palette { Palette }
import ./request { Answer, Request }
import ./rows { Row }
import ./tracks
import ./trie { Trie }

pub data Menu { choices: List<Choice>, families: Families, trie: Trie }

// If a row is given no answers, it counts as one of the family whose number is its long entries.
pub data Choice {
  row: Row,
  first_counts: u32,  // This is the first word of its family's.
  family: u16,
  long_entries: u8,
  is_second_image: Bool,  // If so, the row's mirror image is the lower number.
  squares: u64,           // This has two bits for each track.
}

pub const any_row = 0
pub const palindrome = 1

pub spec fn Menu.has(self, row: Row) -> Bool {
  any choice in @choices { choice.row == row }
}

// If so, no step uses the first menu, so it's left empty.
pub fn has_only_palindromes(request: Request) -> Bool { request.symmetry is :mirror | :both }

// Each of these rows is on each menu that it could be chosen from.
pub spec fn are_for(request: Request, given: [Row], menus: [Menu]) -> Bool {
  menus.size == 2 and every row in given {
    (has_only_palindromes(request) or menus[any_row].has(row))
      and (row != rows.mirrored(row, request.size.width) or menus[palindrome].has(row))
  }
}

pub fn of_rows(request: Request, loose: [Answer], take given: List<Row>) -> List<Menu> {
  claim are_for(request, old given, result)

  // This order settles ties, in favor of the rows with fewer black squares.
  var listed = given
  listed.sort_by_int(row => -row.count_ones())
  palindromes = listed.filter(row => row == rows.mirrored(row, request.size.width))
  if has_only_palindromes(request) { listed.clear() }
  [menu_of(request, loose, listed), menu_of(request, loose, palindromes)]
}

fn menu_of(request: Request, loose: [Answer], listed: [Row]) -> Menu {
  claim result.choices.size == listed.size
  claim every at, row in listed { result.choices[at].row == row }

  (sorted_into, numbers) = families.of_rows(request, loose, listed)
  by_track = tracks.list(request.size.width, request.symmetry)
  choices = List.filled_by(listed.size, at => Choice {
    row: listed[at],
    first_counts: sorted_into.all[numbers[at]].counts[0],
    family: u16(numbers[at]),
    long_entries: u8(sorted_into.all[numbers[at]].long_entries()),
    is_second_image: rows.mirrored(listed[at], request.size.width) < listed[at],
    squares: tracks.squares_of(by_track, listed[at]),
  })

  trie = Trie.new(choices, sorted_into.all.size, by_track)
  Menu { choices, families: sorted_into, trie }
}

// Says which of the families have a row that the palette admits.
pub fn Menu.families_within(self, palette: Palette) -> List<Bool> {
  var found = List.filled(@families.all.size, palette == Palette {})
  if palette == Palette {} { return found }
  for choice in @choices {
    if palette.admits(choice.row) {
      (found[choice.family], found[choice.long_entries]) = (true, true)
    }
  }

  found
}
