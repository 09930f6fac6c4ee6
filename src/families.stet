// Rows of one family have as many long entries, and as many slots for each length of theme answer.
// So whatever those do to a grid only has to be worked out once for the whole family.
import ./request { Answer, Request, Side }
import ./rows { Row }

// A row has at most 8 entries.
pub type EntryCount = u32 where it < 16

// This has four bits for each count: first the long entries, and then the slots for each length.
pub data Family { counts: [u32; 4] = [0; 4] }

pub data Families {
  lengths: List<Side>,  // The loose answers have these lengths, apart from any that can't fit.
  all: List<Family>,
  // Families up to this one have no slots, and each is its number of long entries.
  most_long: Size,
}

pub inline fn count_in(word: u32, position: Int) -> EntryCount {
  (word >> (4 * (position & 7))) & 15
}

pub inline fn Family.long_entries(self) -> EntryCount { count_in(@counts[0], 0) }

// Returns the number of slots for `lengths[index]`.
pub inline fn Family.slots(self, index: Int) -> EntryCount {
  count_in(@counts[(index + 1) / 8], index + 1)
}

pub inline fn Families.has_slots(self, number: Size) -> Bool { number > @most_long }

// Returns the families, and the number of each row's.
pub fn of_rows(request: Request, loose: [Answer], listed: [Row]) -> (Families, List<u32>) {
  width = request.size.width
  var lengths = loose.filter_map(answer => Side.of(answer.length())).sorted()
  lengths.dedup()

  // An entry of each length adds this much to its row's counts.
  var shares = List.filled_by(width + 1, length => [u32(length >= request.long), 0, 0, 0])
  for index, length in lengths {
    if length <= width {
      shares[length][(index + 1) / 8] |= u32(1) << (4 * ((index + 1) % 8))
    }
  }

  var numbers = Map<Family, u32>()
  most_long = (width + 1) / (min(max(request.long, request.shortest), width) + 1)
  for long in 0..=most_long { numbers[Family { counts: [u32(long), 0, 0, 0] }] = u32(long) }
  of_each = listed.map(row => {
    var family = Family {}
    rows.each_entry(row, (_, length) => {
      for word in 0..4 { family.counts[word] += shares[length][word] }
    })

    numbers.get_or_insert(family, u32(numbers.size))
  })

  (Families { lengths, all: numbers.keys(), most_long }, of_each)
}
