// Records of bit fields, whose sizes depend on the request. They're stored one after another, and
// turned on their side to be worked on, so that a word of 64 records is one array of lanes.
part proofs/fields

import ./lanes { Lane, Lanes, Mask }
import ./rows

pub type Shift = Int where 0 <= it < 32

// A field never crosses from one word into the next.
pub data Field { word: Size, shift: Shift, mask: u32 }

pub spec fn Field.fits_its_word(self) -> Bool { (@mask <<% @shift) >> @shift == @mask }

pub spec fn are_apart(a: Field, b: Field) -> Bool {
  a.word != b.word or (a.mask <<% a.shift) & (b.mask <<% b.shift) == 0
}

// This has the number of bits that are taken in each word.
pub type Layout { taken: List<Int> = [] }
  claim every bits in @taken { 0 <= bits <= 32 }

// The field lies within the bits that have been handed out.
pub spec fn Layout.has(self, field: Field) -> Bool {
  field.word < @taken.size and (u64(field.mask) <<% field.shift) >> @taken[field.word] == 0
}

pub fn Layout.new() -> Layout { Layout {} }

pub fn Layout.word_count(self) -> Size { @taken.size }

// Adds a field for numbers up to the largest, in the first word that has room for it.
pub fn Layout.add(edit self, largest: u32) -> Field {
  claim result.fits_its_word() and @has(result)
  claim every value: u32 {
    if value <= largest { value & ~result.mask == 0 }
  }

  claim every other: Field {
    if (old self).has(other) { @has(other) and are_apart(other, result) }
  }

  bits = max(largest.bit_width(), 1)
  word = @taken.find_where(taken => taken + bits <= 32) else @taken.size
  @taken.grow_to(word + 1, 0)
  shift = @taken[word]
  prove every other: Field {
    if (old self).has(other) and other.word == word {
      (other.mask <<% other.shift) & ((u32.max_value() >> (32 - bits)) <<% shift) == 0
    }
  } by {
    lies_above(other.mask, other.shift, u32.max_value() >> (32 - bits), shift)
  }

  @taken[word] += bits
  Field { word, shift, mask: u32.max_value() >> (32 - bits) }
}

// Records are turned this many words at a time.
const block = 8

// The list is only ever made longer, so that its memory serves one step after another.
pub type Store { words: List<u32> = [], stride: u8 = 0, pub readonly size: Size = 0 }

pub fn Store.new() -> Store { Store {} }

// Empties the store, and prepares it for records of this many words.
pub fn Store.reset(edit self, stride: u8) { (@stride, @size) = (stride, 0) }

pub fn Store.prefetch(self, records: [u32]) {
  for record in records {
    first = Int(record) * @stride
    @words.prefetch(first)
    @words.prefetch(first + @stride - 1)
  }
}

pub type Sheet {
  words: List<Lanes<u32>>,
  records: Lanes<[u32; block]> = [[0; block]; lanes.count],  // This is where they're turned.
}

pub fn Sheet.new(layout: Layout) -> Sheet {
  Sheet { words: List.filled(layout.word_count().round_up(block), [0; lanes.count]) }
}

pub spec fn Sheet.value(self, field: Field, lane: Lane) -> u32 {
  if field.word < @words.size { (@words[field.word][lane] >> field.shift) & field.mask } else { 0 }
}

pub inline fn Sheet.get(self, field: Field) -> Lanes<u32> {
  claim every k in 0..lanes.count { result[k] == @value(field, k) }

  word = @words[field.word]
  lanes.of(k => (word[k] >> field.shift) & field.mask)
}

// Returns a field that has at most 15 bits.
pub inline fn Sheet.count(self, field: Field) -> Lanes<i16> {
  require field.mask < 1 << 15

  word = @words[field.word]
  lanes.of(k => i16((word[k] >> field.shift) & field.mask & 0x7fff))
}

pub fn Sheet.get_one(self, field: Field, lane: Lane) -> u32 {
  (@words[field.word][lane] >> field.shift) & field.mask
}

pub fn Sheet.clear(edit self) { @words.fill([0; lanes.count]) }

pub inline fn Sheet.add(edit self, field: Field, amounts: Lanes<u32>) {
  had = @get(field)
  @set(field, lanes.of(k => had[k] + amounts[k]))
}

pub inline fn Sheet.subtract(edit self, field: Field, amounts: Lanes<u32>) {
  had = @get(field)
  @set(field, lanes.of(k => had[k] - amounts[k]))
}

// A value that's too large stops the program. It would spoil the next field, and a good grid might
// then be dropped without a sign.
pub inline fn Sheet.set(edit self, field: Field, values: Lanes<u32>) {
  claim if field.fits_its_word() {
    every k in 0..lanes.count { @value(field, k) == values[k] }
  }

  claim every other: Field {
    every k in 0..lanes.count {
      if other.word < @words.size and are_apart(field, other) {
        @value(other, k) == (old self).value(other, k)
      }
    }
  }

  if field.mask != u32.max_value() and lanes.union(values) & ~field.mask != 0 {
    panic("a value doesn't fit in its field")
  }

  word = @words[field.word]
  @words[field.word] = lanes.of(k => field.written(word[k], values[k]))
}

inline fn Field.written(self, word: u32, value: u32) -> u32 {
  claim if @fits_its_word() and value & ~@mask == 0 { (result >> @shift) & @mask == value } by bits
  claim every other: Field {
    if value & ~@mask == 0 and other.word == @word and are_apart(self, other) {
      (result >> other.shift) & other.mask == (word >> other.shift) & other.mask
    }
  } by {
    stays_inside(word, value, @mask, @shift)
    is_unseen(word, result, @mask <<% @shift, other.mask, other.shift)
  }

  (word & ~(@mask <<% @shift)) | (value <<% @shift)
}

// Puts a record in each lane. Any fields that lie past the store's stride are left with junk.
pub simd fn Sheet.load(edit self, store: Store, records: [u32]) {
  require records.size <= lanes.count

  for first in 0..Int(store.stride) by block {
    for k, record in records {
      at = Int(record) * store.stride + first
      @records[k].copy_from(store.words[at..at + block])
    }

    edit turned = @words[first..first + block]
    for word in 0..block {
      for k in 0..lanes.count { turned[word][k] = @records[k][word] }
    }
  }
}

// Adds the chosen lanes' records to the store.
pub simd fn Sheet.save(edit self, chosen: Mask, edit store: Store) {
  (start, stride) = (store.size * store.stride, Int(store.stride))
  store.size += chosen.count_ones()
  store.words.grow_to(store.size * stride + block, 0)

  // The last block may run over into the next record, so it's written first.
  for number in reverse 0..stride.ceil_div(block) {
    turned = @words[number * block..][..block]
    for k in 0..lanes.count {
      for word in 0..block { @records[k][word] = turned[word][k] }
    }

    var at = start + number * block
    rows.each_bit(chosen, lane => {
      store.words[at..at + block].copy_from(@records[lane])
      at += stride
    })
  }
}
