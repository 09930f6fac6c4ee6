// The steps by which `legal_rows` builds each row from a shorter one.
part of rows

// The first so many squares hold all of its entries, and the last of them is black.
spec fn is_prefix(row: Row, size: Int, shortest: Int) -> Bool {
  opaque
  is_within(row, size - 1) and has_long_runs(row, shortest)
}

// It's a prefix that doesn't close an entry of this length or more.
spec fn ends_sooner(row: Row, size: Int, shortest: Int, length: Int) -> Bool {
  is_prefix(row, size, shortest)
    and any x in -1..32 { size - 1 - length <= x < size - 1 and not is_white(row, x) }
}

proof fn first_prefix(shortest: Side) {
  claim every row: Row { is_prefix(row, 0, shortest) == (row == 0) } by bits
}

proof fn black_added(row: Row, size: Int, shortest: Side) {
  require 1 <= size <= 26
  claim is_prefix(row, size - 1, shortest) == ends_sooner(row, size, shortest, shortest) by bits
}

proof fn entry_added(prefix: Row, entry: Row, start: Int, length: Int, shortest: Side) {
  require 0 <= start,
    shortest <= length,
    start + length <= 25,
    entry == ((1 << length) - 1) << start
  claim if is_prefix(prefix, start, shortest) {
    ends_sooner(prefix | entry, start + length + 1, shortest, length + 1)
  } by bits
}

proof fn entry_removed(row: Row, entry: Row, start: Int, length: Int, shortest: Side) {
  require 0 <= start,
    shortest <= length,
    start + length <= 25,
    entry == ((1 << length) - 1) << start

  spec size = start + length + 1
  claim if ends_sooner(row, size, shortest, length + 1)
      and not ends_sooner(row, size, shortest, length) {
    is_prefix(row & ~entry, start, shortest) and (row & ~entry) | entry == row
  } by bits
}
