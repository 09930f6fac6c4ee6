// Why an outlook for a gap follows from the outlooks for smaller ones.
part of columns

spec fn position(column: Column, height: Int) -> Int {
  2 * ((column.gap * (height + 1) + column.top) * (height + 1) + column.bottom)
    + Int(column.is_blank)
}

spec fn size_of(square: Square) -> Int { Int(square != :unchanged) }

// The square turns a run into one of the new length, and `finished` bounds what it leaves behind.
spec fn is_extension(
  lengths: Lengths,
  run: Int,
  square: Square,
  new_run: Int,
  finished: Tally,
) -> Bool {
  if square == :black {
    new_run == 0
      and fillings.is_bound(
        finished,
        fillings.with_black(fillings.of_run(lengths, run), fillings.Reading {}),
      )
  } else {
    new_run == run + size_of(square) and finished == Tally()
  }
}

proof fn bottom_placed(
  lengths: Lengths,
  palette: Palette,
  inner: Column,
  bound: Tally,
  run: Int,
  square: Square,
  finished: Tally,
  start: Int,
) {
  require 0 <= inner.gap <= 25,
    is_bound(bound, lengths, palette, inner, start, :unchanged, :unchanged)
  require is_extension(lengths, run, square, inner.bottom, finished)
  require not inner.is_blank or run == 0 and square != :white

  spec outer = Column { ..inner, gap: inner.gap + size_of(square), bottom: run }
  claim is_bound(bound.plus(finished), lengths, palette, outer, start, :unchanged, square)

  if square != :unchanged {
    prove every filling: Filling {
      reading = fillings.read(lengths, outer.top, filling.squares, run)
      if filling.squares.size == outer.gap
          and has_ends(filling.squares, :unchanged, square)
          and suits(filling.squares, palette, start)
          and (not outer.is_blank or reading.words > 0) {
        fillings.is_bound(bound.plus(finished), reading)
      }
    } by {
      fillings.read_last(lengths, outer.top, filling.squares, run)
    }
  }
}

proof fn top_placed(
  lengths: Lengths,
  palette: Palette,
  inner: Column,
  bound: Tally,
  run: Int,
  square: Square,
  finished: Tally,
  at_bottom: Square,
  start: Int,
) {
  require size_of(at_bottom) <= inner.gap <= 25,
    is_bound(bound, lengths, palette, inner, start, :unchanged, at_bottom)
  require is_extension(lengths, run, square, inner.top, finished)
  require not inner.is_blank or run == 0 and square != :white

  spec outer = Column { ..inner, top: run, gap: inner.gap + size_of(square) }
  claim is_bound(
    bound.plus(finished),
    lengths,
    palette,
    outer,
    start - size_of(square),
    square,
    at_bottom,
  )
}
