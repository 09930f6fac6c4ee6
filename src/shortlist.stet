// Keeps the most promising of a stream of items, in constant time for each on average.
import sorted

pub trait Scored { score(self) -> Int }

// Only the first `size` slots hold items. The list is only ever made longer, so that its memory
// serves one step after another.
pub type Shortlist<T: Plain + Scored> {
  blank: T,
  room: Int = 1,
  slots: List<T> = [],
  size: Size = 0,
  // Once an item has been dropped, this is its score. There's no point in offering one as high.
  pub readonly cutoff: Int? = none,
} where room > 0

pub fn Shortlist.new<T: Plain + Scored>(blank: T) -> Shortlist<T> { Shortlist { blank } }

pub fn Shortlist.reset(edit self, room: Int) {
  @room = room
  @size = 0
  @cutoff = none
}

pub fn Shortlist.offer(edit self, item: T) {
  if @cutoff is some(cutoff) and item.score() >= cutoff { return }
  @slots.grow_to(@size + 1, @blank)
  @slots[@size] = item
  @size += 1
  if @size >= 2 * @room { @trim() }
}

// Offers the items that `write` puts in this many slots. Each has to score less than the cutoff.
pub inline fn Shortlist.offer_many(edit self, count: Size, write: fn(edit [T])) {
  (start, end) = (@size, @size + count)
  @slots.grow_to(end, @blank)
  write(edit @slots[start..end])
  if end < 2 * @room {
    @size = end
  } else {
    for index in start..end { @offer(@slots[index]) }
  }
}

// Returns as many items as there's room for. A stable sort by their scores gives their ranks.
pub fn Shortlist.finish(edit self) -> edit [T] {
  @trim()
  @slots[..@size]
}

// Which of several tied items stay, and in what order, decides which patterns are printed.
fn Shortlist.trim(edit self) {
  if @size <= @room { return }
  sorted.select_nth(edit @slots[..@size], @room, (a, b) => a.score() < b.score())
  @cutoff = @slots[@room].score()
  @size = @room
}
