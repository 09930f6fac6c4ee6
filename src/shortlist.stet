// Keeps the most promising of a stream of items, in constant time for each on average.
import sorted

pub trait Scored { score(self) -> Int }

pub type Shortlist<T: Plain + Scored> {
  room: Int,
  items: List<T>,
  // Once an item has been dropped, this is its score. There's no point in offering one as high.
  pub readonly cutoff: Int? = none,
} where room > 0

pub fn Shortlist.new<T: Plain + Scored>(room: Int) -> Shortlist<T> { Shortlist { room, items: [] } }

// Starts again, in the same memory.
pub fn Shortlist.reset(edit self, room: Int) {
  @room = room
  @items.clear()
  @cutoff = none
}

pub fn Shortlist.offer(edit self, item: T) {
  if @cutoff is some(cutoff) and item.score() >= cutoff { return }
  @items.push(item)
  if @items.size >= 2 * @room { @trim() }
}

// Offers items that all score less than the cutoff does now.
pub fn Shortlist.offer_all(edit self, items: [T]) {
  if @items.size + items.size < 2 * @room { return @items.extend(items) }
  for item in items { @offer(item) }
}

// Replaces `best` with as many items as there's room for, lowest score first.
pub fn Shortlist.move_best(edit self, edit best: List<T>) {
  @trim()
  best.clear()
  best.extend(@items)
  best.sort_by_int(item => item.score())
}

fn Shortlist.trim(edit self) {
  if @items.size <= @room { return }
  sorted.select_nth(edit @items, @room, (a, b) => a.score() < b.score())
  @cutoff = @items[@room].score()
  @items.truncate(@room)
}
