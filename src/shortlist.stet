// Keeps the most promising of a stream of items, in constant time for each on average.
import sorted

pub data Scored<T: Plain> { score: Int, item: T }

pub type Shortlist<T: Plain> {
  room: Int,
  items: List<Scored<T>>,
  // Once an item has been dropped, this is its score. There's no point in offering one as high.
  pub readonly cutoff: Int? = none,
} where room > 0

pub fn Shortlist.new<T: Plain>(room: Int) -> Shortlist<T> { Shortlist { room, items: [] } }

pub fn Shortlist.offer(edit self, score: Int, item: T) {
  if @cutoff is some(cutoff) and score >= cutoff { return }
  @items.push(Scored { score, item })
  if @items.size >= 2 * @room { @trim() }
}

// Returns as many items as there's room for, lowest score first.
pub fn Shortlist.best(edit self) -> List<Scored<T>> {
  @trim()
  @items.sort_by_int(scored => scored.score)
  @items
}

fn Shortlist.trim(edit self) {
  if @items.size <= @room { return }
  sorted.select_nth(edit @items, @room, (a, b) => a.score < b.score)
  @cutoff = @items[@room].score
  @items.truncate(@room)
}
