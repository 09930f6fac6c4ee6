// The requests that can be refused without a search.
import ./grid { Entry, Grid }
import ./proofs/parity
import ./proofs/slots
import ./request { Answer, Request }
import ./rules

pub type Misfit =
  | contradiction(x: Int, y: Int)
  | no_slot(Answer)
  | too_many_letters
  | odd_word_count

pub spec fn has_no_pattern(request: Request) -> Bool {
  every grid: Grid {
    every slots: List<Entry> { not rules.are_kept(request, grid, slots) }
  }
}

pub fn find(request: Request) -> Misfit? {
  // Rule 7.
  claim if result is not none { has_no_pattern(request) }

  if find_contradiction(request) is some((x, y)) { return :contradiction(x, y) }

  (width, height, words) = (request.size.width, request.size.height, request.words)
  if request.answers.first_where(answer => not has_slot(request, answer.length())) is some(answer) {
    prove every grid: Grid {
      every given: List<Entry> { not rules.are_kept(request, grid, given) }
    } by {
      prove every slot in given { has_slot(request, slot.length) } by {
        slots.lengths(request, grid, slot)
      }
    }

    return :no_slot(answer)
  }

  if request.answers.sum(answer => answer.length()) > width * height {
    prove every grid: Grid {
      every given: List<Entry> { not rules.are_kept(request, grid, given) }
    } by {
      slots.fit_in_area(grid, request.answers, given)
    }

    return :too_many_letters
  }

  // A half turn matches each entry with another, apart from any that run through the very center.
  // If both sides are odd, there are two of those or none, and if both are even there are none.
  has_even_words = request.symmetry is :rotational | :both and width % 2 == height % 2
  if has_even_words and words.fewest == words.most and words.most % 2 == 1 {
    prove every grid: Grid {
      every given: List<Entry> { not rules.are_kept(request, grid, given) }
    } by {
      parity.has_even_words(grid, request.symmetry)
    }

    return :odd_word_count
  }

  none
}

// Returns the first square that's drawn, and that would have to be both black and white.
fn find_contradiction(request: Request) -> (Int, Int)? {
  claim if result is not none { has_no_pattern(request) }

  for y in 0..request.size.height {
    for x in 0..request.size.width {
      if request.mark(x, y) == :open { continue }
      if not request.allows(x, y, true) and not request.allows(x, y, false) { return (x, y) }
    }
  }

  none
}

// Says whether any legal row with this symmetry has an entry of this length. If the row has to be
// its own mirror image, the entry is either in the very middle or has its image beside it.
fn has_slot(request: Request, length: Int) -> Bool {
  width = request.size.width
  request.shortest <= length <= width
    and (request.symmetry is not :mirror | :both or length % 2 == width % 2 or 2 * length < width)
}
