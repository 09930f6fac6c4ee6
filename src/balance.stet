// Which slots are opposite each other, when a theme has to be balanced, and whether it is.
import ./grid { Entry }
import ./request { Answer, Request }
import ./rules

pub fn is_required(request: Request) -> Bool {
  claim result == rules.needs_balance(request)

  if request.is_lopsided or not has_opposites(request) or request.answers.is_empty() {
    return false
  }

  match left_over(request.answers) {
    [] => true
    [length] => request.size.height % 2 == 1
      and (request.symmetry != :rotational or length % 2 == request.size.width % 2)
    else => false
  }
}

// Returns the length of the answer that has to go in the middle row, if one does.
pub fn middle_length(request: Request) -> Int? {
  if is_required(request) { left_over(request.answers).first() } else { none }
}

// Lists the lengths of the answers that are left over, once the others have paired off.
pub fn left_over(answers: [Answer]) -> List<Int> {
  claim result.all_distinct(length => length)
  claim every length in result {
    rules.has_odd_count(answers, length) and any answer in answers { answer.letters.size == length }
  }

  claim every answer in answers {
    result.has(answer.letters.size) == rules.has_odd_count(answers, answer.letters.size)
  }

  var lengths = List<Int>()
  for answer in answers {
    if not pair_off(answers, answer) { lengths.push_unique(answer.length()) }
  }

  lengths
}

// Says whether the answers of this one's length do.
fn pair_off(answers: [Answer], answer: Answer) -> Bool {
  claim result == not rules.has_odd_count(answers, answer.letters.size)

  answers.count(other => other.letters.size == answer.letters.size) % 2 == 0
}

pub fn holds(request: Request, slots: [Entry]) -> Bool {
  claim result == rules.is_balanced(request, slots)

  slots.all(slot => slots.has(opposite(request, slot)))
}

// Counts the slots that aren't in a pair, even if they're their own opposites.
pub fn lone_answers(request: Request, slots: [Entry]) -> Int {
  claim result == rules.lone_answers(request, slots)

  slots.count(slot => not is_paired(request, slots, slot))
}

// No pattern has fewer.
pub fn fewest_lone_answers(request: Request) -> Int {
  if has_opposites(request) { left_over(request.answers).size } else { request.answers.size }
}

pub fn is_paired(request: Request, slots: [Entry], slot: Entry) -> Bool {
  claim result == rules.is_paired(request, slots, slot)

  other = opposite(request, slot)
  has_opposites(request) and other != slot and slots.has(other)
}

// A slot only has an opposite if the symmetry swaps the top and the bottom.
pub fn has_opposites(request: Request) -> Bool { request.symmetry is not :mirror | :free }

pub fn opposite(request: Request, slot: Entry) -> Entry {
  (width, height) = (request.size.width, request.size.height)
  x = if request.symmetry == :rotational { width - slot.x - slot.length } else { slot.x }
  Entry { ..slot, x, y: height - 1 - slot.y }
}
