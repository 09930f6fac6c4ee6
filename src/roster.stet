// The members of a beam, and the candidates for its next step. A grid is only built when its batch
// comes up. Until then it's just a ticket, which stands for a stored parent and a move.
import ./judge { Verdict }
import ./lanes { Lanes, Mask }
import ./moves { Move }
import ./rows
import ./shortlist { Scored, Shortlist }

// The ticket is in the high half. Selecting among these is fastest with the score in the low half.
type Candidate { bits: u64 }

Candidate is Scored {
  inline fn score(self) -> Int { u32.wrap(@bits) }
}

inline fn Candidate.ticket(self) -> u32 { u32(@bits >> 32) }

type Origin { parent: u32, move: Move }

// A ticket has the parent above this many bits of move. If they may not both fit, it's a place in a
// list of origins instead.
type Tickets { move_bits: Int = 0, is_listed: Bool = false, origins: List<Origin> = [] }

pub type Roster {
  ticket_bits: Int,
  members: List<u32> = [],  // The best is first, and the last is repeated to fill two more batches.
  pub readonly size: Size = 0,
  member_tickets: Tickets = Tickets {},
  candidates: Shortlist<Candidate> = Shortlist.new(Candidate { bits: 0 }),
  candidate_tickets: Tickets = Tickets {},
  places: List<u32> = [],
}

// Tests pass fewer bits, so that they needn't be huge to list their origins.
pub fn Roster.new(ticket_bits: Int) -> Roster { Roster { ticket_bits } }

// Prepares for a step's candidates. Their parents and moves will all be less than these.
pub fn Roster.open(edit self, room: Int, parents: Size, moves: Size) {
  @candidates.reset(room)
  edit tickets = @candidate_tickets
  tickets.move_bits = max(moves - 1, 0).bit_width()
  tickets.is_listed = tickets.move_bits + max(parents - 1, 1).bit_width() > @ticket_bits
  tickets.origins.clear()
}

// Once a candidate has been dropped, this is its score.
pub fn Roster.cutoff(self) -> u32? { @candidates.cutoff.map(cutoff => u32(cutoff)) }

// Offers each verdict's chosen moves: all of one lane's, and then the next's. The lanes that have
// any are returned, and have to be stored as the parents from this number on.
pub simd fn Roster.offer(
  edit self,
  verdicts: [Verdict],
  scores: [Lanes<u32>],
  first_parent: u32,
) -> Mask {
  require verdicts.size < 1 << 16, scores.size >= verdicts.size

  var counts = lanes.of(_ => u16(0)), fertile = u64(0)
  for verdict in verdicts {
    chosen = verdict.chosen
    counts = lanes.of(k => counts[k] + u16(lanes.has(chosen, k)))
    fertile |= chosen
  }

  if fertile == 0 { return 0 }

  // One running sum counts both the offers, in 22 bits, and the parents above those.
  own = lanes.of(k => u32(counts[k]) | (u32(counts[k] != 0) << 22))
  through = lanes.running_sums(own)
  var places = lanes.of(k => (through[k] - own[k]) & ((1 << 22) - 1))
  parents = lanes.of(k => first_parent + ((through[k] - own[k]) >> 22))

  edit tickets = @candidate_tickets
  @candidates.offer_many(through[lanes.count - 1] & ((1 << 22) - 1), (edit slots) => {
    if tickets.is_listed {
      deal(verdicts, scores, edit places, edit slots, (lane, move) => {
        tickets.origins.push(Origin { parent: parents[lane], move })
        u32(tickets.origins.size - 1)
      })
    } else {
      // A parent that lost its high bits would stand for another grid.
      shift = tickets.move_bits & 31
      if (Int(first_parent) + fertile.count_ones() - 1) << shift > u32.max_value() {
        panic("a step has more parents than it was opened for")
      }

      highs = lanes.of(k => parents[k] <<% shift)
      deal(verdicts, scores, edit places, edit slots, (lane, move) => highs[lane] | u32(move))
    }
  })

  fertile
}

inline fn deal(
  verdicts: [Verdict],
  scores: [Lanes<u32>],
  edit places: Lanes<u32>,
  edit slots: [Candidate],
  ticket: fn(lanes.Lane, Move) -> u32,
) {
  for number, verdict in verdicts {
    (move, own_scores) = (verdict.move, scores[number])
    rows.each_bit(verdict.chosen, lane => {
      place = places[lane]
      slots[place] = Candidate { bits: u64(own_scores[lane]) | (u64(ticket(lane, move)) << 32) }
      places[lane] = place +% 1  // It's at most the number of slots.
    })
  }
}

// Makes members of the best candidates.
pub fn Roster.close(edit self) {
  swap(edit @member_tickets, edit @candidate_tickets)
  edit best = @candidates.finish()
  @size = best.size
  if best.is_empty() { return }

  @members.grow_to(best.size + 2 * lanes.count, 0)
  rank(edit best, edit @places, edit @members[..best.size])
  last = @members[best.size - 1]
  @members[best.size..][..2 * lanes.count].fill(last)
}

// Puts the tickets in order of score, and keeps the order of ties.
fn rank(edit candidates: [Candidate], edit places: List<u32>, edit tickets: [u32]) {
  (lowest, highest) = score_range(candidates)
  if highest - lowest > candidates.size {
    candidates.sort_by_int(candidate => candidate.score())
    for index, candidate in candidates { tickets[index] = candidate.ticket() }
    return
  }

  // The scores are close enough together to count each one.
  places.clear()
  places.grow_to(highest - lowest + 1, 0)
  for candidate in candidates { places[candidate.score() - lowest] += 1 }
  var total = u32(0)
  for edit place in places { (place, total) = (total, total + place) }
  for candidate in candidates {
    edit place = places[candidate.score() - lowest]
    tickets[place] = candidate.ticket()
    place += 1
  }
}

simd fn score_range(candidates: [Candidate]) -> (u32, u32) {
  var lowest = u32.max_value(), highest = u32(0)
  for candidate in candidates {
    score = u32.wrap(candidate.bits)
    (lowest, highest) = (min(lowest, score), max(highest, score))
  }

  (lowest, highest)
}

// Returns the parents and moves of a batch of members, from this one on.
pub inline fn Roster.origins(self, first: Size) -> (Lanes<u32>, Lanes<Move>) {
  (members, tickets) = (@members[first..][..lanes.count], @member_tickets)
  if tickets.is_listed { return tickets.look_up(members) }
  shift = tickets.move_bits & 31
  (lanes.of(k => members[k] >> shift), lanes.of(k => Move(members[k] & ((u32(1) << shift) - 1))))
}

fn Tickets.look_up(self, tickets: [u32]) -> (Lanes<u32>, Lanes<Move>) {
  (lanes.of(k => @origins[tickets[k]].parent), lanes.of(k => @origins[tickets[k]].move))
}
