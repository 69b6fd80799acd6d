// Records don't say who came together, so those who sat down side by side are taken to have.
import ./seat { Seat }
import ./span { Span }
import ./visit { Visit, are_all_apart, are_spaced_out, visits_to }

// In minutes, between the starts of two neighbors' visits.
const longest_wait = 5

// A party has `size` seats from `first` on. It may have several visits at one of them.
pub data Party { first: Size, size: Size, start: Int, visits: List<Visit> }

// Whether the party is one chain of neighbors, and its size and start are those of its visits.
pub spec fn Party.is_sound(self, seats: [Seat]) -> Bool {
  @size >= 1
    and @first + @size <= seats.size
    and are_all_apart(@visits)
    and are_a_chain(seats, @visits)
    and (every it in @visits {
      @first <= it.seat < @first + @size and @start <= it.span.from
    })
    and (any it in @visits { it.span.from == @start })
    and every seat in @first..@first + @size {
      seats[seat].bank == seats[@first].bank and any it in @visits { it.seat == seat }
    }
}

spec fn came_together(seats: [Seat], a: Visit, b: Visit) -> Bool {
  a.seat < seats.size
    and b.seat < seats.size
    and (a.seat + 1 == b.seat or b.seat + 1 == a.seat)
    and seats[a.seat].bank == seats[b.seat].bank
    and -5 <= a.span.from - b.span.from <= 5
}

spec fn are_a_chain(seats: [Seat], visits: [Visit]) -> Bool {
  every later in 1..visits.size {
    any earlier in 0..later { came_together(seats, visits[earlier], visits[later]) }
  }
}

// Whether no visit is in two parties.
pub spec fn are_separate(parties: [Party]) -> Bool {
  every i, one in parties {
    every j, other in parties {
      i == j or every it in one.visits { not other.visits.has(it) }
    }
  }
}

pub spec fn is_in_any(parties: [Party], visit: Visit) -> Bool {
  any party in parties { party.visits.has(visit) }
}

spec fn is_among(spans: [List<Span>], visit: Visit) -> Bool {
  visit.seat < spans.size and spans[visit.seat].has(visit.span)
}

pub fn parties_of(seats: [Seat]) -> List<Party> {
  claim every party in result { party.is_sound(seats) }

  // Each recorded visit is in just one party.
  claim are_separate(result)
  claim every visit: Visit {
    is_in_any(result, visit)
      == (visit.seat < seats.size and visits_to(seats[visit.seat]).has(visit.span))
  }

  // Nobody is left out of a neighbor's party, however long the chain.
  claim every party in result {
    every member in party.visits {
      every other: Visit {
        if is_in_any(result, other) and came_together(seats, member, other) {
          party.visits.has(other)
        }
      }
    }
  }

  claim every i in 1..result.size {
    (result[i - 1].start, result[i - 1].first) <= (result[i].start, result[i].first)
  }

  var left = seats.map(seat => visits_to(seat))
  spec all = left
  var parties = List<Party>(), seat = 0
  while seat < seats.size {
    invariant every it: Visit {
      is_among(all, it) == (is_among(left, it) or is_in_any(parties, it))
    }

    invariant every party in parties { is_cut_off(seats, party.visits, left) }
    invariant are_strangers(seats, parties)

    if left[seat].is_empty() { seat += 1 } else { parties.push(gather(seats, edit left, seat)) }
  }

  sorted = parties.sorted_by(party => (party.start, party.first))
  prove are_strangers(seats, sorted)
  sorted
}

spec fn are_linked(seats: [Seat], a: Visit, b: Visit) -> Bool {
  a == b or came_together(seats, a, b)
}

spec fn are_strangers(seats: [Seat], parties: [Party]) -> Bool {
  every i, one in parties {
    every j, other in parties {
      i == j or every a in one.visits {
        every b in other.visits { not are_linked(seats, a, b) }
      }
    }
  }
}

// Whether none of the visits that are left is one of these, or came with one.
spec fn is_cut_off(seats: [Seat], visits: [Visit], left: [List<Span>]) -> Bool {
  every member in visits {
    every other: Visit {
      if is_among(left, other) { not are_linked(seats, member, other) }
    }
  }
}

// Takes the party of a seat's last visit from the visits that are left.
fn gather(seats: [Seat], edit left: List<List<Span>>, first: Size) -> Party {
  proved require left.size == seats.size and every spans in left { are_spaced_out(spans) }
  proved require every it: Visit {
    if is_among(left, it) { it.seat >= first }
  }

  claim left.size == seats.size and every spans in left { are_spaced_out(spans) }
  claim result.is_sound(seats) and is_taken_from(old left, result.visits, left)
  claim is_cut_off(seats, result.visits, left)

  leader = take_one_near(edit left, first, left[first][left[first].size - 1].from)
    else panic("a visit is near its own start")
  var party = Party { first, size: 1, start: leader.span.from, visits: [leader] }
  var done = 0
  while done < party.visits.size {
    invariant is_taken_from(old left, party.visits, left)
    invariant 0 <= done <= party.visits.size and is_cut_off(seats, party.visits[..done], left)

    if take_companion(seats, edit left, party.visits[done]) is some(companion) {
      proof is_apart_from_the_rest(old left, party.visits, companion)
      party.join(companion, seats)
    } else {
      done += 1
    }
  }

  party
}

spec fn is_taken_from(before: [List<Span>], visits: [Visit], after: [List<Span>]) -> Bool {
  (every it: Visit {
    is_among(before, it) == (is_among(after, it) or visits.has(it))
  }) and every it in visits { not is_among(after, it) }
}

proof fn is_apart_from_the_rest(all: [List<Span>], visits: [Visit], visit: Visit) {
  require every spans in all { are_spaced_out(spans) }
  require is_among(all, visit) and every it in visits { is_among(all, it) and it != visit }
  claim every it in visits { it.seat != visit.seat or not it.span.overlaps(visit.span) }
}

fn Party.join(edit self, visit: Visit, seats: [Seat]) {
  proved require @is_sound(seats) and @first <= visit.seat
  proved require any it in @visits { came_together(seats, it, visit) }
  proved require every it in @visits { it.seat != visit.seat or not it.span.overlaps(visit.span) }
  claim @is_sound(seats) and @first == old @first and @visits == old @visits + [visit]

  @visits.push(visit)
  @size = max(@size, visit.seat + 1 - @first)
  @start = min(@start, visit.span.from)
}

fn take_companion(seats: [Seat], edit left: List<List<Span>>, member: Visit) -> Visit? {
  proved require left.size == seats.size and every spans in left { are_spaced_out(spans) }
  claim left.size == seats.size and every spans in left { are_spaced_out(spans) }
  claim every it: Visit {
    is_among(left, it) == (is_among(old left, it) and result != it)
  }

  claim match result {
    some(found) => is_among(old left, found) and came_together(seats, member, found)
    none => every it: Visit {
      if is_among(left, it) { not came_together(seats, member, it) }
    }
  }

  (seat, start) = (member.seat, member.span.from)
  bank = seats[seat].bank
  if seats.get(seat - 1)?.bank == bank
      and take_one_near(edit left, seat - 1, start) is some(found) {
    return found
  }

  if seats.get(seat + 1)?.bank == bank { take_one_near(edit left, seat + 1, start) } else { none }
}

fn take_one_near(edit left: List<List<Span>>, seat: Size, start: Int) -> Visit? {
  proved require every spans in left { are_spaced_out(spans) }
  claim left.size == (old left).size and every spans in left { are_spaced_out(spans) }
  claim every it: Visit {
    is_among(left, it) == (is_among(old left, it) and result != it)
  }

  claim match result {
    some(found) =>
      is_among(old left, found) and found.seat == seat and -5 <= found.span.from - start <= 5
    none => every it in left[seat] { not (-5 <= it.from - start <= 5) }
  }

  edit spans = left[seat]
  at = spans.partition_point(span => span.from < start - longest_wait)
  if at == spans.size or spans[at].from > start + longest_wait { return none }
  Visit { seat, span: spans.remove(at) }
}

// Whether this is the other party, with its times and its order unchanged, wherever it now sits.
pub spec fn Party.is_same_as(self, other: Party) -> Bool {
  @size == other.size
    and @start == other.start
    and @visits.size == other.visits.size
    and every i, it in @visits {
      it.span == other.visits[i].span and it.seat - @first == other.visits[i].seat - other.first
    }
}

pub fn Party.moved_to(self, place: Size) -> Party {
  claim result.first == place and result.is_same_as(self)

  visits = @visits.map(it => Visit { seat: place + it.seat - @first, span: it.span })
  Party { first: place, size: @size, start: @start, visits }
}
