// Why a party can stand up and sit down without disturbing anyone.
part of replay

// Reseating one party leaves every other where it was.
proof fn others_sit_still(were: [Party], before: Seating, are: [Party], after: Seating, i: Int) {
  require 0 <= i < were.size and are.size == were.size
  require every other in 0..were.size { other == i or are[other] == were[other] }
  require are_separate(were) and every it: Visit { before.has(it) == is_in_any(were, it) }
  require is_reseated(before, were[i], after, are[i])
  claim are_separate(are) and every it: Visit { after.has(it) == is_in_any(are, it) }
}

proof fn own_visits_make_way(
  seats: [Seat],
  kept: Kept,
  before: Seating,
  after: Seating,
  party: Party,
  place: Int,
) {
  require after.taken.size == seats.size
  require every it: Visit {
    after.has(it) == (before.has(it) and not party.visits.has(it))
  }

  claim would_do(seats, kept, before, party, place) == is_open_to(seats, kept, after, party, place)

  prove every seat in 0..after.taken.size {
    every span in after.taken[seat] { after.has(Visit { seat, span }) }
  }
}

// A party can always sit down again where it was.
proof fn room_is_left(before: Seating, after: Seating, visits: [Visit]) {
  require after.taken.size == before.taken.size and every it in visits { before.has(it) }
  require every it: Visit { after.has(it) == (before.has(it) and not visits.has(it)) }
  claim every it in visits { after.has_room(it.seat, it.span) }

  prove every seat in 0..after.taken.size {
    every span in after.taken[seat] { after.has(Visit { seat, span }) }
  }
}
