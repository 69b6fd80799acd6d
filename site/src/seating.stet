// Who sits where during a replay. No seat ever has two visits at once.
import ./span { Span, covers }
import ./visit { Visit, are_all_apart }

pub spec fn are_in_order(spans: [Span]) -> Bool {
  every later in 0..spans.size {
    every earlier in 0..later { spans[earlier].to <= spans[later].from }
  }
}

// The times of the visits at each seat.
pub type Seating { pub readonly taken: List<List<Span>> }
  claim every spans in @taken { are_in_order(spans) }

pub fn Seating.new(take taken: List<List<Span>>) -> Seating {
  proved require every spans in taken { are_in_order(spans) }
  claim result.taken == old taken

  Seating { taken }
}

pub spec fn Seating.has(self, visit: Visit) -> Bool {
  visit.seat < @taken.size and @taken[visit.seat].has(visit.span)
}

pub spec fn Seating.has_room(self, seat: Int, span: Span) -> Bool {
  0 <= seat < @taken.size and every it in @taken[seat] { not it.overlaps(span) }
}

pub spec fn Seating.in_use_at(self, minute: Int) -> Int {
  @taken.count(spans => covers(spans, minute))
}

// How many of a seat's visits are over when a span starts.
fn over_before(spans: [Span], span: Span) -> Int {
  proved require are_in_order(spans)
  claim 0 <= result <= spans.size
  claim every i, it in spans { (i < result) == (it.to <= span.from) }

  spans.partition_point(it => it.to <= span.from)
}

pub fn Seating.is_vacant(self, seat: Size, span: Span) -> Bool {
  claim result == @has_room(seat, span)

  at = over_before(@taken[seat], span)
  at == @taken[seat].size or span.to <= @taken[seat][at].from
}

fn insert(edit spans: List<Span>, span: Span) {
  proved require are_in_order(spans) and every it in spans { not it.overlaps(span) }
  claim are_in_order(spans)
  claim every it: Span { spans.has(it) == ((old spans).has(it) or it == span) }
  claim every minute: Int {
    Int(covers(spans, minute)) == Int(covers(old spans, minute)) + Int(span.has(minute))
  }

  spans.insert(over_before(spans, span), span)
}

fn remove(edit spans: List<Span>, span: Span) {
  proved require are_in_order(spans) and spans.has(span)
  claim are_in_order(spans)
  claim every it: Span { spans.has(it) == ((old spans).has(it) and it != span) }
  claim every minute: Int {
    Int(covers(spans, minute)) == Int(covers(old spans, minute)) - Int(span.has(minute))
  }

  _ = spans.remove(over_before(spans, span))
}

fn Seating.add(edit self, visit: Visit) {
  proved require @has_room(visit.seat, visit.span)
  claim @taken.size == (old @taken).size
  claim every it: Visit { @has(it) == ((old self).has(it) or it == visit) }
  claim every minute: Int {
    @in_use_at(minute) == (old self).in_use_at(minute) + Int(visit.span.has(minute))
  }

  insert(edit @taken[visit.seat], visit.span)
}

fn Seating.remove(edit self, visit: Visit) {
  proved require @has(visit)
  claim @taken.size == (old @taken).size
  claim every it: Visit { @has(it) == ((old self).has(it) and it != visit) }
  claim every minute: Int {
    @in_use_at(minute) == (old self).in_use_at(minute) - Int(visit.span.has(minute))
  }

  remove(edit @taken[visit.seat], visit.span)
}

pub fn Seating.sit_down(edit self, visits: [Visit]) {
  proved require are_all_apart(visits) and every it in visits { @has_room(it.seat, it.span) }
  claim @taken.size == (old @taken).size
  claim every it: Visit { @has(it) == ((old self).has(it) or visits.has(it)) }
  claim every minute: Int {
    @in_use_at(minute) == (old self).in_use_at(minute) + visits.count(it => it.span.has(minute))
  }

  for visit in visits { @add(visit) }
}

pub fn Seating.stand_up(edit self, visits: [Visit]) {
  proved require are_all_apart(visits) and every it in visits { @has(it) }
  claim @taken.size == (old @taken).size
  claim every it: Visit { @has(it) == ((old self).has(it) and not visits.has(it)) }
  claim every minute: Int {
    @in_use_at(minute) == (old self).in_use_at(minute) - visits.count(it => it.span.has(minute))
  }

  for visit in visits { @remove(visit) }
}
