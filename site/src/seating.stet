// Who sits where during a replay. No seat ever has two visits at once.
import ./span { Span }

spec fn are_in_order(spans: [Span]) -> Bool {
  every later in 0..spans.size {
    every earlier in 0..later { spans[earlier].to <= spans[later].from }
  }
}

// The times of the visits at each seat.
pub type Seating { pub readonly taken: List<List<Span>> }
  claim every spans in @taken { are_in_order(spans) }

pub fn Seating.new(take taken: List<List<Span>>) -> Seating { Seating { taken } }

// How many of a seat's visits are over when a span starts.
fn over_before(spans: [Span], span: Span) -> Int {
  spans.partition_point(it => it.to <= span.from)
}

pub fn Seating.is_vacant(self, seat: Size, span: Span) -> Bool {
  at = over_before(@taken[seat], span)
  at == @taken[seat].size or span.to <= @taken[seat][at].from
}

pub fn Seating.add(edit self, seat: Size, span: Span) {
  at = over_before(@taken[seat], span)
  @taken[seat].insert(at, span)
}

pub fn Seating.remove(edit self, seat: Size, span: Span) {
  at = over_before(@taken[seat], span)
  _ = @taken[seat].remove(at)
}
