// Which seats are kept for groups, from whom, and when.
import json { Json }
import ./calendar { day, hour }
import ./span { Span }

pub type PartySize = Int where 2 <= it <= 10
pub type StartHour = Int where 0 <= it <= 23
pub type EndHour = Int where 0 <= it <= 24

// Monday is 0.
pub type Weekday = Int where 0 <= it <= 6

// What the sign says. Hours that pass midnight belong to the day on which they start.
pub data Terms {
  smallest: PartySize = 5,
  days: List<Weekday> = [0, 1, 2, 3, 4, 5, 6],
  from: StartHour = 0,
  to: EndHour = 24,
}

pub Terms is Json

// Seats are kept by name, since the rows may change.
pub data Plan { kept: List<Text> = [], terms: Terms = Terms {} }
pub Plan is Json

pub fn Terms.ends_next_day(self) -> Bool { @to <= @from }

pub fn Terms.lets_in(self, size: Int) -> Bool { size >= @smallest }

spec fn Terms.has_day(self, number: Int) -> Bool {
  any weekday in @days { weekday == number.floor_mod(7) }
}

// Whether a minute is in the plan's hours, as a clock and a calendar would tell.
pub spec fn Terms.applies_at(self, minute: Int) -> Bool {
  today = minute.floor_div(24 * 60)
  clock = minute.floor_mod(24 * 60)
  if @from < @to { return @has_day(today) and @from * 60 <= clock < @to * 60 }
  (@has_day(today) and @from * 60 <= clock) or (@has_day(today - 1) and clock < @to * 60)
}

// Each day's hours that have a minute in this span.
pub fn Terms.hours_over(self, span: Span) -> List<Span> {
  claim every hours in result {
    hours.overlaps(span) and every minute in hours.from..hours.to { @applies_at(minute) }
  }

  claim every minute in span.from..span.to {
    if @applies_at(minute) {
      any hours in result { hours.from <= minute < hours.to }
    }
  }

  var found = List<Span>()
  for number in span.from.floor_div(day) - 1..span.to.floor_div(day) + 1 {
    invariant every minute in span.from..span.to {
      if @applies_at(minute) and @opening_day(minute) < number {
        any hours in found { hours.from <= minute < hours.to }
      }
    }

    from = number * day + @from * hour
    to = number * day + @to * hour + if @ends_next_day() { day } else { 0 }
    hours = Span { from, to }
    if @days.has(number.floor_mod(7)) and hours.overlaps(span) { found.push(hours) }
  }

  found
}

pub fn Terms.applies_during(self, span: Span) -> Bool {
  claim result == any minute in span.from..span.to { @applies_at(minute) }

  not @hours_over(span).is_empty()
}

spec fn Terms.opening_day(self, minute: Int) -> Int { (minute - @from * 60).floor_div(24 * 60) }
