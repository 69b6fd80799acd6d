// A first and a last date, picked from a season's. Days are numbered from the one with minute 0.
import ./calendar { day }
import ./span { Span }

pub type Dates { pub readonly season: Span, pub readonly first: Int, pub readonly last: Int }
  claim @first <= @last and is_in_season(@first, @season) and is_in_season(@last, @season)

// Whether the season has a minute on that day. One that ends at midnight has none on the next.
spec fn is_in_season(number: Int, season: Span) -> Bool {
  number * 24 * 60 < season.to and season.from < (number + 1) * 24 * 60
}

pub fn Dates.new(season: Span) -> Dates {
  claim result.season == season
  claim every number: Int {
    (result.first <= number <= result.last) == is_in_season(number, season)
  }

  Dates { season, first: season.from.floor_div(day), last: (season.to - 1).floor_div(day) }
}

// Both days are included.
pub fn Dates.span(self) -> Span {
  claim every minute: Int {
    (result.from <= minute < result.to) == (@first <= minute.floor_div(24 * 60) <= @last)
  }

  Span { from: @first * day, to: (@last + 1) * day }
}

pub fn Dates.is_whole_season(self) -> Bool {
  claim result == every number: Int {
    if is_in_season(number, @season) { @first <= number <= @last }
  }

  self == Dates(@season)
}

// Returns none for a day that isn't one of the season's.
pub fn Dates.with_first(self, first: Int) -> Dates? {
  claim (result is not none) == is_in_season(first, @season)
  claim if result is some(it) {
    it.season == @season
      and it.first == first
      and it.last == if first > @last { first } else { @last }
  }

  if @allows(first) { Dates { season: @season, first, last: max(first, @last) } } else { none }
}

pub fn Dates.with_last(self, last: Int) -> Dates? {
  claim (result is not none) == is_in_season(last, @season)
  claim if result is some(it) {
    it.season == @season
      and it.last == last
      and it.first == if last < @first { last } else { @first }
  }

  if @allows(last) { Dates { season: @season, first: min(@first, last), last } } else { none }
}

fn Dates.allows(self, number: Int) -> Bool {
  whole = Dates(@season)
  whole.first <= number <= whole.last
}

test "a season that ends at midnight doesn't have the next day" {
  dates = Dates(Span { from: -1, to: 2 * day })
  expect dates.span() == Span { from: -day, to: 2 * day } and dates.is_whole_season()
  expect dates.with_last(2) is none and dates.with_first(-2) is none
  expect Dates(Span { from: 0, to: 2 * day + 1 }).last == 2
}

test "a date that's set past the other takes it along" {
  dates = Dates(Span { from: 0, to: 9 * day }).with_first(3)?.with_last(5)
    else panic("both are in the season")
  expect dates.with_first(4)?.span() == Span { from: 4 * day, to: 6 * day }
  expect dates.with_first(7)?.span() == Span { from: 7 * day, to: 8 * day }
  expect dates.with_last(1)?.span() == Span { from: day, to: 2 * day }
}
