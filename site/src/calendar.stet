// Times are minutes on the lounge's wall clock, with no time zone. Minute 0 starts a Monday, so
// days and weeks begin at multiples of their lengths.
import time
import ./span { Span }

pub const hour = 60
pub const day = 24 * hour
pub const week = 7 * day

pub const weekdays: List<Text> = [
  "Monday", "Tuesday", "Wednesday", "Thursday", "Friday", "Saturday", "Sunday",
]

// 5 January 1970, as `time` numbers it.
const first_monday = 4

pub fn midnight(date: time.Date) -> Int { (date.day_number() - first_monday) * day }

pub fn date_of(minute: Int) -> time.Date {
  time.Date.from_day_number(minute.floor_div(day) + first_monday)
}

// The hour, day or week that a minute is in.
pub fn period_around(minute: Int, length: Int) -> Span {
  from = minute - minute.floor_mod(length)
  Span { from, to: from + length }
}

// All the hours, days or weeks that a span touches.
pub fn periods_over(span: Span, length: Int) -> List<Span> {
  require length > 0
  spec start = span.from.floor_div(length) * length
  claim every i, period in result {
    period.from == start + i * length and period.to == period.from + length
  }

  claim result.last() is some(last) and last.from < span.to <= last.to

  first = period_around(span.from, length).from
  List.filled_by((span.to - first).ceil_div(length), i => period_around(first + i * length, length))
}

pub fn weekday(minute: Int) -> Text { weekdays[minute.floor_mod(week) / day] }

pub fn time_label(minute: Int) -> Text {
  "{(minute.floor_mod(day) / hour).zero_pad(2)}:{minute.floor_mod(hour).zero_pad(2)}"
}

pub fn date_label(minute: Int) -> Text {
  date = date_of(minute)
  "{date.day} {time.month_names[date.month - 1][..3]}"
}

pub fn day_label(minute: Int) -> Text { "{weekday(minute)[..3]} {date_label(minute)}" }

pub fn moment_label(minute: Int) -> Text { "{day_label(minute)}, {time_label(minute)}" }

pub fn dates_label(span: Span) -> Text {
  last = span.to - 1
  (first_date, last_date) = (date_of(span.from), date_of(last))
  end = "{date_label(last)} {last_date.year}"
  if first_date == last_date { return end }
  if first_date.year == last_date.year { return "{date_label(span.from)} to {end}" }
  "{date_label(span.from)} {first_date.year} to {end}"
}

pub fn duration_label(minutes: Int) -> Text {
  if minutes < hour { return "{minutes} min" }
  hours = "{(minutes / hour).with_commas()} h"
  if minutes % hour == 0 { hours } else { "{hours} {minutes % hour} min" }
}
