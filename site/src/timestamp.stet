// Reads the starts and ends of sessions, as billing programs and spreadsheets write them.
import time
import ./calendar { day, hour }
import ./problem { Unreadable }

type ClockTime { minutes: Int = 0, seconds: F64 = 0.0 }
  where 0 <= minutes <= day and 0.0 <= seconds < 60.0 and (minutes < day or seconds == 0.0)

type Written = date(midnight: Int) | clock(ClockTime) | both(midnight: Int, clock: ClockTime)

// A time as it was written. Compare these before rounding them, since rounding can make two times
// equal, or swap them.
pub type Timestamp {
  midnight: Int,
  clock: ClockTime = ClockTime {},
  pub readonly is_date_alone: Bool = false,
}

// In claims, a moment is its minute and the seconds into that.
pub spec fn Timestamp.moment(self) -> (Int, F64) { (@midnight + @clock.minutes, @clock.seconds) }

pub fn Timestamp.rounded_down(self) -> Int { @midnight + @clock.minutes }

pub fn Timestamp.rounded_up(self) -> Int {
  if @clock.seconds > 0.0 { @rounded_down() + 1 } else { @rounded_down() }
}

pub fn Timestamp.is_before(self, other: Timestamp) -> Bool {
  (@rounded_down(), @clock.seconds) < (other.rounded_down(), other.clock.seconds)
}

// Unlike `==`, this knows that one day's 24:00 is the next day's 00:00.
pub fn Timestamp.is_same_moment(self, other: Timestamp) -> Bool {
  not @is_before(other) and not other.is_before(self)
}

pub fn read_start(text: Str) -> Timestamp {
  match parse(text) {
    some(:date(midnight)) => Timestamp { midnight, is_date_alone: true }
    some(:both(midnight, clock)) => Timestamp { midnight, clock }
    some(:clock(_)) | none => fail not_a_time(text)
  }
}

// A date alone includes all of that day. A time alone is the next one after the start, unless it's
// the start itself.
pub fn read_end(text: Str, start: Timestamp) -> Timestamp {
  match parse(text) {
    some(:date(midnight)) => Timestamp { midnight: midnight + day, is_date_alone: true }
    some(:both(midnight, clock)) => Timestamp { midnight, clock }
    some(:clock(clock)) => first_at(clock, start)
    none => fail not_a_time(text)
  }
}

fn first_at(clock: ClockTime, start: Timestamp) -> Timestamp {
  claim result.clock == clock and start.moment() <= result.moment()

  same_day = Timestamp { midnight: start.midnight, clock }
  if same_day.is_before(start) {
    Timestamp { midnight: start.midnight + day, clock }
  } else {
    same_day
  }
}

pub fn is_date_or_time(text: Str) -> Bool { parse(text) is not none }

// What a column holds. A date with its time counts as `other`.
pub type Column = blank | date | clock | other

pub fn Column.of(text: Str) -> Column {
  if text.is_empty() { return :blank }
  match parse(text) {
    some(:date(_)) => :date
    some(:clock(_)) => :clock
    some(:both(_, _)) | none => :other
  }
}

fn not_a_time(text: Str) -> Unreadable {
  Unreadable { reason: "“{text}” isn't a date and time such as 2026-09-04 18:30." }
}

fn parse(text: Str) -> Written? {
  (plain, half) = without_half_of_day(text.lower_ascii())
  colon = plain.find(':') else return :date(try parse_date(plain))
  hour_start = (plain[..colon].bytes.find_last_where(byte => not byte.is_digit()) else -1) + 1
  clock = try parse_clock(plain[hour_start..].trim(), half)
  date = plain[..hour_start]
  if date.is_blank() { :clock(clock) } else { :both(try parse_date(date), clock) }
}

table Half  | english: Str | korean: Str | first_hour: Int {
  morning   | "am"         | "오전"      | 0
  afternoon | "pm"         | "오후"      | 12
}

fn without_half_of_day(text: Str) -> (Text, Half?) {
  for half in Half.all {
    for word in [half.english, half.korean] {
      if text.contains(word) { return (text.replace(word, " "), half) }
    }
  }

  (text, none)
}

const date_separators = ascii_set("-/. t")

// The year has to come first, since 03/04 is a different day in different countries.
fn parse_date(text: Str) -> Int? {
  var numbers = List<Int>(), at = 0
  while at < text.size {
    end = at + text.bytes[at..].find_in_or_end(date_separators)
    numbers.push(try text[at..end].parse_digits(10))
    at = text.bytes.skip(end, date_separators)
  }

  [year, month, day_of_month] = numbers else return none
  if not (1900 <= year <= 2999) { return none }
  calendar.midnight(try time.Date.of(year, month, day_of_month))
}

fn parse_clock(text: Str, half: Half?) -> ClockTime? {
  (hours_text, some(rest)) = text.cut(':') else return none
  (minutes_text, seconds_text) = rest.cut(':')
  var hours = try hours_text.parse_digits(10)
  minutes = try minutes_text.parse_digits(10)
  seconds = try (seconds_text else "0").to_float()
  if half is some(known) {
    if not (1 <= hours <= 12) { return none }
    hours = hours % 12 + known.first_hour
  }

  is_end_of_day = hours == 24 and minutes == 0 and seconds == 0.0
  if not (is_end_of_day or (hours < 24 and minutes < 60 and 0.0 <= seconds < 60.0)) { return none }
  ClockTime { minutes: hours * hour + minutes, seconds }
}
