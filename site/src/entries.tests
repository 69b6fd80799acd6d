import ./fixtures { friday, lounge_of }
import ./records { Records }

// These tests write a start and an end in each way that's allowed, and hold what becomes of the
// line against the times that were meant. They count in ticks from Friday's first moment, and share
// no arithmetic with the reader.
const ticks_a_second = 10
pub const ticks_a_minute = 60 * ticks_a_second
const ticks_an_hour = 60 * ticks_a_minute
const ticks_a_day = 24 * ticks_an_hour

// The last of these is written as 24:00.
pub type TimeOfDay = Int where 0 <= it <= ticks_a_day
pub type DaysLater = Int where -1 <= it <= 2
pub type Start = date | both(TimeOfDay)
pub type End = date(DaysLater) | clock(TimeOfDay) | both(DaysLater, TimeOfDay)
pub type Spelling = short | with_seconds | twelve_hour | own_columns

pub fn write_clock(ticks: TimeOfDay, spelling: Spelling) -> Text {
  hours = ticks / ticks_an_hour
  var rest = (ticks / ticks_a_minute % 60).zero_pad(2)
  if spelling == :with_seconds or ticks % ticks_a_minute > 0 {
    rest.add(":{(ticks / ticks_a_second % 60).zero_pad(2)}")
  }

  if ticks % ticks_a_second > 0 { rest.add(".{ticks % ticks_a_second}") }
  if spelling != :twelve_hour or hours == 24 { return "{hours.zero_pad(2)}:{rest}" }
  "{if hours < 12 { "오전" } else { "오후" }} {(hours + 11) % 12 + 1}:{rest}"
}

fn write_line(start: Start, end: End, spelling: Spelling) -> Text {
  gap = if spelling == :own_columns { ", " } else { " " }
  from = match start {
    // A date that's followed by a time is a start in two columns, so there its midnight is written.
    :date => if end is :clock(_) { "2026-09-04{gap}00:00" } else { "2026-09-04" }
    :both(ticks) => "2026-09-04{gap}{write_clock(ticks, spelling)}"
  }

  to = match end {
    :date(days) => "2026-09-0{4 + days}"
    :clock(ticks) => write_clock(ticks, spelling)
    :both(days, ticks) => "2026-09-0{4 + days}{gap}{write_clock(ticks, spelling)}"
  }

  "1, {from}, {to}"
}

pub fn meant(start: Start, end: End) -> (Int, Int) {
  from = if start is :both(ticks) { ticks } else { 0 }
  to = match end {
    :date(days) => (days + 1) * ticks_a_day
    :both(days, ticks) => days * ticks_a_day + ticks
    :clock(ticks) => [ticks, ticks_a_day + ticks].first_where(it => it >= from)
      else panic("Saturday isn't before Friday")
  }

  (from, to)
}

// A line that's counted takes up its seat between these minutes of Friday.
pub type Fate = counted(from: Int, to: Int) | listed(reason: Text) | dropped

pub fn fate_of(line: Str, kind: Kind) -> Fate {
  var pasted = Records { rows: "1-2", sessions: "2, 2026-09-04 12:00, 18:00\n" }
  if kind == :repair {
    pasted.repairs = "seat, start, end\n{line}"
  } else {
    pasted.sessions.add(line)
  }

  reading = pasted.read()
  seat = lounge_of(reading).seats[0]
  spans = if kind == :repair { seat.repairs } else { seat.sessions }
  problems = if kind == :repair { reading.repair_problems } else { reading.session_problems }
  expect spans.size + problems.size <= 1 and problems.all(problem => problem.line == 2)
  if spans is [span] { return :counted(span.from - friday, span.to - friday) }
  if problems is [problem] { :listed(problem.reason) } else { :dropped }
}

const no_time = Fate.listed("This repair ends as it starts. Give it a later end, with its date.")
const backward = Fate.listed("This repair ends before it starts.")

fn expect_read_as_meant(start: Start, end: End, spelling: Spelling, kind: Kind) {
  (from, to) = meant(start, end)
  fate = fate_of(write_line(start, end, spelling), kind)
  touched = Fate.counted(from.floor_div(ticks_a_minute), to.ceil_div(ticks_a_minute))

  // Before an end that's a time alone, the start's midnight is written.
  has_a_date_alone = end is :date(_) or (start is :date and end is not :clock(_))
  if kind == :session and has_a_date_alone {
    expect fate is :listed(reason) and reason.ends_with("a session needs a time at both ends.")
  } else if from < to {
    expect fate == touched
  } else if kind == :repair {
    expect if from == to { fate == no_time } else { fate != :dropped }
  } else if from == to {
    expect fate == if from % ticks_a_minute == 0 { Fate.dropped } else { touched }
  }
}

test "a line takes up just the minutes that it touches, and no repair goes unmentioned" (
  start: Start,
  end: End,
  spelling: Spelling,
  kind: Kind,
) {
  expect_read_as_meant(start, end, spelling, kind)
}

test "that holds for every pair of times that are close to each other or to midnight" {
  set_time_limit(120s)
  nearby = [-ticks_a_minute, -30 * ticks_a_second, -1, 0, 1, 2, 20 * ticks_a_second, ticks_a_minute]
  times = [0, 14 * ticks_an_hour, ticks_a_day].flat_map(
    center => nearby.filter_map(offset => TimeOfDay.of(center + offset))
  )
  var ends = times.map(ticks => End.clock(ticks))
  for days in -1..=1 {
    ends.push(:date(days))
    for ticks in times { ends.push(:both(days, ticks)) }
  }

  for start in times.map(ticks => Start.both(ticks)) + [Start.date] {
    for end in ends {
      for spelling in Spelling.all {
        for kind in Kind.all { expect_read_as_meant(start, end, spelling, kind) }
      }
    }
  }
}

// The corners, worked out by hand. Minute 540 is 09:00, and minute 1440 starts Saturday.
test fate_of {
  "1, 2026-09-04, 2026-09-05, 1:30", :repair             => :counted(0, 1530)
  "VIP, Friday", :repair                                 => :dropped
  "1, 2026-09-04 09:00:40, 09:00:20", :session           => :counted(540, 1981)
  "1, 2026-09-04 00:00:20, 24:00", :repair               => :counted(0, 1440)
  "1, 2026-09-04 24:00, 01:00", :repair                  => :counted(1440, 1500)
  "1, 2026-09-04 09:00:20, 09:00:20", :session           => :counted(540, 541)
  "1, 2026-09-04 09:00:20, 09:00:20", :repair            => no_time
  "1, 2026-09-04 09:00, 9:00:00 AM", :repair             => no_time
  "1, 2026-09-04 24:00, 24:00", :repair                  => no_time
  "1, 2026-09-04 24:00, 00:00", :repair                  => no_time
  "1, 2026-09-04, 2026-09-03", :repair                   => no_time
  "1, 2026-09-04 09:00:40, 2026-09-04 09:00:20", :repair => :counted(540, 541)
  "1, 2026-09-04 09:00:40, 2026-09-04 09:00", :session   => :dropped
  "1, 2026-09-04 09:00:40, 2026-09-04 09:00", :repair    => backward
}

const no_seat = Fate.listed("This line's first column should have its seat.")

test "a line that's pasted to the right is listed, however far it has moved" {
  kind = each(Kind.session, Kind.repair)
  for columns in 1..=8 {
    for line in ["1,2026-09-04,2026-09-05", "3,2026-09-04,2026-09-05", "3,Friday", "VIP,4 Sep"] {
      expect fate_of("{",".repeat(columns)}{line}", kind) == no_seat
    }
  }
}

test "words in front of a seat or a time don't make a header" {
  rest = each(
    "1,2026-09-04,2026-09-05",
    "1,Friday",
    "VIP,2026-09-04",
    "VIP,2026-09-04 18:30",
    "VIP,Friday,18:30",
  )
  expect fate_of("fan,noisy,Kim,{rest}", each(Kind.session, Kind.repair))
    == :listed("Seat “fan” isn't in any row.")
}

test "a header is still skipped if it has moved, or has a digit in a later title" {
  line = each(",,,seat,start,end", "seat,start,end,note 1", "좌석,시작,종료,1시간 요금", ",,,,")
  expect fate_of(line, each(Kind.session, Kind.repair)) == :dropped
}

test "a line in wide digits is listed, and isn't taken for a header" {
  expect fate_of("１,２０２６-０９-０４,２０２６-０９-０５", each(Kind.repair, Kind.session))
    == :listed("Seat “１” isn't in any row.")
}

const no_clock =
  Fate.listed("“2026-09-04” is a date alone, and a session needs a time at both ends.")

test "a session whose start or end is a date alone is listed" {
  line = each(
    "1, 2026-09-04, 13:00, 2026-09-04,",
    "1, 2026-09-04, 13:00, 2026-09-04, cash",
    "1, 2026-09-04 13:00, 2026-09-04",
    "1, 2026-09-04 13:00, 2026-09-04, 14.00",
    "1, 2026-09-04, 2026-09-04 13:00, 2026-09-04 14:00",
    "1, 2026-09-04, 2026-09-04",
  )
  expect fate_of(line, :session) == no_clock
}
