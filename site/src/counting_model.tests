// These tests compare everything from the pasted text onward with a slow model, on floors of any
// shape and in seasons that span three weeks. The model shares no code with the page.
import time
import ./blame { Culprit }
import ./calendar
import ./fixtures { lounge_of }
import ./heat { Tally }
import ./lounge { Lounge }
import ./records { Records }
import ./scene { scene_at }
import ./span { Span }
import ./survey { Survey }
import ./verdict { Vacancy, Verdict }

// Minutes are counted from Monday 21 December 2026, so they pass the end of a month and of a year.
const monday = calendar.midnight(time.Date { year: 2026, month: 12, day: 21 })
const minutes_modeled = 21 * 1440

// Records crowd around these midnights, so that they overlap. The fourth is a week after the first,
// which is where the survey refills its cache.
table Midnight | day: Int {
  sunday       | 6
  monday       | 7
  new_year     | 11
  next_sunday  | 13
  next_monday  | 14
}

// What's between a seat and the next, in the list of rows and in the model's picture.
table Gap  | written: Str | drawn: Str {
  space    | " "          | ""
  comma    | ", "         | ""
  tab      | "\t"         | ""
  aisle    | " | "        | "|"
  no_cell  | "\t\t"       | "|"
  no_cells | ", ,,"       | "|"
  row      | "\nBack: "   | "/"
}

type Gaps = List<Gap> where 2 <= it.size <= 9
type Offset = Int where -90 <= it <= 90
type Length = Int where 1 <= it <= 240
type Days = Int where 0 <= it <= 2
type Friends = Int where 2 <= it <= 5
type Day = Int where 4 <= it <= 17
type Purpose = session | repair | open_repair

data Use { seat: u8, near: Midnight, offset: Offset, length: Length, days: Days = 0 }
data History { gaps: Gaps, first_session: Use, others: List<(Purpose, Use)> }

// The days from one to the other, with both included.
data Picked { one: Day, other: Day }

const every_day = Picked { one: 4, other: 17 }

fn Picked.has(self, minute: Int) -> Bool { min(@one, @other) <= minute / 1440 <= max(@one, @other) }

fn Picked.span(self) -> Span {
  Span { from: monday + min(@one, @other) * 1440, to: monday + (max(@one, @other) + 1) * 1440 }
}

fn Use.start(self) -> Int { @near.day * 1440 + @offset }

fn Use.end(self) -> Int { @start() + @days * 1440 + @length }

fn History.uses(self) -> List<(Purpose, Use)> { @others + [(Purpose.session, @first_session)] }

fn History.seat_count(self) -> Int { @gaps.size + 1 }

// Names run downward, so that none is its seat's position.
fn name_of(seat: Int) -> Text { "PC{20 - seat}" }

fn write_time(minute: Int) -> Text {
  day = 21 + minute / 1440
  date = if day <= 31 { "2026-12-{day}" } else { "2027-01-{(day - 31).zero_pad(2)}" }
  "{date} {write_clock(minute)}"
}

fn write_clock(minute: Int) -> Text { "{minute / 60 % 24}:{(minute % 60).zero_pad(2)}" }

fn History.paste(self) -> Lounge {
  var pasted = Records { rows: name_of(0), sessions: "seat, start, end\n" }
  for i, gap in @gaps { pasted.rows.add("{gap.written}{name_of(i + 1)}") }
  for (purpose, use) in @uses() {
    end = if use.days == 0 { write_clock(use.end()) } else { write_time(use.end()) }
    edit text = if purpose == :session { pasted.sessions } else { pasted.repairs }
    text.add("{name_of(Int(use.seat) % @seat_count())}, {write_time(use.start())}, ")
    text.add(if purpose == :open_repair { "\n" } else { "{end}\n" })
  }

  reading = pasted.read()
  expect reading.bad_lines() == 0
  lounge_of(reading)
}

// For each minute, how long a seat has until it's next used for one of these purposes.
fn History.time_left(self, seat: Int, purposes: [Purpose]) -> List<Int> {
  var left = List.filled(minutes_modeled + 1, minutes_modeled)
  for (purpose, use) in @uses() {
    if Int(use.seat) % @seat_count() != seat or not purposes.has(purpose) { continue }
    end = if purpose == :open_repair { minutes_modeled } else { use.end() }
    left[use.start()..end].fill(0)
  }

  for minute in reverse 0..minutes_modeled {
    if left[minute] > 0 { left[minute] = left[minute + 1] + 1 }
  }

  left
}

// What the model finds in one minute.
data Finding { verdict: Verdict, vacancy: Vacancy, breakers: List<Size> }

// The floor, with a dot for each free seat.
fn picture(gaps: [Gap], free: [Bool]) -> Text {
  var drawn = ""
  for seat, is_free in free {
    if seat > 0 { drawn.add(gaps[seat - 1].drawn) }
    drawn.add(if is_free { "." } else { "x" })
  }

  drawn
}

fn look(gaps: [Gap], free: [Bool], size: Friends) -> Finding {
  drawn = picture(gaps, free)
  var longest = 0
  while drawn.contains(".".repeat(longest + 1)) { longest += 1 }
  vacancy = Vacancy { free: drawn.bytes.count(mark => mark == '.'), longest }
  if longest >= size { return Finding { verdict: :together, vacancy, breakers: [] } }
  if vacancy.free < size { return Finding { verdict: :full, vacancy, breakers: [] } }
  var breakers = List<Size>()
  for seat in 0..free.size {
    freed = List.filled_by(free.size, other => free[other] or other == seat)
    if picture(gaps, freed).contains(".".repeat(size)) { breakers.push(seat) }
  }

  Finding { verdict: :scattered, vacancy, breakers }
}

// Whether each minute of the three weeks is in five hours or more between two sessions.
fn minutes_in_breaks(sessions: [Use]) -> List<Bool> {
  var is_in_a_break = List.filled(minutes_modeled, false)
  for use in sessions {
    if sessions.any(other => other.start() <= use.end() < other.end()) { continue }
    next =
      sessions.map(other => other.start()).filter(start => start > use.end()).min() else continue
    if next - use.end() >= 300 { is_in_a_break[use.end()..next].fill(true) }
  }

  is_in_a_break
}

// There's a finding for each arrival from `start` on, which is none if it isn't judged, and a tally
// for each hour of the three weeks.
data Model {
  picked: Picked,
  start: Int,
  end: Int,
  findings: List<Finding?>,
  hours: List<Tally>,
  seats: List<Culprit>,
}

fn History.model(self, size: Friends, stay: Length, picked: Picked = every_day) -> Model {
  sessions = @uses().filter(((purpose, _)) => purpose == :session)
  start = sessions.map(((_, use)) => use.start()).min() else panic("there's a first session")
  end = sessions.map(((_, use)) => use.end()).max() else panic("there's a first session")
  until_taken = List.filled_by(@seat_count(), seat => @time_left(seat, Purpose.all))
  until_broken = List.filled_by(@seat_count(), seat => @time_left(seat, [:repair, :open_repair]))
  var findings = List<Finding?>(), hours = List.filled(21 * 24, Tally {})
  var seats = List.filled_by(@seat_count(), seat => Culprit { seat })
  var seen = Map<List<Bool>, Finding>()
  is_in_a_break = minutes_in_breaks(sessions.map(((_, use)) => use))
  for arrival in start..end - stay + 1 {
    if not picked.has(arrival) or is_in_a_break[arrival..arrival + stay].has(true) {
      findings.push(none)
      continue
    }

    free = until_taken.map(left => left[arrival] >= stay)
    if not seen.has(free) { seen[free] = look(@gaps, free, size) }
    finding = seen[free]
    match finding.verdict {
      :together => hours[arrival / 60].together += 1
      :scattered => hours[arrival / 60].scattered += 1
      :full => hours[arrival / 60].full += 1
    }

    for seat in finding.breakers {
      seats[seat].minutes += 1
      if until_broken[seat][arrival] < stay { seats[seat].for_repair += 1 }
    }

    findings.push(finding)
  }

  Model { picked, start, end, findings, hours, seats }
}

// The rows that are drawn have the aisles that the seats are judged by.
fn expect_same_floor(lounge: Lounge, gaps: [Gap]) {
  var plan = "0"
  for i, gap in gaps { plan.add("{gap.drawn}{i + 1}") }
  rows =
    lounge.rows.map(row => row.banks.map(bank => bank.map(seat => "{seat}").join("")).join("|"))
  expect rows.join("/") == plan
  expect lounge.longest_bank() == look(gaps, List.filled(gaps.size + 1, true), 2).vacancy.longest
}

fn expect_same_minutes(survey: Survey, size: Friends, model: Model) {
  expect survey.vacancies.size == model.findings.size
  var lost = List<(Int, List<Size>)>()
  for i, modeled in model.findings {
    minute = monday + model.start + i
    expect survey.at(minute) == modeled?.vacancy
    if modeled is some(finding) and finding.verdict == :scattered {
      lost.push((minute, finding.breakers))
    }

    // The floor is looked at on both sides of every change.
    if model.findings.get(i - 1) == some(modeled) and model.findings.get(i + 1) == some(modeled) {
      continue
    }

    shown = scene_at(survey, size, minute)
    expect (shown is none) == (modeled is none)
    (some(scene), some(finding)) = (shown, modeled) else continue
    expect scene.verdict == finding.verdict
    expect Vacancy { free: scene.free, longest: scene.longest.size } == finding.vacancy
    expect scene.near_misses.map(miss => miss.seat) == finding.breakers
  }

  losses = survey.losses(size)
  expect losses.map(loss => (loss.minute, loss.breakers)) == lost
  expect blame.rank(survey.seats, losses, survey.stay)
    == model.seats.filter(it => it.minutes > 0).sorted_by(it => (-it.minutes, it.seat))
}

fn expect_same_strips(survey: Survey, size: Friends, model: Model) {
  var strips = List<(Int, List<Tally>)>(), typical = List.filled(168, Tally {})
  for week in 0..3 {
    hours = model.hours[week * 168..(week + 1) * 168]
    has_arrivals = List
      .filled_by(model.findings.size, i => model.start + i)
      .any(minute => minute / 10_080 == week and model.picked.has(minute))
    if has_arrivals { strips.push((monday + week * 10_080, hours.list())) }
    for i, tally in hours {
      typical[i].together += tally.together
      typical[i].scattered += tally.scattered
      typical[i].full += tally.full
    }
  }

  weeks = heat.weeks(survey, size)
  expect weeks.map(week => (week.span.from, week.hours)) == strips
  expect heat.typical_week(weeks) == typical
}

fn expect_as_modeled(history: History, size: Friends, stay: Length) {
  (lounge, model) = (history.paste(), history.model(size, stay))
  expect lounge.season == Span { from: monday + model.start, to: monday + model.end }
  expect_same_floor(lounge, history.gaps)
  survey = Survey(lounge.seats, lounge.season, stay)
  expect_same_minutes(survey, size, model)
  expect_same_strips(survey, size, model)
}

fn expect_dates_as_modeled(history: History, size: Friends, stay: Length, picked: Picked) {
  (lounge, model) = (history.paste(), history.model(size, stay, picked: picked))
  survey = Survey(lounge.seats, lounge.season, stay).on(picked.span())
  expect_same_minutes(survey, size, model)
  expect_same_strips(survey, size, model)
}

test "any dates agree with the model" (
  history: History,
  size: Friends,
  stay: Length,
  picked: Picked,
) {
  set_time_limit(120s)
  expect_dates_as_modeled(history, size, stay, picked)
}

test "any floor agrees with the model, across midnights and weeks" (
  history: History,
  size: Friends,
  stay: Length,
) {
  set_time_limit(120s)
  expect_as_modeled(history, size, stay)
}

test "so does a season with every verdict, breaks, a loss in each week, and a seat that's played and broken" {
  set_time_limit(120s)
  history = History {
    gaps: [:space, :comma, :aisle, :row],
    first_session: Use { seat: 1, near: :sunday, offset: -30, length: 90 },
    others: [
      (:session, Use { seat: 3, near: :monday, offset: -90, length: 240 }),
      (:repair, Use { seat: 1, near: :monday, offset: -1, length: 2 }),
      (:open_repair, Use { seat: 4, near: :new_year, offset: 0, length: 1 }),
      (:session, Use { seat: 0, near: :next_sunday, offset: -30, length: 240, days: 1 }),
      (:session, Use { seat: 3, near: :next_monday, offset: -20, length: 40 }),
    ],
  }

  stay = each(1, 60)
  model = history.model(3, stay)
  expect Verdict.all.all(wanted => model.findings.any(finding => finding?.verdict == wanted))
  expect model.findings.has(none)
  expect model.hours.chunks(168).all(week => week.any(tally => tally.scattered > 0))
  expect 0 < model.seats[1].for_repair < model.seats[1].minutes
  expect_as_modeled(history, 3, stay)
  for (one, other) in [(4, 17), (6, 6), (7, 13), (8, 9), (14, 17)] {
    expect_dates_as_modeled(history, 3, stay, Picked { one, other })
  }
}
