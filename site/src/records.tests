import ./fixtures { friday, lounge_of }

const noon = friday + 12 * 60

fn three_seats_with(sessions: Str, repairs: Str = "") -> Lounge {
  reading = Records { rows: "1-3", sessions, repairs }.read()
  expect reading.session_problems == [] and reading.repair_problems == []
  lounge_of(reading)
}

test "sessions go to their seats, and the season runs from the first to the last" {
  lounge = three_seats_with("3, 2026-09-04 13:00, 15:00\n1, 2026-09-04 12:00, 2026-09-04 12:30")
  expect lounge.seats.map(seat => seat.sessions)
    == [[Span { from: noon, to: noon + 30 }], [], [Span { from: noon + 60, to: noon + 180 }]]
  expect lounge.season == Span { from: noon, to: noon + 180 }
  expect lounge.contents() == "3 seats, 2 sessions, 0 repairs"
}

test "a spreadsheet's tabs, quotes, headers, blanks and extra columns are understood" {
  month = "\u{feff}좌석\t시작\t종료\t요금\r\n\"02\"\t2026-09-04 12:00\t13:00\t1,500\r\n\t\t\t\r\n"
  expect three_seats_with(month + month).seats.map(seat => seat.sessions.size) == [0, 2, 0]
}

test "a repair with no end lasts, and doesn't stretch the season" {
  lounge = three_seats_with("1, 2026-09-04 12:00, 13:00", repairs: "2, 2020-01-01")
  expect lounge.season == Span { from: noon, to: noon + 60 }
  expect lounge.seats.map(seat => seat.is_broken_during(noon + 59, 1)) == [false, true, false]
}

test "each line that can't be used is reported, and the rest are kept" {
  sessions = """
    1, 2026-09-04 12:00, 13:00
    9, 2026-09-04 12:00, 13:00
    1, noon, 13:00

    1, 2026-09-04 12:00,
    1, 2026-09-04 12:00, 2026-09-04 11:00
    1, 2026-09-04 12:00, 2026-10-04 13:00
    1 2026-09-04 12:00 13:00
    "1, 2026-09-04 12:00, 13:00
    2, 2026-09-04 12:00, 13:00
    """
  reading = Records { rows: "1-3", sessions }.read()
  expect reading.session_problems.map(it => "{it.line}: {it.reason}") == [
    "2: Seat “9” isn't in any row.",
    "3: “noon” isn't a date and time such as 2026-09-04 18:30.",
    "5: This session has no end.",
    "6: This session ends before it starts.",
    "7: This session lasts over a week, so a date may be mistyped.",
    "8: This needs a seat, a start and an end, with commas or tabs between them.",
    "9: This line has a stray quote or line break.",
  ]
  expect reading.outcome is :ready(lounge) and lounge.contents() == "3 seats, 2 sessions, 0 repairs"
}

fn advice(rows: Str, sessions: Str) -> Text? {
  if Records { rows, sessions }.read().outcome is :stuck(text) { text } else { none }
}

test "there's no lounge without good rows and a session" {
  expect advice("", "1, 2026-09-04 12:00, 13:00") == "Start by listing your rows."
  expect advice("1 1", "1, 2026-09-04 12:00, 13:00") == "Mend the rows first."
  expect advice("1", "1, 2026-09-04 12:00, 12:00") == "Add at least one session."
}

test "a mistyped year is pointed out" {
  expect advice("1", "1, 2062-09-04 12:00, 13:00\n1, 2026-09-04 12:00, 13:00")
    == "The sessions run from 4 Sep 2026 to 4 Sep 2062, which is over 400 days. Check lines 2 and 1, or paste fewer months."
}

test "of the lines that share a season's start or end, the first is pointed out" {
  (early, late) = ("2026-09-04 12:00, 13:00", "2062-09-04 12:00, 13:00")
  expect advice("1-2", "2, {early}\n1, {early}\n2, {late}\n1, {late}")
    == "The sessions run from 4 Sep 2026 to 4 Sep 2062, which is over 400 days. Check lines 1 and 3, or paste fewer months."
}

test "a season may last 400 days, and not a minute more" {
  first = "1, 2026-01-01 00:00, 01:00"
  expect advice("1", "{first}\n1, 2027-02-04 23:00, 24:00") is none
  expect advice("1", "{first}\n1, 2027-02-04 23:00, 00:01") is not none
}

test "a session may last a week, and not a minute more" {
  expect three_seats_with("1, 2026-09-04 12:00, 2026-09-11 12:00").season.minutes() == 10_080
  expect advice("1", "1, 2026-09-04 12:00, 2026-09-11 12:01") == "Add at least one session."
}

test "a repair with no end outlasts the latest session that can be read" {
  lounge =
    three_seats_with("1, 2999-12-31 24:00, 23:59", repairs: "2, 1900-01-01\n3, 2999-12-31 24:00")
  last = lounge.season.to - 1
  expect lounge.seats.map(seat => seat.is_broken_during(last, 1)) == [false, true, true]
}

test "bad sessions and bad repairs both count as lines left out" {
  bad = "9, 2026-09-04 12:00, 13:00\n"
  expect Records { rows: "1-3", sessions: bad, repairs: bad.repeat(2) }.read().bad_lines() == 3
}

const one_session = "1, 2026-09-04 12:00, 13:00"

test "a word in a row doesn't become a seat that's always free" {
  (rows, word) = each(
    ("1-3 / 4-6", "/"),
    ("1-3 통로 4-6", "통로"),
    ("Window 1-4", "Window"),
    ("1열 1-4", "1열"),
    ("창가： 1-4", "창가："),
    ("A: 1-3 B: 4-6", "B:"),
  )
  expect advice(rows, one_session)
    == "“{word}” is in the rows, but has no session or repair. Write | for an aisle, or start a line "
      + "with its name and a colon. If it's a seat, end its name with a number."
}

test "a seat needs no number if it has a session or a repair" {
  records = Records {
    rows: "1-2 VIP Sofa",
    sessions: "vip, 2026-09-04 12:00, 13:00",
    repairs: "Sofa, 2026-09-04",
  }

  expect records.read().outcome is :ready(lounge) and lounge.seats.size == 4
}

fn seats_of(rows: Str) -> List<Text>? {
  :ready(lounge) = Records { rows, sessions: one_session }.read().outcome else return none
  lounge.seats.map(seat => seat.name)
}

test "a wide or a no-break space is just a space" {
  space = each("\u{3000}", "\u{a0}")
  expect seats_of("1{space}2 {space}| 3 {space}") == ["1", "2", "3"]
}

test "whatever is typed between two ranges, it adds no seat unless it has a number" (
  between: Text,
) {
  if between.bytes.any(byte => byte.is_digit()) { return }
  if seats_of("Front: 1-2 {between} 3-4") is some(names) { expect names.size == 4 }
}
