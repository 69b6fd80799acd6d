import ./fixtures { friday }

const half_past_six = friday + 18 * 60 + 30

fn start_minute(text: Str) -> Int { read_start(text).rounded_down() }

fn end_minute(text: Str, start: Str = "2026-09-04") -> Int {
  read_end(text, read_start(start)).rounded_up()
}

test "the usual spellings are all read" {
  text = each(
    "2026-09-04 18:30",
    "2026-09-04T18:30:00.000",
    "2026/9/4 6:30 PM",
    "2026. 9. 4. 오후 6:30:00",
  )
  expect start_minute(text) == half_past_six
  expect end_minute(text) == half_past_six
}

test "twelve o'clock starts its half of the day" {
  expect start_minute("2026-09-04 오전 12:10") == friday + 10
  expect start_minute("2026-09-04 12:10 pm") == friday + 730
}

test "seconds never make a seat look free" {
  expect start_minute("2026-09-04 18:30:59") == half_past_six
  expect end_minute("2026-09-04 18:30:01") == half_past_six + 1
}

test "an end with no date may be after midnight" {
  expect end_minute("20:00", start: "2026-09-04 18:30") == friday + 20 * 60
  expect end_minute("24:00", start: "2026-09-04 18:30") == friday + 24 * 60
  expect end_minute("1:15", start: "2026-09-04 18:30") == friday + 25 * 60 + 15
}

test "a date alone is the whole day" {
  expect start_minute("2026-09-04") == friday
  expect end_minute("2026-09-04") == friday + 24 * 60
}

test "what's impossible or ambiguous is refused" {
  text = each(
    "",
    "18:30",
    "04/09/2026 18:30",
    "26-09-04",
    "2026-02-30",
    "1899-12-31",
    "3000-01-01",
    "2026-09-04 0:30 pm",
    "2026-09-04 24:01",
    "2026-09-04 18:60",
    "2026-09-04 18:30 am",
    "2026-09-04T18:30:00Z",
    "2026-09-04T18:30:00+09:00",
    "2026-09-04 1830",
    "어제",
  )
  expect read_start(text) fails Unreadable { .. }
}

test "any text can be read without a panic" (text: Text) {
  _ = parse(text)
  _ = parse("2026-09-04 {text}:30")
}
