const new_year = midnight(time.Date { year: 2027, month: 1, day: 1 })

test "a minute is named by the wall clock" {
  expect moment_label(new_year + 18 * 60 + 5) == "Fri 1 Jan, 18:05"
  expect moment_label(new_year - 1) == "Thu 31 Dec, 23:59"
  expect moment_label(-1) == "Sun 4 Jan, 23:59"
}

test "a week runs from Monday to Sunday" {
  expect dates_label(period_around(new_year, week)) == "28 Dec 2026 to 3 Jan 2027"
  expect dates_label(period_around(new_year + week, week)) == "4 Jan to 10 Jan 2027"
  expect dates_label(period_around(new_year, day)) == "1 Jan 2027"
}

test "a span that ends at midnight doesn't touch the next day" {
  expect periods_over(Span { from: new_year - 1, to: new_year + day }, day).size == 2
  expect periods_over(Span { from: new_year - 1, to: new_year + day + 1 }, day).size == 3
}

expect [0, 59, 60, 61, 60_000].map(duration_label)
  == ["0 min", "59 min", "1 h", "1 h 1 min", "1,000 h"]
