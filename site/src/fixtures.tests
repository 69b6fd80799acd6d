// The records that the tests share, and short ways to write and read them.
import time
import ./calendar
import ./lounge { Lounge }
import ./records { Reading }

// Most tests are set on Friday 4 September 2026. This is its first minute.
pub const friday = calendar.midnight(time.Date { year: 2026, month: 9, day: 4 })

// Writes a list of that Friday's sessions or repairs. Each is given without its date, as in
// "3: 12:00, 18:00", so that several fit on a line of a test.
pub fn on_friday(lines: [Str]) -> Text { lines.join("\n").replace(": ", ", 2026-09-04 ") }

pub fn lounge_of(reading: Reading) -> Lounge {
  reading.lounge() else panic("the records weren't read")
}

// Five friends can only sit together in the first of these banks.
pub const two_banks = "1-5 | 6-8"

// Either of these makes a season with 5 h 1 min of arrivals, for a stay of an hour. In `two_banks`,
// the player at 3 is in the way of five friends throughout, and the one at 7 never is.
pub const afternoon_at_3 = "3, 2026-09-04 12:00, 18:00"
pub const afternoon_at_7 = "7, 2026-09-04 12:00, 18:00"

// The page tests share one Friday, which is small enough to work out by hand. For five friends who
// stay an hour, arrivals from 12:00 to 23:00 are judged, and they find this:
//
//   12:00 to 13:00  together
//   13:01 to 14:30  scattered, by the player at seat 3
//   14:31 to 15:59  scattered, by seats 1 and 3 at once
//   16:00 to 16:59  scattered, by the player at seat 1
//   17:00           together
//   17:01 to 18:00  scattered, by the repair of seat 4
//   18:01 to 19:59  too few seats
//   20:00 to 20:59  scattered, by the repair of seat 4
//   21:00 to 23:00  together
pub const friday_rows = "Front: 1-5 | 6-7\nBack: 8-10"
pub const friday_repairs = "4, 2026-09-04 18:00, 21:00"
pub const friday_sessions = """
  10, 2026-09-04 12:00, 12:30
  3, 2026-09-04 14:00, 16:00
  1, 2026-09-04 15:30, 17:00
  6, 2026-09-04 19:00, 20:00
  7, 2026-09-04 19:00, 20:00
  8, 2026-09-04 19:00, 20:00
  9, 2026-09-04 19:00, 20:00
  10, 2026-09-04 19:00, 20:00
  10, 2026-09-04 23:00, 24:00
  """

// Most tests of dates have these three afternoons. For five friends who stay an hour, Friday the
// 4th loses 5 h 1 min, Saturday has 3 h 1 min together, Sunday is in a break, and Monday loses 2 h
// 1 min.
pub const long_weekend = """
  3, 2026-09-04 12:00, 18:00
  7, 2026-09-05 12:00, 16:00
  2, 2026-09-07 12:00, 15:00
  """
