// How figures and verdicts are put into words.
import ./calendar { hour }
import ./verdict { Verdict }

pub table verdict_label(verdict: Verdict) -> Str {
  :together  => "Could sit together"
  :scattered => "Enough seats, but scattered"
  :full      => "Too few seats"
}

// Minutes are only noise beside ten hours or more.
pub fn total_label(minutes: Int) -> Text {
  calendar.duration_label(
    if minutes < 10 * hour { minutes } else { (minutes + hour / 2) / hour * hour }
  )
}

// Rounding never turns "some" into "none", or "most" into "all".
pub fn percent_label(part: Int, whole: Int) -> Text {
  if part == 0 { return "0%" }
  match (part * 200 + whole) / (whole * 2) {
    0 => "<1%"
    100 if part < whole => ">99%"
    rounded => "{rounded}%"
  }
}

// The length of a bar, from 0 to 100.
pub fn percent(part: Int, whole: Int) -> F64 {
  if whole == 0 { 0.0 } else { (F64(part) * 100_000.0 / F64(whole)).round() / 1000.0 }
}

expect [599, 629, 630].map(total_label) == ["9 h 59 min", "10 h", "11 h"]

expect [0, 1, 125, 999, 1000].map(part => percent_label(part, 1000))
  == ["0%", "<1%", "13%", ">99%", "100%"]
