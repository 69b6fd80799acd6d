import test_tabs
import ./helpers { advice_in, arrival, open_example, ranked, shares, source_line }

with test_tabs

test "the example can be shown as it is, with the figures that were worked out for it" {
  set_time_limit(120s)
  tab = open_example()
  expect source_line(tab) == "Your lounge · 4 Sep 2026 · 18 seats, 8 sessions, 1 repair"
  expect shares(tab) == ["2 h 53 min 36%", "5 h 8 min 64%", "0 min 0%"]
  expect ranked(tab).chunks(4).map(line => line.join(", "))
    == ["1, 13, 2 h 55 min, 2 h 55 min", "2, 3, 2 h 49 min, –", "3, 5, 2 h 19 min, –"]
  expect arrival(tab) == "Fri 4 Sep, 16:11"
  expect advice_in(tab).starts_with("If the player at 3 sat at 6 meanwhile,")
}
