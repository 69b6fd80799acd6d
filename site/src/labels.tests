import test_tabs { css }
import ./helpers { advice_in, open_records, plan_figures, time_lost }
import ./layout { Layout }

expect ["A12", "PC-014", "Sofa"].map(name => short_name(name)) == ["A12", "14", "Sofa"]

test "seats are labeled by their numbers for as long as those tell them apart" {
  expect labels_for(Layout.read("PC-01-PC-03 VIP").seats) == ["1", "2", "3", "VIP"]
  expect labels_for(Layout.read("PC-01-PC-02 2").seats) == ["PC-01", "PC-02", "2"]
}

test "a desk has just its number, while the advice and the plan use its whole name" with test_tabs {
  set_time_limit(120s)
  tab = open_records("PC10-PC06 | PC01-03", "pc 8, 2026-09-04 12:00, 18:00")
  expect tab.texts(css(".arrival .desk")).join(" ") == "10 9 8 7 6 1 2 3"
  expect time_lost(tab) == "5 h 1 min"
  expect advice_in(tab)
    == "If the player at PC08 sat at PC01 meanwhile, the group could have PC10 to PC06."
  for control in ["Keep all of bank PC10 to PC06", "With the plan"] { tab.click(control) }
  expect plan_figures(tab) == ["5 h 1 min", "0 min", "1", "0"]
  expect tab.name_of(css(".arrival .desk.is-playing")) == "PC01: In use"
}
