import test_tabs { css }
import ./helpers { open_friday, open_page, open_records, ranked, shares, style_of }

with test_tabs

test "the totals are those worked out by hand" {
  set_time_limit(120s)
  tab = open_friday()
  expect tab.texts(css("h1"))
    == ["For 5 h 59 min there were seats for 5 friends, but not side by side."]
  expect shares(tab) == ["3 h 3 min 28%", "5 h 59 min 54%", "1 h 59 min 18%"]
  expect tab.texts(css(".lead button")) == ["4"]
  expect style_of(tab, ".share-bar .is-scattered") == "width:54.312%"
  tab.type("Staying", "1 min")
  expect shares(tab) == ["6 h 50%", "5 h 42%", "1 h 8%"]
}

test "each size has its own bar, which chooses it" {
  set_time_limit(120s)
  tab = open_friday()
  expect tab.texts(css(".bar")) == [
    "0 min", "0 min", "6 h 58 min", "5 h 59 min", "9 h 2 min", "9 h 2 min", "9 h 2 min",
    "7 h 33 min", "1 h 33 min",
  ]
  expect style_of(tab, "[aria-pressed=true] .bar") == "height:66.236%"
  tab.click("Groups of 3 lost 0 min")
  expect tab.texts(css("h1")) == ["Groups of 3 lost no time to scattered seating."]
}

test "records that are shorter than the stay say so" {
  tab = open_records("1-5", "1, 2026-09-04 12:00, 12:30")
  expect tab.texts(css("h1")) == ["These records are shorter than a stay of 1 h."]
}

test "the sample's totals and ranking follow the group's size and stay" {
  set_time_limit(120s)
  tab = open_page()
  tab.click("Group of 3")
  tab.type("Staying", "2 h")
  expect shares(tab) == ["1,771 h 81%", "302 h 14%", "108 h 5%"]
  worst = ranked(tab)[..12].chunks(4).map(line => line.list())
  expect worst.map(line => line[1..3].join(", ")) == ["B4, 34 h", "E8, 28 h", "C3, 27 h"]
  expect worst[0][3] == "1 h 45 min"
}
