import test_tabs { css }
import ./helpers { open_example, open_friday, open_records, ranked, style_of }

with test_tabs

test "the seats are ranked by how long each was the only one in the way" {
  set_time_limit(120s)
  tab = open_friday()
  expect ranked(tab) == ["1", "4", "2 h", "2 h", "2", "3", "1 h 30 min", "–", "3", "1", "1 h", "–"]
  expect style_of(tab, "tr:nth-child(1) .track .is-broken") == "width:100%"
  expect style_of(tab, "tr:nth-child(1) .track .is-scattered") == "width:0%"
  expect style_of(tab, "tr:nth-child(2) .track .is-scattered") == "width:75%"
  expect tab.texts(css(".ranking header strong")) == ["75%"]
  expect tab.texts(css(".map .desk.shade-heat4")) == ["4"]
  expect tab.texts(css(".map .desk.shade-heat2")) == ["1"]
  expect tab.count(css(".map .desk.shade-calm")) == 7
}

test "the ranking says why it's empty" {
  tab = open_friday()
  tab.click("Group of 6")
  expect tab.is_visible("No seat is to blame, since no row has 6 seats without an aisle.")
  tab.click("Group of 2")
  expect tab.is_visible("No seat ever broke a run by itself.")
}

test "a long ranking is in pages, and ties share a place" {
  rows = List.filled_by(12, i => "a{i} b{i}").join("\n")
  sessions = List.filled_by(12, i => "a{i}, 2026-09-04 12:00, 14:00").join("\n")
  tab = open_records(rows, sessions)
  tab.click("Group of 2")
  expect tab.count(css(".culprits td", text: "1")) == 10
  tab.click("Next page")
  expect tab.count(css(".culprits td", text: "1")) == 2
}

test "seats keep their places when a heading puts them in another order" {
  set_time_limit(120s)
  tab = open_example()
  tab.click(css(".culprits th button", text: "Broke a run"))
  expect ranked(tab).chunks(4).map(line => line[..2].join(": ")) == ["3: 5", "2: 3", "1: 13"]
}
