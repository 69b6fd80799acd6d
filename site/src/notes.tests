import test_tabs { BrowserTab, css, role }
import ./helpers { open_page }

with test_tabs

fn beside_results(tab: BrowserTab) -> List<Text> { tab.texts(css("main > .notes li")) }

fn in_form(tab: BrowserTab) -> List<Text> { tab.texts(css(".editor .notes li")) }

const both_slips: List<Text> = [
  "7 seats have no session or repair, and count as always free: Row1, 1, 2, 4, 5 and 2 more.",
  "1 repair is outside the season, and blocks nothing: line 1.",
]

test "a seat with no record and a repair in the wrong year are pointed out, and still saved" {
  set_time_limit(120s)
  tab = open_page()
  expect beside_results(tab) == []
  tab.click("Paste your own records")
  tab.type(role(:field, "Rows"), "Row1 1-4 | 5-8")
  tab.type(role(:field, "Sessions"), "8, 2026-09-04 12:00, 18:00")
  tab.type(role(:field, "Repairs"), "3, 2025-09-04, 2025-09-05")
  expect in_form(tab) == both_slips
  tab.click("Show my lounge")
  expect tab.texts(css(".source-bar p, h1")) == [
    "Your lounge · 4 Sep 2026 · 9 seats, 1 session, 1 repair",
    "Groups of 5 lost no time to scattered seating.",
  ]
  expect beside_results(tab) == both_slips
  tab.click("Open the sample")
  expect beside_results(tab) == []
  tab.click("Edit my records")
  expect in_form(tab) == both_slips
  tab.type(role(:field, "Repairs"), "3, 2026-09-04, 2026-09-05")
  expect in_form(tab) == both_slips[..1]
}
