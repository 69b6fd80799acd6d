import test_tabs { BrowserTab, css }
import ./helpers { lane, open_friday, open_records }

with test_tabs

// The sessions, repairs and spells that are drawn for a seat of the first bank.
fn drawn(tab: BrowserTab, seat: Int) -> List<Text?> {
  ["playing", "broken", "scattered"].map(kind => lane(tab, 1, seat, kind))
}

test "a lane shows its seat's sessions and repairs, and when it broke a run" {
  tab = open_friday()
  expect tab.count(css(".lane")) == 10
  expect drawn(tab, 3) == ["M840 0H960V1H840Z", "", "M781 0H871V1H781Z"]
  expect drawn(tab, 4) == ["", "M1080 0H1260V1H1080Z", "M1021 0H1081V1H1021ZM1200 0H1260V1H1200Z"]
  tab.click("4 hours")
  expect drawn(tab, 1) == ["M210 0H240V1H210Z", "", ""]
}

fn shown_labels(tab: BrowserTab) -> List<Text> { tab.texts(css(".seat button")) }

// No label spills out of its button, or reaches the chart or the label below.
fn expect_nothing_cut_off(tab: BrowserTab) {
  expect not tab.overflows_horizontally(css("html"))
  for bank in 1..=tab.count(css(".lanes > div")) {
    for i in 1..=tab.count(css(".lanes > :nth-child({bank}) .seat")) {
      seat = ".lanes > :nth-child({bank}) > :nth-child({i})"
      label = tab.bounding_box(css("{seat} button"))
      expect not tab.overflows_horizontally(css("{seat} button"))
      expect label.x + label.width <= tab.bounding_box(css("{seat} .lane")).x + 0.5
      expect label.height <= tab.bounding_box(css(seat)).height
    }
  }
}

test "seats that share a number keep their letters, on a phone too" {
  set_time_limit(120s)
  tab = open_records("A: A-01-A-06\nB: B-01-B-06", "A-01, 2026-09-04 12:00, 18:00")
  expect shown_labels(tab).join(" ")
    == "A-01 A-02 A-03 A-04 A-05 A-06 B-01 B-02 B-03 B-04 B-05 B-06"
  expect_nothing_cut_off(tab)
  tab.resize(360, 740)
  expect_nothing_cut_off(tab)
}

// A label that was cut off could look just like its neighbor.
test "names of any length are labeled apart, and in full view" {
  set_time_limit(120s)
  name = each("PC", "커플석", "WWWWWW", "WindowSideCoupleSofaOnTheSecondFloorByTheStairs")
  names = ["{name}A1", "{name}B1", "{name}A", "{name}B"].map(it => Text(it))
  tab = open_records(names.join(" "), names.map(it => "{it}, 2026-09-04 12:00, 18:00").join("\n"))
  expect shown_labels(tab) == names
  expect_nothing_cut_off(tab)
  tab.resize(360, 740)
  expect_nothing_cut_off(tab)
}
