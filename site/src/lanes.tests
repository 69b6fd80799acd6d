import test_tabs { BrowserTab, css }
import ./helpers { open_friday }

with test_tabs

// The sessions, repairs and spells that are drawn for a seat of the first bank.
fn drawn(tab: BrowserTab, seat: Int) -> List<Text?> {
  lane = ".lanes > :first-child > :nth-child({seat})"
  ["playing", "broken", "scattered"].map(kind => tab.attribute(css("{lane} .is-{kind}"), "d"))
}

test "a lane shows its seat's sessions and repairs, and when it broke a run" {
  tab = open_friday()
  expect tab.count(css(".lane")) == 10
  expect drawn(tab, 3) == ["M840 0H960V1H840Z", "", "M781 0H871V1H781Z"]
  expect drawn(tab, 4) == ["", "M1080 0H1260V1H1080Z", "M1021 0H1081V1H1021ZM1200 0H1260V1H1200Z"]
  tab.click("4 hours")
  expect drawn(tab, 1) == ["M210 0H240V1H210Z", "", ""]
}
