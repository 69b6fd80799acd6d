import test_tabs { BrowserTab, css, open_blank_tab }
import ./helpers {
  arrival, open_afternoon, open_friday, open_records, scrubber, style_of, visit_hour,
  wait_until_loaded,
}

with test_tabs

fn heading(tab: BrowserTab) -> Text {
  tab.texts(css("#timeline h2, #timeline header p")).join(": ")
}

test "the plots and their shading match the day worked out by hand" {
  tab = open_friday()
  expect tab.attribute(css(".plot-run .curve"), "d")
    == "M720 0H720V-5H781V-3H960V-4H1020V-5H1021V-3H1260V-5H1381V0"
  expect tab.attribute(css(".plot-free .curve"), "d")
    == "M720 0H720V-9H750V-10H781V-9H871V-8H960V-9H1020V-10H1021V-9H1081V-4H1200V-9"
      + "H1260V-10H1321V-9H1381V0"
  expect tab.attribute(css(".plot-run .lost"), "d")
    == "M781 0H1020V1H781ZM1021 0H1081V1H1021ZM1200 0H1260V1H1200Z"
}

test "the scales, the group's line and the cursor are where they should be" {
  set_time_limit(120s)
  tab = open_friday()
  visit_hour(tab, 21)
  expect tab.attribute(css(".plot-free svg[role=img]"), "viewBox") == "0 -10 1440 10"
  expect style_of(tab, ".plot-free .needed") == "bottom:50%"
  expect style_of(tab, "#timeline .stay") == "left:87.5%;width:4.167%"
  expect tab.texts(css("#timeline .axis span"))[6..] == ["18:00", "21:00"]
  expect tab.count(css(".week .marked:nth-child(5)")) == 1
}

test "the page zooms from a week's strip down to a few hours" {
  tab = open_friday()
  tab.click("Week of 31 Aug")
  expect heading(tab) == "31 Aug to 6 Sep 2026: 5 h 59 min lost to scattering"
  visit_hour(tab, 17)
  expect heading(tab) == "Fri 4 Sep: 5 h 59 min lost to scattering"
  expect arrival(tab) == "Fri 4 Sep, 17:01"
  tab.click("4 hours")
  expect heading(tab) == "Fri 4 Sep, 16:00 to 20:00: 2 h lost to scattering"
  tab.click("Later")
  expect heading(tab) == "Fri 4 Sep, 20:00 to 00:00: 1 h lost to scattering"
  expect tab.is_disabled("Later") and tab.is_enabled("Earlier")
}

test "the keys move the cursor, but never out of the records" {
  tab = open_friday()
  expect arrival(tab) == "Fri 4 Sep, 13:01"
  tab.press_in(scrubber, "right")
  expect arrival(tab) == "Fri 4 Sep, 13:06"
  tab.press("home")
  tab.press("left")
  expect arrival(tab) == "Fri 4 Sep, 12:00"
  tab.press("end")
  expect arrival(tab) == "Fri 4 Sep, 23:00"
  tab.type("Staying", "4 h")
  expect arrival(tab) == "Fri 4 Sep, 20:00"
}

test "the keys zoom a level at a time" {
  tab = open_friday()
  for (key, level) in [("-", "Week"), ("=", "Day"), ("=", "4 hours"), ("-", "Day")] {
    tab.press_in(scrubber, key)
    expect tab.texts(css("#timeline [aria-pressed=true]")) == [level]
  }
}

test "an arrow moves half an hour in a week, and is left to the browser with Ctrl or Alt" {
  tab = open_afternoon()
  tab.click("Week")
  expect arrival(tab) == "Fri 4 Sep, 12:00"
  for keys in ["right", "ctrl+right", "alt+right"] {
    tab.press_in(scrubber, keys)
    expect arrival(tab) == "Fri 4 Sep, 12:30"
  }
}

test "a double click zooms in a level, until there's no closer one" {
  set_time_limit(120s)
  tab = open_afternoon()
  tab.click("Week")
  for level in ["Day", "4 hours", "4 hours"] {
    tab.double_click(scrubber)
    expect tab.texts(css("#timeline [aria-pressed=true]")) == [level]
  }
}

test "a drag moves the cursor until it's let go or interrupted" {
  set_time_limit(120s)
  tab = open_records("1-5", "3, 2026-09-03 12:00, 2026-09-06 12:00")
  tab.click("Later")
  width = tab.bounding_box(scrubber).width
  tab.point_at(scrubber, width * 6.5 / 24.0, 40.0)
  tab.pointer_down()
  expect arrival(tab).starts_with("Fri 4 Sep, 06:")
  tab.point_at(scrubber, width + 10.0, 40.0)
  tab.pointer_up()
  tab.point_at(scrubber, 10.0, 40.0)
  expect arrival(tab) == "Fri 4 Sep, 23:59"

  tab.finger_down(scrubber, 100.0, 40.0)
  tab.cancel_touch()
  tab.point_at(scrubber, 20.0, 40.0)
  expect arrival(tab) == "Fri 4 Sep, 23:59"
}

test "a day in a break is blank, and the cursor lands on arrivals that are judged" {
  set_time_limit(120s)
  tab = open_records("1-6", "6, 2026-09-02 12:00, 12:30\n6, 2026-09-04 12:20, 18:00")
  expect arrival(tab) == "Fri 4 Sep, 12:20"
  tab.click("Earlier")
  expect heading(tab) == "Thu 3 Sep: No arrival here is judged"
  expect tab.attribute(css(".plot-free .curve"), "d") == ""
  expect tab.name_of(css(".plot-free svg[role=img]")) == "Free seats, with no arrival judged"
  visit_hour(tab, 12)
  expect arrival(tab) == "Fri 4 Sep, 12:20"
  expect heading(tab) == "Fri 4 Sep: 0 min lost to scattering"
  expect tab.name_of(css(".plot-free svg[role=img]")) == "Free seats, from 5 to 5"
}

fn open_on_a_phone() -> BrowserTab {
  tab = open_blank_tab()
  tab.add_touch_screen()
  tab.resize(390, 800)
  tab.visit("/")
  wait_until_loaded(tab)
  tab
}

const charts: List<Text> = [scrubber, "Time of arrival, seat by seat"]

// Puts a finger on the first of these points, slides it through the rest, and lifts it.
fn swipe(tab: BrowserTab, chart: Str, points: [(F64, F64)]) {
  for i, (x, y) in points {
    if i == 0 { tab.finger_down(chart, x, y) } else { tab.finger_move(chart, x, y) }
  }

  tab.finger_up()
}

test "on a phone, scrolling leaves the cursor alone, and a tap or a sideways drag moves it" {
  set_time_limit(120s)
  tab = open_on_a_phone()
  chart = charts[each(0, 1)]
  x = tab.bounding_box(chart).width * 4.5 / 24.0
  tab.finger_down(chart, x, 150.0)
  top = tab.bounding_box(chart).y
  tab.finger_move(chart, x, 20.0)
  tab.finger_up()
  expect tab.bounding_box(chart).y < top - 50.0
  expect arrival(tab) == "Sat 31 Oct, 11:15"

  swipe(tab, chart, [(x, 150.0)])
  tapped = arrival(tab)
  expect tapped.starts_with("Sat 31 Oct, 04:")
  tab.press_in(chart, "end")
  swipe(tab, chart, [(x + 130.0, 150.0), (x, 150.0)])
  expect arrival(tab) == tapped
}

test "wherever a finger goes, the cursor follows it just if the page doesn't scroll" {
  set_time_limit(300s)
  tab = open_on_a_phone()
  var scrolls = 0, drags = 0

  // A thumb may slip a little sideways before it sets off.
  for slip in [0.0, -6.0, 13.0] {
    for (dx, dy) in [(0.0, 130.0), (0.0, -24.0), (40.0, -90.0), (-90.0, 30.0), (30.0, 0.0)] {
      tab.press_in(scrubber, "home")
      tab.finger_down(scrubber, 140.0, 150.0)
      box = tab.bounding_box(scrubber)
      tab.finger_move(scrubber, 140.0 + slip, 150.0)
      tab.finger_move(scrubber, 140.0 + slip + dx, 150.0 + dy)
      tab.finger_up()
      minute = tab.attribute(scrubber, "aria-valuenow")?.to_float() else panic("it's a number")
      if tab.bounding_box(scrubber).y != box.y {
        expect minute == 0.0
        scrolls += 1
      } else {
        expect (minute / 1440.0 * box.width - (140.0 + slip + dx)).abs() < 1.0
        drags += 1
      }
    }
  }

  expect scrolls >= 6 and drags >= 6
}

test "two fingers that go up together leave the cursor alone" {
  set_time_limit(120s)
  tab = open_on_a_phone()
  for finger in 1..=2 {
    tab.finger_down(scrubber, 60.0 * F64(finger), 150.0, finger: finger)
  }

  for finger in 1..=2 {
    tab.finger_move(scrubber, 60.0 * F64(finger), 110.0, finger: finger)
  }

  for finger in 1..=2 { tab.finger_up(finger: finger) }
  expect arrival(tab) == "Sat 31 Oct, 11:15"
}
