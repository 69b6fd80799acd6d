// What parts two banks in the list of rows.
import test_tabs { css }
import ./helpers { open_records, shares }
import ./layout { Layout, Row, reasons }
import ./ranges { max_seats }

test "an aisle or a new row starts a new bank" {
  layout = Layout.read("Window: 1-3 | 4 5\n\n| 6, 7 || 8 |")
  expect layout.seats.map(seat => seat.bank) == [0, 0, 0, 1, 1, 2, 2, 3]
  expect layout.rows == [
    Row { name: "Window", banks: [[0, 1, 2], [3, 4]] },
    Row { name: "Row 2", banks: [[5, 6], [7]] },
  ]
}

test "seats share a bank just when no aisle or line break is between them" (gaps: List<u8>) {
  var text = "0"
  for i, gap in gaps { text.add("{[" ", " | ", "\n"][gap % 3]}{i + 1}") }
  seats = Layout.read(text).seats
  expect seats.size == min(gaps.size + 1, max_seats)
  for i in 1..seats.size {
    expect (seats[i].bank == seats[i - 1].bank) == (gaps[i - 1] % 3 == 0)
  }
}

test "a bar or a line break parts two banks, however it's typed" {
  mark = each(
    "|",
    " ｜ ",
    "│",
    " ㅣ ",
    "\n",
    "\r\n",
    "\r",
    "\u{b}",
    "\u{c}",
    "\u{85}",
    "\u{2028}",
    "\u{2029}",
  )
  expect Layout.read("1-2{mark}3-4").seats.map(seat => "{seat.name} in {seat.bank}")
    == ["1 in 0", "2 in 0", "3 in 1", "4 in 1"]
  expect reasons("1\r\n2\r1") == ["3: Seat 1 is listed twice."]
}

type Mark = tab | comma | space | wide_space | bar

table written(mark: Mark) -> Str {
  :tab        => "\t"
  :comma      => ","
  :space      => " "
  :wide_space => "\u{3000}"
  :bar        => "|"
}

fn has_an_aisle(gap: [Mark]) -> Bool {
  marks = gap.filter(mark => mark is not :space | :wide_space)
  var found = marks.has(:bar)
  for i in 1..marks.size {
    if marks[i - 1] == marks[i] { found = true }
  }

  found
}

test "any marks between two seats are an aisle just if they hold a bar or an empty cell" (
  before: List<Mark>,
  gap: List<Mark>,
  after: List<Mark>,
) {
  [start, middle, end] = [before, gap, after].map(
    marks => marks.map(mark => Text(written(mark))).join("")
  ) else panic("there are three")
  layout = Layout.read("{start}1-2 {middle}3-4{end}")
  banks: List<List<Size>> = if has_an_aisle(gap) { [[0, 1], [2, 3]] } else { [[0, 1, 2, 3]] }
  expect layout.problems == [] and layout.rows == [Row { name: "Row 1", banks }]
}

test "empty cells add nothing around a row's name, or on a line of their own" {
  layout = Layout.read(",,Window:,,1,,2\n\t\t\t\n\t\tBack:\t\t3\t4\t\t")
  expect layout.problems == []
  expect layout.rows
    == [Row { name: "Window", banks: [[0], [1]] }, Row { name: "Back", banks: [[2, 3]] }]
}

test "an empty cell in a pasted row is an aisle" with test_tabs {
  set_time_limit(120s)
  tab = open_records(each("1\t2\t3\t\t4\t5\t6", "1,2,3,,4,5,6"), "1, 2026-09-04 12:00, 18:00")
  expect tab.texts(css(".arrival .aisle + .desk")) == ["4"]
  expect shares(tab) == ["0 min 0%", "5 h 1 min 100%", "0 min 0%"]
}

test "empty cells at a row's ends are no aisle" with test_tabs {
  tab = open_records(",,1, 2, 3, 4, 5, 6,,", "1, 2026-09-04 12:00, 18:00")
  expect tab.count(css(".arrival .aisle")) == 0 and tab.count(css(".arrival .desk")) == 6
  expect shares(tab) == ["5 h 1 min 100%", "0 min 0%", "0 min 0%"]
}
