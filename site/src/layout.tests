fn names(text: Str) -> Text { Layout.read(text).seats.map(seat => seat.name).join(" ") }

pub fn reasons(text: Str) -> List<Text> {
  Layout.read(text).problems.map(problem => "{problem.line}: {problem.reason}")
}

type BankCount = Int where 1 <= it <= 5

test "wherever a row's name is put, the row is refused or keeps all of its seats" (
  count: BankCount,
  named: u8,
  bar: u8,
) {
  at = Int(named) % count
  banks = List.filled_by(count, i => "{if i == at { "Back: " } else { "" }}{i + 1}")
  layout = Layout.read(banks.join(["|", " | ", "｜", "│", " ㅣ "][bar % 5]))
  expect layout.problems.is_empty() == (at == 0)
  expect not layout.problems.is_empty() or layout.seats.size == count
}

test "ranges are written in many ways" {
  expect names("A1-A3 B9-11") == "A1 A2 A3 B9 B10 B11"
  expect names("11 - 9, 1~2") == "11 10 9 1 2"
  expect names("PC-08-PC-10 PC-20 커플1–커플2 VIP") == "PC-08 PC-09 PC-10 PC-20 커플1 커플2 VIP"
}

const stray_dash = "1: A dash or a tilde can't reach across a comma or a tab. Put a range in one cell, and mark an aisle with | or an empty cell."

test "a dash that would reach into another cell is refused" {
  row = each("1,2,3,4,5,-,6,7,8", "1,2,3,4,5-,6,7,8", "1-5, -6", "5, - ,11", "1,VIP,-,6")
  expect reasons(row.replace(",", each(",", "\t")).replace("-", each("-", "~", "–")))
    == [stray_dash]
}

// What a cell may hold. Its numbers are written from N and M, and are in no other cell.
table Cell    | pattern: Str | is_sound: Bool {
  seat        | "N"          | true
  named       | "PC-N"       | true
  word        | "N석"        | true
  range       | "N~M"        | true
  spaced      | " N ~ M "    | true
  empty       | " "          | true
  dash        | "~"          | false
  spaced_dash | " ~ "        | false
  open_end    | "N~"         | false
  open_start  | "~N"         | false
}

test "each cell of a row has just the seats that it would have alone, or the row is refused" {
  (separator, dash) = (each(",", "\t", ",\t"), each("-", "~", "–"))
  for choice in 0..Cell.all.size.pow(3) {
    kinds = List.filled_by(3, i => Cell.all[choice / Cell.all.size.pow(i) % Cell.all.size])
    cells = List.filled_by(3, i => {
      kinds[i].pattern.replace("N", "{i + 1}0").replace("M", "{i + 1}2").replace("~", dash)
    })

    layout = Layout.read(cells.join(separator))
    if layout.problems.is_empty() {
      expect layout.seats.map(seat => seat.name)
        == cells.flat_map(cell => Layout.read(cell).seats.map(seat => seat.name))
    } else {
      expect kinds.any(kind => not kind.is_sound) or kinds.all(kind => kind == :empty)
    }
  }
}

test "a dash with only spaces around it makes a range" {
  expect names("1 - 3 | 4 ~ 5,\t6 -7\t8- 9") == "1 2 3 4 5 6 7 8 9"
}

test "a seat is found whatever its case, spaces and leading zeros" {
  layout = Layout.read("PC07 PC70")
  expect layout.find(" pc 7 ") == 0 and layout.find("PC070") == 1 and layout.find("7") is none
}

test "each mistake is reported with its line" {
  expect reasons("1-3\n\n03\nB:\nA1-B4\n5-\n10-99999") == [
    "3: Seat 03 is listed twice.",
    "4: This row has no seats.",
    "5: “A1-B4” isn't a range such as 1-6 or A1-A6.",
    "6: “5-” isn't a range such as 1-6 or A1-A6.",
    "7: That's more than 1,000 seats.",
  ]
  expect reasons("1-1000") == []
  expect reasons("1-1000\nVIP") == ["2: That's more than 1,000 seats."]
}

test "any text can be read without a panic" (text: Text) { _ = Layout.read(text) }

expect ["A12", "PC-014", "Sofa"].map(name => short_name(name)) == ["A12", "14", "Sofa"]

test "seats are labeled by their numbers for as long as those tell them apart" {
  expect labels_for(Layout.read("PC-01-PC-03 VIP").seats) == ["1", "2", "3", "VIP"]
  expect labels_for(Layout.read("PC-01-PC-02 2").seats) == ["PC-01", "PC-02", "2"]
}
