import ./layout { Layout, reasons }

fn seats_in(text: Str) -> Text { Layout.read(text).seats.map(seat => seat.name).join(" ") }

test "ranges are written in many ways" {
  expect seats_in("A1-A3 B9-11") == "A1 A2 A3 B9 B10 B11"
  expect seats_in("11 - 9, 1~2") == "11 10 9 1 2"
  expect seats_in("PC-08-PC-10 PC-20 커플1–커플2 VIP") == "PC-08 PC-09 PC-10 PC-20 커플1 커플2 VIP"
}

const stray_dash = "1: A dash or a tilde can't reach across a comma or a tab. Put a range in one cell, and mark an aisle with | or an empty cell."

test "a dash that would reach into another cell is refused" {
  row = each("1,2,3,4,5,-,6,7,8", "1,2,3,4,5-,6,7,8", "1-5, -6", "5, - ,11", "1,VIP,-,6")
  expect reasons(row.replace(",", each(",", "\t")).replace("-", each("-", "~", "–")))
    == [stray_dash]
}

// What a cell may hold. Its numbers are written from N and M, and are in no other cell.
table Cell    | pattern: Str | is_sound: Bool {
  seat        | "N"          | true
  named       | "PC-N"       | true
  word        | "N석"        | true
  range       | "N~M"        | true
  spaced      | " N ~ M "    | true
  empty       | " "          | true
  dash        | "~"          | false
  spaced_dash | " ~ "        | false
  open_end    | "N~"         | false
  open_start  | "~N"         | false
}

test "each cell of a row has just the seats that it would have alone, or the row is refused" {
  (separator, dash) = (each(",", "\t", ",\t"), each("-", "~", "–"))
  for choice in 0..Cell.all.size.pow(3) {
    kinds = List.filled_by(3, i => Cell.all[choice / Cell.all.size.pow(i) % Cell.all.size])
    cells = List.filled_by(3, i => {
      kinds[i].pattern.replace("N", "{i + 1}0").replace("M", "{i + 1}2").replace("~", dash)
    })

    layout = Layout.read(cells.join(separator))
    if layout.problems.is_empty() {
      expect layout.seats.map(seat => seat.name)
        == cells.flat_map(cell => Layout.read(cell).seats.map(seat => seat.name))
    } else {
      expect kinds.any(kind => not kind.is_sound) or kinds.all(kind => kind == :empty)
    }
  }
}

test "a dash with only spaces around it makes a range" {
  expect seats_in("1 - 3 | 4 ~ 5,\t6 -7\t8- 9") == "1 2 3 4 5 6 7 8 9"
}
