import ./entries {
  End, Fate, Kind, Start, fate_of, meant, never_mended, ticks_a_minute, write_clock,
}
import ./fixtures { friday }

const unclear = Fate.listed(
  "These columns could be read in two ways. Put the start's date and time in one, and the end in the next."
)

test "a line whose columns could be read in two ways is listed" {
  line = each(
    "1, 2026-09-04, 24:00",
    "1, 2026-09-04, 18:00,",
    "1, 2026-09-04, 12:00, , 13:00",
    "1, 2026-09-04, , 2026-09-05,",
    "1, 2026-09-04, 2026-09-04, 09:00, 18:00",
  )
  expect fate_of(line, each(Kind.repair, Kind.session)) == unclear
}

// The dates and times of a start and an end, as a sheet might have them. Any but the first may be
// blank.
data Columns { start_date: Text, start_time: Text, end_date: Text, end_time: Text }

fn Columns.new(start: Start, end: End?) -> Columns {
  Columns {
    start_date: "2026-09-04",
    start_time: if start is :both(ticks) { write_clock(ticks, :short) } else { "" },
    end_date: if end is some(:date(days) | :both(days, _)) { "2026-09-0{4 + days}" } else { "" },
    end_time: if end is some(:clock(ticks) | :both(_, ticks)) {
      write_clock(ticks, :short)
    } else {
      ""
    },
  }
}

test "however a repair is spread over columns, it's counted as it was meant or else listed" (
  start: Start,
  end: End?,
) {
  (from, to) = meant(start, end else End.date(2))
  if to <= from { return }
  as_meant = Fate.counted(
    from / ticks_a_minute,
    if end is none { never_mended - friday } else { to.ceil_div(ticks_a_minute) },
  )

  Columns { start_date, start_time, end_date, end_time } = Columns(start, end)
  in_order: List<Text> = [start_date, start_time, end_date, end_time]
  var spreads: List<List<Text>> = [in_order, in_order.filter(cell => cell != "")]
  if not in_order.has("") { spreads.push([start_date, end_date, start_time, end_time]) }
  for rest in ["", ",", ",,,fan"] {
    for cells in spreads {
      fate = fate_of("1,{cells.join(",")}{rest}", :repair)
      expect fate == as_meant or fate == unclear
    }

    // What the refusal asks for is always accepted.
    whole_start =
      "{start_date} {write_clock(if start is :both(ticks) { ticks } else { 0 }, :short)}"
    expect fate_of("1,{whole_start},{end_date} {end_time}{rest}", :repair) == as_meant
  }
}

fn not_a_clock(text: Str) -> Fate {
  :listed("“{text}” follows the end's date, but isn't a time such as 18:30.")
}

test "an end's time that has its own column and can't be read is listed" {
  time = each("14.00", "1400", "2 PM", "14시", "오전 0:30", "１４：００", "2026-09-04 14:00")
  expect fate_of("1, 2026-09-04, 13:00, 2026-09-04, {time}", each(Kind.session, Kind.repair))
    == not_a_clock(time)
}

test "a repair's date alone is the whole day, whatever remark follows it" {
  (line, from) = each(
    ("1, 2026-09-04, 13:00, 2026-09-05, new GPU", 780),
    ("1, 2026-09-04, 13:00, 2026-09-05, , RTX 4070", 780),
    ("1, 2026-09-04 13:00, 2026-09-05, RTX 4070", 780),
    ("1, 2026-09-04, 2026-09-05, RTX 4070", 0),
  )
  expect fate_of(line, :repair) == :counted(from, 2880)
}

test "a remark with a digit may follow an end that has its time" {
  end = each("2026-09-04 14:00", "2026-09-04, 14:00", "14:00")
  expect fate_of("1, 2026-09-04, 13:00, {end}, RTX 4070", each(Kind.session, Kind.repair))
    == :counted(780, 840)
}

// What a sheet may have in a column. Each column's time is an hour after the one before's.
type Cell = date | clock | both | mistyped | blank | remark

fn write_cell(cell: Cell, hours: Int) -> Text {
  match cell {
    :date => "2026-09-04"
    :clock => "{hours}:00"
    :both => "2026-09-04 {hours}:00"
    :mistyped => "{hours}.00"
    :blank => ""
    :remark => "cash"
  }
}

test "whatever is in its columns, a line that counts has the times that were written" {
  set_time_limit(120s)
  var sessions = 0
  for choice in 0..Cell.all.size.pow(5) {
    cells = List.filled_by(5, i => Cell.all[choice / Cell.all.size.pow(i) % Cell.all.size])
    var line = "1", written = List<Int>()
    for i, cell in cells {
      line.add(", {write_cell(cell, 10 + i)}")
      if cell is :clock | :both | :mistyped { written.push((10 + i) * 60) }
    }

    if fate_of(line, :session) is :counted(from, to) {
      expect written.get(0) == from and written.get(1) == to
      sessions += 1
    }

    // A repair may have a date alone, but not where its sheet has a column for the time.
    if cells is [:date, :clock, :date, :clock | :both | :mistyped, _]
        and fate_of(line, :repair) is :counted(from, to) {
      expect [from, to] == written[..2]
    }
  }

  // The start and the end take two, three or four columns, and any others may hold anything.
  expect sessions == 2 * 216 + 3 * 36 + 6
}

test "a date and its time may have a column each" {
  line = each("1, 2026-09-04, 12:00, 13:00", "1, 2026-09-04, 12:00, 2026-09-04, 13:00")
  expect fate_of(line, :session) == :counted(720, 780)
}
