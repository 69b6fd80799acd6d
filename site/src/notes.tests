import random
import test_tabs { BrowserTab, becomes_true, css, role }
import ./calendar { time_label }
import ./helpers { open_page, open_records, save_elsewhere }
import ./records { Records }

with test_tabs

fn beside_results(tab: BrowserTab) -> List<Text> { tab.texts(css("main > .notes li")) }

fn in_form(tab: BrowserTab) -> List<Text> { tab.texts(css(".editor .notes li")) }

const both_slips: List<Text> = [
  "7 seats have no session or repair, and count as always free: Row1, 1, 2, 4, 5 and 2 more.",
  "1 repair is outside the season, and blocks nothing: line 1.",
]

test "a seat with no record and a repair in the wrong year are pointed out, and still saved" {
  set_time_limit(120s)
  tab = open_page()
  expect beside_results(tab) == []
  tab.click("Paste your own records")
  tab.type(role(:field, "Rows"), "Row1 1-4 | 5-8")
  tab.type(role(:field, "Sessions"), "8, 2026-09-04 12:00, 18:00")
  tab.type(role(:field, "Repairs"), "3, 2025-09-04, 2025-09-05")
  expect in_form(tab) == both_slips
  tab.click("Show my lounge")
  expect tab.texts(css(".source-bar p, h1")) == [
    "Your lounge · 4 Sep 2026 · 9 seats, 1 session, 1 repair",
    "Groups of 5 lost no time to scattered seating.",
  ]
  expect beside_results(tab) == both_slips
  tab.click("Open the sample")
  expect beside_results(tab) == []
  tab.click("Edit my records")
  expect in_form(tab) == both_slips
  tab.type(role(:field, "Repairs"), "3, 2026-09-04, 2026-09-05")
  expect in_form(tab) == both_slips[..1]
}

// The season is always from 12:00 to 18:00. Repairs start and end on either side of those.
const edges = [600, 719, 720, 721, 1079, 1080, 1081, 1200]

// Records, with the seats that they never name and the lines of the repairs that miss the season.
data Drawn { records: Records, unused: List<Text>, outside: List<Text> }

fn draw(seed: Int) -> Drawn {
  var rng = random.new(seed)
  var names = List.filled_by(1 + rng.below(12), i => "PC{i + 1}")
  rng.shuffle(edit names)
  player = names[rng.below(names.size)]
  var drawn = Drawn {
    records: Records {
      rows: names.join(" | "),
      sessions: "{player}, 2026-09-04 12:00, 18:00",
      repairs: "seat, start, end\n",
    },
    unused: names.filter(name => name != player),
    outside: [],
  }

  for line in 2..2 + rng.below(20) {
    seat = names[rng.below(names.size)]
    from = edges[rng.below(edges.size)]
    to = [from + 1, from + 120, 1440][rng.below(3)]
    drawn.records.repairs.add(
      "{seat}, 2026-09-04 {time_label(from)}, {if to == 1440 { "" } else { time_label(to) }}\n"
    )
    drawn.unused.retain(name => name != seat)
    if not List.filled_by(to - from, i => from + i).any(minute => 720 <= minute < 1080) {
      drawn.outside.push("{line}")
    }
  }

  drawn
}

// Each note's count, and then what it names.
fn figures(note: Str) -> List<Text> {
  named = (note.cut(':').1 else "").replace(",", "").replace(".", "").words().list()
  [Text(note.cut(' ').0)].list()
    + named.filter(word => word.bytes.any(byte => byte.is_digit())).map(word => Text(word))
}

fn figures_for(all: [Text]) -> List<Text> {
  var wanted: List<Text> = ["{all.size}"]
  wanted.extend(all[..min(all.size, 5)])
  if all.size > 5 { wanted.push("{all.size - 5}") }
  wanted
}

test "whatever the records, just the unused seats and the repairs that miss the season are noted" {
  set_time_limit(300s)
  tab = open_page()
  tab.click("Paste your own records")
  for seed in 1..=30 {
    drawn = draw(seed)
    save_elsewhere(tab, drawn.records)
    expect becomes_true(5s, () => tab.value(role(:field, "Rows")) == drawn.records.rows)
    wanted = [drawn.unused, drawn.outside].filter(all => all.size > 0).map(all => figures_for(all))
    expect beside_results(tab).map(note => figures(note)) == wanted
    expect in_form(tab) == beside_results(tab)
  }
}

test "a long list isn't read at each key, so its notes say when they're out of date" {
  set_time_limit(120s)
  sessions = "1, 2026-09-04 12:00, 18:00\n".repeat(1000)
  tab = open_records("1-3", sessions, repairs: "2, 2025-09-04, 2025-09-05\n\n2, 2026-09-05")
  notes: List<Text> = [
    "1 seat has no session or repair, and counts as always free: 3.",
    "2 repairs are outside the season, and block nothing: lines 1, 3.",
  ]
  tab.click("Edit my records")
  expect in_form(tab) == notes
  tab.type(role(:field, "Repairs"), "2, 2026-09-04\n9, 2026-09-04")
  expect in_form(tab) == ["Before your latest changes:", notes[0], notes[1]]
  tab.click("Show my lounge")
  expect in_form(tab) == notes[..1] and tab.is_visible("Leave out 1 line")
}
