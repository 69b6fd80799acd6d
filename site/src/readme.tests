// Holds the page to the example in README.md, whose lists and figures are read from that file.
import test_tabs { css }
import ./helpers { advice_in, arrival, first_bank, open_page, paste_records, ranked }
import ./outcome { gain }

with test_tabs

const readme: Str = embed "../../README.md"

fn between(text: Str, start: Str, end: Str) -> Text {
  rest = text.cut_text(start).1 else panic("README.md has no “{start}”")
  rest.cut_text(end).0
}

fn example() -> Text { between(readme, "## A first afternoon\n", "\n## ") }

fn list_of(name: Str) -> Text { between(example(), "```{name}\n", "\n```") }

// The cells of the table with this first heading, line by line, without the headings.
fn cells_under(heading: Str) -> List<Text> {
  lines = between(example(), "| {heading} |", "\n\n").lines()[2..].join("")
  lines.split('|').list().map(cell => Text(cell.trim())).filter(cell => cell != "")
}

test "the first afternoon runs as README.md shows it" {
  set_time_limit(120s)
  tab = open_page()
  paste_records(tab, list_of("rows"), list_of("sessions"), repairs: list_of("repairs"))
  expect ranked(tab) == cells_under("Place") and arrival(tab) == "Fri 4 Sep, 12:00"
  var said = tab.texts(css("h1")) + [advice_in(tab)]

  tab.click(first_bank)
  expect tab.texts(css(".outcome tbody td")) == cells_under("Arrivals")
  said.push(gain(tab))
  tab.click("With the plan")
  expect tab.texts(css(".arrival .desk.is-playing")) == ["6"]

  tab.click("Group of 3")
  said.push(gain(tab))
  expect said == example().lines().filter_map(line => line.strip_prefix("> ")).map(it => Text(it))
}
