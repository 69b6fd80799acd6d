pub fn reasons(text: Str) -> List<Text> {
  Layout.read(text).problems.map(problem => "{problem.line}: {problem.reason}")
}

type BankCount = Int where 1 <= it <= 5

test "wherever a row's name is put, the row is refused or keeps all of its seats" (
  count: BankCount,
  named: u8,
  bar: u8,
) {
  at = Int(named) % count
  banks = List.filled_by(count, i => "{if i == at { "Back: " } else { "" }}{i + 1}")
  layout = Layout.read(banks.join(["|", " | ", "｜", "│", " ㅣ "][bar % 5]))
  expect layout.problems.is_empty() == (at == 0)
  expect not layout.problems.is_empty() or layout.seats.size == count
}

test "each mistake is reported with its line" {
  expect reasons("1-3\n\n03\nB:\nA1-B4\n5-\n10-99999") == [
    "3: Seat 03 is listed twice.",
    "4: This row has no seats.",
    "5: “A1-B4” isn't a range such as 1-6 or A1-A6.",
    "6: “5-” isn't a range such as 1-6 or A1-A6.",
    "7: That's more than 1,000 seats.",
  ]
  expect reasons("1-1000") == []
  expect reasons("1-1000\nVIP") == ["2: That's more than 1,000 seats."]
}

test "any text can be read without a panic" (text: Text) { _ = Layout.read(text) }
