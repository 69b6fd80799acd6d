import ./layout { Layout }

test "a seat is found whatever its case, spaces and leading zeros" {
  layout = Layout.read("PC07 PC70")
  expect layout.find(" pc 7 ") == 0 and layout.find("PC070") == 1 and layout.find("7") is none
}
