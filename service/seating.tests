fn room() -> List<Table> {
  [6, 4, 2, 4].map(seats => Table { name: "", seats: u16(seats) })
}

test "a party gets the smallest free table that it fits" {
  expect choose_table(room(), [0, 1, 2, 3], 2, _ => 0) == 2
  expect choose_table(room(), [0, 1, 3], 2, _ => 0) == 1
  expect choose_table(room(), [1, 2, 3], 5, _ => 0) is none
}

test "a larger table is kept for a party that needs it" {
  expect choose_table(room(), [1, 3], 2, _ => 1) == 1
  expect choose_table(room(), [1, 3], 2, _ => 2) is none
  expect choose_table(room(), [0, 1], 2, seats => if seats == 4 { 1 } else { 0 }) == 0
}

test "a table of the right size goes to whoever comes first" {
  expect choose_table(room(), [1], 3, _ => 5) == 1
}
