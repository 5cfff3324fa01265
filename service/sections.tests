test "a departing waiter's tables are shared out, to the least busy first" {
  var sections = Sections(6)
  for table, waiter in [0, 0, 1, 0, 1] { sections.open(table, 10 + table, waiter) }

  handovers = sections.hand_over(0, [1, 2], 500)
  expect handovers.map(handover => (handover.table, handover.to)) == [(0, 2), (1, 2), (3, 1)]
  expect handovers[0] == Handover { time: 500, table: 0, booking: 10, from: 0, to: 2 }
  expect sections.waiters == [2, 2, 1, 1, 1, none]
}

test "a table that has closed isn't handed over" {
  var sections = Sections(1)
  sections.open(0, 0, 0)
  sections.close(0)
  expect sections.hand_over(0, [1], 500).is_empty() and sections.waiters[0] is none
}

test "a table that has closed stays taken until it's freed" {
  var sections = Sections(2)
  sections.open(0, 7, 0)
  sections.close(0)
  expect sections.free_tables() == [1] and sections.booking_at(0) == 7
  sections.free(0)
  expect sections.free_tables() == [0, 1] and sections.booking_at(0) is none
}
