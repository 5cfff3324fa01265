test "a tenth of the Fridays is still safe, and half of them is needed" {
  expect verdict_on(10, 100) == :safe_to_cut and verdict_on(11, 100) == :too_close_to_call
  expect verdict_on(49, 100) == :too_close_to_call and verdict_on(50, 100) == :needed

  // Neither share is rounded in a cut's favor, or against it.
  expect verdict_on(1, 19) == :safe_to_cut and verdict_on(2, 19) == :too_close_to_call
  expect verdict_on(9, 19) == :too_close_to_call and verdict_on(10, 19) == :needed
  expect verdict_on(0, 1) == :safe_to_cut and verdict_on(1, 1) == :needed
}

fn outcome(guest_delay: Int, lost_guests: Int = 0, overtime: Int = 0) -> Outcome {
  Outcome { totals: Totals { guest_delay, overtime }, guests: 10, lost_guests }
}

test "the range drops whole tenths, and the average and the worst Friday drop nothing" {
  delays = [5, 90, 0, 90, 7, 3, 8, 2, 20, 6, 4, 1, 9, 9, 9, 9, 9, 9, 9, 11]
  full = List.filled(20, outcome(10))
  short = delays.map(delay => outcome(delay))
  expect added_delay_of(full, short)
    == AddedDelay { average: 5.5, low: -8, high: 10, worst_friday: 1 }

  range = each((19, -9, 80), (10, -8, 80), (9, -10, 80), (1, -5, -5))
  added = added_delay_of(full[..range.0], short[..range.0])
  expect (range.0, added.low, added.high) == range
}

test "a Friday is spoiled by what a cut adds, and counts once however many causes it has" {
  full = List.filled(6, outcome(500, 4, 50))
  short = [
    outcome(600, 4, 70),
    outcome(601, 0, 0),
    outcome(0, 5, 0),
    outcome(0, 0, 71),
    outcome(601, 5, 71),
    outcome(601, 5, 0),
  ]

  expect count_spoiled(full, short, Allowance { delay: 10, overtime: 20 })
    == Spoiled { in_all: 5, by_delay: 3, by_lost_guests: 3, by_overtime: 2 }
}
