// When a small party gets a larger table than it needs.

import ./steakhouse { ana, ben, diners, marco, steakhouse, tables_for }
import /friday { Report, play }
import /service/bistro { clock, minute, time_of_day }
import /service/evening { Booking }

const couples: List<Booking> = [
  diners(clock(19), 2, 60 * minute),
  diners(clock(19, 5), 2, 60 * minute),
]

fn dinner(seats: [u16], bookings: [Booking]) -> Report {
  play(steakhouse(bookings, [ana, ben, marco], tables_for(seats)))
}

// Says when a party was seated, and at which table.
fn seating(report: Report, id: Size) -> Text {
  seated = report.service.visits[id].seating else return "never"
  "{time_of_day(seated.time)} at {seated.table}"
}

test "adding a small table doesn't turn a couple away from a half-empty room" {
  bookings = List.filled_by(12, at => diners(clock(18, 20 * at), 4)) + couples
  report = dinner([4, 4, 4, 4, 4, 4, 2], bookings)
  expect seating(report, 12) == "19:01:08 at 6" and seating(report, 13) == "19:06:00 at 3"
  expect report.totals.lost_parties == 0 and (report.totals.guest_delay + 30) / minute == 91
  expect report.totals.guest_delay == dinner([4, 4, 4, 4, 4, 4], bookings).totals.guest_delay
}

// The table for 2 goes to the first couple, and one of the others to the first four.
fn with_four_due_at(time: u32, first_four: u32 = clock(18, 30)) -> Report {
  dinner([2, 4, 4], [diners(first_four, 4)] + couples + [diners(time, 4)])
}

test "a table isn't kept for a party that can have one that's in use now" {
  report = with_four_due_at(clock(19, 40))
  expect seating(report, 0) == "18:31:08 at 1"
  expect seating(report, 2) == "19:06:00 at 2" and seating(report, 3) == "19:41:00 at 1"
}

test "a table is kept for a party that would otherwise find none" {
  report = with_four_due_at(clock(19, 10))
  expect seating(report, 3) == "19:11:00 at 2" and seating(report, 2) == "19:22:30 at 1"
}

test "a table is counted on from the second it's due back, and a party waits if it's late" {
  // The first four are expected to stay for 49 minutes, and take a little longer.
  report = with_four_due_at(clock(19, 19))
  expect seating(report, 2) == "19:06:00 at 2"
  expect report.service.visits[0].left > clock(19, 19)
  expect report.service.visits[3].seating?.time == report.service.visits[0].left + 60

  expect seating(with_four_due_at(clock(19, 19) - 1), 3).ends_with("at 2")
}

test "a table that's overdue isn't counted on" {
  // The first four are due to leave a second after the second couple come, or just as they do.
  expect seating(with_four_due_at(clock(19, 40), clock(18, 16) + 1), 2).starts_with("19:06:0")

  report = with_four_due_at(clock(19, 40), clock(18, 16))
  expect report.service.visits[2].seating is some(seated)
    and seated.time >= report.service.visits[0].left + 60
}

test "a table isn't kept for a party that's due just as the stay there is expected to end" {
  (four_due, seated) = each((clock(19, 54), "19:06:00 at 1"), (clock(19, 54) - 1, "19:50:31 at 0"))
  bookings = [diners(clock(19), 2), diners(clock(19, 5), 2), diners(four_due, 4)]
  expect seating(play(steakhouse(bookings, [ana, marco], tables_for([2, 4]))), 1) == seated
}
