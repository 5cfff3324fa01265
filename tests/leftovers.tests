// Plays parties that walk out, to show what becomes of the plates that they leave on the table.

import ./steakhouse {
  ana, ben, counter, diners, grill, plated, steak, steakhouse, tables_for, tasks_where,
}
import /friday { play }
import /service/bistro { clock, cook, minute, party, time_of_day, waiter }
import /service/evening { Booking, Dish, Evening, House, Shift, Station }
import /service/floor { Service }

// The first cook goes home before a steak that spoiled can be remade. So the couple only get one,
// and walk out at 20:05, while the next guest is waiting for their table.
fn walk_out(waiters: [Shift], seats: [u16] = [8]) -> Evening {
  steakhouse(
    [diners(clock(19), 2, 20 * minute), diners(clock(20), 1, 20 * minute)],
    waiters + [cook("Al", clock(18), clock(19, 20)), cook("Bo", clock(20, 10), clock(23))],
    tables_for(seats, 5),
    stations: [Station { ..grill, places: 1 }],
    menu: [Dish { ..steak, hold_limit: 5 * minute }],
  )
}

// Lists what's done for the first party once it has left.
fn clearing_up(service: Service) -> List<Text> {
  tasks_where(service, task => task.booking == 0 and task.start >= service.visits[0].left)
}

// Gives the times at which the second party is seated and served.
fn next_guest(service: Service) -> List<Text> {
  visit = service.visits[1]
  [visit.seating?.time, visit.courses[0].served].filter_map(time => time).map(time_of_day)
}

test "the next guest isn't seated until the last party's plate has been cleared" {
  service = play(walk_out([ana])).service
  couple = service.visits[0]
  expect couple.plates.map(plate => time_of_day(plate.served)) == ["19:27:30"]
  expect couple.left == clock(20, 5) and couple.courses[0].cleared is none
  expect clearing_up(service) == ["Ana clear 20:05:00-20:06:00", "Ana drop_off 20:06:00-20:06:20"]
  expect next_guest(service) == ["20:07:25", "20:24:50"]
}

test "a colleague starts to seat the next guest as the clearing ends" {
  service = play(walk_out([ana, ben])).service
  expect clearing_up(service) == ["Ana clear 20:05:00-20:06:00", "Ana drop_off 20:06:00-20:06:20"]
  expect next_guest(service) == ["20:07:05", "20:24:30"]
  expect service.visits[1].seating?.waiter == 1
}

test "plates that are left with nobody on shift wait for the next waiter" {
  shifts = [waiter("Ana", clock(18), clock(20)), waiter("Ben", clock(20, 15), clock(23))]
  service = play(walk_out(shifts)).service
  expect service.staff[0].overtime == 300 and service.handovers.is_empty()
  expect clearing_up(service) == ["Ben clear 20:15:00-20:16:05", "Ben drop_off 20:16:05-20:16:25"]
  expect next_guest(service) == ["20:17:30", "20:34:55"]
}

test "plates that are left after the last shift are never cleared" {
  service = play(walk_out([waiter("Ana", clock(18), clock(20))])).service
  expect service.staff[0].overtime == 300 and clearing_up(service).is_empty()
  expect service.visits[1].ending == :never_seated and service.visits[1].left == clock(21, 5)
}

test "a party that got nothing leaves nothing to clear" {
  evening = walk_out([ana])
  shifts = evening.shifts.filter(shift => shift.person != "Al")
  service = play(Evening { ..evening, shifts }).service
  expect service.visits[0].plates.is_empty() and clearing_up(service).is_empty()
  expect next_guest(service) == ["20:06:00", "20:23:25"]
}

test "a whole course that was left is cleared a trayful at a time, though nobody needs the table" {
  evening = steakhouse(
    [
      party(clock(19), 8, ["salad ".repeat(8), "salad"], 20 * minute),
      party(clock(18, 45), 1, ["salad"], 20 * minute),
    ],
    [ana, cook("Al", clock(18), clock(23))],
    tables_for([8, 2], 5),
    stations: [counter],
    menu: [plated("salad", 20 * minute)],
    house: House { billing: 7200 },
  )

  service = play(evening).service
  expect service.visits.map(visit => time_of_day(visit.left)) == ["20:33:55", "21:26:25"]
  expect service.visits[0].courses[0].cleared is none
  expect clearing_up(service) == ["Ana clear 21:26:25-21:28:50", "Ana drop_off 21:28:50-21:29:10"]
}

test "the clearing goes to the free waiter with the fewest tables, whoever had the table" {
  evening = walk_out([ana, waiter("Ben", clock(20), clock(23))], [8, 2])
  other = Booking { ..evening.bookings[1], time: clock(19, 50) }
  bookings: List<Booking> = [evening.bookings[0], other]
  service = play(Evening { ..evening, bookings }).service
  expect service.visits.map(visit => visit.seating?.waiter) == [0, 0]
  expect clearing_up(service) == ["Ben clear 20:05:00-20:06:05", "Ben drop_off 20:06:05-20:06:25"]
}

test "a clearing that's begun on shift is finished as overtime" {
  service = play(walk_out([waiter("Ana", clock(18), clock(20, 5) + 1)])).service
  expect clearing_up(service) == ["Ana clear 20:05:00-20:06:00", "Ana drop_off 20:06:00-20:06:20"]
  expect service.staff[0].overtime == 79
}

// Seating the other guest keeps Ana from 20:04:30 until 20:05:30, when both jobs are waiting.
test "the clearing waits its turn from the moment that the party left" {
  booked = each(clock(20, 5) - 1, clock(20, 5) + 1)
  evening = walk_out([ana], [2, 2, 2])
  guests = [clock(20, 4) + 30, booked].map(time => Booking { ..evening.bookings[1], time })
  service = play(Evening { ..evening, bookings: evening.bookings[..1] + guests }).service
  start = if booked < clock(20, 5) { "20:06:30" } else { "20:05:30" }
  expect clearing_up(service).any(task => task.starts_with("Ana clear {start}"))
}
