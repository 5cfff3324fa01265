// Plays parties that walk out, to show what becomes of the plates that they leave on the table.

import /friday { play }
import /service/bistro { clock, cook, time_of_day, waiter }
import /service/evening { Booking, Course, Dish, Evening, House, Shift, Spot, Station, Step, Table }
import /service/floor { Service }

const long_table = Table { name: "long", seats: 8, spot: Spot { x: 5 } }
const small_table = Table { name: "small", seats: 2, spot: Spot { x: 5 } }

fn course(count: Size, dish: Text) -> Course {
  Course { dishes: List.filled(count, dish), eating: 1200 }
}

fn all_evening(person: Str) -> Shift { waiter(person, clock(18), clock(23)) }

// The first cook goes home before a steak that spoiled can be remade. So the couple only get one,
// and walk out at 20:05, while the next guest is waiting for their table.
fn steak_house(waiters: [Shift]) -> Evening {
  steps: List<Step> = [Step { station: "grill", hands_on: 60, unattended: 480 }]
  Evening {
    tables: [long_table],
    stations: [Station { name: "grill", places: 1 }],
    menu: [Dish { name: "steak", steps, hold_limit: 300 }],
    bookings: [
      Booking { name: "couple", time: clock(19), guests: 2, courses: [course(2, "steak")] },
      Booking { name: "guest", time: clock(20), guests: 1, courses: [course(1, "steak")] },
    ],
    shifts: waiters + [cook("Al", clock(18), clock(19, 20)), cook("Bo", clock(20, 10), clock(23))],
  }
}

// Lists what's done for the first party once it has left.
fn clearing_up(service: Service) -> List<Text> {
  service.staff.flat_map(sheet => {
    sheet.tasks
      .filter(task => task.booking == 0 and task.start >= service.visits[0].left)
      .map(task => {
        "{sheet.person} {task.work.name} {time_of_day(task.start)}-{time_of_day(task.end)}"
      })
  })
}

// Gives the times at which the second party is seated and served.
fn next_guest(service: Service) -> List<Text> {
  visit = service.visits[1]
  [visit.seating?.time, visit.courses[0].served].filter_map(time => time).map(time_of_day)
}

test "the next guest isn't seated until the last party's plate has been cleared" {
  service = play(steak_house([all_evening("Ana")])).service
  couple = service.visits[0]
  expect couple.plates.map(plate => time_of_day(plate.served)) == ["19:27:30"]
  expect couple.left == clock(20, 5) and couple.courses[0].cleared is none
  expect clearing_up(service) == ["Ana clear 20:05:00-20:06:00", "Ana drop_off 20:06:00-20:06:20"]
  expect next_guest(service) == ["20:07:25", "20:24:50"]
}

test "a colleague starts to seat the next guest as the clearing ends" {
  service = play(steak_house([all_evening("Ana"), all_evening("Ben")])).service
  expect clearing_up(service) == ["Ana clear 20:05:00-20:06:00", "Ana drop_off 20:06:00-20:06:20"]
  expect next_guest(service) == ["20:07:05", "20:24:30"]
  expect service.visits[1].seating?.waiter == 1
}

test "plates that are left with nobody on shift wait for the next waiter" {
  shifts = [waiter("Ana", clock(18), clock(20)), waiter("Ben", clock(20, 15), clock(23))]
  service = play(steak_house(shifts)).service
  expect service.staff[0].overtime == 300 and service.handovers.is_empty()
  expect clearing_up(service) == ["Ben clear 20:15:00-20:16:05", "Ben drop_off 20:16:05-20:16:25"]
  expect next_guest(service) == ["20:17:30", "20:34:55"]
}

test "plates that are left after the last shift are never cleared" {
  service = play(steak_house([waiter("Ana", clock(18), clock(20))])).service
  expect service.staff[0].overtime == 300 and clearing_up(service).is_empty()
  expect service.visits[1].ending == :never_seated and service.visits[1].left == clock(21, 5)
}

test "a party that got nothing leaves nothing to clear" {
  evening = steak_house([all_evening("Ana")])
  shifts = evening.shifts.filter(shift => shift.person != "Al")
  service = play(Evening { ..evening, shifts }).service
  expect service.visits[0].plates.is_empty() and clearing_up(service).is_empty()
  expect next_guest(service) == ["20:06:00", "20:23:25"]
}

test "a whole course that was left is cleared a trayful at a time, though nobody needs the table" {
  steps: List<Step> = [Step { station: "counter", hands_on: 30 }]
  salads: List<Course> = [course(8, "salad"), course(1, "salad")]
  evening = Evening {
    tables: [long_table, small_table],
    stations: [Station { name: "counter", places: 8 }],
    menu: [Dish { name: "salad", steps, hold_limit: 1200 }],
    bookings: [
      Booking { name: "eight", time: clock(19), guests: 8, courses: salads },
      Booking { name: "guest", time: clock(18, 45), guests: 1, courses: [course(1, "salad")] },
    ],
    shifts: [all_evening("Ana"), cook("Al", clock(18), clock(23))],
    house: House { billing: 7200 },
  }

  service = play(evening).service
  expect service.visits.map(visit => time_of_day(visit.left)) == ["20:33:55", "21:26:25"]
  expect service.visits[0].courses[0].cleared is none
  expect clearing_up(service) == ["Ana clear 21:26:25-21:28:50", "Ana drop_off 21:28:50-21:29:10"]
}

test "the clearing goes to the free waiter with the fewest tables, whoever had the table" {
  evening = steak_house([all_evening("Ana"), waiter("Ben", clock(20), clock(23))])
  other = Booking { ..evening.bookings[1], time: clock(19, 50) }
  bookings: List<Booking> = [evening.bookings[0], other]
  service = play(Evening { ..evening, tables: [long_table, small_table], bookings }).service
  expect service.visits.map(visit => visit.seating?.waiter) == [0, 0]
  expect clearing_up(service) == ["Ben clear 20:05:00-20:06:05", "Ben drop_off 20:06:05-20:06:25"]
}

test "a clearing that's begun on shift is finished as overtime" {
  service = play(steak_house([waiter("Ana", clock(18), clock(20, 5) + 1)])).service
  expect clearing_up(service) == ["Ana clear 20:05:00-20:06:00", "Ana drop_off 20:06:00-20:06:20"]
  expect service.staff[0].overtime == 79
}

// Seating the other guest keeps Ana from 20:04:30 until 20:05:30, when both jobs are waiting.
test "the clearing waits its turn from the moment that the party left" {
  booked = each(clock(20, 5) - 1, clock(20, 5) + 1)
  evening = steak_house([all_evening("Ana")])
  guests = [clock(20, 4) + 30, booked].map(time => Booking { ..evening.bookings[1], time })
  service = play(Evening {
    ..evening,
    tables: ["a", "b", "c"].map(name => Table { ..small_table, name }),
    bookings: evening.bookings[..1] + guests,
  }).service

  start = if booked < clock(20, 5) { "20:06:30" } else { "20:05:30" }
  expect clearing_up(service).any(task => task.starts_with("Ana clear {start}"))
}
