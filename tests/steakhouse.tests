// A restaurant that the tests share. Each changes just the parts that it's about.

import /friday { play }
import /service/bistro { clock, cook, minute, party, time_of_day, waiter }
import /service/diary { Task }
import /service/evening {
  Booking, Dish, Evening, House, Seconds, Shift, Spot, Station, Step, Table,
}
import /service/floor { Service }
import /service/fridays { Luck, Settings }
import /service/visit { Visit }

// Twenty Fridays with nobody early, late or absent, and no change of pace.
pub const no_luck = Luck { early: 0, late: 0, pace: 0, no_shows: 0 }
pub const steady = Settings { fridays: 20, luck: no_luck }

// These are in all evening.
pub const ana = waiter("Ana", clock(18), clock(23))
pub const ben = waiter("Ben", clock(18), clock(23))
pub const marco = cook("Marco", clock(17), clock(23))

// These two share the evening.
pub const early_cook = Shift { ..marco, end: clock(20) }
pub const late_cook = cook("Priya", clock(19, 30), clock(22))

pub const grill = Station { name: "grill", places: 8 }
pub const counter = Station { name: "counter", places: 8 }

// A dish of one step.
pub fn grilled(name: Str, hands_on: Seconds, unattended: Seconds, hold_limit: Seconds) -> Dish {
  Dish { name, steps: [Step { station: "grill", hands_on, unattended }], hold_limit }
}

// A dish that takes 30 seconds at the counter.
pub fn plated(name: Str, hold_limit: Seconds) -> Dish {
  Dish { name, steps: [Step { station: "counter", hands_on: 30 }], hold_limit }
}

pub const steak = grilled("steak", minute, 8 * minute, 8 * minute)

// A table of each size, all at one spot that's this far from the pass.
pub fn tables_for(seats: [u16], metres: i16 = 8) -> List<Table> {
  List.filled_by(seats.size, at => Table {
    name: "table {at}",
    seats: seats[at],
    spot: Spot { x: metres },
  })
}

// A party whose guests each have a steak.
pub fn diners(time: Seconds, guests: u16, eating: Seconds = 25 * minute) -> Booking {
  party(time, guests, ["steak ".repeat(guests)], eating)
}

pub const couple = diners(clock(19), 2)

pub fn steakhouse(
  bookings: [Booking] = [couple],
  shifts: [Shift] = [ana, early_cook, late_cook],
  tables: [Table] = tables_for([4]),
  stations: [Station] = [grill],
  menu: [Dish] = [steak],
  house: House = House {},
) -> Evening {
  Evening { tables, stations, menu, bookings, shifts, house }
}

// Says when a party's last course was served, or why it wasn't, and how many plates were binned.
pub fn outcome(visit: Visit) -> Text {
  served = visit.courses[visit.courses.size - 1].served.map(time_of_day) else "{visit.ending.name}"
  if visit.remakes.is_empty() { served } else { "{served}, {visit.remakes.size} remade" }
}

pub fn first_visit(evening: Evening) -> Visit { play(evening).service.visits[0] }

pub fn first_outcome(evening: Evening) -> Text { outcome(first_visit(evening)) }

// Lists some of the tasks, person by person, as in "Ana clear 20:05:00-20:06:00".
pub fn tasks_where(service: Service, is_wanted: fn(Task) -> Bool) -> List<Text> {
  service.staff.flat_map(sheet => {
    sheet.tasks.filter(task => is_wanted(task)).map(task => {
      "{sheet.person} {task.work.name} {time_of_day(task.start)}-{time_of_day(task.end)}"
    })
  })
}
