// A restaurant with one table, which the tests share.

import /service/bistro { clock, cook, minute, party, time_of_day, waiter }
import /service/evening {
  Booking, Course, Dish, Evening, Seconds, Shift, Spot, Station, Step, Table,
}
import /service/fridays { Luck, Settings }
import /service/visit { Visit }

// Twenty Fridays with nobody early, late or absent, and no change of pace.
pub const no_luck = Luck { early: 0, late: 0, pace: 0, no_shows: 0 }
pub const steady = Settings { fridays: 20, luck: no_luck }

pub const ana = waiter("Ana", clock(18), clock(22))
pub const marco = cook("Marco", clock(17), clock(20))
pub const priya = cook("Priya", clock(19, 30), clock(22))

// Each guest has a steak.
pub fn diners(time: Seconds, guests: u16, eating: Seconds = 25 * minute) -> Booking {
  Booking {
    name: "party of {guests}",
    time,
    guests,
    courses: [Course { dishes: List.filled(guests, "steak"), eating }],
  }
}

pub const couple = diners(clock(19), 2)

pub fn steakhouse(
  bookings: [Booking] = [couple],
  shifts: [Shift] = [ana, marco, priya],
) -> Evening {
  Evening {
    tables: [Table { name: "only", seats: 4, spot: Spot { x: 8 } }],
    stations: [Station { name: "grill", places: 8 }],
    menu: [
      Dish {
        name: "steak",
        steps: [Step { station: "grill", hands_on: minute, unattended: 8 * minute }],
        hold_limit: 8 * minute,
      },
    ],
    bookings,
    shifts,
  }
}

// A dish of one step.
pub fn grilled(name: Str, hands_on: Seconds, unattended: Seconds, hold_limit: Seconds) -> Dish {
  Dish { name, steps: [Step { station: "grill", hands_on, unattended }], hold_limit }
}

// Each course is the names of its dishes, as in "steak pie".
pub fn ordering(
  time: Seconds,
  guests: u16,
  courses: [Str],
  eating: Seconds = 25 * minute,
) -> Booking {
  booking = party(time, guests, courses)
  Booking { ..booking, courses: booking.courses.map(course => Course { ..course, eating }) }
}

// Says when a party's last course was served, or why it wasn't, and how many plates were binned.
pub fn outcome(visit: Visit) -> Text {
  served = visit.courses[visit.courses.size - 1].served.map(time_of_day) else "{visit.ending.name}"
  if visit.remakes.is_empty() { served } else { "{served}, {visit.remakes.size} remade" }
}
