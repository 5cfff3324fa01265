// A small restaurant that the tests share.

import ./evening { Booking, Course, Dish, Evening, Seconds, Shift, Spot, Station, Step, Table }

pub const minute = 60

pub fn clock(hours: Int, minutes: Int = 0) -> Seconds { u32(hours * 3600 + minutes * minute) }

pub fn time_of_day(time: Int) -> Text {
  "{time / 3600}:{(time / 60 % 60).zero_pad(2)}:{(time % 60).zero_pad(2)}"
}

pub fn cook(person: Str, start: Seconds = clock(17), end: Seconds = clock(24)) -> Shift {
  Shift { person, role: :cook, start, end }
}

pub fn waiter(person: Str, start: Seconds = clock(17), end: Seconds = clock(24)) -> Shift {
  Shift { person, role: :waiter, start, end }
}

// Each course is the names of its dishes, as in "steak fish".
pub fn party(time: Seconds, guests: u16, courses: [Str], eating: Seconds = 15 * minute) -> Booking {
  Booking {
    name: "party of {guests}",
    time,
    guests,
    courses: courses.map(names => Course { dishes: names.words().map(name => "{name}"), eating }),
  }
}

pub fn bistro(bookings: [Booking], shifts: [Shift]) -> Evening {
  Evening {
    tables: [
      Table { name: "window", seats: 2, spot: Spot { x: 10, y: 0 } },
      Table { name: "corner", seats: 2, spot: Spot { x: 10, y: 2 } },
      Table { name: "round", seats: 8, spot: Spot { x: 4, y: -2 } },
    ],
    stations: [
      Station { name: "grill", places: 2 },
      Station { name: "stove", places: 4 },
      Station { name: "larder", places: 2 },
    ],
    menu: [
      Dish { name: "salad", steps: [Step { station: "larder", hands_on: 120 }], hold_limit: 900 },
      Dish {
        name: "steak",
        steps: [
          Step { station: "grill", hands_on: 60, unattended: 480 },
          Step { station: "stove", hands_on: 60 },
        ],
        hold_limit: 360,
        stays_hot: 180,
      },
      Dish {
        name: "fish",
        steps: [Step { station: "stove", hands_on: 60, unattended: 180 }],
        hold_limit: 300,
        stays_hot: 120,
      },
    ],
    bookings,
    shifts,
  }
}

// In each second of a step's hands-on time, this person has a cooking shift that covers its
// station.
pub fn is_at_station(shifts: [Shift], person: Str, step: Step, start: Int) -> Bool {
  step.hands_on == shifts.sum(shift => {
    is_there = shift.role == :cook
      and shift.person == person
      and (shift.stations.is_empty() or shift.stations.has(step.station))

    if is_there {
      max(min(start + step.hands_on, shift.end) - max(start, shift.start), 0)
    } else {
      0
    }
  })
}
