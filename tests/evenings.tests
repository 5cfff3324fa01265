// Random evenings that the tests share.

import random
import /service/evening {
  Booking, Course, Dish, Evening, House, Role, Shift, Spot, Station, Step, Table,
}
import /service/fridays { Allowance, Luck, Settings }

// Times are drawn on a grid, so that things often happen at the same moment. Rotas are often too
// thin, and have gaps, split shifts and people who both cook and wait.
pub fn random_evening(seed: u32) -> Evening {
  var rng = random.new(seed)
  grid = [1, 30, 60][rng.below(3)]
  stations = List.filled_by(1 + rng.below(3), at => Station {
    name: "station {at}",
    places: u16(1 + rng.below(4)),
  })

  tables = List.filled_by(1 + rng.below(6), at => Table {
    name: "table {at}",
    seats: u16(if at == 0 { 6 } else { 1 + rng.below(6) }),
    spot: Spot { x: i16(rng.below(3) * 15), y: i16(rng.below(3) * 15 - 15) },
  })

  menu = List.filled_by(1 + rng.below(5), at => Dish {
    name: "dish {at}",
    steps: List.filled_by(1 + rng.below(3), _ => random_step(edit rng, stations, grid)),
    hold_limit: draw(edit rng, 60, 900, grid),
    stays_hot: if rng.below(3) == 0 { none } else { draw(edit rng, 0, 300, grid) },
  })

  bookings = List.filled_by(rng.below(14), at => Booking {
    name: "party {at}",
    time: draw(edit rng, 0, 7200, 900),
    guests: u16(1 + rng.below(6)),
    courses: List.filled_by(1 + rng.below(3), _ => Course {
      dishes: List.filled_by(1 + rng.below(5), _ => menu[rng.below(menu.size)].name),
      eating: draw(edit rng, 0, 1200, grid),
    }),
  })

  house = House {
    tray: u16(1 + rng.below(8)),
    choosing: draw(edit rng, 0, 300, grid),
    pause: draw(edit rng, 0, 600, grid),
    patience: draw(edit rng, 360, 3600, grid),
  }

  shifts = random_shifts(edit rng, stations)
  Evening { tables, stations, menu, bookings, shifts, house }
}

// The same evening, in a house whose errands each take a time of their own. Some take longer than
// the gap between two shifts.
pub fn at_random_pace(seed: u32) -> Evening {
  evening = random_evening(seed)
  var rng = random.new(~seed)
  grid = [1, 30, 60][rng.below(3)]
  longest = [60, 240, 1200][rng.below(3)]
  house = House {
    ..evening.house,
    seating: draw(edit rng, grid, longest, grid),
    ordering: draw(edit rng, grid, longest, grid),
    picking_up: draw(edit rng, grid, 60, grid),
    serving: draw(edit rng, grid, longest, grid),
    clearing: draw(edit rng, grid, longest, grid),
    billing: draw(edit rng, grid, longest, grid),
    dropping_off: draw(edit rng, grid, longest, grid),
    first_course: draw(edit rng, 0, 2400, grid),
    grace: draw(edit rng, 0, 300, grid),
  }

  Evening { ..evening, house }
}

// The same evening, with more cooks and places than all of its tables' steps could fill at once.
pub fn with_ample_kitchen(evening: Evening) -> Evening {
  cooks = List.filled_by(100, at => Shift {
    person: "cook {at}",
    role: :cook,
    start: 0,
    end: u32.max_value(),
  })

  Evening {
    ..with_ample_places(evening),
    shifts: evening.shifts.filter(shift => shift.role == :waiter) + cooks,
  }
}

pub fn with_ample_places(evening: Evening) -> Evening {
  Evening {
    ..evening,
    stations: evening.stations.map(station => Station { ..station, places: 100 }),
  }
}

// The same evening, with dishes that keep for 6 to 90 seconds.
pub fn with_short_holds(evening: Evening) -> Evening {
  Evening {
    ..evening,
    menu: evening.menu.map(dish => Dish { ..dish, hold_limit: dish.hold_limit / 10 }),
  }
}

// The same evening, with one table for 2 and the rest for 6, which small parties often need too.
pub fn with_two_table_sizes(evening: Evening) -> Evening {
  tables = List.filled_by(evening.tables.size, at => {
    Table { ..evening.tables[at], seats: if at == 1 { 2 } else { 6 } }
  })

  Evening { ..evening, tables }
}

// The same evening, with about half of its parties asking for someone, who may be a cook or a
// stranger.
pub fn with_requests(evening: Evening, seed: u32) -> Evening {
  var rng = random.stream(seed, 2)
  names = evening.shifts.map(shift => shift.person) + ["stranger"]
  bookings = evening.bookings.map(booking => {
    Booking { ..booking, waiter: if rng.below(2) == 0 { names[rng.below(names.size)] } else { "" } }
  })

  Evening { ..evening, bookings }
}

// A few Fridays, on which no party of this evening could arrive before the day begins.
pub fn random_settings(evening: Evening, seed: u32) -> Settings {
  var rng = random.stream(seed, 1)
  earliest = evening.bookings.map(booking => booking.time).min() else 0
  reach = evening.house.patience
  Settings {
    fridays: 1 + rng.below(12),
    luck: Luck {
      seed: Int(seed) - 100,
      early: draw(edit rng, 0, earliest, 1),
      late: draw(edit rng, 0, reach, 1),
      pace: [0, 20, 100][rng.below(3)],
      no_shows: [0, 5, 50][rng.below(3)],
    },
    allowance: Allowance {
      delay: draw(edit rng, 0, reach / 8, 1),
      overtime: draw(edit rng, 0, reach / 2, 1),
    },
  }
}

fn draw(edit rng: random.Rng, low: Int, high: Int, grid: Int) -> u32 {
  u32(low + rng.below((high - low) / grid + 1) * grid)
}

fn random_step(edit rng: random.Rng, stations: [Station], grid: Int) -> Step {
  hands_on = draw(edit rng, 0, 120, grid)
  unattended = draw(edit rng, if hands_on == 0 { 60 } else { 0 }, 240, grid)
  Step { station: stations[rng.below(stations.size)].name, hands_on, unattended }
}

fn random_shifts(edit rng: random.Rng, stations: [Station]) -> List<Shift> {
  var shifts = List<Shift>()
  for person in 0..rng.below(9) {
    var start = draw(edit rng, 0, 1800, 900)
    for _ in 0..=rng.below(3) {
      role = Role.all[rng.below(2)]
      end = start + draw(edit rng, 900, 9000, 900)
      is_specialist = role == :cook and rng.below(3) == 0
      own: List<Text> = if is_specialist { [stations[rng.below(stations.size)].name] } else { [] }
      shifts.push(Shift { person: "person {person}", role, start, end, stations: own })
      start = end + draw(edit rng, 0, 900, 900)
    }
  }

  shifts
}

// An evening that's over in a few minutes, with errands and steps of a few seconds. Ties are
// everywhere, parties often walk out, and a model can try every second.
pub fn brief_evening(seed: u32) -> Evening {
  var rng = random.new(seed)
  stations = List.filled_by(1 + rng.below(2), at => Station {
    name: "station {at}",
    places: u16(1 + rng.below(3)),
  })

  tables = List.filled_by(1 + rng.below(5), at => Table {
    name: "table {at}",
    seats: u16(if at == 0 { 3 } else { rng.below(4) }),
    spot: Spot { x: i16(rng.below(3)), y: i16(rng.below(3) - 1) },
  })

  menu = List.filled_by(1 + rng.below(3), at => Dish {
    name: "dish {at}",
    steps: List.filled_by(1 + rng.below(3), _ => brief_step(edit rng, stations)),
    hold_limit: draw(edit rng, 1, 14, 1),
    stays_hot: draw(edit rng, 0, 4, 1),
  })

  bookings = List.filled_by(rng.below(9), at => Booking {
    name: "party {at}",
    time: draw(edit rng, 0, 60, 1),
    guests: u16(1 + rng.below(3)),
    courses: List.filled_by(1 + rng.below(3), _ => Course {
      dishes: List.filled_by(1 + rng.below(3), _ => menu[rng.below(menu.size)].name),
      eating: draw(edit rng, 0, 5, 1),
    }),
  })

  house = House {
    seating: draw(edit rng, 1, 3, 1),
    ordering: draw(edit rng, 1, 3, 1),
    picking_up: draw(edit rng, 1, 3, 1),
    serving: draw(edit rng, 1, 3, 1),
    clearing: draw(edit rng, 1, 3, 1),
    billing: draw(edit rng, 1, 3, 1),
    dropping_off: draw(edit rng, 1, 3, 1),
    tray: u16(1 + rng.below(4)),
    choosing: draw(edit rng, 0, 2, 1),
    first_course: draw(edit rng, 0, 20, 1),
    pause: draw(edit rng, 0, 5, 1),
    grace: 0,
    patience: draw(edit rng, 1, 60, 1),
  }

  shifts = random_shifts(edit rng, stations)
    .map(shift => Shift { ..shift, start: shift.start / 225, end: shift.end / 225 })

  Evening { tables, stations, menu, bookings, shifts, house }
}

fn brief_step(edit rng: random.Rng, stations: [Station]) -> Step {
  hands_on = draw(edit rng, 0, 8, 1)
  unattended = draw(edit rng, if hands_on == 0 { 1 } else { 0 }, 4, 1)
  Step { station: stations[rng.below(stations.size)].name, hands_on, unattended }
}
