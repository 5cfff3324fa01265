// Refuses an evening that makes no sense. One that's only short of staff is played.

import ./evening { Booking, Dish, Evening, House, Shift }
import ./fridays { Luck, Settings, most_fridays }

// What's wrong with an evening.
pub data Problem {
  // The part that's at fault, such as "bookings[3]".
  place: Text,
  reason: Text,
}

Problem is Shown {
  fn text(self) -> Text { "{@place}: {@reason}" }
}

pub fn validate(evening: Evening) fails Problem {
  // A report names dishes, so each name has to stand for one.
  claim if succeeds { evening.menu.all_distinct(dish => dish.name) }

  _ = distinct_names("tables", evening.tables.map(table => table.name))
  stations = distinct_names("stations", evening.stations.map(station => station.name))
  dishes = distinct_names("menu", evening.menu.map(dish => dish.name))
  most_seats = evening.tables.map(table => table.seats).max() else 0

  for at, station in evening.stations {
    if station.places == 0 { fail problem("stations", at, "has no places") }
  }

  for at, dish in evening.menu {
    if dish_flaw(dish, stations) is some(flaw) { fail problem("menu", at, flaw) }
  }

  for at, booking in evening.bookings {
    if booking_flaw(booking, dishes, most_seats) is some(flaw) {
      fail problem("bookings", at, flaw)
    }
  }

  for at, shift in evening.shifts {
    flaw = shift_flaw(shift, evening.shifts[..at], stations) else continue
    fail problem("shifts", at, flaw)
  }

  if house_flaw(evening.house) is some(reason) { fail Problem { place: "house", reason } }
}

// A booking is judged by all that could be drawn for it, so the seed never decides a refusal.
pub fn validate_fridays(evening: Evening, settings: Settings) fails Problem {
  validate(evening)
  validate_range("settings.fridays", settings.fridays, 1, most_fridays)
  validate_range("settings.pace", settings.luck.pace, 0, 100)
  validate_range("settings.no_shows", settings.luck.no_shows, 0, 100)
  for at, booking in evening.bookings {
    if draw_flaw(booking, settings.luck) is some(flaw) { fail problem("bookings", at, flaw) }
  }
}

pub fn validate_range(place: Str, n: Int, low: Int, high: Int) fails Problem {
  if not low <= n <= high {
    fail Problem { place, reason: "{n} isn't between {low} and {high}" }
  }
}

pub fn validate_shift(evening: Evening, at: Int) -> Size fails Problem {
  if not 0 <= at < evening.shifts.size { fail problem("shifts", at, "doesn't exist") }
  at
}

fn problem(list: Str, at: Int, reason: Str) -> Problem { Problem { place: "{list}[{at}]", reason } }

fn distinct_names(list: Str, names: [Text]) -> Set<Text> fails Problem {
  var seen = Set<Text>()
  for at, name in names {
    if seen.has(name) { fail problem(list, at, "repeats the name \"{name}\"") }
    seen.add(name)
  }

  seen
}

fn dish_flaw(dish: Dish, stations: Set<Text>) -> Text? {
  if dish.steps.is_empty() { return "has no steps" }
  if dish.hold_limit == 0 { return "has no hold limit" }
  for step in dish.steps {
    if not stations.has(step.station) { return "needs the unknown station \"{step.station}\"" }
    if step.length() == 0 { return "has a step that takes no time" }
  }

  none
}

fn booking_flaw(booking: Booking, dishes: Set<Text>, most_seats: u16) -> Text? {
  if booking.guests == 0 { return "has no guests" }
  if booking.guests > most_seats {
    return "needs a table for {booking.guests}, and there's none"
  }

  if booking.courses.is_empty() { return "has no courses" }
  for course in booking.courses {
    if course.dishes.is_empty() { return "has a course with no dishes" }
    for dish in course.dishes {
      if not dishes.has(dish) { return "orders the unknown dish \"{dish}\"" }
    }
  }

  none
}

fn draw_flaw(booking: Booking, luck: Luck) -> Text? {
  if booking.time < luck.early { return "could arrive before the day begins" }
  if Int(booking.time) + luck.late > u32.max_value() { return "could arrive after the latest time" }
  if booking.courses.any(course => course.eating_at(100 + luck.pace) > u32.max_value()) {
    return "could eat for more than the longest time"
  }

  none
}

fn shift_flaw(shift: Shift, earlier: [Shift], stations: Set<Text>) -> Text? {
  if shift.person.is_empty() { return "names nobody" }
  if shift.end <= shift.start { return "doesn't end after it starts" }
  if shift.role == :waiter and not shift.stations.is_empty() { return "gives a waiter stations" }
  for station in shift.stations {
    if not stations.has(station) { return "names the unknown station \"{station}\"" }
  }

  // These are probably two people with one name, who would be played as a single pair of hands.
  for other in earlier {
    if other.person == shift.person and other.start < shift.end and shift.start < other.end {
      return "overlaps another shift for {shift.person}"
    }
  }

  none
}

fn house_flaw(house: House) -> Text? {
  errands = [
    house.seating,
    house.ordering,
    house.picking_up,
    house.serving,
    house.clearing,
    house.billing,
    house.dropping_off,
  ]

  if errands.has(0) { return "has an errand that takes no time" }
  if house.tray == 0 { return "has a tray that holds no plates" }

  // A course that never came counts as delayed by the patience, and that has to be late.
  if house.patience <= house.grace { return "has no more patience than grace" }
  none
}
