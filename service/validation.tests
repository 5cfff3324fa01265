import ./bistro { bistro, clock, cook, party, waiter }

fn good() -> Evening {
  bistro([party(clock(19), 2, ["steak fish"])], [cook("Cy"), waiter("Wu")])
}

fn verdict(change: fn(edit Evening)) -> Text {
  var evening = good()
  change(edit evening)
  validate(evening) catch problem { return "{problem}" }
  "accepted"
}

test "an evening may be empty, have no staff, or have split shifts" {
  validate(good())
  validate(Evening { tables: [], stations: [], menu: [], bookings: [], shifts: [] })
  validate(Evening { ..good(), shifts: [] })
  validate(bistro([], [cook("Cy", clock(12), clock(17)), waiter("Cy", clock(17), clock(25))]))
}

test "a name can't stand for two things" {
  expect verdict(e => e.tables[1].name = "window") == `tables[1]: repeats the name "window"`
  expect verdict(e => e.stations[2].name = "grill") == `stations[2]: repeats the name "grill"`
  expect verdict(e => e.menu[1].name = "salad") == `menu[1]: repeats the name "salad"`
  expect verdict(e => e.shifts[1].person = "Cy") == "shifts[1]: overlaps another shift for Cy"
}

test "every dish can be made" {
  expect verdict(e => e.stations[0].places = 0) == "stations[0]: has no places"
  expect verdict(e => e.menu[0].steps = []) == "menu[0]: has no steps"
  expect verdict(e => e.menu[0].hold_limit = 0) == "menu[0]: has no hold limit"
  expect verdict(e => e.menu[0].steps[0].hands_on = 0) == "menu[0]: has a step that takes no time"
  expect verdict(e => e.menu[1].steps[1].station = "wok")
    == `menu[1]: needs the unknown station "wok"`
}

test "every booking can be seated and fed" {
  expect verdict(e => e.bookings[0].guests = 0) == "bookings[0]: has no guests"
  expect verdict(e => e.bookings[0].guests = 8) == "accepted"
  expect verdict(e => e.bookings[0].guests = 9)
    == "bookings[0]: needs a table for 9, and there's none"
  expect verdict(e => e.bookings[0].courses = []) == "bookings[0]: has no courses"
  expect verdict(e => e.bookings[0].courses[0].dishes = [])
    == "bookings[0]: has a course with no dishes"
  expect verdict(e => e.menu[2].name = "cod") == `bookings[0]: orders the unknown dish "fish"`
}

test "every shift can be worked" {
  expect verdict(e => e.shifts[0].person = "") == "shifts[0]: names nobody"
  expect verdict(e => e.shifts[0].end = clock(17)) == "shifts[0]: doesn't end after it starts"
  expect verdict(e => e.shifts[1].stations = ["grill"]) == "shifts[1]: gives a waiter stations"
  expect verdict(e => e.shifts[0].stations = ["wok"])
    == `shifts[0]: names the unknown station "wok"`
}

test "the house's pace is possible" {
  expect verdict(e => e.house.serving = 0) == "house: has an errand that takes no time"
  expect verdict(e => e.house.tray = 0) == "house: has a tray that holds no plates"
  expect verdict(e => e.house.patience = e.house.grace) == "house: has no more patience than grace"
}
