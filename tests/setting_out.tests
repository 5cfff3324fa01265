// Dishes that keep for less time than it takes a waiter to get to the pass.

import random
import ./steakhouse {
  ana, ben, diners, first_outcome, first_visit, grilled, marco, outcome, steak, steakhouse,
  tables_for, tasks_where,
}
import /friday { play }
import /service/bistro { clock, cook, minute, party }
import /service/evening { Booking, Dish, Evening, House, Shift, Table }
import /service/floor { run }

const espresso = grilled("espresso", 30, 0, 30)

// One party at 19:00 has these courses, this far from the pass. A steak only keeps for a minute.
fn cafe(metres: i16, courses: [Str], shifts: [Shift] = [ana, marco]) -> Evening {
  menu = [espresso, Dish { ..steak, hold_limit: minute }]
  steakhouse(
    [party(clock(19), 2, courses, 25 * minute)],
    shifts,
    tables_for([2], metres),
    menu: menu,
  )
}

test "a waiter waits for a dish that she can fetch once it's ready" {
  expect first_outcome(cafe(15, ["espresso"])) == "19:20:00"
  expect first_outcome(cafe(45, ["steak"])) == "19:20:30"
}

test "a waiter who is further away picks it up just as it's ready" {
  expect first_outcome(cafe(16, ["espresso"])) == "19:19:29"
  expect first_outcome(cafe(100, ["espresso"])) == "19:18:05"
  expect first_outcome(cafe(46, ["steak"])) == "19:19:32"
}

test "two espressos are picked up in the one second that both are good" {
  expect first_outcome(cafe(16, ["espresso espresso"])) == "19:19:29"
}

test "a waiter sets out early to be back in time for the second trayful" {
  evening = cafe(5, ["steak steak"], [ana, marco, cook("Priya")])
  expect first_outcome(Evening { ..evening, house: House { tray: 1 } }) == "19:20:35"
}

test "a waiter sets out early for a plate that's remade" {
  expect first_outcome(cafe(16, ["espresso espresso espresso"])) == "19:21:00, 2 remade"
}

test "a waiter sets out early for a party that's about to give up" {
  // The espresso is ready ten seconds before their patience ends.
  late_cook = Shift { ..marco, start: clock(20, 4) + 20 }
  expect first_outcome(cafe(16, ["espresso"], [ana, late_cook])) == "20:05:36"
}

test "nobody sets out early for a dish that keeps for less time than picking up takes" {
  house = House { picking_up: each(30, 31) }
  visit = first_visit(Evening { ..cafe(16, ["espresso"]), house })
  expect visit.ending == if house.picking_up == 30 { :finished } else { :walked_out }
}

test "nobody sets out early for a dish that a colleague at the pass will fetch" {
  expect first_outcome(cafe(16, ["espresso"], [ana, ben, marco])) == "19:19:44"
}

test "a waiter sets out early if that colleague is about to be called away" {
  evening = cafe(16, ["espresso"], [ana, ben, marco])
  newcomers = Booking { ..party(clock(19, 18) + 40, 2, ["steak"], 25 * minute), waiter: "Ben" }
  tables = evening.tables + [Table { name: "other", seats: 2 }]
  expect first_outcome(Evening { ..evening, tables, bookings: evening.bookings + [newcomers] })
    == "19:19:29"
}

test "the table's own waiter sets out early, if a colleague is just as far away" {
  bookings = [
    Booking { ..party(clock(19), 1, ["espresso"], 25 * minute), waiter: "Ben" },
    Booking { ..diners(clock(19, 5), 1), waiter: "Ana" },
  ]

  evening = steakhouse(bookings, [ana, ben, marco], tables_for([2, 2], 16), menu: [espresso, steak])
  service = play(evening).service
  expect tasks_where(service, task => task.work == :pick_up and task.booking == 0)
    == ["Ben pick_up 19:18:12-19:18:43"]
  expect outcome(service.visits[0]) == "19:19:29"
}

// The order is taken at 19:08:30 plus the walk, and the course is already overdue.
fn in_a_hurry(metres: i16, dishes: Str, shifts: [Shift] = [ana, marco]) -> Evening {
  Evening { ..cafe(metres, [dishes], shifts), house: House { first_course: 0 } }
}

test "a dish that's quicker to make than to fetch is timed for the waiter" {
  expect first_outcome(in_a_hurry(45, "espresso")) == "19:11:30"
  expect first_outcome(in_a_hurry(46, "espresso")) == "19:11:33"
  expect first_outcome(in_a_hurry(100, "espresso")) == "19:14:15"
}

test "so is one that's remade" {
  expect first_outcome(cafe(100, ["espresso espresso espresso"])) == "19:23:00, 4 remade"
}

test "it isn't put back if a colleague is at the pass" {
  expect first_outcome(in_a_hurry(100, "espresso", [ana, ben, marco])) == "19:13:05"
}

test "it's timed for a waiter who isn't in yet, if he'll be the first at the pass" {
  shifts = [ana, Shift { ..ben, start: clock(19, 11) }, marco]
  service = play(in_a_hurry(100, "espresso", shifts)).service
  expect tasks_where(service, task => task.work == :pick_up) == ["Ben pick_up 19:11:15-19:11:30"]
  expect outcome(service.visits[0]) == "19:13:40"
}

test "a party that has a waiter to itself is fed at any distance, and a lone dish isn't remade" {
  set_time_limit(120s)
  for seed in 0..2000 {
    var rng = random.new(seed)
    house = House { first_course: u32(rng.below(1500)), patience: 36_000 }
    hold_limit = house.picking_up + u32(rng.below(90))
    plates = 1 + rng.below(4)
    evening = Evening {
      ..cafe(i16(rng.below(300)), ["dish ".repeat(plates)]),
      menu: [grilled("dish", u32(1 + rng.below(60)), u32(rng.below(60)), hold_limit)],
      house,
    }

    visit = run(evening).visits[0]
    expect visit.ending == :finished and (plates > 1 or visit.remakes.is_empty())
  }
}
