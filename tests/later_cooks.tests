// Tickets that come in when one cook is about to leave, and another is yet to start.

import random
import ./evenings { brief_evening }
import ./steakhouse { ana, first_outcome, first_visit, grilled, marco, outcome, steak, steakhouse }
import /friday { many_fridays }
import /service/bistro { clock, cook, minute, party, waiter }
import /service/evening { Booking, Course, Dish, Evening, House, Seconds, Shift, Step, Table }
import /service/floor { run }
import /service/fridays { Luck, Settings }

const priya = cook("Priya", clock(18), clock(23))

// A couple have a pie and a steak. They only both fit before Marco leaves if he starts the steak
// first.
fn lunch(time: Seconds, later: [Shift]) -> Evening {
  steps: List<Step> = [
    Step { station: "grill", hands_on: minute, unattended: 8 * minute },
    Step { station: "grill", hands_on: minute },
  ]

  shifts = [waiter("Ana", clock(11), clock(23)), cook("Marco", clock(11), clock(15))] + later
  menu = [grilled("pie", 2 * minute, 12 * minute, 8 * minute), Dish { ..steak, steps }]
  steakhouse([party(time, 2, ["pie steak"], 25 * minute)], shifts, menu: menu)
}

test "a later cook doesn't spoil a lunch that just fits" {
  (minutes, served) = each((39, "15:02:39"), (40, "15:04:39"), (41, "15:05:39"))
  later: List<Shift> = each(
    [],
    [priya],
    [Shift { ..priya, person: "Marco" }],
    [Shift { ..priya, start: clock(15, 30) }],
    [
      Shift { ..priya, start: clock(15, 17) },
      Shift { ..priya, person: "Jonas", start: clock(15, 30) },
    ],
  )

  expect first_outcome(lunch(clock(14, minutes), later)) == served
}

test "a later cook still finishes a dish, if that spoils nothing" {
  evening = lunch(clock(14, 40), [Shift { ..priya, start: clock(15, 10) }])
  expect first_outcome(evening) == "15:12:01"
}

test "the only waiter and the only lunch cook are needed" {
  settings = Settings { luck: Luck { early: 0, late: 0 } }
  cuts = many_fridays(lunch(clock(14, 40), [priya]), settings).cuts
  expect cuts.map(cut => (cut.shift, cut.verdict, cut.spoiled.in_all))
    == [(0, :needed, 97), (1, :needed, 97), (2, :safe_to_cut, 0)]
}

// One guest at 19:00 has a steak and then a soufflé, and eats each for half an hour.
fn dinner(cooks: [Shift], second_course: Str = "soufflé") -> Evening {
  guest = party(clock(19), 1, ["steak", second_course], 30 * minute)
  souffle = grilled("soufflé", minute, 20 * minute, 3 * minute)
  steakhouse([guest], [ana] + cooks, menu: [steak, souffle])
}

// Marco leaves at this many minutes past 19:00.
fn marco_until(minutes: Int) -> Shift { Shift { ..marco, end: clock(19, minutes) } }

const late_priya = Shift { ..priya, start: clock(19, 40) }

test "a soufflé is left to a later cook, if it would spoil before the steak could be cleared" {
  later = each(late_priya, Shift { ..late_priya, person: "Marco" })
  visit = first_visit(dinner([marco_until(each(15, 21, 25, 27)), later]))
  expect outcome(visit) == "20:01:53" and visit.plates[1].step_starts == [Int(clock(19, 40))]
}

test "the rest of the course is timed for that soufflé" {
  visit = first_visit(dinner([marco_until(25), late_priya], "soufflé steak soufflé"))
  expect outcome(visit) == "20:02:53"
}

test "soufflés are all left to the later cook, if the first could only make some in time" {
  expect first_outcome(dinner([marco_until(29), late_priya], "soufflé soufflé soufflé"))
    == "20:03:53"
}

test "soufflés don't wait for a cook who comes long after they could be remade" {
  // Priya can't make five that all keep until the last is ready, but could with Jonas.
  jonas = cook("Jonas", clock(20, 15))
  five = "soufflé ".repeat(5)
  expect first_outcome(dinner([marco_until(25), late_priya, jonas], five))
    == first_outcome(dinner([marco_until(25), late_priya], five))
}

test "a soufflé that will keep until then is made by the cook who is leaving" {
  expect first_outcome(dinner([marco_until(30), late_priya])) == "19:52:16"
}

test "a soufflé is made for the bin if no later cook could make one in time" {
  expect first_outcome(dinner([marco_until(25)])) == "no_cook, 1 remade"
  too_late = Shift { ..priya, start: clock(20, 22) }
  expect first_outcome(dinner([marco_until(25), too_late])) == "walked_out, 1 remade"
}

test "a soufflé is left to a later cook if the clearing is what takes too long" {
  evening = Evening {
    ..dinner([marco_until(38), late_priya]),
    house: House { clearing: 13 * minute },
  }

  expect first_outcome(evening) == "20:04:16"
}

// Marco is in all evening, and no other cook is to come.
fn with_clearing(clearing: Seconds) -> Evening {
  Evening { ..dinner([marco]), house: House { clearing } }
}

test "with no cook to come, a soufflé that the house's own timing spoils is remade" {
  expect first_outcome(with_clearing(13 * minute)) == "20:21:52, 1 remade"
}

test "a soufflé that outlasts the clearing is still remade if Ana isn't back in time" {
  expect first_outcome(with_clearing(9 * minute + 21)) == "20:00:37"
  expect first_outcome(with_clearing(9 * minute + 22)) == "20:21:52, 1 remade"
}

// One party has the restaurant to itself, with a waiter who is never far from the pass. Its one or
// two cooks leave at any second, so an order often only just fits.
fn lone_party(seed: u32, most_courses: Int) -> Evening? {
  var rng = random.stream(seed, 4)
  evening = brief_evening(seed)
  booking = try evening.bookings.first()
  cooks = List.filled_by(1 + rng.below(2), at => cook("cook {at}", 0, u32(10 + rng.below(50))))
  Evening {
    ..evening,
    tables: [Table { name: "only", seats: 3 }],
    bookings: [Booking { ..booking, time: 0, courses: booking.courses.first_items(most_courses) }],
    shifts: [waiter("Ana", 0, 1000)] + cooks,
    house: House { ..evening.house, picking_up: 1, tray: 3 },
  }
}

fn with_cook_from(evening: Evening, start: Int) -> Evening {
  Evening { ..evening, shifts: evening.shifts + [cook("from {start}", u32(start), 1000)] }
}

test "a cook who starts once a party would have walked out changes no course that it gets" {
  set_time_limit(120s)
  for seed in 0..20_000 {
    evening = lone_party(u32(seed), 3) else continue
    for at, course in run(evening).visits[0].courses {
      if course.served is none { break }
      walk_out = (course.due else panic("it came")) + evening.house.patience
      expect run(with_cook_from(evening, walk_out + seed % 20)).visits[0].courses[at] == course
    }
  }
}

test "a course that's served with no remake still is, whenever more cooks come in" {
  set_time_limit(120s)
  for seed in 0..20_000 {
    var evening = lone_party(u32(seed), 1) else continue
    visit = run(evening).visits[0]
    if visit.ending != :finished or not visit.remakes.is_empty() { continue }

    // The order has been taken by the tenth second.
    for start in [10 + seed % 40, 50 + seed % 30] {
      evening = with_cook_from(evening, start)
      helped = run(evening).visits[0]
      expect helped.ending == :finished and helped.remakes.is_empty()
    }
  }
}

test "no plate is made for the bin by one cook, if the next could make one that's served" {
  set_time_limit(120s)
  for seed in 0..20_000 {
    var evening = lone_party(u32(seed), 2) else continue
    [starter, main] = evening.bookings[0].courses else continue
    evening.bookings[0].courses = [Course { ..starter, eating: u32(seed % 50) }, main]
    only_waiter = evening.shifts[0]

    // Marco leaves as the first course is served, and Priya makes the second.
    evening.shifts = [only_waiter, cook("Marco", 0, 1000)]
    ordered = run(evening).visits[0].courses[0].served else continue
    evening.shifts = [only_waiter, cook("Marco", 0, u32(ordered))]
    evening = with_cook_from(evening, ordered + 1 + seed % 47)
    visit = run(evening).visits[0]
    if visit.ending != :finished or not visit.remakes.is_empty() { continue }

    evening.shifts[1].end += u32(1 + seed % 43)
    stayed_on = run(evening).visits[0]
    cleared = stayed_on.courses[0].cleared else panic("the first course was served")
    expect stayed_on.remakes.all(remake => remake.course == 0 or remake.binned >= cleared)
  }
}
