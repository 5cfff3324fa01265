// Tickets that come in when one cook is about to leave, and another is yet to start.

import random
import ./evenings { brief_evening }
import ./steakhouse { grilled, ordering, outcome, steakhouse }
import /friday { many_fridays, play }
import /service/bistro { clock, cook, minute, waiter }
import /service/evening { Booking, Dish, Evening, House, Seconds, Shift, Step, Table }
import /service/floor { run }
import /service/fridays { Luck, Settings }

const priya = cook("Priya", clock(18), clock(23))

// A couple have a pie and a steak. They only both fit before Marco leaves if he starts the steak
// first.
fn lunch(time: Seconds, later: [Shift]) -> Evening {
  steps: List<Step> = [
    Step { station: "grill", hands_on: minute, unattended: 8 * minute },
    Step { station: "grill", hands_on: minute },
  ]

  shifts = [waiter("Ana", clock(11), clock(23)), cook("Marco", clock(11), clock(15))] + later
  Evening {
    ..steakhouse([ordering(time, 2, ["pie steak"])], shifts),
    menu: [
      grilled("pie", 2 * minute, 12 * minute, 8 * minute),
      Dish { name: "steak", steps, hold_limit: 8 * minute },
    ],
  }
}

fn first_outcome(evening: Evening) -> Text { outcome(play(evening).service.visits[0]) }

test "a later cook doesn't spoil a lunch that just fits" {
  (minutes, served) = each((39, "15:02:39"), (40, "15:04:39"), (41, "15:05:39"))
  later: List<Shift> = each(
    [],
    [priya],
    [Shift { ..priya, person: "Marco" }],
    [Shift { ..priya, start: clock(15, 30) }],
    [
      Shift { ..priya, start: clock(15, 17) },
      Shift { ..priya, person: "Jonas", start: clock(15, 30) },
    ],
  )

  expect first_outcome(lunch(clock(14, minutes), later)) == served
}

test "a later cook still finishes a dish, if that spoils nothing" {
  evening = lunch(clock(14, 40), [Shift { ..priya, start: clock(15, 10) }])
  expect first_outcome(evening) == "15:12:01"
}

test "the only waiter and the only lunch cook are needed" {
  settings = Settings { luck: Luck { early: 0, late: 0 } }
  cuts = many_fridays(lunch(clock(14, 40), [priya]), settings).cuts
  expect cuts.map(cut => (cut.shift, cut.verdict, cut.spoiled.in_all))
    == [(0, :needed, 97), (1, :needed, 97), (2, :safe_to_cut, 0)]
}

// One party has the restaurant to itself, with a waiter who is never far from the pass. Its one or
// two cooks leave at any second, so an order often only just fits.
fn lone_party(seed: u32, most_courses: Int) -> Evening? {
  var rng = random.stream(seed, 4)
  evening = brief_evening(seed)
  booking = try evening.bookings.first()
  cooks = List.filled_by(1 + rng.below(2), at => cook("cook {at}", 0, u32(10 + rng.below(50))))
  Evening {
    ..evening,
    tables: [Table { name: "only", seats: 3 }],
    bookings: [Booking { ..booking, time: 0, courses: booking.courses.first_items(most_courses) }],
    shifts: [waiter("Ana", 0, 1000)] + cooks,
    house: House { ..evening.house, picking_up: 1, tray: 3 },
  }
}

fn with_cook_from(evening: Evening, start: Int) -> Evening {
  Evening { ..evening, shifts: evening.shifts + [cook("from {start}", u32(start), 1000)] }
}

test "a cook who starts once a party would have walked out changes no course that it gets" {
  set_time_limit(120s)
  for seed in 0..20_000 {
    evening = lone_party(u32(seed), 3) else continue
    for at, course in run(evening).visits[0].courses {
      if course.served is none { break }
      walk_out = (course.due else panic("it came")) + evening.house.patience
      expect run(with_cook_from(evening, walk_out + seed % 20)).visits[0].courses[at] == course
    }
  }
}

test "a course that's served with no remake still is, whenever more cooks come in" {
  set_time_limit(120s)
  for seed in 0..20_000 {
    var evening = lone_party(u32(seed), 1) else continue
    visit = run(evening).visits[0]
    if visit.ending != :finished or not visit.remakes.is_empty() { continue }

    // The order has been taken by the tenth second.
    for start in [10 + seed % 40, 50 + seed % 30] {
      evening = with_cook_from(evening, start)
      helped = run(evening).visits[0]
      expect helped.ending == :finished and helped.remakes.is_empty()
    }
  }
}
