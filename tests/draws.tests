// Looks at the Fridays that are drawn, and at the settings that are refused.

import ./evenings { random_evening, random_settings, with_requests }
import ./steakhouse {
  ana, couple, diners, early_cook, late_cook, marco, no_luck, steady, steakhouse,
}
import /friday { default_settings, one_friday }
import /service/bistro { clock, minute }
import /service/evening { Booking, Course, Evening }
import /service/fridays { Allowance, Luck, Settings }
import /service/validation { validate }

fn fridays(evening: Evening, settings: Settings) -> List<Evening> {
  List.filled_by(settings.fridays, number => one_friday(evening, settings, number))
}

test "the usual settings" {
  expect default_settings() == Settings {
    fridays: 100,
    luck: Luck { seed: 1, early: 5 * minute, late: 10 * minute, pace: 20, no_shows: 5 },
    allowance: Allowance { delay: 2 * minute, overtime: 30 * minute },
  }
}

test "a couple's Fridays vary within the settings, and only the seed changes them" {
  shifts = [ana, marco]
  evening = steakhouse(shifts: shifts)
  luck = Luck { early: 10 * minute, late: 30 * minute, pace: 20, no_shows: 0 }
  settings = Settings { fridays: 100, luck }
  drawn = fridays(evening, settings)
  for friday in drawn {
    [booking] = friday.bookings else panic("the couple always come")
    eating = booking.courses[0].eating
    expect clock(18, 50) <= booking.time <= clock(19, 30)
    expect 20 * minute <= eating <= 30 * minute and eating % 15 == 0
  }

  expect drawn.any(friday => friday.bookings != drawn[0].bookings)
  expect one_friday(evening, Settings { fridays: 8, luck }, 7).bookings == drawn[7].bookings
  expect one_friday(steakhouse(shifts: shifts + [late_cook]), settings, 7).bookings
    == drawn[7].bookings

  // They aren't even the same Fridays under other numbers.
  others = fridays(evening, Settings { ..settings, luck: Luck { ..luck, seed: 2 } })
  expect others.count(other => drawn.any(friday => friday.bookings == other.bookings)) < 5
}

// The items come in this many kinds, which are all about as common.
fn is_even<T: Key + Copy + Owned>(items: [T], kinds: Int) -> Bool {
  var counts = Map<T, Int>()
  for item in items { counts.increment(item) }
  share = items.size / kinds
  counts.size == kinds and counts.all((_, count) => (count - share).abs() < share / 4)
}

test "each party's draws are even, reach both ends, and are separate from the others" {
  evening = steakhouse([diners(100, 1, 100), diners(100, 2, 100)])
  settings = Settings { fridays: 10_000, luck: Luck { early: 1, late: 2, pace: 1, no_shows: 50 } }
  draws = fridays(evening, settings).map(friday => {
    List.filled_by(2, at => {
      booking = friday.bookings.first_where(each => each.guests == at + 1) else return (0, 0)
      (Int(booking.time), Int(booking.courses[0].eating))
    })
  })

  expect is_even(draws.map(pair => (pair[0].0 == 0, pair[1].0 == 0)), 4)
  came = draws.map(pair => pair[0]).filter(draw => draw.0 != 0)
  expect came.all(((time, eating)) => 99 <= time <= 102 and 99 <= eating <= 101)
  expect is_even(came, 4 * 3)

  both = draws.filter(pair => pair[0].0 != 0 and pair[1].0 != 0)
  expect is_even(both.map(pair => (pair[0].0, pair[1].0)), 4 * 4)
  expect is_even(both.map(pair => (pair[0].1, pair[1].1)), 3 * 3)
}

test "no-shows are as common as the percentage says" {
  (no_shows, fewest, most) = each((0, 0, 0), (1, 60, 140), (99, 9860, 9940), (100, 10_000, 10_000))
  drawn = fridays(steakhouse(), Settings { fridays: 10_000, luck: Luck { no_shows } })
  expect fewest <= drawn.count(friday => friday.bookings.is_empty()) <= most
}

test "the bookings and the shifts come in every order" {
  evening = steakhouse([diners(clock(19), 1), diners(clock(19), 2), diners(clock(19), 3)])
  orders = fridays(evening, Settings { fridays: 10_000, luck: no_luck }).map(friday => {
    (friday.bookings.map(booking => booking.guests), friday.shifts.map(shift => shift.person))
  })

  expect is_even(orders, 6 * 6)
}

fn at_pace(booking: Booking, pace: Int) -> List<Course> {
  booking.courses.map(course => Course { ..course, eating: u32(course.eating * pace / 100) })
}

test "a Friday is a sensible evening, which differs only as the settings allow" (seed: u32) {
  evening = random_evening(seed)
  settings = random_settings(evening, seed)
  luck = settings.luck
  for friday in fridays(evening, settings) {
    validate(friday)
    expect Evening { ..friday, bookings: evening.bookings, shifts: evening.shifts } == evening
    expect friday.shifts.sorted_by(shift => (shift.person[..], shift.start)) == evening.shifts
    expect Set.of(friday.bookings.map(came => came.name)).size == friday.bookings.size
    for came in friday.bookings {
      booked = evening.bookings.first_where(each => each.name == came.name) else panic("unbooked")
      expect came.guests == booked.guests
      expect booked.time - luck.early <= came.time <= booked.time + luck.late
      expect any pace in 100 - luck.pace..=100 + luck.pace { came.courses == at_pace(booked, pace) }
    }
  }
}

test "cutting a shift changes nothing else about a Friday" (seed: u32) {
  evening = random_evening(seed)
  settings = random_settings(evening, seed)
  for number, friday in fridays(evening, settings) {
    for at, cut in evening.shifts {
      expect one_friday(evening, settings, number, at)
        == Evening { ..friday, shifts: friday.shifts.filter(shift => shift != cut) }
    }

    other = Settings { fridays: number + 1, luck: settings.luck }
    expect one_friday(Evening { ..evening, shifts: [] }, other, number).bookings == friday.bookings
  }
}

test "a party keeps its request, and that changes no draw" (seed: u32) {
  plain = random_evening(seed)
  asking = with_requests(plain, seed)
  settings = random_settings(plain, seed)
  for number, friday in fridays(plain, settings) {
    bookings = friday.bookings.map(came => {
      booked = asking.bookings.first_where(each => each.name == came.name) else panic("unbooked")
      Booking { ..came, waiter: booked.waiter }
    })

    expect one_friday(asking, settings, number) == Evening { ..friday, bookings }
  }
}

fn refusal(evening: Evening, settings: Settings, number: Int = 0, without: Int? = none) -> Text {
  _ = one_friday(evening, settings, number, without) catch problem { return "{problem}" }
  "accepted"
}

test "settings that are out of range are refused" {
  evening = steakhouse()
  expect refusal(evening, Settings { fridays: 0 })
    == "settings.fridays: 0 isn't between 1 and 10000"
  expect refusal(evening, Settings { fridays: 10_001 })
    == "settings.fridays: 10001 isn't between 1 and 10000"

  percent = each(-1, 101)
  expect refusal(evening, Settings { luck: Luck { no_shows: percent } })
    == "settings.no_shows: {percent} isn't between 0 and 100"
  expect refusal(evening, Settings { luck: Luck { pace: percent } })
    == "settings.pace: {percent} isn't between 0 and 100"

  luck = Luck { seed: each(Int.min_value(), Int.max_value()), pace: 100, no_shows: 0 }
  expect refusal(evening, Settings { fridays: each(1, 10_000), luck }) == "accepted"
}

test "a Friday or a shift that doesn't exist is refused" {
  expect refusal(steakhouse(), steady, 20) == "friday: 20 isn't between 0 and 19"
  expect refusal(steakhouse(), steady, -1) == "friday: -1 isn't between 0 and 19"
  expect refusal(steakhouse(), steady, 0, 3) == "shifts[3]: doesn't exist"
  expect refusal(steakhouse(), steady, 0, -1) == "shifts[-1]: doesn't exist"
  expect refusal(steakhouse(), steady, 19, 2) == "accepted"
}

test "a booking that could be drawn out of range is refused, whatever is drawn" {
  settings = Settings { luck: Luck { seed: each(0..5), no_shows: each(0, 100) } }
  second = each(
    (diners(clock(0, 4), 2), "bookings[1]: could arrive before the day begins"),
    (diners(clock(0, 5), 2), "accepted"),
    (diners(u32.max_value() - 599, 2), "bookings[1]: could arrive after the latest time"),
    (diners(u32.max_value() - 600, 2), "accepted"),
    // A fifth more than these is 2^32 + 0.8 and 2^32 - 0.4.
    (diners(clock(19), 2, 3_579_139_414), "bookings[1]: could eat for more than the longest time"),
    (diners(clock(19), 2, 3_579_139_413), "accepted"),
    (diners(clock(19), 5), "bookings[1]: needs a table for 5, and there's none"),
  )

  expect refusal(steakhouse([couple, second.0]), settings) == second.1
}

test "a bad shift is refused even if it's the one that's cut" {
  expect refusal(steakhouse(shifts: [ana, early_cook, early_cook]), steady, 0, 2)
    == "shifts[2]: overlaps another shift for Marco"
}
