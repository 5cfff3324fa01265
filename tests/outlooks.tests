// Plays many Fridays of evenings whose answers can be worked out by hand.

import ./steakhouse {
  ana, couple, diners, early_cook, late_cook, marco, no_luck, steady, steakhouse,
}
import /friday { many_fridays, one_friday }
import /service/bistro { bistro, clock, cook, minute, party, waiter }
import /service/evening { Booking, Evening, House, Shift, Table }
import /service/fridays { Allowance, Luck, Settings }
import /service/totals { Totals }
import /service/validation { Problem }
import /service/verdicts { AddedDelay, AverageNeed, Outcome, Spoiled }

fn always_adds(delay: Int) -> AddedDelay {
  AddedDelay { average: F64(delay), low: delay, high: delay, worst_friday: 0 }
}

fn spoils(
  in_all: Int,
  by_delay: Int = 0,
  by_lost_guests: Int = 0,
  by_overtime: Int = 0,
) -> Spoiled {
  Spoiled { in_all, by_delay, by_lost_guests, by_overtime }
}

test "the only waiter and the early cook are needed, and the late cook isn't" {
  outlook = many_fridays(steakhouse(), steady)
  expect outlook.full_rota.average_delay == 0.0 and outlook.needs.is_empty()
  expect outlook.full_rota.fridays
    == List.filled(20, Outcome { totals: Totals {}, guests: 2, lost_guests: 0 })

  expect outlook.cuts.map(cut => (cut.shift, cut.added_delay, cut.spoiled, cut.verdict)) == [
    (0, always_adds(5400), spoils(20, by_delay: 20, by_lost_guests: 20), :needed),
    (1, always_adds(2522), spoils(20, by_delay: 20), :needed),
    (2, always_adds(0), spoils(0), :safe_to_cut),
  ]

  expect outlook.cuts[0].trial.fridays.map(friday => friday.lost_guests) == List.filled(20, 2)
}

test "a delay of just the allowance spoils nothing" {
  delay = u32(each(21 * minute, 21 * minute + 1))
  cut = many_fridays(steakhouse(), Settings { ..steady, allowance: Allowance { delay } }).cuts[1]
  expect cut.shift == 1 and cut.verdict == if delay == 21 * minute { :needed } else { :safe_to_cut }
}

test "shifts that are missed equally are in the caller's order" {
  outlook = many_fridays(steakhouse(shifts: each([ana, late_cook], [late_cook, ana])), steady)
  expect outlook.full_rota.average_delay == 2522.0
  expect outlook.cuts.map(cut => (cut.shift, cut.added_delay))
    == [(0, always_adds(2878)), (1, always_adds(2878))]
}

test "a cook is needed until the late one comes in, and a little after" {
  expect many_fridays(steakhouse(shifts: [ana, late_cook]), steady).needs == [
    AverageNeed { role: :cook, start: clock(19), delay_saved: 2522.0, fridays_helped: 20 },
    AverageNeed { role: :cook, start: clock(19, 30), delay_saved: 120.0, fridays_helped: 20 },
  ]
}

test "a need is averaged over the Fridays with no guests too" {
  settings = Settings { fridays: 100, luck: Luck { ..no_luck, no_shows: 70 } }
  outlook = many_fridays(steakhouse(shifts: [ana, late_cook]), settings)
  came = outlook.full_rota.fridays.count(friday => friday.guests > 0)
  expect 0 < came < 100
  expect outlook.needs[0].delay_saved == F64(2522 * came) / 100.0
  expect outlook.needs[0].fridays_helped == came
}

test "needs that save the same go earliest first, and then cook" {
  // Nobody can make the salad, and Wu isn't on shift to seat the party that wants fish.
  shifts = [
    waiter("Wu", clock(17), clock(17, 55)),
    Shift { ..cook("Al", clock(15)), stations: ["stove"] },
  ]
  salad = party(clock(17, 50), 2, ["salad"])
  at_once = many_fridays(bistro([party(clock(18), 2, ["fish"]), salad], shifts), steady).needs
  expect at_once[..2].map(need => (need.role, need.start, need.delay_saved))
    == [(:cook, clock(18), 5400.0), (:waiter, clock(18), 5400.0)]

  in_turn = many_fridays(bistro([salad, party(clock(15), 2, ["fish"])], shifts), steady).needs
  expect in_turn[..2].map(need => (need.role, need.start, need.delay_saved))
    == [(:waiter, clock(15), 5400.0), (:cook, clock(18), 5400.0)]
}

test "a shift can be needed for overtime alone" {
  evening = steakhouse(shifts: [
    waiter("Ana", clock(18), clock(19, 15)),
    waiter("Ben", clock(19, 15), clock(22)),
    early_cook,
  ])

  overtime: u32 = 34 * minute + 31
  last = many_fridays(evening, steady).cuts[2]
  expect last.shift == 1 and last.added_delay == always_adds(0)
  expect last.trial.fridays.all(friday => friday.totals.overtime == overtime)
  expect last.spoiled == spoils(20, by_overtime: 20) and last.verdict == :needed

  lenient = Settings { ..steady, allowance: Allowance { overtime } }
  expect many_fridays(evening, lenient).cuts[2].verdict == :safe_to_cut
}

test "a shift whose cut lowers the delay by losing guests is needed" {
  evening = steakhouse(
    [diners(clock(18), 2, 90 * minute), diners(clock(19, 30), 4)],
    [ana, cook("Marco", clock(17), clock(19)), cook("Priya", clock(19), clock(23))],
  )

  outlook = many_fridays(evening, steady)
  expect outlook.full_rota.average_delay == 6248.0
  last = outlook.cuts[2]
  expect last.shift == 1 and last.trial.average_delay == 5764.0
  expect last.added_delay == always_adds(-484)
  expect last.spoiled == spoils(20, by_lost_guests: 20) and last.verdict == :needed
}

test "a party that's early or late is due from when it comes" {
  evening = steakhouse(shifts: [ana, marco])
  luck = Luck { early: 10 * minute, late: 30 * minute, pace: 20, no_shows: 0 }
  fridays = many_fridays(evening, Settings { fridays: 100, luck }).full_rota.fridays
  expect fridays.map(friday => friday.totals.guest_delay) == List.filled(100, 0)
}

test "a shift that's only missed when the couple come is too close to call" {
  settings = Settings { fridays: 1000, luck: Luck { ..no_luck, no_shows: 70 } }
  came =
    List.filled_by(1000, number => one_friday(steakhouse(), settings, number).bookings == [couple])
  count = came.count(did => did)
  expect 230 <= count <= 370

  cuts = many_fridays(steakhouse(), settings).cuts
  expect cuts.map(cut => (cut.shift, cut.spoiled.in_all, cut.verdict))
    == [(0, count, :too_close_to_call), (1, count, :too_close_to_call), (2, 0, :safe_to_cut)]
  for cut in cuts[..2] {
    expect cut.trial.fridays.map(friday => friday.totals.guest_delay > 0) == came
  }

  added = cuts[0].added_delay
  expect added.low == 0 and added.high == 5400 and added.worst_friday == came.find(true)
}

test "every shift is safe to cut if nobody comes" {
  settings = Settings { fridays: 1000, luck: Luck { ..no_luck, no_shows: 100 } }
  outlook = many_fridays(steakhouse(), settings)
  expect outlook.full_rota.average_delay == 0.0 and outlook.needs.is_empty()
  expect outlook.full_rota.fridays
    == List.filled(1000, Outcome { totals: Totals {}, guests: 0, lost_guests: 0 })

  expect outlook.cuts.map(cut => Int(cut.shift)) == [0, 1, 2]
  for cut in outlook.cuts {
    expect cut.trial == outlook.full_rota and cut.added_delay == always_adds(0)
    expect cut.spoiled == spoils(0) and cut.verdict == :safe_to_cut
  }
}

test "what's refused for one Friday is refused for many" {
  expect many_fridays(steakhouse(), Settings { fridays: each(0, 10_001) }) fails Problem {
    place: "settings.fridays",
    ..,
  }

  expect many_fridays(steakhouse(), Settings { luck: Luck { no_shows: 101 } }) fails Problem {
    place: "settings.no_shows",
    ..,
  }

  settings = Settings { luck: Luck { no_shows: 100 } }
  expect many_fridays(steakhouse([couple, diners(clock(0, 4), 2)]), settings) fails Problem {
    place: "bookings[1]",
    ..,
  }

  expect many_fridays(steakhouse([diners(clock(0, 5), 2)]), Settings {}).cuts.size == 3
}

test "delays can be averaged even if their sum is too large for an Int" {
  one = diners(u32.max_value(), 1)
  crowd = Booking { ..one, guests: u16.max_value(), courses: List.filled(4, one.courses[0]) }
  evening = Evening {
    ..steakhouse([crowd, crowd], []),
    tables: [Table { name: "banquet", seats: u16.max_value() }],
    house: House { patience: 1 << 31 },
  }

  outlook = many_fridays(evening, Settings { ..steady, fridays: 10_000 })
  expect outlook.full_rota.average_delay == F64(8 * 65_535 * (1 << 31))
}
