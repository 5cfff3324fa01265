import ./service/bistro { bistro, clock, cook, party, waiter }
import ./service/evening { House }

test "an evening that makes no sense is refused" {
  expect play(bistro([party(clock(19), 2, ["pie"])], [])) fails Problem { place: "bookings[0]", .. }
}

test "an empty evening has nothing to report" {
  report = play(Evening { tables: [], stations: [], menu: [], bookings: [], shifts: [] })
  expect report.totals == Totals {} and report.service.visits.is_empty()
}

test "a delay counts once for each guest, and is late if it's past the grace" {
  // The salad is ready at 19:27. Fetching and serving it takes 6 + 15 + 6 + 30 seconds.
  evening = bistro([party(clock(19), 3, ["salad"])], [waiter("Wu"), cook("Al", clock(19, 25))])
  expect play(evening).totals == Totals { guest_delay: 3 * 477, late_courses: 1 }
  expect play(Evening { ..evening, house: House { grace: 477 } }).totals.late_courses == 0
}

test "a party that's never fed counts in full" {
  totals = play(bistro([party(clock(19), 3, ["salad", "fish"])], [])).totals
  expect totals == Totals { guest_delay: 3 * 2 * 2700, unserved_courses: 2, lost_parties: 1 }
}

test "plates cool, and then are remade, while the only waiter is busy" {
  bookings = [party(clock(19), 2, ["fish"]), party(clock(19, 13), 2, ["salad"])]
  evening = bistro(bookings, [waiter("Wu"), cook("Al")])

  // Taking the second order keeps the waiter from 19:19 to 19:22, or to 19:26.
  slow = play(Evening { ..evening, house: House { choosing: 280, ordering: 180 } }).totals
  expect slow.cooled_plates == 1 and slow.remade_plates == 0

  slower = play(Evening { ..evening, house: House { choosing: 280, ordering: 420 } }).totals
  expect slower.cooled_plates == 0 and slower.remade_plates == 1
}

test "the greatest need is the half hour before a late cook comes in" {
  report = play(bistro([party(clock(19), 3, ["salad"])], [waiter("Wu"), cook("Al", clock(19, 25))]))
  expect report.needs == [Need { role: :cook, start: clock(19), delay_saved: 3 * 477 }]
}

test "a gap between waiters shows as a need for a waiter" {
  shifts = [waiter("Wu", clock(17), clock(20)), waiter("Vi", clock(20, 30)), cook("Al")]
  report = play(bistro([party(clock(18), 2, ["salad"]), party(clock(20), 2, ["salad"])], shifts))
  expect report.needs.map(need => (need.role, need.start)) == [(:waiter, clock(20))]
}

test "an evening that runs on time needs nobody" {
  expect play(bistro([party(clock(19), 2, ["fish"])], [waiter("Wu"), cook("Al")])).needs.is_empty()
}

test "the shift that's missed most comes first, and one that isn't missed comes last" {
  shifts = [
    waiter("Lunch", clock(11), clock(15)),
    waiter("Early", clock(17), clock(19, 30)),
    waiter("Late", clock(19, 30)),
    cook("Al"),
  ]

  absences = one_fewer(bistro([party(clock(19), 2, ["fish"])], shifts)).absences
  expect absences.map(absence => shifts[absence.shift].person) == ["Al", "Early", "Late", "Lunch"]
  expect absences[0].added_delay == 2 * 2700 and absences[1].totals.late_courses == 1
  expect absences[2].added_delay == 0 and absences[2].totals.overtime > 0
  expect absences[3].totals == Totals {}
}

test "a booking at the very end of time is played" {
  evening = bistro([party(u32.max_value(), 2, ["fish"])], [waiter("Wu", 0, u32.max_value())])
  expect play(evening).totals.lost_parties == 1
}
