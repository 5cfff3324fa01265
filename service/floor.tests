import ./bistro { bistro, clock, cook, party, waiter }
import ./evening { Shift, Station }
import ./validation { validate }

// Plays the bistro with these waiters, and with more cooks than it needs.
fn with_waiters(bookings: [Booking], waiters: [Shift] = [waiter("Wu")]) -> Service {
  run(bistro(bookings, waiters + [cook("Al"), cook("Bo"), cook("Cy")]))
}

// Lists a person's errands, each with the position of its booking.
fn Service.errands(self, person: Size) -> Text {
  @staff[person].tasks.map(task => "{task.work.name}:{task.booking}").join(" ")
}

test "a quiet evening runs on time" {
  service = with_waiters([party(clock(19), 2, ["salad salad", "steak fish"])])
  expect service.errands(0)
    == "seat:0 take_order:0 pick_up:0 serve:0 clear:0 drop_off:0 "
      + "pick_up:0 serve:0 clear:0 drop_off:0 bill:0"

  visit = service.visits[0]
  expect visit.seating == Seating { time: clock(19, 1) + 10, table: 0, waiter: 0 }
  expect visit.courses[0].served == clock(19, 20)
  expect visit.courses.map(course => course.delay) == [0, 0]
  expect visit.ending == :finished and visit.remakes.is_empty()
}

test "a wait for a table delays the first course" {
  service = with_waiters([party(clock(19, 10), 6, ["salad"]), party(clock(19), 6, ["salad"])])
  expect service.visits[0].seating?.time == service.visits[1].left + 60
  expect service.visits[0].courses[0].delay > 20 * 60 and service.visits[1].courses[0].delay == 0
}

test "a couple only gets the big table if no big party is due" {
  couple = party(clock(19), 2, ["salad"])
  big_time = each(clock(19, 30), clock(21))
  service = with_waiters([couple, couple, couple, party(big_time, 8, ["salad"])])
  expect (service.visits[2].seating?.table == 2) == (big_time == clock(21))
  expect service.visits[3].seating?.table == 2
}

expect expected_stay(party(clock(19), 2, ["salad", "steak"]), House {}) == 62 * 60

test "new parties are shared among the waiters" {
  bookings = [party(clock(19), 2, ["salad"]), party(clock(19, 3), 2, ["salad"])]
  service = with_waiters(bookings, [waiter("Wu"), waiter("Vi")])
  expect service.visits.map(visit => visit.seating?.waiter) == [0, 1]
}

test "a big table takes several trays to serve and to clear" {
  service = with_waiters([party(clock(19), 8, ["salad ".repeat(8)])])
  expect service.errands(0).contains("pick_up:0 serve:0 pick_up:0 serve:0 clear:0")
  clearing = service.staff[0].tasks.filter(task => task.work == :clear)
  expect clearing.map(task => task.end - task.start) == [60 + 6 + 15 + 6 + 60]
}

test "with no waiter, a party is never seated" {
  visit = with_waiters([party(clock(19), 2, ["salad"])], []).visits[0]
  expect visit.ending == :never_seated and visit.left == clock(20, 5)
}

test "a party that walks out frees its table" {
  service =
    run(bistro([party(clock(19), 6, ["fish"]), party(clock(20), 6, ["fish"])], [waiter("Wu")]))
  expect service.visits.map(visit => visit.ending) == [:no_cook, :no_cook]
  expect service.visits[1].seating?.time == clock(20, 6)
}

// Both are due at once. The second sits further away, so its food is ready a few seconds sooner.
fn two_couples(tray: u16) -> Service {
  couple = party(clock(19), 2, ["salad salad"])
  evening = bistro([couple, couple], [waiter("Wu"), cook("Al"), cook("Bo")])
  run(Evening {
    ..evening,
    stations: evening.stations.map(station => Station { ..station, places: 4 }),
    shifts: evening.shifts + [cook("Cy"), cook("Di")],
    house: House { tray },
  })
}

test "a waiter serves two tables in one trip, and clears both in another" {
  expect two_couples(4).errands(0).contains("pick_up:1 serve:1 serve:0 clear:1 clear:0 drop_off:0")
}

test "errands aren't combined if the plates don't fit on the tray" {
  expect two_couples(3)
    .errands(0)
    .contains("pick_up:1 serve:1 pick_up:0 serve:0 clear:1 drop_off:1")
}

test "an idle waiter carries a busy colleague's plates, but doesn't take their orders or bills" {
  bookings = [party(clock(19), 2, ["salad"]), party(clock(19, 17), 2, ["salad"])]
  evening = bistro(bookings, [waiter("Wu"), waiter("Vi", clock(19, 18)), cook("Al")])
  service = run(Evening { ..evening, house: House { seating: 240 } })

  // Wu is seating the second party when the first's food is up, and clearing for the first when the
  // second's is.
  expect service.errands(1) == "pick_up:0 serve:0 pick_up:1 serve:1"
  expect service.visits[0].courses[0].delay == 0
}

fn three_parties() -> List<Booking> { List.filled(3, party(clock(19), 2, ["salad"])) }

test "a departing waiter's tables pass to the colleagues who stay" {
  change = clock(19, 30)
  service = with_waiters(three_parties(), [
    waiter("Wu", clock(17), change),
    waiter("Vi", change),
    waiter("Xi", change),
  ])
  expect service.handovers.map(handover => (handover.table, handover.to))
    == [(0, 1), (1, 2), (2, 1)]
  expect service.handovers.all(handover => handover.time == change and handover.from == 0)
  expect service.staff[0].overtime == 0 and service.staff[0].tasks.all(task => task.end <= change)
  expect service.errands(2).contains("bill:1")
}

test "waiters who leave together don't pass tables to each other" {
  change = clock(19, 30)
  service = with_waiters(three_parties(), [
    waiter("Wu", clock(17), change),
    waiter("Vi", clock(17), change),
    waiter("Xi", change),
  ])
  expect service.handovers.map(handover => handover.to) == [2, 2, 2]
}

test "the last waiter stays to see their tables out, but seats nobody new" {
  bookings = [party(clock(19), 2, ["salad"]), party(clock(19, 15), 2, ["salad"])]
  service = with_waiters(bookings, [waiter("Wu", clock(17), clock(19, 10))])
  expect service.visits.map(visit => visit.ending) == [:finished, :never_seated]
  expect service.staff[0].overtime == service.visits[0].left - clock(19, 10)
  expect service.handovers.is_empty()
}

test "a waiter who stays on hands over as soon as a colleague arrives" {
  service = with_waiters(
    [party(clock(19), 2, ["salad"])],
    [waiter("Wu", clock(17), clock(19, 10)), waiter("Vi", clock(19, 25))],
  )
  expect service.handovers
    == [Handover { time: clock(19, 25), table: 0, booking: 0, from: 0, to: 1 }]
  expect service.staff[0].overtime == 15 * 60
}

test "a waiter keeps their tables from one shift straight into the next" {
  shifts = [
    waiter("Wu", clock(17), clock(19, 10)),
    waiter("Wu", clock(19, 10)),
    waiter("Vi", clock(19, 5)),
  ]
  service = with_waiters([party(clock(19), 2, ["salad"])], shifts)
  expect service.handovers.is_empty() and service.staff[0].overtime == 0
}

test "a waiter who is about to cook leaves a new party to a colleague" {
  change = clock(19, 31)
  shifts = [waiter("Wu", clock(17), change), cook("Wu", change), waiter("Vi", clock(19, 32))]
  service = run(bistro([party(clock(19), 2, ["salad"]), party(change - 10, 2, ["salad"])], shifts))
  expect service.staff[0].tasks.any(task => task.work == :cook and task.start == change)
  expect service.visits[1].seating?.waiter == 1
}

// Wu goes from the floor to the kitchen at 19:31, and starts at once on the second party's
// dishes. The first party wants its bill, which takes three minutes, a little before then.
fn with_wu_turning_cook(colleagues: [Shift], dishes: Str = "salad salad salad") -> Service {
  change = clock(19, 31)
  bookings = [party(clock(18, 53), 2, ["salad"]), party(clock(19, 10), 2, [dishes])]
  own = [cook("Al", clock(17), clock(19, 13)), waiter("Wu", clock(17), change), cook("Wu", change)]
  evening = bistro(bookings, own + colleagues)
  validate(evening)
  run(evening)
}

test "a waiter who is about to cook leaves their own table's bill to whoever takes it over" {
  service = with_wu_turning_cook([waiter("Vi", clock(19, 31))])
  expect not service.errands(1).contains("bill") and service.errands(2).starts_with("bill:0")
  expect service.visits[0].left == clock(19, 34) + 10
}

test "a cook who has nobody to pass their tables to sees to them once the cooking is done" {
  service = with_wu_turning_cook([])
  expect service.errands(1).contains("cook:1 cook:1 cook:1 pick_up:1 serve:1 bill:0")
  expect service.visits.all(visit => visit.ending == :finished)
}

test "a cook who still has tables sees to them while a dish cooks by itself" {
  service = with_wu_turning_cook([], "fish")
  expect service.staff[1].tasks.first_where(task => task.work == :bill)?.start == clock(19, 32)
}

test "an order that had no cook is made once a party that walks out leaves the cook free" {
  // All of Al's time goes to the first party's salads, but they give up a minute before he starts.
  bookings = [party(clock(19), 2, ["salad ".repeat(4)]), party(clock(19, 30), 2, ["salad"])]
  service = run(bistro(bookings, [waiter("Wu"), cook("Al", clock(20, 6), clock(20, 14))]))
  expect service.visits.map(visit => visit.ending) == [:walked_out, :finished]
  expect service.visits[1].plates.map(plate => plate.step_starts) == [[Int(clock(20, 6))]]
}
