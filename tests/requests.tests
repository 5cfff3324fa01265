// Parties that ask for a waiter.

import ./evenings { brief_evening }
import ./steakhouse { ana, ben, diners, marco, steady, steakhouse }
import /friday { Report, many_fridays, one_fewer, one_friday, play }
import /service/bistro { clock, cook, time_of_day }
import /service/diary { Work }
import /service/evening { Booking, Evening, House, Seconds, Shift, Spot, Table }
import /service/what_if { Need }

fn asking(name: Str, time: Seconds = clock(19), guests: u16 = 2) -> Booking {
  Booking { ..diners(time, guests), waiter: name }
}

// The tables are 8, 10, 12 and so on metres from the pass, along one aisle.
fn room(
  bookings: [Booking],
  shifts: [Shift] = [ana, ben, marco],
  seats: [u16] = [2, 2, 2],
) -> Evening {
  tables = List.filled_by(seats.size, at => Table {
    name: "table {at}",
    seats: seats[at],
    spot: Spot { x: i16(8 + 2 * at) },
  })

  steakhouse(bookings, shifts, tables)
}

// Says who had each party seated, at which table, and when.
fn seatings(report: Report) -> List<Text> {
  report.service.visits.map(visit => {
    seating = visit.seating else return "never"
    "{report.service.staff[seating.waiter].person} {seating.table} {time_of_day(seating.time)}"
  })
}

// Names whoever did this work, booking by booking.
fn who_did(report: Report, work: Work) -> Text {
  var names = List<Text>()
  for id in 0..report.service.visits.size {
    for sheet in report.service.staff {
      if sheet.tasks.any(task => task.booking == id and task.work == work) {
        names.push(sheet.person)
      }
    }
  }

  names.join(" ")
}

// One waiter does everything for a couple booked for 19:00, and it all runs on time.
fn expect_all_done_by(report: Report, name: Str) {
  visit = report.service.visits[0]
  expect seatings(report) == ["{name} 0 19:01:08"]
  expect who_did(report, :take_order) == name and who_did(report, :bill) == name
  expect visit.courses[0].served == clock(19, 20) and time_of_day(visit.left) == "19:49:31"
  expect report.service.handovers.is_empty()
  for sheet in report.service.staff {
    expect sheet.person == name or sheet.person == "Marco" or sheet.tasks.is_empty()
  }
}

test "a couple who ask for Ben have him from the door to the bill" {
  report = play(room([asking("Ben")]))
  expect_all_done_by(report, "Ben")
  expect report.totals.missed_requests == 0
}

test "an empty name is no request" {
  report = play(room([asking("")]))
  expect_all_done_by(report, "Ana")
  expect report.totals.missed_requests == 0
}

test "a couple wait for Ben while he's busy, although Ana is free" {
  report = play(room([asking("Ben"), asking("Ben")]))
  expect seatings(report) == ["Ben 0 19:01:08", "Ben 1 19:02:10"]
  expect who_did(report, :take_order) == "Ben Ben" and who_did(report, :bill) == "Ben Ben"
  expect report.totals.missed_requests == 0
}

test "a couple who wait for Ben don't hold up the next" {
  report = play(room([asking("Ben"), asking("Ben", clock(19) + 10), asking("", clock(19) + 30)]))
  expect seatings(report) == ["Ben 0 19:01:08", "Ben 2 19:02:12", "Ana 1 19:01:40"]
  expect report.totals.missed_requests == 0
}

test "a couple don't wait for Ben's shift to start, and don't move to him when it does" {
  report = play(room([asking("Ben")], [ana, Shift { ..ben, start: clock(19, 3) }, marco]))
  expect_all_done_by(report, "Ana")
  expect report.totals.missed_requests == 1
}

test "a shift that starts as the couple come is in time" {
  report = play(room([asking("Ben")], [ana, Shift { ..ben, start: clock(19) }, marco]))
  expect_all_done_by(report, "Ben")
  expect report.totals.missed_requests == 0
}

test "anyone seats a couple who ask for a cook, or for a name that isn't on the rota" {
  report = play(room([asking(each("Marco", "Zoe", "ben"))]))
  expect_all_done_by(report, "Ana")
  expect report.totals.missed_requests == 1
}

test "with no waiter at all, a couple who ask for one are never seated" {
  report = play(room([asking("Ben")], [marco]))
  expect report.service.visits[0].ending == :never_seated
  expect report.totals.missed_requests == 1
}

test "an extra waiter may seat a couple whose own isn't in yet" {
  report = play(room([asking(each("Ben", ""))], [Shift { ..ben, start: clock(19, 30) }, marco]))
  expect seatings(report) == ["Ben 0 19:31:08"]
  expect report.needs[0] == Need { role: :waiter, start: clock(19), delay_saved: 3558 }
  expect report.totals.missed_requests == 0
}

test "a couple who are still at the door when Ben comes in are his" {
  // Ana is busy until 19:01:08, and Ben from his start until 19:01:40.
  bookings = [asking(""), asking("Ben"), asking("Ben")]
  report = play(room(bookings, [ana, Shift { ..ben, start: clock(19) + 30 }, marco]))
  expect seatings(report) == ["Ana 0 19:01:08", "Ben 1 19:01:40", "Ben 2 19:02:42"]
}

test "a couple who are still at the door when Ben's shift ends are anyone's" {
  shifts = [ana, Shift { ..ben, end: clock(19) + 30 }, marco]
  report = play(room([asking("Ben"), asking("Ben")], shifts))
  expect seatings(report) == ["Ben 0 19:01:08", "Ana 1 19:01:40"]
  expect report.totals.missed_requests == 2
}

test "a couple take their usual turn among Ben's errands" {
  // The other two come while he's taking the first order, and the one that came first goes first.
  (second, third) = each(("", "Ben"), ("Ben", ""))
  bookings = [asking("Ben"), asking(second, clock(19, 7)), asking(third, clock(19, 8))]
  report = play(room(bookings, [ben, marco]))
  expect seatings(report) == ["Ben 0 19:01:08", "Ben 1 19:09:40", "Ben 2 19:10:42"]
}

test "Ben's table is handed over when his shift ends, even though the couple asked for him" {
  report = play(room([asking("Ben")], [ana, Shift { ..ben, end: clock(19, 30) }, marco]))
  expect report.service.handovers.map(each => (each.time, each.from, each.to))
    == [(clock(19, 30), 1, 0)]
  expect who_did(report, :take_order) == "Ben" and who_did(report, :bill) == "Ana"
  expect report.totals.missed_requests == 1
}

test "the last table isn't held for a couple who wait for Ben, and their patience runs as usual" {
  bookings = [asking("Ben"), asking("Ben", clock(19) + 10), asking("", clock(19) + 30)]
  report = play(Evening { ..room(bookings, seats: [2, 2]), house: House { patience: 600 } })
  expect seatings(report) == ["Ben 0 19:01:08", "never", "Ana 1 19:01:40"]
  expect report.service.visits[1].left == clock(19, 30) + 10
  expect report.totals.missed_requests == 1
}

test "a large table is kept for a party until it comes, but not while it waits for Ben" {
  bookings = [asking("Ben"), asking("Ben", clock(19) + 30, 4), asking("", clock(19) + 10)]
  report = play(room(bookings, seats: [2, 4]))
  expect seatings(report)[2] == "Ana 1 19:01:40"
  expect seatings(report)[1].starts_with("Ben 1 ")
}

test "a large table is kept as usual for a party whose waiter is free" {
  bookings = [asking("", clock(18, 55)), asking("", clock(18, 59)), asking("Ben", clock(19), 4)]
  expect seatings(play(room(bookings, seats: [2, 4])))[2] == "Ben 1 19:01:10"
}

test "no table is held while Ben is too close to his own cooking to seat a party" {
  // He starts the first couple's steaks at 19:09, and seating would take him until 19:09:50.
  change = clock(19, 9)
  shifts = [ana, Shift { ..ben, end: change }, cook("Ben", change)]
  bookings = [asking(""), asking("Ben", change - 20, 4), asking("", change - 10)]
  report = play(room(bookings, shifts, [2, 4]))
  expect report.service.staff[1].tasks[0].start == change
  expect seatings(report)[2] == "Ana 1 19:09:52"
}

test "the last table goes to whoever came first, when Ben and Ana are both free" {
  // Ben has just brought the bill, and Ana is listed before him.
  (second, third) = each(("Ben", ""), ("Ben", "Ana"), ("", "Ben"), ("Ana", "Ben"))
  bookings = [asking("Ben"), asking(second, clock(19, 30)), asking(third, clock(19, 40))]
  report = play(room(bookings, seats: [2]))
  expect seatings(report)[1] == if second == "Ben" { "Ben 0 19:50:31" } else { "Ana 0 19:50:39" }
}

test "couples who come together are seated in their order, whichever of them asks for Ben" {
  expect seatings(play(room([asking("Ben"), asking("")]))) == ["Ben 0 19:01:08", "Ana 1 19:01:10"]
  expect seatings(play(room([asking(""), asking("Ben")]))) == ["Ana 0 19:01:08", "Ben 1 19:01:10"]
}

test "food that's ready comes before a couple who ask for Ben" {
  // The first couple's steaks are ready just as the second come, and Ben is at their table.
  report = play(room([asking("Ben"), asking("Ben", clock(19, 18) + 59)]))
  expect report.service.visits[0].courses[0].served == clock(19, 20)
  expect seatings(report)[1] == "Ben 1 19:21:02"
}

test "a handover only misses a request if it comes before Ben sets out with the bill" {
  (end, biller, missed) = each((clock(19, 46) + 23, "Ana", 1), (clock(19, 46) + 24, "Ben", 0))
  report = play(room([asking("Ben")], [ana, Shift { ..ben, end }, marco]))
  expect report.service.handovers.size == 1 and who_did(report, :bill) == biller
  expect report.totals.missed_requests == missed
}

test "a request is met if Ben stays on because nobody can take the table" {
  totals = play(room([asking("Ben")], [Shift { ..ben, end: clock(19, 30) }, marco])).totals
  expect totals.missed_requests == 0 and totals.overtime == 19 * 60 + 31
}

test "a request is missed if the table only comes to Ben, or back to him, by a handover" {
  early = Shift { ..ben, end: clock(19, 3) }
  later = [Shift { ..ana, end: clock(19, 5) }, Shift { ..ben, start: clock(19, 4) }, marco]
  report = play(room([asking("Ben")], each(later, [early] + later)))
  expect who_did(report, :take_order) == "Ben" and who_did(report, :bill) == "Ben"
  expect report.totals.missed_requests == 1
}

test "only the rota without Ben misses the request, and that doesn't move him up the ranking" {
  comparison = one_fewer(room([asking("Ben")]))
  expect comparison.full_rota.missed_requests == 0
  expect comparison.absences.map(absence => (absence.shift, absence.totals.missed_requests))
    == [(2, 0), (0, 0), (1, 1)]
}

test "Ben seats the couple on every Friday, and is safe to cut although that misses them all" {
  evening = room([asking("Ben")])
  for number in 0..20 {
    expect_all_done_by(play(one_friday(evening, steady, number)), "Ben")
  }

  outlook = many_fridays(evening, steady)
  expect outlook.full_rota.fridays.all(friday => friday.totals.missed_requests == 0)
  expect outlook.cuts.map(cut => cut.shift) == [2, 0, 1]
  for cut in outlook.cuts {
    expect cut.trial.fridays.map(friday => friday.totals.missed_requests)
      == List.filled(20, if cut.shift == 1 { 1 } else { 0 })
  }

  expect outlook.cuts[2].verdict == :safe_to_cut and outlook.cuts[2].spoiled.in_all == 0
}

test "asking for someone who never waits changes nothing but the count" (seed: u32) {
  evening = brief_evening(seed)
  waiters = evening.shifts.filter(shift => shift.role == :waiter).map(shift => shift.person)
  name = evening.shifts.first_where(shift => not waiters.has(shift.person))?.person else "stranger"
  bookings = evening.bookings.map(booking => Booking { ..booking, waiter: name })

  var expected = play(evening)
  expect expected.totals.missed_requests == 0
  expected.totals.missed_requests = bookings.size
  expect play(Evening { ..evening, bookings }) == expected
}

test "a table is kept for a party whose waiter comes free in that very second" {
  bookings = [
    asking("Ben"),
    Booking { ..diners(clock(19), 2, 27 * 60), waiter: "Ana" },
    asking("", clock(19, 40)),
    asking("Ben", clock(19, 48) + 10, 4),
  ]

  var evening = room(bookings, seats: [2, 2, 4])
  evening.tables[1].spot = evening.tables[0].spot
  expect seatings(play(evening))[2..] == ["Ana 0 19:52:31", "Ben 2 19:52:35"]
}
