// Compares two rotas for the same evening.

import ./evenings { at_random_pace, random_evening }
import /friday { one_fewer, play }
import /service/bistro { bistro, clock, cook, party, waiter }
import /service/evening { Evening, Role, Shift, Table }
import /service/floor { run }
import /service/totals { add_up }
import /service/what_if { Need }

test "a need or an absence is what changing the rota by hand gives" (seed: u32) {
  set_time_limit(120s)
  evening = random_evening(seed)
  report = play(evening)
  expect report.service == run(evening)

  if report.needs.first() is some(need) {
    extra = Shift { person: "extra", role: need.role, start: need.start, end: need.start + 1800 }
    helped = play(Evening { ..evening, shifts: evening.shifts + [extra] })
    expect helped.totals.guest_delay == report.totals.guest_delay - need.delay_saved
    expect report.needs.all(other => 0 < other.delay_saved <= need.delay_saved)
  }

  comparison = one_fewer(evening)
  expect comparison.full_rota == report.totals
  expect comparison.absences.map(absence => Int(absence.shift)).sorted()
    == List.filled_by(evening.shifts.size, at => at)
  worst = comparison.absences.first() else return
  var short = copy evening
  _ = short.shifts.remove(worst.shift)
  expect play(short).totals == worst.totals
  expect comparison.absences.all(other => other.totals.guest_delay <= worst.totals.guest_delay)
}

test "every half hour with guests in which one more person saves delay is a need" (seed: u32) {
  set_time_limit(120s)
  evening = at_random_pace(seed)
  report = play(evening)
  closing = report.service.visits.map(visit => visit.left).max() else 0
  var expected = List<Need>()
  for start in 0..closing by 1800 {
    has_guests = any id, booking in evening.bookings {
      booking.time < start + 1800 and start < report.service.visits[id].left
    }

    if not has_guests { continue }
    for role in Role.all {
      extra = Shift { person: "extra", role, start: u32(start), end: u32(start + 1800) }
      helped = Evening { ..evening, shifts: evening.shifts + [extra] }
      delay_saved = report.totals.guest_delay - add_up(helped, run(helped)).guest_delay
      if delay_saved > 0 {
        expected.push(Need { role, start: extra.start, delay_saved })
      }
    }
  }

  expect report.needs == expected.sorted_by(need => -need.delay_saved)
}

// The evening as it stands, without each shift in turn, and with nobody at all.
fn rotas_for(evening: Evening) -> List<Evening> {
  shifts = evening.shifts
  short = List.filled_by(shifts.size, at => Evening {
    ..evening,
    shifts: shifts[..at] + shifts[at + 1..],
  })

  short + [evening, Evening { ..evening, shifts: [] }]
}

test "of two rotas, the one that loses a course never gains by that course" (seed: u32) {
  evening = at_random_pace(seed)
  services = rotas_for(evening).map(rota => run(rota))
  for one in services {
    for other in services {
      // This is what `other` gains on `one` by the courses that it serves, and by no others.
      var gain = 0
      for id, booking in evening.bookings {
        for at in 0..booking.courses.size {
          (here, there) = (one.visits[id].courses[at], other.visits[id].courses[at])
          if there.served is none {
            expect there.delay >= here.delay
          } else {
            gain += (here.delay - there.delay) * booking.guests
          }
        }
      }

      expect add_up(evening, one).guest_delay - add_up(evening, other).guest_delay <= gain
    }
  }
}

test "no rota looks worse than one that feeds nobody" (seed: u32) {
  evening = at_random_pace(seed)
  closed = play(Evening { ..evening, shifts: [] }).totals
  expect closed.lost_parties == evening.bookings.size

  comparison = one_fewer(evening)
  for totals in comparison.absences.map(absence => absence.totals) + [comparison.full_rota] {
    expect totals.guest_delay <= closed.guest_delay
  }
}

test "a missing shift that loses a party ranks above one that keeps it waiting almost as long" {
  // Without Wu, the salad is served 43 minutes late. Without Al, it never comes.
  shifts = [waiter("Wu"), waiter("Vi", clock(19, 52)), cook("Al")]
  absences = one_fewer(bistro([party(clock(19), 2, ["salad"])], shifts)).absences
  expect absences.map(absence => (absence.shift, absence.totals.lost_parties))
    == [(2, 1), (0, 0), (1, 0)]
  expect absences.map(absence => absence.added_delay / (2 * 60)) == [45, 43, 0]
}

// Shifts are ranked by guest delay alone, which is why README.md says to read the lost parties too.
test "a lost party can leave its table to a larger one, which outweighs it" {
  couple = party(clock(18), 2, ["salad"])
  evening = Evening {
    ..bistro(
      [couple, party(clock(19, 10), 8, ["salad"])],
      [waiter("Wu", clock(18, 50)), waiter("Vi", clock(19, 10)), cook("Al")],
    ),
    tables: [Table { name: "only", seats: 8 }],
  }

  comparison = one_fewer(evening)
  expect comparison.full_rota.lost_parties == 0
  least_missed = comparison.absences[2]
  expect least_missed.shift == 0 and least_missed.totals.lost_parties == 1
  expect least_missed.added_delay < 0
}
