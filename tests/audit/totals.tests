// Works the overtime and the totals out again.

import ./record { Audit }
import /service/totals { Totals, add_up }

pub fn check_totals(audit: Audit) {
  audit.check_overtime()
  audit.check_counts()
}

// Overtime is the time outside a person's shifts in which they have a task, a table or dirty
// plates.
fn Audit.check_overtime(self) {
  stints = @all_stints()
  for person, sheet in @service.staff {
    shifts = @evening.shifts.filter(shift => shift.person == sheet.person)
    paid = shifts.map(shift => (Int(shift.start), Int(shift.end)))
    var busy = sheet.tasks.map(task => (task.start, task.end))
    for stint in stints {
      if stint.waiter == person { busy.push((stint.from, stint.until)) }
    }

    errands = sheet.tasks.filter(task => task.work != :cook)
    for at, task in errands {
      if task.work == :clear { busy.push((task.end, errands[at + 1].start)) }
    }

    expect sheet.overtime == seconds_in(paid + busy) - seconds_in(paid)
  }
}

// How many seconds are in at least one of these spans.
fn seconds_in(spans: [(Int, Int)]) -> Int {
  var seconds = 0, counted_until = 0
  for (start, end) in spans.sorted() {
    seconds += max(end - max(start, counted_until), 0)
    counted_until = max(counted_until, end)
  }

  seconds
}

// The totals are counted from the bookings, the plates and the bills, where they can be.
fn Audit.check_counts(self) {
  var delay = 0, late = 0, unserved = 0, missed = 0
  for id, booking in @evening.bookings {
    if booking.waiter != "" and not @was_looked_after(id) { missed += 1 }
    for course in @service.visits[id].courses {
      delay += booking.guests * course.delay
      match (course.due, course.served) {
        (some(due), some(served)) => if served > due + @evening.house.grace { late += 1 }
        else => unserved += 1
      }
    }
  }

  plates = @service.visits.flat_map(visit => visit.plates)
  bills = @service.staff.sum(sheet => sheet.tasks.count(task => task.work == :bill))
  expect add_up(@evening, @service) == Totals {
    guest_delay: delay,
    late_courses: late,
    unserved_courses: unserved,
    lost_parties: @evening.bookings.size - bills,
    cooled_plates: plates.count(plate => plate.has_cooled),
    remade_plates: @service.visits.flat_map(visit => visit.remakes).size,
    overtime: @service.staff.map(sheet => sheet.overtime).sum(),
    missed_requests: missed,
  }
}

// The waiter that it asked for had its table from the door to the bill, or to its walking out.
fn Audit.was_looked_after(self, id: Size) -> Bool {
  last_moment = @tasks_for(id, :bill).first()?.start else (@service.visits[id].left - 1)
  stints = @stints(id).filter(stint => stint.from <= last_moment)
  not stints.is_empty()
    and stints.all(stint => @service.staff[stint.waiter].person == @evening.bookings[id].waiter)
}
