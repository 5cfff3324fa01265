// Checks who seats each party, and that its table is its own, and bare when it comes.

import ./record { Audit }
import /service/visit { Visit }

pub fn check_tables(audit: Audit) {
  for id, visit in audit.service.visits {
    audit.check_table(id, visit)
    audit.check_request(id)
    audit.check_bare_table(id, visit)
    audit.check_leftovers(id, visit)
  }
}

fn Audit.check_table(self, id: Size, visit: Visit) {
  expect (visit.seating is none) == (visit.ending == :never_seated)
  seating = visit.seating else return
  opened = @tasks_for(id, :seat)[0].start
  expect opened >= @evening.bookings[id].time and @is_waiting(seating.waiter, opened)
  expect @evening.tables[seating.table].seats >= @evening.bookings[id].guests
  for other, rival in @service.visits {
    if other == id or rival.seating?.table != seating.table { continue }
    expect rival.left <= opened or visit.left <= @tasks_for(other, :seat)[0].start
  }
}

fn Audit.check_request(self, id: Size) {
  for person, sheet in @service.staff {
    for task in sheet.tasks {
      if task.booking != id or task.work != :seat { continue }
      expect (@asked_for(id, task.start) else person) == person
    }
  }
}

// Every plate that reaches a table is cleared before anyone starts to seat another party there.
fn Audit.check_bare_table(self, id: Size, visit: Visit) {
  table = visit.seating?.table else return
  clearings = @tasks_for(id, :clear)
  for other, next in @service.visits {
    if next.seating?.table != table or next.left <= visit.left { continue }
    opened = @tasks_for(other, :seat)[0].start
    for plate in visit.plates {
      expect clearings.get(plate.course) is some(task) and plate.served <= task.start
      expect clearings[plate.course].end <= opened
    }
  }
}

// What a party leaves is cleared once, by the free waiter on shift who has the fewest tables, and
// no waiter is idle while it waits.
fn Audit.check_leftovers(self, id: Size, visit: Visit) {
  cleared = @meal_clearings(id).size
  clearings = @tasks_for(id, :clear)
  clearing = clearings.get(cleared)
  expect visit.leftovers_cleared == clearing?.end
  if visit.plates.all(plate => plate.course < cleared) {
    expect clearings.size == cleared
    return
  }

  expect clearings.size <= cleared + 1
  for person, sheet in @service.staff {
    moments = [visit.left]
      + sheet.tasks.map(task => task.end)
      + @evening.shifts.map(shift => Int(shift.start))

    for time in moments {
      is_uncleared = visit.left <= time and not (clearing is some(task) and task.start <= time)
      expect not (is_uncleared and @is_idle_waiter(person, time))
    }

    task = clearing else continue
    if not sheet.tasks.has(task) { continue }
    expect task.start >= visit.left and @is_waiting(person, task.start)

    stints = @all_stints().filter(stint => stint.from <= task.start < stint.until)
    for colleague in 0..@service.staff.size {
      if not @is_idle_waiter(colleague, task.start) { continue }
      expect (stints.count(stint => stint.waiter == person), person)
        < (stints.count(stint => stint.waiter == colleague), colleague)
    }
  }
}
