// A slow model of the door, which says at each moment who should have been given a table.

import ./record { Audit }
import /service/floor { expected_stay }
import /service/seating { best_fit }
import /tests/evenings { brief_evening, random_evening, with_two_table_sizes }

pub fn check_door(audit: Audit) {
  audit.check_nobody_waits()
  audit.check_larger_tables()
}

// No party stands at the door while there's a table that it may have and an idle waiter who may
// seat it. Nor does it lose a table of its size to a later party while its own waiter is idle.
fn Audit.check_nobody_waits(self) {
  bookings = @evening.bookings
  tables = @evening.tables
  visits = @service.visits
  opened = @openings()
  fits = bookings.map(booking => best_fit(tables, booking.guests))
  moments = bookings.map(booking => Int(booking.time))
    + visits.map(visit => visit.left)
    + @evening.shifts.flat_map(shift => [Int(shift.start), Int(shift.end)])
    + @service.staff.flat_map(sheet => sheet.tasks.map(task => task.end))

  for time in Set.of(moments) {
    unseated =
      List.filled_by(visits.size, id => id).filter(id => time < (opened[id] else visits[id].left))
    for id in unseated {
      if time < bookings[id].time { continue }
      if @asked_for(id, time) is some(waiter) {
        if not @is_idle_waiter(waiter, time) { continue }
        for other, visit in visits {
          if opened[other] == time and visit.seating is some(seating) {
            expect tables[seating.table].seats != fits[id]
              or (bookings[other].time, other) < (bookings[id].time, id)
          }
        }
      } else if not any person in 0..@service.staff.size { @is_idle_waiter(person, time) } {
        continue
      }

      for at, table in tables {
        if table.seats < bookings[id].guests or @party_at(at, opened, time) is not none { continue }
        expect table.seats > fits[id] and @would_be_missed(at, id, opened, time)
      }
    }
  }
}

// No party gets a larger table than it needs if another would then find none. This skips one that
// was seated in the same second as another, since the report doesn't say which went first.
fn Audit.check_larger_tables(self) {
  opened = @openings()
  for id, visit in @service.visits {
    table = visit.seating?.table else continue
    time = opened[id] else panic("it was seated")
    if opened.count(other => other == time) > 1 { continue }
    expect @evening.tables[table].seats == best_fit(@evening.tables, @evening.bookings[id].guests)
      or not @would_be_missed(table, id, opened, time)
  }
}

// When a waiter set out to seat each party.
fn Audit.openings(self) -> List<Int?> {
  List.filled_by(@service.visits.size, id => @tasks_for(id, :seat).first()?.start)
}

// Whether a party of a table's size would find none, if another had that one from this time on.
// It seats each party that's due during that meal, or that anyone could seat now, in turn.
fn Audit.would_be_missed(self, table: Size, id: Size, opened: [Int?], time: Int) -> Bool {
  bookings = @evening.bookings
  seats = @evening.tables[table].seats
  stays = bookings.map(booking => expected_stay(booking, @evening.house))

  var free_from = List<Int>()
  for at, other in @evening.tables {
    if at == table or other.seats != seats { continue }
    holder = @party_at(at, opened, time) else {
      free_from.push(time)
      continue
    }

    due_back = (opened[holder] else panic("it was seated")) + stays[holder]
    if due_back > time { free_from.push(due_back) }
  }

  due = List.filled_by(bookings.size, other => other).filter(other => {
    best_fit(@evening.tables, bookings[other].guests) == seats
      and time < (opened[other] else @service.visits[other].left)
      and bookings[other].time < time + stays[id]
      and (time < bookings[other].time or @asked_for(other, time) is none)
  })

  for other in due.sorted_by(other => bookings[other].time) {
    comes = max(time, bookings[other].time)
    found = free_from.find_where(from => from <= comes) else return true
    free_from[found] = comes + stays[other]
  }

  false
}

// Who has a table, or has left plates on it, given when a waiter set out to seat each party.
fn Audit.party_at(self, table: Size, opened: [Int?], time: Int) -> Size? {
  for id, visit in @service.visits {
    if visit.seating?.table != table or not (opened[id] is some(start) and start <= time) {
      continue
    }

    is_bare = visit.plates.all(plate => visit.courses[plate.course].cleared is not none)
    freed: Int? = if is_bare { visit.left } else { visit.leftovers_cleared }
    if not (freed is some(end) and end <= time) { return id }
  }

  none
}

test "a larger table is kept just when a party of its size would otherwise find none" {
  set_time_limit(120s)
  for seed in 0..1000 {
    for evening in [random_evening(u32(seed)), brief_evening(u32(seed))] {
      check_door(Audit(with_two_table_sizes(evening)))
    }
  }
}
