// The rules in NOTES.md that are proved of every service, in terms of the evening and the report.

part of floor

pub spec fn Service.keeps_the_rules(self, evening: Evening) -> Bool {
  @accounts_for(evening)
    and @has_one_party_to_a_table()
    and @has_one_task_at_a_time(evening)
    and every visit in @visits {
      visit.has_courses_in_turn()
        and visit.clears_whole_courses()
        and visit.has_only_fresh_plates(evening.menu)
    }
}

// There's one visit for each booking, in the same order.
pub spec fn Service.accounts_for(self, evening: Evening) -> Bool {
  @visits.size == evening.bookings.size
    and every id, visit in @visits { visit.accounts_for(evening.bookings[id], evening.house) }
}

// Each person on the rota has one timesheet, however many shifts they work, and its tasks don't
// overlap.
pub spec fn Service.has_one_task_at_a_time(self, evening: Evening) -> Bool {
  @staff.all_distinct(sheet => sheet.person)
    and (every shift in evening.shifts {
      any sheet in @staff { sheet.person == shift.person }
    })
    and every sheet in @staff { one_at_a_time(sheet.tasks) }
}

// Of any two parties at one table, one has left by the time that the other is seated.
pub spec fn Service.has_one_party_to_a_table(self) -> Bool {
  every id, visit in @visits {
    every other_id, other in @visits {
      id == other_id or take_turns(visit.seating, visit.left, other.seating, other.left)
    }
  }
}

spec fn take_turns(one: Seating?, one_left: Int?, other: Seating?, other_left: Int?) -> Bool {
  if one is some(a) and other is some(b) and a.table == b.table {
    (one_left is some(left) and left <= b.time) or (other_left is some(left) and left <= a.time)
  }
}
