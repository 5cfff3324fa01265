// The rules in NOTES.md that are proved of every service, in terms of the evening and the report.

part of floor

pub spec fn Service.keeps_the_rules(self, evening: Evening) -> Bool {
  @accounts_for(evening)
    and @has_one_party_to_a_table()
    and @seats_parties_at_bare_tables()
    and @never_overfills_a_station(evening)
    and @hands_over_rightly(evening)
    and @never_leaves_a_table_behind(evening)
    and @has_one_task_at_a_time(evening)
    and @respects_requests(evening)
    and every visit in @visits {
      visit.has_courses_in_turn()
        and visit.clears_whole_courses()
        and visit.is_cleared_up_after_leaving()
        and visit.is_served_during_its_stay()
        and visit.has_only_fresh_plates(evening.menu)
        and visit.has_soonest_plates_first(evening.menu)
    }
}

// There's one visit for each booking, in the same order.
pub spec fn Service.accounts_for(self, evening: Evening) -> Bool {
  @visits.size == evening.bookings.size
    and every id, visit in @visits { visit.accounts_for(evening.bookings[id], evening.house) }
}

// Each person on the rota has one timesheet, however many shifts they work, and its tasks don't
// overlap.
pub spec fn Service.has_one_task_at_a_time(self, evening: Evening) -> Bool {
  @staff.all_distinct(sheet => sheet.person)
    and (every shift in evening.shifts {
      any sheet in @staff { sheet.person == shift.person }
    })
    and every sheet in @staff { one_at_a_time(sheet.tasks) }
}

// While the waiter that a party asked for is on a waiting shift, nobody else starts to seat it.
pub spec fn Service.respects_requests(self, evening: Evening) -> Bool {
  every sheet in @staff {
    every task in sheet.tasks {
      if task.work == :seat {
        may_start_seating(evening, sheet.person, task.booking, task.start)
      }
    }
  }
}

spec fn may_start_seating(evening: Evening, person: Text, id: Size, time: Int) -> Bool {
  if evening.bookings.get(id) is some(booking)
      and not booking.waiter.is_empty()
      and any shift in evening.shifts {
        shift.person == booking.waiter and shift.is_waiting_at(time)
      } {
    person == booking.waiter
  }
}

// Of any two parties at one table, one has left by the time that the other is seated.
pub spec fn Service.has_one_party_to_a_table(self) -> Bool {
  every id, visit in @visits {
    every other_id, other in @visits {
      id == other_id or take_turns(visit.seating, visit.left, other.seating, other.left)
    }
  }
}

// By then, every plate that it was served has been cleared too.
pub spec fn Service.seats_parties_at_bare_tables(self) -> Bool {
  every id, visit in @visits {
    every other_id, other in @visits {
      id == other_id or take_turns(visit.seating, visit.vacated(), other.seating, other.vacated())
    }
  }
}

spec fn take_turns(one: Seating?, one_left: Int?, other: Seating?, other_left: Int?) -> Bool {
  if one is some(a) and other is some(b) and a.table == b.table {
    (one_left is some(left) and left <= b.time) or (other_left is some(left) and left <= a.time)
  }
}

// At no time are more steps under way at a station than it has places.
pub spec fn Service.never_overfills_a_station(self, evening: Evening) -> Bool {
  every station in evening.stations {
    every time: Int {
      @visits.sum(visit => load_of(visit.plates, visit.remakes, evening.menu, station.name, time))
        <= station.places
    }
  }
}

// A handover takes an open table from the waiter who had it, who is off shift, and gives it to one
// who is on. No table is given to two at once.
pub spec fn Service.hands_over_rightly(self, evening: Evening) -> Bool {
  @handovers.all_distinct(handover => (handover.booking, handover.time))
    and every handover in @handovers {
      @visits.get(handover.booking) is some(visit)
        and visit.seating is some(seating)
        and passes_on(handover, @handovers, seating, visit.left)
        and not @is_waiting(evening, handover.from, handover.time)
        and @is_waiting(evening, handover.to, handover.time)
    }
}

spec fn passes_on(handover: Handover, all: [Handover], seating: Seating, left: Int?) -> Bool {
  handover.table == seating.table
    and (if left is some(time) { handover.time < time })
    and handover.from == waiter_at(all, handover.booking, seating.waiter, handover.time - 1)
    and handover.to == waiter_at(all, handover.booking, seating.waiter, handover.time)
}

// At each second that a party is seated, its table's waiter is on shift, unless no waiter is.
pub spec fn Service.never_leaves_a_table_behind(self, evening: Evening) -> Bool {
  every id, visit in @visits {
    if visit.seating is some(seating) {
      every time in seating.time..visit.left {
        if any shift in evening.shifts { shift.is_waiting_at(time) } {
          @is_waiting(evening, waiter_at(@handovers, id, seating.waiter, time), time)
        }
      }
    }
  }
}

spec fn Service.is_waiting(self, evening: Evening, person: Size, time: Int) -> Bool {
  @staff.get(person) is some(sheet)
    and any shift in evening.shifts { shift.person == sheet.person and shift.is_waiting_at(time) }
}
