// What holds of the floor at every moment, from which the rules about handovers and requests
// follow.

part of floor

spec fn is_waiting(rota: [Person], person: Size, time: Int) -> Bool {
  person < rota.size and any shift in rota[person].shifts { shift.is_waiting_at(time) }
}

// A table may be with this waiter at this time.
spec fn may_keep_tables(rota: [Person], waiter: Size, time: Int) -> Bool {
  is_waiting(rota, waiter, time) or every person in rota {
    every shift in person.shifts { not shift.is_waiting_at(time) }
  }
}

// Each open table is with the waiter whom the handovers lead to.
spec fn follows_handovers(
  sections: Sections,
  parties: [Party],
  handovers: [Handover],
  now: Int,
) -> Bool {
  every table, entry in sections.waiters {
    if entry is some(waiter) {
      id = sections.bookings[table]
      id < parties.size
        and parties[id].seating is some(seating)
        and seating.table == table
        and waiter == waiter_at(handovers, id, seating.waiter, now)
    }
  }
}

spec fn are_right(handovers: [Handover], parties: [Party], rota: [Person], now: Int) -> Bool {
  every handover in handovers {
    handover.time <= now
      and handover.booking < parties.size
      and parties[handover.booking].seating is some(seating)
      and passes_on(handover, handovers, seating, parties[handover.booking].left())
      and not is_waiting(rota, handover.from, handover.time)
      and is_waiting(rota, handover.to, handover.time)
  }
}

// Until now, no party's table has been with a waiter who should have passed it on.
spec fn were_looked_after(
  parties: [Party],
  handovers: [Handover],
  rota: [Person],
  now: Int,
) -> Bool {
  every id, party in parties {
    if party.seating is some(seating) {
      every time in seating.time..now {
        party.has_left(time)
          or may_keep_tables(rota, waiter_at(handovers, id, seating.waiter, time), time)
      }
    }
  }
}

spec fn have_respected_requests(crew: [Person], evening: Evening) -> Bool {
  every person in crew {
    every task in person.diary.tasks {
      if task.work == :seat {
        may_start_seating(evening, person.name, task.booking, task.start)
      }
    }
  }
}

// No table is waiting to be handed over.
spec fn Floor.is_staffed(self) -> Bool {
  every entry in @sections.waiters {
    if entry is some(waiter) { may_keep_tables(@rota, waiter, @now) }
  }
}

// No table is still open for a party that has gone.
spec fn Floor.has_closed_tables(self) -> Bool {
  every table, entry in @sections.waiters {
    if entry is not none and @parties.get(@sections.bookings[table]) is some(party) {
      not party.has_left(@now)
    }
  }
}

// A waiter who is off shift isn't given a new table, and nobody is given a colleague's regular.
spec fn Floor.is_fit_to_seat(self, waiter: Size, call: Call) -> Bool {
  if call.errand == :seat {
    is_waiting(@rota, waiter, @now)
      and @tables.get(call.table) is some(table)
      and @can_start_seating(waiter, call.id, table.spot, @house.seating)
  }
}

// The waiter may seat this party now, and nothing would put that off until later.
spec fn Floor.can_start_seating(self, waiter: Size, id: Size, spot: Spot, length: Int) -> Bool {
  @crew.get(waiter) is some(person)
    and @waiters.get(waiter) is some(state)
    and may_start_seating(@evening, person.name, id, @now)
    and state.free_at <= @now
    and person.diary.is_free(@now, @now + state.spot.walk_to(spot) + length)
}
