// Plays a service, by jumping from each moment at which something changes to the next.

part errands, forecast, invariants, orders, requests, rescues, rules, trips

import ./crew {
  Person, are_same_people, gather, is_crew_for, is_steady, next_shift_change, waiters_on_shift,
}
import ./diary { Task, Work, one_at_a_time }
import ./evening { Booking, Evening, House, Spot, Table }
import ./kitchen { Kitchen }
import ./party { Errand, Party, PickUpWindow }
import ./seating { best_fit, choose_table }
import ./sections { Handover, Sections, waiter_at }
import ./visit { Seating, Visit, load_of }

// Everything that happened in a service.
pub data Service {
  // One for each booking, in the same order.
  visits: List<Visit>,
  // One for each person, in the order in which the shifts first name them.
  staff: List<Timesheet>,
  handovers: List<Handover>,
}

pub data Timesheet {
  person: Text,
  tasks: List<Task>,
  // How long they stayed outside their shifts, to finish an errand or to see their tables out.
  overtime: Int,
}

type Floor {
  evening: ProofOnly<Evening>,
  // The crew as they were before any work was planned.
  rota: ProofOnly<List<Person>>,
  now: Int = 0,
  house: House,
  tables: List<Table>,
  kitchen: Kitchen,
  sections: Sections,
  crew: List<Person>,
  // One for each of the crew, since a cook may have a later shift as a waiter.
  waiters: List<Waiter>,
  parties: List<Party>,
  forecast: Forecast,
  // The parties that are still to come, and those that are at the door or a table, or whose plates
  // still are. Both are in the order of their booked times.
  coming: Deque<Size>,
  present: List<Size> = [],
  handovers: List<Handover> = [],
}
  // It's playing the evening that it was given.
  claim @parties.size == @evening.bookings.size and every id, party in @parties {
    party.booking == @evening.bookings[id] and party.house == @evening.house
  }
  claim @kitchen.evening == @evening and every party in @parties { party.evening == @evening }
  claim is_crew_for(@rota, @evening.shifts) and are_same_people(@crew, @rota)
  // A party's table stays open for it until it has left, and taken until it's bare.
  claim every id, party in @parties {
    if party.seating is some(seating) {
      (party.has_left(@now) or @sections.is_open_for(seating.table, id))
        and (party.has_vacated(@now) or @sections.is_taken_by(seating.table, id))
    }
  }
  claim every id, party in @parties {
    every other_id, other in @parties {
      id == other_id or take_turns(party.seating, party.vacated(), other.seating, other.vacated())
    }
  }
  // A plate that has been binned is gone before any pick-up that's still to be planned.
  claim every party in @parties {
    every remake in party.remakes { remake.binned <= @now }
  }
  // Each plate has its own places in the kitchen.
  claim every station: Text {
    every time: Int {
      @parties.sum(party => party.load(station, time)) <= @kitchen.load(station, time)
    }
  }
  // The handovers so far are right, and none has been missed.
  claim follows_handovers(@sections, @parties, @handovers, @now)
  claim are_right(@handovers, @parties, @rota, @now)
  claim @handovers.all_distinct(handover => (handover.booking, handover.time))
  claim were_looked_after(@parties, @handovers, @rota, @now)
  claim have_respected_requests(@crew, @evening)

type Waiter {
  // When their last errand ends, and where.
  free_at: Int = 0,
  spot: Spot = pass,
  dirty_plates: Int = 0,
  last_booking: Size = 0,
  overtime: Int = 0,
}

const pass = Spot { x: 0, y: 0 }

// The evening has to have been validated.
pub fn run(evening: Evening) -> Service {
  claim result.keeps_the_rules(evening)

  var floor = Floor(evening)
  loop {
    floor.start_work()

    // Deciding on a rescue may play the service on, and then the clock jumps to where that stopped.
    if floor.rescue_plates() is some(ahead) { floor = ahead }
    floor.advance(floor.next_event() else break)
  }

  floor.service()
}

fn Floor.start_work(edit self) {
  proved require every handover in @handovers { handover.time < @now }
  claim @is_staffed()

  @update_parties()
  @hand_over_tables()
  @start_errands()
}

fn Floor.service(self) -> Service {
  proved require every shift in @evening.shifts { shift.role != :waiter or shift.end <= @now }
  claim result.keeps_the_rules(@evening)

  service = Service {
    visits: @parties.map(party => party.visit()),
    staff: List.filled_by(@crew.size, at => Timesheet {
      person: @crew[at].name,
      tasks: @crew[at].diary.tasks,
      overtime: @waiters[at].overtime,
    }),
    handovers: @handovers,
  }

  prove every station in @evening.stations {
    every time: Int {
      service.visits.sum(
        visit => load_of(visit.plates, visit.remakes, @evening.menu, station.name, time)
      ) <= @parties.sum(party => party.load(station.name, time))
    }
  }

  prove service.never_overfills_a_station(@evening)
  prove every person in 0..@crew.size {
    every time: Int {
      service.is_waiting(@evening, person, time) == is_waiting(@rota, person, time)
    }
  }

  prove service.hands_over_rightly(@evening)
  prove service.never_leaves_a_table_behind(@evening)
  service
}

fn Floor.new(evening: Evening) -> Floor {
  crew = gather(evening.shifts)
  bookings = evening.bookings
  ids: List<Size> = List.filled_by(bookings.size, id => id)
  Floor {
    evening: proof_only(evening),
    rota: proof_only(crew),
    house: evening.house,
    tables: evening.tables,
    kitchen: Kitchen(evening, crew),
    sections: Sections(evening.tables.size),
    waiters: List.filled(crew.size, Waiter {}),
    crew,
    parties: ids.map(id => Party(evening, id)),
    forecast: Forecast(evening),
    coming: Deque.of(ids.sorted_by(id => bookings[id].time)),
  }
}

fn Floor.update_parties(edit self) {
  proved require every handover in @handovers { handover.time < @now }
  claim @has_closed_tables()

  while @coming.first() is some(id) and @parties[id].booking.time <= @now {
    @present.push(id)
    @coming.pop_front()
  }

  @update_orders()
  @close_tables()
  @present.retain(id => not @parties[id].has_vacated(@now))
}

fn Floor.close_tables(edit self) {
  claim @has_closed_tables()

  for table in 0..@sections.waiters.size {
    id = @sections.booking_at(table) else continue
    if not @parties[id].has_left(@now) { continue }
    @sections.close(table)
    if @parties[id].has_vacated(@now) { @sections.free(table) }
  }
}

// A waiter who has no colleague to pass their tables to keeps them, and stays on.
fn Floor.hand_over_tables(edit self) {
  proved require @has_closed_tables()
  claim @is_staffed()

  loop {
    leaving = @waiter_off_shift() else return
    colleagues = waiters_on_shift(@crew, @now)
    if colleagues.is_empty() { return }
    @hand_over(leaving, colleagues)
  }
}

fn Floor.hand_over(edit self, leaving: Size, colleagues: [Size]) {
  proved require @has_closed_tables() and not is_waiting(@rota, leaving, @now)
  proved require not colleagues.is_empty()
    and every colleague in colleagues { is_waiting(@rota, colleague, @now) }
  claim @has_closed_tables()

  @handovers.append(@sections.hand_over(leaving, colleagues, @now))
}

// Returns a waiter who has an open table, though they aren't on shift.
fn Floor.waiter_off_shift(self) -> Size? {
  for entry in @sections.waiters {
    if entry is some(waiter) and not @crew[waiter].is_on_shift(:waiter, @now) { return waiter }
  }

  none
}

// Moves on to the next event, and counts the overtime until then.
fn Floor.advance(edit self, next: Int) {
  proved require next > @now and is_steady(@rota, @now, next) and @is_staffed()
  claim @now == next and @handovers == old @handovers

  for waiter, person in @crew {
    if person.is_on_shift(:waiter, @now) or person.is_on_shift(:cook, @now) { continue }
    if @waiters[waiter].free_at > @now or @has_work_left(waiter) {
      @waiters[waiter].overtime += next - @now
    }
  }

  @now = next
}

fn Floor.next_event(self) -> Int? {
  claim if result is some(next) { next > @now and is_steady(@rota, @now, next) }
  claim if result is none {
    every shift in @evening.shifts { shift.role != :waiter or shift.end <= @now }
  }

  var times = @present.filter_map(id => @parties[id].next_event(@now))
  if @coming.first() is some(id) { times.push(@parties[id].booking.time) }
  for waiter in @waiters { times.push(waiter.free_at) }
  if next_shift_change(@crew, @now) is some(time) { times.push(time) }

  // A cook who still has tables sees to them between dishes.
  for entry in @sections.waiters {
    if entry is some(waiter) and @crew[waiter].is_on_shift(:cook, @now) {
      if @crew[waiter].diary.next_end(@now) is some(end) { times.push(end) }
    }
  }

  next = try times.filter(time => time > @now).min()
  @next_rescue_time(next) else next
}
