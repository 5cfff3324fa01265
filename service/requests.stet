// The rules for a party that asks for a waiter. totals.stet counts the requests that were missed.

part of floor

// Returns the waiter that a party asked for, if they're on a waiting shift.
fn Floor.asked_for(self, id: Size) -> Size? {
  name = @parties[id].booking.waiter

  // The extra waiter who is tried for a need has no name either.
  if name.is_empty() { return none }
  @crew.find_where(person => person.name == name and person.is_on_shift(:waiter, @now))
}

fn Floor.may_seat(self, waiter: Size, id: Size) -> Bool {
  claim if result {
    is_waiting(@rota, waiter, @now) and may_start_seating(@evening, @crew[waiter].name, id, @now)
  }

  if @asked_for(id) is some(asked) { return waiter == asked }
  @crew[waiter].is_on_shift(:waiter, @now)
}

// Sends the waiter that a party asked for to seat it, if that's their next errand. Returns false if
// there's no such party.
fn Floor.seat_a_regular(edit self, calls: [Call]) -> Bool {
  claim if (old self).is_staffed() { @is_staffed() }

  for call in calls {
    if call.errand != :seat { continue }
    waiter = @asked_for(call.id) else continue
    next = @next_own_job(waiter, calls) else continue
    if not @may_answer(waiter, call) { continue }

    // A job at a table that's nobody's may yet go to a colleague, and leave the waiter idle.
    if next == call or (@sections.waiters[next.table] is none and @is_contested(call, calls)) {
      @attend(waiter, call)
      return true
    }
  }

  false
}

// Some waiter's next errand is to seat a later party at the same table.
fn Floor.is_contested(self, call: Call, calls: [Call]) -> Bool {
  for waiter in 0..@waiters.size {
    rival = @next_own_job(waiter, calls) else continue
    if rival.table == call.table and (rival.since, rival.id) > (call.since, call.id) { return true }
  }

  false
}

// Returns the job of their own that a waiter would go to now, unless they're busy, or have food to
// fetch or dirty plates to carry.
fn Floor.next_own_job(self, waiter: Size, calls: [Call]) -> Call? {
  if @waiters[waiter].free_at > @now { return none }
  own = calls.filter(call => @may_answer(waiter, call) and @is_own(waiter, call))
  if @choose(waiter, own) is some(:attend(call)) { call } else { none }
}

// A table of this size is free, but the waiter that the party asked for can't seat it yet. No table
// is held for it meanwhile.
fn Floor.is_waiting_for_waiter(self, id: Size, seats: u16, free_tables: [Size]) -> Bool {
  waiter = @asked_for(id) else return false
  table = free_tables.first_where(table => @tables[table].seats == seats) else return false
  call = Call { id, errand: :seat, since: @parties[id].booking.time, table }
  @waiters[waiter].free_at > @now or not @has_time_for(waiter, call)
}
