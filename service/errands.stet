// Chooses what a free waiter does next. trips.stet carries it out.

part of floor

// A party that's waiting for a waiter, or that has left plates for one to clear.
type Call { id: Size, errand: Errand, since: Int, table: Size }

// A waiter with dirty plates has to see to those, by clearing another table or dropping them off.
type Choice = see_to_dirty_plates | run_food(Call) | attend(Call)

// Gives each free waiter an errand, if there's one for them.
fn Floor.start_errands(edit self) {
  claim if (old self).is_staffed() { @is_staffed() }

  var free = List<Size>()
  for waiter, state in @waiters {
    if state.free_at > @now { continue }
    if @crew[waiter].is_on_shift(:waiter, @now) or @has_work_left(waiter) { free.push(waiter) }
  }

  if free.is_empty() { return }

  // A job at a table that's nobody's goes to the free waiter who has the fewest tables.
  var calls = @calls(@now)
  if not calls.is_empty() { free.sort_by(waiter => @sections.table_count(waiter)) }

  // Everyone sees to their own tables before anyone helps a colleague.
  for is_helping in [false, true] {
    for waiter in free {
      // A party mustn't lose its table just because a colleague chooses before its own waiter.
      while @seat_a_regular(calls) { calls = @calls(@now) }

      if @waiters[waiter].free_at > @now { continue }
      open =
        calls.filter(call => @may_answer(waiter, call) and (is_helping or @is_own(waiter, call)))
      if @start_errand(waiter, open) { calls = @calls(@now) }
    }
  }
}

// Seating a party, and clearing up after one, are at tables that are nobody's, and so are every
// waiter's own job.
fn Floor.is_own(self, waiter: Size, call: Call) -> Bool {
  @sections.waiters[call.table] is none or @sections.waiters[call.table] == waiter
}

// Anyone on shift can carry plates, but only a table's own waiter takes its order and its bill.
fn Floor.may_answer(self, waiter: Size, call: Call) -> Bool {
  claim if result and @waiters[waiter].free_at <= @now { @is_fit_to_seat(waiter, call) }

  has_table = @sections.waiters[call.table] == waiter
  is_allowed = match call.errand {
    :seat => @may_seat(waiter, call.id)
    :serve | :clear => has_table or @crew[waiter].is_on_shift(:waiter, @now)
    :take_order | :bill => has_table
  }

  is_allowed and @has_time_for(waiter, call)
}

fn Floor.has_work_left(self, waiter: Size) -> Bool {
  @waiters[waiter].dirty_plates > 0 or @sections.table_count(waiter) > 0
}

// A party at the door only calls if there's a table for it.
fn Floor.calls(self, time: Int) -> List<Call> {
  var calls = List<Call>(), free_tables = @sections.free_tables()
  for id in @present {
    want = @parties[id].want() else continue
    if want.since > time { continue }
    table = (@parties[id].seating?.table else @table_for(id, free_tables, time)) else continue
    calls.push(Call { id, errand: want.errand, since: want.since, table })
  }

  calls
}

// Starts on one of these calls, and may combine it with others. Returns false if there's nothing
// for the waiter to do.
fn Floor.start_errand(edit self, waiter: Size, calls: [Call]) -> Bool {
  proved require every call in calls { @is_fit_to_seat(waiter, call) }
  claim if (old self).is_staffed() { @is_staffed() }

  choice = @choose(waiter, calls) else return false
  match choice {
    :see_to_dirty_plates => {
      is_food_waiting = calls.any(call => call.errand == :serve)
      if is_food_waiting or not @clear_another(waiter) { @drop_off(waiter) }
    }
    :run_food(call) => @run_food(waiter, call)
    :attend(call) => @attend(waiter, call)
  }

  true
}

// Returns what a free waiter would do about these calls. Once their hands are empty, food comes
// first, since it's cooling. Then it's whoever has waited longest, allowing for the walk.
fn Floor.choose(self, waiter: Size, calls: [Call]) -> Choice? {
  claim if result is some(:attend(call)) { calls.has(call) }

  if @waiters[waiter].dirty_plates > 0 { return :see_to_dirty_plates }
  if @food_to_fetch(waiter, calls) is some(call) { return :run_food(call) }

  others = calls.filter(call => call.errand != :serve)
  :attend(try others.min_by(call => call.since + @walk(waiter, call.table)))
}

// Returns the call for the food that has waited longest, of any that would still be good when the
// waiter got to the pass.
fn Floor.food_to_fetch(self, waiter: Size, calls: [Call]) -> Call? {
  picked_up = @pick_up_time(waiter)
  calls.filter(call => @parties[call.id].plates_to_go(picked_up) > 0).min_by(call => call.since)
}

// Clears the nearest table whose plates fit on the tray. Returns false if there's none.
fn Floor.clear_another(edit self, waiter: Size) -> Bool {
  room = @house.tray - @waiters[waiter].dirty_plates
  dirty = @calls(@now).filter(call => call.errand == :clear and @may_answer(waiter, call))
  fitting = dirty.filter(call => @parties[call.id].plates_to_clear() <= room)
  call = fitting.min_by(call => @walk(waiter, call.table)) else return false
  @attend(waiter, call)
  true
}
