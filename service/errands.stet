// What a free waiter does next.

part of floor

// A party that's waiting for a waiter, or that has left plates for one to clear.
type Call { id: Size, errand: Errand, since: Int, table: Size }

// A waiter with dirty plates has to see to those, by clearing another table or dropping them off.
type Choice = see_to_dirty_plates | run_food(Call) | attend(Call)

// Gives each free waiter an errand, if there's one for them.
fn Floor.start_errands(edit self) {
  claim if (old self).is_staffed() { @is_staffed() }

  var free = List<Size>()
  for waiter, state in @waiters {
    if state.free_at > @now { continue }
    if @crew[waiter].is_on_shift(:waiter, @now) or @has_work_left(waiter) { free.push(waiter) }
  }

  if free.is_empty() { return }

  // A job at a table that's nobody's goes to the free waiter who has the fewest tables.
  var calls = @calls(@now)
  if not calls.is_empty() { free.sort_by(waiter => @sections.table_count(waiter)) }

  // Everyone sees to their own tables before anyone helps a colleague.
  for is_helping in [false, true] {
    for waiter in free {
      // A party mustn't lose its table just because a colleague chooses before its own waiter.
      while @seat_a_regular(calls) { calls = @calls(@now) }

      if @waiters[waiter].free_at > @now { continue }
      open =
        calls.filter(call => @may_answer(waiter, call) and (is_helping or @is_own(waiter, call)))
      if @start_errand(waiter, open) { calls = @calls(@now) }
    }
  }
}

// Seating a party, and clearing up after one, are at tables that are nobody's, and so are every
// waiter's own job.
fn Floor.is_own(self, waiter: Size, call: Call) -> Bool {
  @sections.waiters[call.table] is none or @sections.waiters[call.table] == waiter
}

// Anyone on shift can carry plates, but only a table's own waiter takes its order and its bill.
fn Floor.may_answer(self, waiter: Size, call: Call) -> Bool {
  claim if result and @waiters[waiter].free_at <= @now { @is_fit_to_seat(waiter, call) }

  has_table = @sections.waiters[call.table] == waiter
  is_allowed = match call.errand {
    :seat => @may_seat(waiter, call.id)
    :serve | :clear => has_table or @crew[waiter].is_on_shift(:waiter, @now)
    :take_order | :bill => has_table
  }

  is_allowed and @has_time_for(waiter, call)
}

// A waiter who also cooks may have dishes to start. An errand that was put off until after those
// would keep the table waiting, even once it had passed to a colleague.
fn Floor.has_time_for(self, waiter: Size, call: Call) -> Bool {
  state = @waiters[waiter]
  spot = @tables[call.table].spot
  length = match call.errand {
    :seat => state.spot.walk_to(spot) + @house.seating
    :take_order => state.spot.walk_to(spot) + @house.ordering
    :serve => state.spot.walk_to(pass) + @house.picking_up + pass.walk_to(spot) + @house.serving
    :clear => state.spot.walk_to(spot) + @parties[call.id].clearing_time()
    :bill => state.spot.walk_to(spot) + @house.billing
  }

  from = max(@now, state.free_at)
  @crew[waiter].diary.opening_after(from, length) == from
}

fn Floor.has_work_left(self, waiter: Size) -> Bool {
  @waiters[waiter].dirty_plates > 0 or @sections.table_count(waiter) > 0
}

// A party at the door only calls if there's a table for it.
fn Floor.calls(self, time: Int) -> List<Call> {
  var calls = List<Call>(), free_tables = @sections.free_tables()
  for id in @present {
    want = @parties[id].want() else continue
    if want.since > time { continue }
    table = (@parties[id].seating?.table else @table_for(id, free_tables, time)) else continue
    calls.push(Call { id, errand: want.errand, since: want.since, table })
  }

  calls
}

// Starts on one of these calls, and may combine it with others. Returns false if there's nothing
// for the waiter to do.
fn Floor.start_errand(edit self, waiter: Size, calls: [Call]) -> Bool {
  proved require every call in calls { @is_fit_to_seat(waiter, call) }
  claim if (old self).is_staffed() { @is_staffed() }

  choice = @choose(waiter, calls) else return false
  match choice {
    :see_to_dirty_plates => {
      is_food_waiting = calls.any(call => call.errand == :serve)
      if is_food_waiting or not @clear_another(waiter) { @drop_off(waiter) }
    }
    :run_food(call) => @run_food(waiter, call)
    :attend(call) => @attend(waiter, call)
  }

  true
}

// Returns what a free waiter would do about these calls. Once their hands are empty, food comes
// first, since it's cooling. Then it's whoever has waited longest, allowing for the walk.
fn Floor.choose(self, waiter: Size, calls: [Call]) -> Choice? {
  claim if result is some(:attend(call)) { calls.has(call) }

  if @waiters[waiter].dirty_plates > 0 { return :see_to_dirty_plates }
  if @food_to_fetch(waiter, calls) is some(call) { return :run_food(call) }

  others = calls.filter(call => call.errand != :serve)
  :attend(try others.min_by(call => call.since + @walk(waiter, call.table)))
}

// Returns the call for the food that has waited longest, of any that would still be good when the
// waiter got to the pass.
fn Floor.food_to_fetch(self, waiter: Size, calls: [Call]) -> Call? {
  picked_up = @pick_up_time(waiter)
  calls.filter(call => @parties[call.id].plates_to_go(picked_up) > 0).min_by(call => call.since)
}

// Clears the nearest table whose plates fit on the tray. Returns false if there's none.
fn Floor.clear_another(edit self, waiter: Size) -> Bool {
  room = @house.tray - @waiters[waiter].dirty_plates
  dirty = @calls(@now).filter(call => call.errand == :clear and @may_answer(waiter, call))
  fitting = dirty.filter(call => @parties[call.id].plates_to_clear() <= room)
  call = fitting.min_by(call => @walk(waiter, call.table)) else return false
  @attend(waiter, call)
  true
}

fn Floor.walk(self, waiter: Size, table: Size) -> Size {
  @waiters[waiter].spot.walk_to(@tables[table].spot)
}

// Sends a waiter to a spot to do something there, as soon as they can, and returns when it's done.
fn Floor.send(
  edit self,
  waiter: Size,
  work: Work,
  id: Size,
  spot: Spot,
  length: Int,
  earliest: Int,
) -> Int {
  proved require if work == :seat {
    earliest == @now and @can_start_seating(waiter, id, spot, length)
  }

  edit state = @waiters[waiter]
  from = max(earliest, state.free_at)
  task = @crew[waiter].diary.book(work, id, from, state.spot.walk_to(spot) + length)
  state.free_at = task.end
  state.spot = spot
  state.last_booking = id
  task.end
}

fn Floor.attend(edit self, waiter: Size, call: Call) {
  proved require @is_fit_to_seat(waiter, call)
  claim if (old self).is_staffed() { @is_staffed() }

  spot = @tables[call.table].spot
  match call.errand {
    :seat => {
      @expect_table_back(call.table, call.id)
      time = @send(waiter, :seat, call.id, spot, @house.seating, @now)
      @sections.open(call.table, call.id, waiter)
      @parties[call.id].seat(Seating { time, table: call.table, waiter }, spot.walk_to(pass))
    }
    :take_order => {
      time = @send(waiter, :take_order, call.id, spot, @house.ordering, @now)
      @parties[call.id].order(edit @kitchen, edit @crew, time, @soonest_pick_up(call.id, time))
    }
    :clear => @clear(waiter, call.id, spot)
    :bill => {
      time = @send(waiter, :bill, call.id, spot, @house.billing, @now)
      @parties[call.id].pay(time)
    }
    :serve => panic("food is fetched from the pass")
  }
}

fn Floor.clear(edit self, waiter: Size, id: Size, spot: Spot) {
  time = @send(waiter, :clear, id, spot, @parties[id].clearing_time(), @now)
  @waiters[waiter].dirty_plates += @parties[id].plates_to_clear()
    - @parties[id].extra_trips() * @house.tray
  @parties[id].clear(time)
}

fn Floor.drop_off(edit self, waiter: Size) {
  _ = @send(waiter, :drop_off, @waiters[waiter].last_booking, pass, @house.dropping_off, @now)
  @waiters[waiter].dirty_plates = 0
}

// How long it takes a waiter to walk to the pass and pick up.
fn Floor.trip_to_pass(self, waiter: Size) -> Int {
  @waiters[waiter].spot.walk_to(pass) + @house.picking_up
}

// When a waiter who set out for the pass now would have picked up.
fn Floor.pick_up_time(self, waiter: Size) -> Int {
  length = @trip_to_pass(waiter)
  @crew[waiter].diary.opening_after(@now, length) + length
}

// Fetches one table's food, and fills the tray with other tables' if all that's ready for them
// fits.
fn Floor.run_food(edit self, waiter: Size, first: Call) {
  picked_up = @pick_up_time(waiter)
  _ = @send(waiter, :pick_up, first.id, pass, @house.picking_up, @now)

  // This includes food that comes up while the waiter is on the way.
  others = @calls(picked_up).filter(call => call.id != first.id)

  var room = Int(@house.tray)
  for call in [first] + others.sorted_by(call => call.since) {
    plates = @parties[call.id].plates_to_go(picked_up)
    if plates == 0 { continue }
    if call.id != first.id and (plates > room or not @may_answer(waiter, call)) { continue }

    served = @send(waiter, :serve, call.id, @tables[call.table].spot, @house.serving, picked_up)
    @parties[call.id].serve(edit @kitchen, edit @crew, room, picked_up, served)
    room -= min(plates, room)
  }
}
