// How long a waiter's errands take, and carrying out the one that was chosen.

part of floor

// Something that a waiter walks to a spot to do, and how long it takes once they're there.
type Stop { work: Work, spot: Spot, length: Int }

fn Stop.time_from(self, spot: Spot) -> Int { spot.walk_to(@spot) + @length }

// What answering a call takes at its table. Food has to be picked up first.
fn Floor.table_stop(self, call: Call) -> Stop {
  spot = @tables[call.table].spot
  match call.errand {
    :seat => Stop { work: :seat, spot, length: @house.seating }
    :take_order => Stop { work: :take_order, spot, length: @house.ordering }
    :serve => Stop { work: :serve, spot, length: @house.serving }
    :clear => Stop { work: :clear, spot, length: @parties[call.id].clearing_time() }
    :bill => Stop { work: :bill, spot, length: @house.billing }
  }
}

fn Floor.pick_up_stop(self) -> Stop {
  Stop { work: :pick_up, spot: pass, length: @house.picking_up }
}

fn Floor.walk(self, waiter: Size, table: Size) -> Size {
  @waiters[waiter].spot.walk_to(@tables[table].spot)
}

// How long it takes a waiter to walk to the pass and pick up.
fn Floor.trip_to_pass(self, waiter: Size) -> Int {
  @pick_up_stop().time_from(@waiters[waiter].spot)
}

// When a waiter who set out for the pass now would have picked up.
fn Floor.pick_up_time(self, waiter: Size) -> Int {
  length = @trip_to_pass(waiter)
  @crew[waiter].diary.opening_after(@now, length) + length
}

// A waiter who also cooks may have dishes to start. An errand that was put off until after those
// would keep the table waiting, even once it had passed to a colleague.
fn Floor.has_time_for(self, waiter: Size, call: Call) -> Bool {
  state = @waiters[waiter]
  stop = @table_stop(call)
  length = if call.errand == :serve {
    @trip_to_pass(waiter) + stop.time_from(pass)
  } else {
    stop.time_from(state.spot)
  }

  from = max(@now, state.free_at)
  @crew[waiter].diary.opening_after(from, length) == from
}

// Sends a waiter to a stop for a party, as soon as they can go, and returns when it's done.
fn Floor.send(edit self, waiter: Size, id: Size, stop: Stop, earliest: Int) -> Int {
  proved require if stop.work == :seat {
    earliest == @now and @can_start_seating(waiter, id, stop.spot, stop.length)
  }

  edit state = @waiters[waiter]
  from = max(earliest, state.free_at)
  task = @crew[waiter].diary.book(stop.work, id, from, stop.time_from(state.spot))
  state.free_at = task.end
  state.spot = stop.spot
  state.last_booking = id
  task.end
}

// Answers any call but one for food.
fn Floor.attend(edit self, waiter: Size, call: Call) {
  proved require @is_fit_to_seat(waiter, call)
  claim if (old self).is_staffed() { @is_staffed() }

  stop = @table_stop(call)
  time = @send(waiter, call.id, stop, @now)
  match call.errand {
    :seat => {
      @expect_table_back(call.table, call.id)
      @sections.open(call.table, call.id, waiter)
      @parties[call.id].seat(Seating { time, table: call.table, waiter }, stop.spot.walk_to(pass))
    }
    :take_order => {
      @parties[call.id].order(edit @kitchen, edit @crew, time, @soonest_pick_up(call.id, time))
    }
    :clear => {
      edit party = @parties[call.id]
      @waiters[waiter].dirty_plates += party.plates_on_last_tray()
      if party.has_left(@now) { party.clear_leftovers(time) } else { party.clear_course(time) }
    }
    :bill => @parties[call.id].pay(time)
    :serve => panic("food is fetched from the pass")
  }
}

fn Floor.drop_off(edit self, waiter: Size) {
  stop = Stop { work: :drop_off, spot: pass, length: @house.dropping_off }
  _ = @send(waiter, @waiters[waiter].last_booking, stop, @now)
  @waiters[waiter].dirty_plates = 0
}

// Fetches one table's food, and fills the tray with other tables' if all that's ready for them
// fits.
fn Floor.run_food(edit self, waiter: Size, first: Call) {
  require first.errand == :serve

  picked_up = @pick_up_time(waiter)
  _ = @send(waiter, first.id, @pick_up_stop(), @now)

  // This includes food that comes up while the waiter is on the way.
  others = @calls(picked_up).filter(call => call.errand == :serve and call.id != first.id)

  var room = Int(@house.tray)
  for call in [first] + others.sorted_by(call => call.since) {
    plates = @parties[call.id].plates_to_go(picked_up)
    if plates == 0 { continue }
    if call.id != first.id and (plates > room or not @may_answer(waiter, call)) { continue }

    served = @send(waiter, call.id, @table_stop(call), picked_up)
    @parties[call.id].serve(edit @kitchen, edit @crew, room, picked_up, served)
    room -= min(plates, room)
  }
}
