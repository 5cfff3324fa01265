// What the floor tells the kitchen: which orders are off, which are to be made again, and how soon
// a waiter could fetch them.

part of floor

// Does what happens with no waiter: parties give up, and plates spoil and are ordered again.
fn Floor.update_orders(edit self) {
  proved require every handover in @handovers { handover.time < @now }

  var has_anyone_left = false
  for id in @present {
    if @parties[id].is_giving_up(@now) {
      @parties[id].give_up(edit @kitchen, edit @crew, @now)
      has_anyone_left = true
    } else if @parties[id].has_spoiled_plate(@now) {
      @parties[id].remake(edit @kitchen, edit @crew, @now, @soonest_pick_up(id, @now))
    }
  }

  // A party that gives up has its cooking canceled, and nothing else ever frees a cook.
  if has_anyone_left {
    for id in @present { @parties[id].ask_again(edit @kitchen, edit @crew, @now) }
  }
}

// Returns the soonest that anyone could pick up a plate that's ordered for a party at this time, so
// that the kitchen doesn't make one that spoils during the walk. It's none if every waiter is busy
// then, since it isn't the walk that's at fault, and the kitchen doesn't wait for them.
fn Floor.soonest_pick_up(self, id: Size, ordered: Int) -> Int? {
  table = @parties[id].seating?.table else panic("a party that has ordered has a table")
  var soonest: Int? = none, is_anyone_free = false
  for waiter, state in @waiters {
    has_table = @sections.waiters[table] == waiter
    on_shift = if has_table { @now } else { @crew[waiter].next_waiting_time(@now) else continue }
    free = max(on_shift, state.free_at)
    picked_up = free + @trip_to_pass(waiter)
    soonest = min(soonest else picked_up, picked_up)
    if free <= ordered { is_anyone_free = true }
  }

  if is_anyone_free { soonest } else { none }
}
