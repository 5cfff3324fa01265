// Sends an idle waiter to the pass before a course is ready, if it would spoil otherwise.

part of floor

// A plate that an idle waiter can only pick up in time by setting out before it's ready to go.
type Rescue { waiter: Size, call: Call, set_out: Int, spoils: Int }

// Whether a colleague who is nearer would fetch the plate depends on all else that's about to
// happen. So the service is played on without the rescue, which is only made if the plate is lost.
fn Floor.rescue_plates(edit self) {
  proved require @is_staffed()
  claim @is_staffed() and @evening == old @evening

  loop {
    rescues = @rescues(@now)
    if rescues.is_empty() { return }

    var without = copy self
    lost = without.play_until_loss(rescues) else {
      self = without
      return
    }

    rescue = rescues.min_by(each => (each.call.id != lost, not @is_own(each.waiter, each.call)))
      else panic("there's a rescue")
    if not @run_food(rescue.waiter, [rescue.call]) { panic("a rescue is in time for its plate") }
  }
}

// Plays on with no rescues until these plates have been fetched, and any others that come to be at
// risk meanwhile. If one is about to be lost instead, it stops, and returns that plate's party.
fn Floor.play_until_loss(edit self, take at_risk: List<Rescue>) -> Size? {
  proved require @is_staffed()
  claim @evening == old @evening and if result is none { @is_staffed() }

  while not at_risk.is_empty() {
    @advance(@next_event() else panic("a plate at the pass has yet to spoil"))
    for rescue in at_risk {
      party = @parties[rescue.call.id]
      if rescue.spoils <= @now or party.is_giving_up(@now) { return rescue.call.id }
    }

    @start_work()
    at_risk.retain(rescue => @parties[rescue.call.id].has_plate_that_spoils_at(rescue.spoils))
    at_risk.append(@rescues(@now))
  }

  none
}

// Lists the rescues that the idle waiters could set out on, from now until a given time.
fn Floor.rescues(self, until: Int) -> List<Rescue> {
  var rescues = List<Rescue>(), longest_trip = 0
  for waiter, state in @waiters {
    if state.free_at <= @now { longest_trip = max(longest_trip, @trip_to_pass(waiter)) }
  }

  for id in @present {
    want = @parties[id].want() else continue
    if want.errand != :serve or want.since > until + longest_trip { continue }
    table = @parties[id].seating?.table else panic("a party that has ordered has a table")
    for window in @parties[id].pick_up_windows() {
      if window.from <= @now or window.until >= window.from + longest_trip { continue }

      call = Call { id, errand: :serve, since: window.from, table }
      for waiter, state in @waiters {
        trip = @trip_to_pass(waiter)
        set_out = max(@now, window.from - trip)
        is_needed = set_out + trip <= window.until < window.from + trip
        if is_needed and set_out <= until and state.free_at <= @now and @may_answer(waiter, call) {
          rescues.push(Rescue { waiter, call, set_out, spoils: window.spoils })
        }
      }
    }
  }

  rescues
}
