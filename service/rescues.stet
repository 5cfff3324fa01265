// Sends an idle waiter to the pass before a course is ready, if it would spoil otherwise.

part of floor

// A plate that an idle waiter can only pick up in time by setting out before it's ready to go.
type Rescue { waiter: Size, call: Call, set_out: Int, spoils: Int }

// Makes the rescues that are due now, and are needed.
//
// Whether a colleague who is nearer would fetch the plate depends on all else that's about to
// happen. So a copy of the floor is played on without the rescue, which is only made if a plate is
// lost. If none is, that copy is how the service goes on, and it's returned, with its later clock.
fn Floor.rescue_plates(edit self) -> Floor? {
  proved require @is_staffed()
  claim @is_staffed() and @evening == old @evening and @now == old @now
  claim if result is some(ahead) { ahead.is_staffed() and ahead.evening == @evening }

  loop {
    rescues = @rescues_due()
    if rescues.is_empty() { return none }

    var ahead = copy self
    lost = ahead.play_until_loss(rescues) else return ahead

    rescue = rescues.min_by(each => (each.call.id != lost, not @is_own(each.waiter, each.call)))
      else panic("there's a rescue")
    call =
      @food_to_fetch(rescue.waiter, [rescue.call]) else panic("a rescue is in time for its plate")
    @run_food(rescue.waiter, call)
  }
}

// Plays on with no rescues until these plates have been fetched, and any others that come to be at
// risk meanwhile. If one is about to be lost instead, it stops, and returns that plate's party.
fn Floor.play_until_loss(edit self, take at_risk: List<Rescue>) -> Size? {
  proved require @is_staffed()
  claim @evening == old @evening and if result is none { @is_staffed() }

  while not at_risk.is_empty() {
    @advance(@next_event() else panic("a plate at the pass has yet to spoil"))
    for rescue in at_risk {
      party = @parties[rescue.call.id]
      if rescue.spoils <= @now or party.is_giving_up(@now) { return rescue.call.id }
    }

    @start_work()
    at_risk.retain(rescue => @parties[rescue.call.id].has_plate_that_spoils_at(rescue.spoils))
    at_risk.append(@rescues_due())
  }

  none
}

// The rescues that a waiter would have to set out on now.
fn Floor.rescues_due(self) -> List<Rescue> { @rescues_until(@now) }

// Returns the first time after now at which a rescue falls due, if that's no later than `until`.
// Nothing else need happen then, so the clock has to stop for it.
fn Floor.next_rescue_time(self, until: Int) -> Int? {
  claim if result is some(time) { @now < time <= until }

  @rescues_until(until).map(rescue => rescue.set_out).filter(time => @now < time <= until).min()
}

// Lists the rescues that the idle waiters could set out on, from now until a given time.
fn Floor.rescues_until(self, until: Int) -> List<Rescue> {
  // This runs at every event, and seldom finds anything. The waiter who is furthest from the pass
  // sets out soonest and is the likeliest to be needed, so what's ruled out for them is skipped for
  // everyone. That only saves time.
  var rescues = List<Rescue>(), longest_trip = 0
  for waiter, state in @waiters {
    if state.free_at <= @now { longest_trip = max(longest_trip, @trip_to_pass(waiter)) }
  }

  for id in @present {
    want = @parties[id].want() else continue
    if want.errand != :serve or want.since - longest_trip > until { continue }

    table = @parties[id].seating?.table else panic("a party that has ordered has a table")
    for window in @parties[id].pick_up_windows() {
      // A plate that can already go is an ordinary call.
      if window.from <= @now or not needs_head_start(window, longest_trip) { continue }

      call = Call { id, errand: :serve, since: window.from, table }
      for waiter, state in @waiters {
        if state.free_at > @now { continue }
        set_out = head_start(window, @trip_to_pass(waiter), @now) else continue
        if set_out <= until and @may_answer(waiter, call) {
          rescues.push(Rescue { waiter, call, set_out, spoils: window.spoils })
        }
      }
    }
  }

  rescues
}

// Ordinarily a waiter sets out once a plate can go. With a trip this long, that would be too late.
fn needs_head_start(window: PickUpWindow, trip: Int) -> Bool { window.from + trip > window.until }

// Returns when to set out, so as to pick up as soon as the plate can go. It's none if the waiter
// needs no head start, or if it's already too late for one to save the plate.
fn head_start(window: PickUpWindow, trip: Int, now: Int) -> Int? {
  set_out = max(now, window.from - trip)
  if needs_head_start(window, trip) and set_out + trip <= window.until { set_out } else { none }
}
