// Chooses among the ways of planning a ticket.

part of kitchen

// What decides whether a ticket's plates can be served.
pub data Limits {
  // The soonest that the course before could be cleared, and that the waiter who does so could
  // then pick up.
  cleared: Int = 0,
  back_at_pass: Int = 0,
  // The soonest that anyone could walk to the pass and pick up.
  reached: Int = 0,
  // When the party's patience ends.
  walk_out: Int = Int.max_value(),
  // A waiter who has set out by then will have picked up by this time.
  last_pick_up: Int = Int.max_value(),
  // The plates wait at the pass until all of them are ready.
  go_together: Bool = true,
}

// One way of planning a ticket.
data Attempt {
  now: Int,
  aim: Int,
  // No hands-on work starts before this time.
  cooks_from: Int = 0,
  // The cooks who come in from this time on are left out.
  cutoff: Int = Int.max_value(),
  // No plate may spoil before this time.
  keeps_until: Int = 0,
}

// Plans these dishes to start no sooner than `now` and be ready at `aim`, or as soon after it as
// they all can be. Returns none, and books nothing, if no timing is left for one of them.
pub fn Kitchen.plan(
  edit self,
  edit crew: [Person],
  booking: Size,
  names: [Text],
  now: Int,
  aim: Int,
  limits: Limits = Limits {},
) -> List<Plate>? {
  require names.all(name => @menu.has(name))
  claim only_adds_cooking(old crew, crew)
  claim if result is some(plates) {
    every plate in plates { @evening.menu.has(plate.dish) }
  }

  claim @has_swapped(old self, [], result else [])

  var dishes = names.map(name => copy @menu.get(name) else panic("it's on the menu"))
  dishes.sort_by(dish => -dish.cooking_time())

  // A cook who comes in once the party has gone can't help it.
  first = Attempt { now, aim, cutoff: limits.walk_out }
  usual = @try_plan(edit crew, booking, dishes, first)
  if usual is some(plates) {
    if limits.can_serve(plates) { return plates }
    @cancel_all(edit crew, plates, now)
  }

  var last_finish = now
  for attempt in @other_attempts(first, usual else [], limits) {
    // A remake is quicker than waiting for a cook whom the last plan didn't need.
    if attempt.cooks_from > last_finish { break }

    var plates = @try_plan(edit crew, booking, dishes, attempt) else continue
    if limits.can_serve(plates) {
      // Once the finish is settled, a cook who was left out can only bring a plate nearer to it.
      if attempt.cutoff < first.cutoff { @postpone_all(edit crew, booking, edit plates, first) }
      return plates
    }

    @cancel_all(edit crew, plates, now)
    last_finish = finish_of(plates)
  }

  // A remake may yet feed the party. If nothing can, its ticket waits for any cook at all.
  has_hope = usual is some(plates) and finish_of(plates) <= limits.last_pick_up
  if not has_hope and @arrivals.any(time => time >= limits.walk_out) {
    return @try_plan(edit crew, booking, dishes, Attempt { now, aim })
  }

  plates = try usual
  for plate in plates { @reserve(edit crew, booking, plate) }
  plates
}

fn Limits.soonest(self) -> Int { max(@cleared, @reached) }

// No plate spoils before it can go, and the party is still there.
fn Limits.can_serve(self, plates: [Plate]) -> Bool {
  finish = finish_of(plates)
  can_go = max(@soonest(), if @go_together { finish } else { 0 })
  finish < @walk_out and plates.all(plate => plate.spoils() >= can_go)
}

// Lists what else to try, if the first attempt gave no plates or gave these that can't be served.
fn Kitchen.other_attempts(self, first: Attempt, plates: [Plate], limits: Limits) -> List<Attempt> {
  // A dish that's booked for a later cook isn't left out, and so never gets its turn to go first.
  // So the ticket is tried without the cooks who are still to come, from the latest back.
  coming = @arrivals.filter(time => first.now < time < first.cutoff)
  var attempts = coming.reversed().map(cutoff => Attempt { ..first, cutoff })

  // A plate is put back if it would spoil before anyone could get to it. So is one that would spoil
  // before the table is cleared, if a later cook might do better: one is still to come, or it would
  // have kept had anyone been free at the right time.
  is_too_soon = plates.any(plate => {
    would_have_kept = first.aim + plate.dish.hold_limit >= limits.cleared
    plate.spoils() < limits.reached
      or (plate.spoils() < limits.cleared and (would_have_kept or not coming.is_empty()))
  })

  if is_too_soon {
    aim = max(first.aim, limits.soonest())
    keeps_until = max(limits.back_at_pass, limits.reached)

    // If only some plates went to a later cook, the rest could spoil while they waited.
    for cooks_from in [first.now] + coming {
      attempts.push(Attempt { ..first, aim, cooks_from, keeps_until })
    }
  }

  attempts
}
