// Chooses among the ways of planning a ticket.

part of kitchen

// What decides whether a ticket's plates can be served.
pub data Limits {
  // When the party's patience ends.
  walk_out: Int,
  // A waiter who has set out by then will have picked up by this time.
  last_pick_up: Int,
  // The plates wait at the pass until all of them are ready.
  go_together: Bool = true,
  // A first course has none to wait for.
  clearing: Clearing? = none,
  // The soonest that anyone could walk to the pass and pick up, if the kitchen is to allow for it.
  reached: Int? = none,
}

// The soonest that the course before could be cleared, and that the waiter who does so could then
// pick up.
pub data Clearing { done: Int, back_at_pass: Int }

// A ticket that's being planned. Its dishes are in the order of booking, which is slowest first.
type Job { booking: Size, dishes: List<Dish>, now: Int, aim: Int, limits: Limits }

// What came of trying a plan. One that can't be served has been canceled again.
type Tried = booked(List<Plate>) | unservable(List<Plate>) | no_timing

fn Tried.finish(self) -> Int? {
  match self {
    :booked(plates) | :unservable(plates) => finish_of(plates)
    :no_timing => none
  }
}

// Plans these dishes to start no sooner than `now` and be ready at `aim`, or as soon after it as
// they all can be. Returns none, and books nothing, if no timing is left for one of them.
//
// Three kinds of plan are tried in turn, and the first that can be served wins.
pub fn Kitchen.plan(
  edit self,
  edit crew: [Person],
  booking: Size,
  names: [Text],
  now: Int,
  aim: Int,
  limits: Limits,
) -> List<Plate>? {
  require names.all(name => @menu.has(name))
  claim only_adds_cooking(old crew, crew)
  claim if result is some(plates) {
    every plate in plates { @evening.menu.has(plate.dish) }
  }

  claim @has_swapped(old self, [], result else [])

  var dishes = names.map(name => copy @menu.get(name) else panic("it's on the menu"))
  dishes.sort_by(dish => -dish.cooking_time())
  job = Job { booking, dishes, now, aim, limits }

  usual = @try_plan(edit crew, job, job.usual_attempt())
  if usual is :booked(plates) { return plates }

  with_fewer_cooks = @try_without_later_cooks(edit crew, job)
  if with_fewer_cooks is :booked(plates) { return plates }

  if usual is :unservable(early) and @should_put_back(job, early) {
    put_back = @try_putting_back(edit crew, job, with_fewer_cooks.finish())
    if put_back is some(plates) { return plates }
  }

  @fall_back(edit crew, job, usual)
}

// A cook who comes in once the party has gone can't help it.
fn Job.usual_attempt(self) -> Attempt { Attempt { now: @now, aim: @aim, cutoff: @limits.walk_out } }

// The times at which a cook is still to come in before the party would walk out, in order.
fn Kitchen.later_arrivals(self, job: Job) -> List<Int> {
  @arrivals.filter(time => job.now < time < job.limits.walk_out)
}

// A dish that's booked for a later cook isn't left out, and so never gets its turn to go first. So
// this leaves out the cooks who are still to come, from the latest back. If no such plan can be
// served, it returns the last that had a timing.
fn Kitchen.try_without_later_cooks(edit self, edit crew: [Person], job: Job) -> Tried {
  claim only_adds_cooking(old crew, crew)
  claim @has_booked(old self, job, result)

  usual = job.usual_attempt()
  var last = Tried.no_timing
  for cutoff in @later_arrivals(job).reversed() {
    match take @try_plan(edit crew, job, Attempt { ..usual, cutoff }) {
      :booked(plates) => {
        // Once the finish is settled, a cook who was left out can only bring a plate nearer to it.
        var nearer = plates
        @postpone_all(edit crew, job.booking, edit nearer, usual)
        return :booked(nearer)
      }
      :unservable(plates) => last = :unservable(plates)
      :no_timing => {}
    }
  }

  last
}

// A ticket is put back if a plate would spoil before anyone could get to it. So is one that would
// spoil before the table is cleared, if a later cook might do better: one is still to come, or the
// plate would have kept had anyone been free at the right time.
fn Kitchen.should_put_back(self, job: Job, plates: [Plate]) -> Bool {
  limits = job.limits
  plates.any(plate => {
    if limits.is_too_far(plate.spoils()) { return true }
    if not limits.is_uncleared(plate.spoils()) { return false }

    would_have_kept = not limits.is_uncleared(job.aim + plate.dish.hold_limit)
    would_have_kept or not @later_arrivals(job).is_empty()
  })
}

// Plans the ticket so that each plate keeps until it could be fetched, at first with every cook. If
// only some plates went to a later cook, the rest could spoil while they waited. So it's then tried
// with no hands-on work until each later cook is in. `last_finish` is when the last plan with fewer
// cooks would have been ready, if there was one.
fn Kitchen.try_putting_back(
  edit self,
  edit crew: [Person],
  job: Job,
  last_finish: Int?,
) -> List<Plate>? {
  claim only_adds_cooking(old crew, crew)
  claim if result is some(plates) {
    every plate in plates { job.dishes.has(plate.dish) }
  }

  claim @has_swapped(old self, [], result else [])

  limits = job.limits
  put_back = Attempt {
    ..job.usual_attempt(),
    aim: latest([job.aim, limits.clearing?.done, limits.reached]) else job.aim,
    keeps_until: latest([limits.clearing?.back_at_pass, limits.reached]),
  }

  // A remake is quicker than waiting for a cook whom the last plan didn't need.
  var worth_waiting_until = last_finish else job.now
  for cooks_from in [job.now] + @later_arrivals(job) {
    if cooks_from > worth_waiting_until { break }

    match take @try_plan(edit crew, job, Attempt { ..put_back, cooks_from }) {
      :booked(plates) => return plates
      :unservable(plates) => worth_waiting_until = finish_of(plates)
      :no_timing => {}
    }
  }

  none
}

fn latest(times: [Int?]) -> Int? { times.filter_map(time => time).max() }

// No plan can be served, so the usual one is booked, since a remake may yet feed the party. If it's
// too late even for that, and there are cooks that it left out, the ticket waits for any of them.
fn Kitchen.fall_back(edit self, edit crew: [Person], job: Job, take usual: Tried) -> List<Plate>? {
  proved require usual.is_for(job)
  claim only_adds_cooking(old crew, crew)
  claim if result is some(plates) {
    every plate in plates { job.dishes.has(plate.dish) }
  }

  claim @has_swapped(old self, [], result else [])

  may_feed_them = usual.finish() is some(finish) and finish <= job.limits.last_pick_up
  if not may_feed_them and @arrivals.any(time => time >= job.limits.walk_out) {
    return @book_ticket(edit crew, job.booking, job.dishes, Attempt { now: job.now, aim: job.aim })
  }

  :unservable(plates) = take usual else return none
  for plate in plates { @reserve(edit crew, job.booking, plate) }
  plates
}

// Books one attempt, and cancels it again if it can't be served.
fn Kitchen.try_plan(edit self, edit crew: [Person], job: Job, attempt: Attempt) -> Tried {
  claim only_adds_cooking(old crew, crew)
  claim @has_booked(old self, job, result)

  plates = @book_ticket(edit crew, job.booking, job.dishes, attempt) else return :no_timing
  if job.limits.can_serve(plates) { return :booked(plates) }
  @cancel_all(edit crew, plates, job.now)
  :unservable(plates)
}

// The party is still there, and no plate spoils before it can go.
fn Limits.can_serve(self, plates: [Plate]) -> Bool {
  finish = finish_of(plates)
  finish < @walk_out and not plates.any(plate => {
    spoils = plate.spoils()
    (@go_together and spoils < finish) or @is_uncleared(spoils) or @is_too_far(spoils)
  })
}

// The course before can't have been cleared by this time.
fn Limits.is_uncleared(self, time: Int) -> Bool {
  @clearing is some(clearing) and time < clearing.done
}

// Nobody can have walked to the pass and picked up by this time.
fn Limits.is_too_far(self, time: Int) -> Bool { @reached is some(reached) and time < reached }

// Since it was `was`, it has booked places for the plates of a plan that was kept.
spec fn Kitchen.has_booked(self, was: Kitchen, job: Job, tried: Tried) -> Bool {
  tried.is_for(job) and @has_swapped(was, [], if tried is :booked(plates) { plates } else { [] })
}

spec fn Tried.is_for(self, job: Job) -> Bool {
  match self {
    :booked(plates) | :unservable(plates) => every plate in plates { job.dishes.has(plate.dish) }
    :no_timing => true
  }
}
