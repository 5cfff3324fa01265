// Times the dishes of a ticket so that they finish together.
//
// Each dish is first booked as early as the cooks, the places and its hold limit allow, which shows
// how soon the whole ticket can be ready. Then each is moved as late as it can go without making
// the ticket later. Tickets that are already planned are never moved for a new one. If that plan
// can't be served, others are tried.

import ./crew { Person, only_adds_cooking }
import ./diary { Diary }
import ./evening { Dish, Evening, Shift, Step }

pub type Kitchen {
  pub readonly evening: ProofOnly<Evening>,
  menu: Map<Text, Dish>,
  stations: Map<Text, Station>,
  // The times at which a cook comes to a station, in order.
  arrivals: List<Int>,
}
  claim every _, dish in @menu { @evening.menu.has(dish) }
  claim @evening.menu.all_distinct(dish => dish.name)
  claim every station in @evening.stations {
    @stations.get(station.name) is some(own) and own.places.size == station.places
  }

type Station { places: List<Diary>, cover: List<Cover> }

// A stretch of time for which a cook can work at a station.
type Cover { cook: Size, start: Int, end: Int }

// One plate, and the plan for making it.
pub type Plate { pub readonly dish: Dish, pub readonly ready: Int, slots: List<Slot> }
  claim is_never_left_standing(@dish, @slots)
  // The wait at the pass begins as the last step ends, so no waiting goes uncounted.
  claim every at, step in @dish.steps {
    if at == @slots.size - 1 { @ready == @slots[at].start + step.hands_on + step.unattended }
  }

// Each step has a slot, which starts once the step before has ended, and within the hold limit.
spec fn is_never_left_standing(dish: Dish, slots: [Slot]) -> Bool {
  slots.size == dish.steps.size and every at in 1..slots.size {
    ended = slots[at - 1].start + dish.steps[at - 1].hands_on + dish.steps[at - 1].unattended
    ended <= slots[at].start <= ended + dish.hold_limit
  }
}

// When and where a step is done. It has no cook if it has no hands-on time.
type Slot { start: Int, place: Size, cook: Size? }

type Direction = later | earlier

// What decides whether a ticket's plates can be served.
pub data Limits {
  // The soonest that the course before could be cleared, and that the waiter who does so could
  // then pick up.
  cleared: Int = 0,
  back_at_pass: Int = 0,
  // The soonest that anyone could walk to the pass and pick up.
  reached: Int = 0,
  // When the party's patience ends.
  walk_out: Int = Int.max_value(),
  // A waiter who has set out by then will have picked up by this time.
  last_pick_up: Int = Int.max_value(),
  // The plates wait at the pass until all of them are ready.
  go_together: Bool = true,
}

// One way of planning a ticket.
data Attempt {
  now: Int,
  aim: Int,
  // No hands-on work starts before this time.
  cooks_from: Int = 0,
  // The cooks who come in from this time on are left out.
  cutoff: Int = Int.max_value(),
  // No plate may spoil before this time.
  keeps_until: Int = 0,
}

pub fn Kitchen.new(evening: Evening, crew: [Person]) -> Kitchen {
  claim result.evening == evening

  menu = Map.of(evening.menu, dish => (dish.name, dish))
  if menu.size != evening.menu.size { panic("a repeated dish is refused") }

  var stations = Map<Text, Station>()
  for station in evening.stations {
    if stations.has(station.name) { panic("a repeated station is refused") }
    places = List.filled(station.places, Diary())
    stations[station.name] = Station { places, cover: cover_of(station.name, crew) }
  }

  starts = stations.values().flat_map(station => station.cover.map(cover => cover.start))
  arrivals = Set.of(starts).keys().sorted()
  Kitchen { evening: proof_only(evening), menu, stations, arrivals }
}

// How many of a station's places are booked at a time.
pub spec fn Kitchen.load(self, station: Text, time: Int) -> Int {
  if @stations.get(station) is some(own) { own.load(time) } else { 0 }
}

spec fn Station.load(self, time: Int) -> Int { @places.count(place => place.is_busy(time)) }

pub spec fn Plate.load(self, station: Text, time: Int) -> Int {
  @load_before(@dish.steps.size, station, time)
}

spec fn Plate.load_before(self, step: Int, station: Text, time: Int) -> Int {
  @dish.load_before(step, @slots.map(slot => slot.start), station, time)
}

// Since it was `was`, it has booked places for the plates in `made`, and has freed at most those of
// the plates in `dropped`.
pub spec fn Kitchen.has_swapped(self, was: Kitchen, dropped: [Plate], made: [Plate]) -> Bool {
  every station: Text {
    every time: Int {
      @load(station, time) - was.load(station, time)
        >= made.sum(plate => plate.load(station, time))
          - dropped.sum(plate => plate.load(station, time))
    }
  }
}

// Cooks with fewer stations come first, which keeps the all-rounders free for other work. A step
// may run across a cook's shifts that touch, and then ranks with the broadest of them.
fn cover_of(station: Str, crew: [Person]) -> List<Cover> {
  var ranked = List<(Int, Cover)>()
  for cook, person in crew {
    shifts = person.shifts.filter(shift => shift.can_cook_at(station))
    for shift in shifts {
      joinable = shifts.filter(other => breadth(other) <= breadth(shift))
      var start = shift.start, end = shift.end
      while joinable.first_where(other => other.end == start) is some(last) { start = last.start }
      while joinable.first_where(other => other.start == end) is some(next) { end = next.end }
      ranked.push_unique((breadth(shift), Cover { cook, start, end }))
    }
  }

  ranked.sorted_by(((rank, _)) => rank).map(((_, cover)) => cover)
}

fn breadth(shift: Shift) -> Int {
  if shift.stations.is_empty() { Int.max_value() } else { shift.stations.size }
}

pub fn Plate.spoils(self) -> Int { @ready + @dish.hold_limit }

pub fn Plate.step_starts(self) -> List<Int> {
  claim @dish.is_never_left_standing(result, @ready)
  claim every station: Text {
    every time: Int { @dish.load(result, station, time) == @load(station, time) }
  }

  @slots.map(slot => slot.start)
}

// Plans these dishes to start no sooner than `now` and be ready at `aim`, or as soon after it as
// they all can be. Returns none, and books nothing, if no timing is left for one of them.
pub fn Kitchen.plan(
  edit self,
  edit crew: [Person],
  booking: Size,
  names: [Text],
  now: Int,
  aim: Int,
  limits: Limits = Limits {},
) -> List<Plate>? {
  require names.all(name => @menu.has(name))
  claim only_adds_cooking(old crew, crew)
  claim if result is some(plates) {
    every plate in plates { @evening.menu.has(plate.dish) }
  }

  claim @has_swapped(old self, [], result else [])

  var dishes = names.map(name => copy @menu.get(name) else panic("it's on the menu"))
  dishes.sort_by(dish => -dish.cooking_time())

  // A cook who comes in once the party has gone can't help it.
  first = Attempt { now, aim, cutoff: limits.walk_out }
  usual = @try_plan(edit crew, booking, dishes, first)
  if usual is some(plates) {
    if limits.can_serve(plates) { return plates }
    @cancel_all(edit crew, plates, now)
  }

  var last_finish = now
  for attempt in @other_attempts(first, usual else [], limits) {
    // A remake is quicker than waiting for a cook whom the last plan didn't need.
    if attempt.cooks_from > last_finish { break }

    var plates = @try_plan(edit crew, booking, dishes, attempt) else continue
    if limits.can_serve(plates) {
      // Once the finish is settled, a cook who was left out can only bring a plate nearer to it.
      if attempt.cutoff < first.cutoff { @postpone_all(edit crew, booking, edit plates, first) }
      return plates
    }

    @cancel_all(edit crew, plates, now)
    last_finish = finish_of(plates)
  }

  // A remake may yet feed the party. If nothing can, its ticket waits for any cook at all.
  has_hope = usual is some(plates) and finish_of(plates) <= limits.last_pick_up
  if not has_hope and @arrivals.any(time => time >= limits.walk_out) {
    return @try_plan(edit crew, booking, dishes, Attempt { now, aim })
  }

  plates = try usual
  for plate in plates { @reserve(edit crew, booking, plate) }
  plates
}

fn Limits.soonest(self) -> Int { max(@cleared, @reached) }

// No plate spoils before it can go, and the party is still there.
fn Limits.can_serve(self, plates: [Plate]) -> Bool {
  finish = finish_of(plates)
  can_go = max(@soonest(), if @go_together { finish } else { 0 })
  finish < @walk_out and plates.all(plate => plate.spoils() >= can_go)
}

// Lists what else to try, if the first attempt gave no plates or gave these that can't be served.
fn Kitchen.other_attempts(self, first: Attempt, plates: [Plate], limits: Limits) -> List<Attempt> {
  // A dish that's booked for a later cook isn't left out, and so never gets its turn to go first.
  // So the ticket is tried without the cooks who are still to come, from the latest back.
  coming = @arrivals.filter(time => first.now < time < first.cutoff)
  var attempts = coming.reversed().map(cutoff => Attempt { ..first, cutoff })

  // A plate is put back if it would spoil before anyone could get to it. So is one that would spoil
  // before the table is cleared, if a later cook might do better: one is still to come, or it would
  // have kept had anyone been free at the right time.
  is_too_soon = plates.any(plate => {
    would_have_kept = first.aim + plate.dish.hold_limit >= limits.cleared
    plate.spoils() < limits.reached
      or (plate.spoils() < limits.cleared and (would_have_kept or not coming.is_empty()))
  })

  if is_too_soon {
    aim = max(first.aim, limits.soonest())
    keeps_until = max(limits.back_at_pass, limits.reached)

    // If only some plates went to a later cook, the rest could spoil while they waited.
    for cooks_from in [first.now] + coming {
      attempts.push(Attempt { ..first, aim, cooks_from, keeps_until })
    }
  }

  attempts
}

fn finish_of(plates: [Plate]) -> Int { plates.map(plate => plate.ready).max() else 0 }

fn Kitchen.try_plan(
  edit self,
  edit crew: [Person],
  booking: Size,
  dishes: [Dish],
  attempt: Attempt,
) -> List<Plate>? {
  claim only_adds_cooking(old crew, crew)
  claim if result is some(plates) {
    every plate in plates { dishes.has(plate.dish) }
  }

  claim @has_swapped(old self, [], result else [])

  var plates = try @book_all_early(edit crew, booking, dishes, attempt)
  @postpone_all(edit crew, booking, edit plates, attempt)
  plates
}

fn Kitchen.postpone_all(
  edit self,
  edit crew: [Person],
  booking: Size,
  edit plates: List<Plate>,
  attempt: Attempt,
) {
  claim only_adds_cooking(old crew, crew)
  claim every plate in plates {
    any was in old plates { was.dish == plate.dish }
  }

  claim @has_swapped(old self, old plates, plates)

  finish = max(attempt.aim, finish_of(plates))

  // The dishes that keep worst get the last slots. The second round lets a step move into a slot
  // that another left in the first.
  plates.sort_by(plate => plate.dish.hold_limit)
  for _ in 0..2 {
    for edit plate in plates { @postpone(edit crew, booking, edit plate, finish, attempt) }
  }
}

// Frees the cooks and places for each of a plate's steps that hasn't begun before `now`.
pub fn Kitchen.cancel(edit self, edit crew: [Person], plate: Plate, now: Int) {
  claim only_adds_cooking(old crew, crew)
  claim @has_swapped(old self, [plate], [])

  for at, slot in plate.slots {
    invariant every station: Text {
      every time: Int {
        @load(station, time)
          >= (old self).load(station, time) - plate.load_before(at, station, time)
      }
    }

    if slot.start >= now { @release(edit crew, plate.dish.steps[at], slot) }
  }
}

pub fn Kitchen.cancel_all(edit self, edit crew: [Person], plates: [Plate], now: Int) {
  claim only_adds_cooking(old crew, crew)
  claim @has_swapped(old self, plates, [])

  for at, plate in plates {
    invariant @has_swapped(old self, plates[..at], [])

    @cancel(edit crew, plate, now)
  }
}

// Books all of the dishes or none, each around those before it.
//
// The cooks' shifts and the hold limit can leave a dish so few timings that another on the ticket
// takes them. So the ticket is tried again with that dish first, once for each kind of dish.
fn Kitchen.book_all_early(
  edit self,
  edit crew: [Person],
  booking: Size,
  take dishes: List<Dish>,
  attempt: Attempt,
) -> List<Plate>? {
  claim only_adds_cooking(old crew, crew)
  claim if result is some(plates) {
    every plate in plates { (old dishes).has(plate.dish) }
  }

  claim @has_swapped(old self, [], result else [])

  var tried_first = Set<Text>()
  loop {
    invariant every dish in dishes { (old dishes).has(dish) }
    invariant @has_swapped(old self, [], [])

    var plates = List<Plate>()
    for dish in dishes {
      invariant @has_swapped(old self, [], plates)

      plates.push(@book_early(edit crew, booking, dish, attempt) else break)
    }

    if plates.size == dishes.size { return plates }
    @cancel_all(edit crew, plates, attempt.now)

    left_out = dishes[plates.size].name
    tried_first.add(dishes[0].name)
    if tried_first.has(left_out) { return none }
    dishes.sort_by(dish => dish.name != left_out)
  }
}

fn Kitchen.book_early(
  edit self,
  edit crew: [Person],
  booking: Size,
  take dish: Dish,
  attempt: Attempt,
) -> Plate? {
  claim only_adds_cooking(old crew, crew)
  claim @has_swapped(old self, [], if result is some(plate) { [plate] } else { [] })

  slots = try @nearest_timing(crew, dish, attempt.now, :later, attempt)
  plate = Plate { ready: ready_time(dish, slots), dish, slots }
  @reserve(edit crew, booking, plate)
  plate
}

fn Kitchen.postpone(
  edit self,
  edit crew: [Person],
  booking: Size,
  edit plate: Plate,
  finish: Int,
  attempt: Attempt,
) {
  claim only_adds_cooking(old crew, crew)
  claim plate.dish == old plate.dish
  claim @has_swapped(old self, [old plate], [plate])

  @cancel(edit crew, plate, plate.slots[0].start)
  from = finish - plate.dish.cooking_time()
  plate.slots = @nearest_timing(crew, plate.dish, from, :earlier, attempt)
    else panic("the slots that were just released still fit")

  plate.ready = ready_time(plate.dish, plate.slots)
  @reserve(edit crew, booking, plate)
}

fn ready_time(dish: Dish, slots: [Slot]) -> Int {
  last = slots.size - 1
  slots[last].start + dish.steps[last].length()
}

// Returns a slot for each step, with no wait between them that's over the hold limit. They're as
// near as they can be, in one direction, to doing the steps back to back from `from`.
//
// Steps only move in that direction, and only as far as they have to, so none passes a time at
// which it could have been done. If one runs out of slots, no timing fits.
fn Kitchen.nearest_timing(
  self,
  crew: [Person],
  dish: Dish,
  from: Int,
  direction: Direction,
  attempt: Attempt,
) -> List<Slot>? {
  claim if result is some(timing) { is_never_left_standing(dish, timing) }

  ready_from = attempt.keeps_until - dish.hold_limit
  var slots = List<Slot>(), start = from
  for at, step in dish.steps {
    if at == dish.steps.size - 1 { start = max(start, ready_from - step.length()) }
    slots.push(try @station_for(step).nearest_slot(crew, step, start, direction, attempt))
    start += step.length()
  }

  var at = 1
  while at < slots.size {
    // This is negative if the two steps overlap, and positive if they're too far apart.
    wait = slots[at].start - slots[at - 1].start - dish.steps[at - 1].length()
    excess = wait - wait.clamp(0, dish.hold_limit)
    if excess == 0 {
      at += 1
      continue
    }

    // Moving either step would mend the wait, but only one of them would go the right way.
    (moved, shift) = if (excess > 0) == (direction == :later) {
      (at - 1, excess)
    } else {
      (at, -excess)
    }

    step = dish.steps[moved]
    slots[moved] = try @station_for(step)
      .nearest_slot(crew, step, slots[moved].start + shift, direction, attempt)
    at = max(moved, 1)
  }

  slots
}

fn Kitchen.reserve(edit self, edit crew: [Person], booking: Size, plate: Plate) {
  claim only_adds_cooking(old crew, crew)
  claim @has_swapped(old self, [], [plate])

  for at, step in plate.dish.steps {
    invariant every station: Text {
      every time: Int {
        @load(station, time)
          >= (old self).load(station, time) + plate.load_before(at, station, time)
      }
    }

    @reserve_step(edit crew, booking, step, plate.slots[at])
  }
}

fn Kitchen.reserve_step(edit self, edit crew: [Person], booking: Size, step: Step, slot: Slot) {
  claim only_adds_cooking(old crew, crew)
  claim every station: Text {
    every time: Int {
      @load(station, time) >= (old self).load(station, time) + step.load(slot.start, station, time)
    }
  }

  book_exactly(edit @station_for(step).places[slot.place], booking, slot.start, step.length())
  if slot.cook is some(cook) {
    book_exactly(edit crew[cook].diary, booking, slot.start, step.hands_on)
  }
}

// A diary would move the task on to its next opening, and the plate's plan would then be wrong.
fn book_exactly(edit diary: Diary, booking: Size, start: Int, length: Int) {
  task = diary.book(:cook, booking, start, length)
  if task.start != start { panic("a slot is free when it's reserved") }
}

fn Kitchen.release(edit self, edit crew: [Person], step: Step, slot: Slot) {
  claim only_adds_cooking(old crew, crew)
  claim every station: Text {
    every time: Int {
      @load(station, time) >= (old self).load(station, time) - step.load(slot.start, station, time)
    }
  }

  @station_for(step).places[slot.place].cancel(slot.start, step.length())
  if slot.cook is some(cook) { crew[cook].diary.cancel(slot.start, step.hands_on) }
}

fn Kitchen.station_for(self, step: Step) -> edit Station {
  @stations.get(step.station) else panic("a dish's stations are validated")
}

// Returns the slot nearest to `from`, in one direction, that has both a place and a cook free.
fn Station.nearest_slot(
  self,
  crew: [Person],
  step: Step,
  from: Int,
  direction: Direction,
  attempt: Attempt,
) -> Slot? {
  var start = from
  loop {
    (place, place_free) = try nearest(@places.size, start, at => {
      direction.opening(@places[at], start, step.length())
    })

    if step.hands_on == 0 { return Slot { start: place_free, place, cook: none } }
    (cover, cook_free) = try nearest(@cover.size, place_free, at => {
      (try attempt.allows(@cover[at])).opening(crew, place_free, step.hands_on, direction)
    })

    if cook_free == place_free {
      return Slot { start: cook_free, place, cook: @cover[cover].cook }
    }

    start = cook_free
  }
}

// Returns the first of `count` candidates whose opening is nearest to `from`, and that opening.
fn nearest(count: Size, from: Int, opening_of: fn(Size) -> Int?) -> (Size, Int)? {
  var best: (Size, Int)? = none
  for at in 0..count {
    opening = opening_of(at) else continue
    if opening == from { return (at, opening) }
    if best is some((_, other)) and (other - from).abs() <= (opening - from).abs() { continue }
    best = (at, opening)
  }

  best
}

// Returns the part of a cook's time that this attempt may use.
fn Attempt.allows(self, cover: Cover) -> Cover? {
  if cover.start < @cutoff { Cover { ..cover, start: max(cover.start, @cooks_from) } } else { none }
}

fn Cover.opening(self, crew: [Person], from: Int, length: Int, direction: Direction) -> Int? {
  last_start = @end - length
  on_shift = match direction {
    :later => max(from, @start)
    :earlier => min(from, last_start)
  }

  start = direction.opening(crew[@cook].diary, on_shift, length)
  if @start <= start <= last_start { start } else { none }
}

fn Direction.opening(self, diary: Diary, from: Int, length: Int) -> Int {
  match self {
    :later => diary.opening_after(from, length)
    :earlier => diary.opening_before(from, length)
  }
}
