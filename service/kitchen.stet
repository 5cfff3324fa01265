// Times the dishes of a ticket so that they finish together.
//
// Each dish is first booked as early as the cooks, the places and its hold limit allow, which shows
// how soon the whole ticket can be ready. Then each is moved as late as it can go without making
// the ticket later. Tickets that are already planned are never moved for a new one.
//
// This file books one attempt at a ticket. plans.stet chooses which attempts to make and which to
// keep, and slots.stet finds the free times.

part plans, slots

import ./crew { Person, only_adds_cooking }
import ./diary { Diary }
import ./evening { Dish, Evening, Shift, Step }

pub type Kitchen {
  pub readonly evening: ProofOnly<Evening>,
  menu: Map<Text, Dish>,
  stations: Map<Text, Station>,
  // The times at which a cook comes to a station, in order.
  arrivals: List<Int>,
}
  claim every _, dish in @menu { @evening.menu.has(dish) }
  claim @evening.menu.all_distinct(dish => dish.name)
  claim every station in @evening.stations {
    @stations.get(station.name) is some(own) and own.places.size == station.places
  }

type Station { places: List<Diary>, cover: List<Cover> }

// One plate, and the plan for making it.
pub type Plate { pub readonly dish: Dish, pub readonly ready: Int, slots: List<Slot> }
  claim is_never_left_standing(@dish, @slots)
  // The wait at the pass begins as the last step ends, so no waiting goes uncounted.
  claim every at, step in @dish.steps {
    if at == @slots.size - 1 { @ready == @slots[at].start + step.hands_on + step.unattended }
  }

// Each step has a slot, which starts once the step before has ended, and within the hold limit.
spec fn is_never_left_standing(dish: Dish, slots: [Slot]) -> Bool {
  slots.size == dish.steps.size and every at in 1..slots.size {
    ended = slots[at - 1].start + dish.steps[at - 1].hands_on + dish.steps[at - 1].unattended
    ended <= slots[at].start <= ended + dish.hold_limit
  }
}

// When and where a step is done. It has no cook if it has no hands-on time.
type Slot { start: Int, place: Size, cook: Size? }

// One way of booking a ticket, to start no sooner than `now` and be ready at `aim`.
data Attempt {
  now: Int,
  aim: Int,
  // No hands-on work starts before this time.
  cooks_from: Int? = none,
  // The cooks who come in from this time on are left out.
  cutoff: Int? = none,
  // No plate may spoil before this time.
  keeps_until: Int? = none,
}

pub fn Kitchen.new(evening: Evening, crew: [Person]) -> Kitchen {
  claim result.evening == evening

  menu = Map.of(evening.menu, dish => (dish.name, dish))
  if menu.size != evening.menu.size { panic("a repeated dish is refused") }

  var stations = Map<Text, Station>()
  for station in evening.stations {
    if stations.has(station.name) { panic("a repeated station is refused") }
    places = List.filled(station.places, Diary())
    stations[station.name] = Station { places, cover: cover_of(station.name, crew) }
  }

  starts = stations.values().flat_map(station => station.cover.map(cover => cover.start))
  arrivals = Set.of(starts).keys().sorted()
  Kitchen { evening: proof_only(evening), menu, stations, arrivals }
}

// How many of a station's places are booked at a time.
pub spec fn Kitchen.load(self, station: Text, time: Int) -> Int {
  if @stations.get(station) is some(own) { own.load(time) } else { 0 }
}

spec fn Station.load(self, time: Int) -> Int { @places.count(place => place.is_busy(time)) }

pub spec fn Plate.load(self, station: Text, time: Int) -> Int {
  @load_before(@dish.steps.size, station, time)
}

spec fn Plate.load_before(self, step: Int, station: Text, time: Int) -> Int {
  @dish.load_before(step, @slots.map(slot => slot.start), station, time)
}

// Since it was `was`, it has booked places for the plates in `made`, and has freed at most those of
// the plates in `dropped`.
pub spec fn Kitchen.has_swapped(self, was: Kitchen, dropped: [Plate], made: [Plate]) -> Bool {
  every station: Text {
    every time: Int {
      @load(station, time) - was.load(station, time)
        >= made.sum(plate => plate.load(station, time))
          - dropped.sum(plate => plate.load(station, time))
    }
  }
}

pub fn Plate.spoils(self) -> Int { @ready + @dish.hold_limit }

pub fn Plate.step_starts(self) -> List<Int> {
  claim @dish.is_never_left_standing(result, @ready)
  claim every station: Text {
    every time: Int { @dish.load(result, station, time) == @load(station, time) }
  }

  @slots.map(slot => slot.start)
}

fn finish_of(plates: [Plate]) -> Int { plates.map(plate => plate.ready).max() else 0 }

// Books the dishes to finish together. Returns none, and books nothing, if one has no timing.
fn Kitchen.book_ticket(
  edit self,
  edit crew: [Person],
  booking: Size,
  dishes: [Dish],
  attempt: Attempt,
) -> List<Plate>? {
  claim only_adds_cooking(old crew, crew)
  claim if result is some(plates) {
    every plate in plates { dishes.has(plate.dish) }
  }

  claim @has_swapped(old self, [], result else [])

  var plates = try @book_all_early(edit crew, booking, dishes, attempt)
  @postpone_all(edit crew, booking, edit plates, attempt)
  plates
}

fn Kitchen.postpone_all(
  edit self,
  edit crew: [Person],
  booking: Size,
  edit plates: List<Plate>,
  attempt: Attempt,
) {
  claim only_adds_cooking(old crew, crew)
  claim every plate in plates {
    any was in old plates { was.dish == plate.dish }
  }

  claim @has_swapped(old self, old plates, plates)

  finish = max(attempt.aim, finish_of(plates))

  // The dishes that keep worst get the last slots. The second round lets a step move into a slot
  // that another left in the first.
  plates.sort_by(plate => plate.dish.hold_limit)
  for _ in 0..2 {
    for edit plate in plates { @postpone(edit crew, booking, edit plate, finish, attempt) }
  }
}

// Frees the cooks and places for each of a plate's steps that hasn't begun before `now`.
pub fn Kitchen.cancel(edit self, edit crew: [Person], plate: Plate, now: Int) {
  claim only_adds_cooking(old crew, crew)
  claim @has_swapped(old self, [plate], [])

  for at, slot in plate.slots {
    invariant every station: Text {
      every time: Int {
        @load(station, time)
          >= (old self).load(station, time) - plate.load_before(at, station, time)
      }
    }

    if slot.start >= now { @release(edit crew, plate.dish.steps[at], slot) }
  }
}

pub fn Kitchen.cancel_all(edit self, edit crew: [Person], plates: [Plate], now: Int) {
  claim only_adds_cooking(old crew, crew)
  claim @has_swapped(old self, plates, [])

  for at, plate in plates {
    invariant @has_swapped(old self, plates[..at], [])

    @cancel(edit crew, plate, now)
  }
}

// Books all of the dishes or none, each around those before it.
//
// The cooks' shifts and the hold limit can leave a dish so few timings that another on the ticket
// takes them. So the ticket is tried again with that dish first, once for each kind of dish.
fn Kitchen.book_all_early(
  edit self,
  edit crew: [Person],
  booking: Size,
  take dishes: List<Dish>,
  attempt: Attempt,
) -> List<Plate>? {
  claim only_adds_cooking(old crew, crew)
  claim if result is some(plates) {
    every plate in plates { (old dishes).has(plate.dish) }
  }

  claim @has_swapped(old self, [], result else [])

  var tried_first = Set<Text>()
  loop {
    invariant every dish in dishes { (old dishes).has(dish) }
    invariant @has_swapped(old self, [], [])

    var plates = List<Plate>()
    for dish in dishes {
      invariant @has_swapped(old self, [], plates)

      plates.push(@book_early(edit crew, booking, dish, attempt) else break)
    }

    if plates.size == dishes.size { return plates }
    @cancel_all(edit crew, plates, attempt.now)

    left_out = dishes[plates.size].name
    tried_first.add(dishes[0].name)
    if tried_first.has(left_out) { return none }
    dishes.sort_by(dish => dish.name != left_out)
  }
}

fn Kitchen.book_early(
  edit self,
  edit crew: [Person],
  booking: Size,
  take dish: Dish,
  attempt: Attempt,
) -> Plate? {
  claim only_adds_cooking(old crew, crew)
  claim @has_swapped(old self, [], if result is some(plate) { [plate] } else { [] })

  slots = try @nearest_timing(crew, dish, attempt.now, :later, attempt)
  plate = Plate { ready: ready_time(dish, slots), dish, slots }
  @reserve(edit crew, booking, plate)
  plate
}

fn Kitchen.postpone(
  edit self,
  edit crew: [Person],
  booking: Size,
  edit plate: Plate,
  finish: Int,
  attempt: Attempt,
) {
  claim only_adds_cooking(old crew, crew)
  claim plate.dish == old plate.dish
  claim @has_swapped(old self, [old plate], [plate])

  @cancel(edit crew, plate, plate.slots[0].start)
  from = finish - plate.dish.cooking_time()
  plate.slots = @nearest_timing(crew, plate.dish, from, :earlier, attempt)
    else panic("the slots that were just released still fit")

  plate.ready = ready_time(plate.dish, plate.slots)
  @reserve(edit crew, booking, plate)
}

fn ready_time(dish: Dish, slots: [Slot]) -> Int {
  last = slots.size - 1
  slots[last].start + dish.steps[last].length()
}

fn Kitchen.reserve(edit self, edit crew: [Person], booking: Size, plate: Plate) {
  claim only_adds_cooking(old crew, crew)
  claim @has_swapped(old self, [], [plate])

  for at, step in plate.dish.steps {
    invariant every station: Text {
      every time: Int {
        @load(station, time)
          >= (old self).load(station, time) + plate.load_before(at, station, time)
      }
    }

    @reserve_step(edit crew, booking, step, plate.slots[at])
  }
}

fn Kitchen.reserve_step(edit self, edit crew: [Person], booking: Size, step: Step, slot: Slot) {
  claim only_adds_cooking(old crew, crew)
  claim every station: Text {
    every time: Int {
      @load(station, time) >= (old self).load(station, time) + step.load(slot.start, station, time)
    }
  }

  book_exactly(edit @station_for(step).places[slot.place], booking, slot.start, step.length())
  if slot.cook is some(cook) {
    book_exactly(edit crew[cook].diary, booking, slot.start, step.hands_on)
  }
}

// A diary would move the task on to its next opening, and the plate's plan would then be wrong.
fn book_exactly(edit diary: Diary, booking: Size, start: Int, length: Int) {
  task = diary.book(:cook, booking, start, length)
  if task.start != start { panic("a slot is free when it's reserved") }
}

fn Kitchen.release(edit self, edit crew: [Person], step: Step, slot: Slot) {
  claim only_adds_cooking(old crew, crew)
  claim every station: Text {
    every time: Int {
      @load(station, time) >= (old self).load(station, time) - step.load(slot.start, station, time)
    }
  }

  @station_for(step).places[slot.place].cancel(slot.start, step.length())
  if slot.cook is some(cook) { crew[cook].diary.cancel(slot.start, step.hands_on) }
}

fn Kitchen.station_for(self, step: Step) -> edit Station {
  @stations.get(step.station) else panic("a dish's stations are validated")
}
