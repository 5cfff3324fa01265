// One party's way through the evening, from the door to the bill.
//
// An errand is recorded as soon as a waiter sets out on it, with the time at which it will be done.
// So the times here may still be in the future.

import ./crew { Person, only_adds_cooking }
import ./evening { Booking, Evening, House }
import ./kitchen { Clearing, Kitchen, Limits, Plate }
import ./visit {
  CourseResult, Ending, Remake, Seating, ServedPlate, Visit, course_delay, load_by_name, load_of,
}

pub type Party {
  pub readonly evening: ProofOnly<Evening>,
  // The position of its booking.
  pub readonly id: Size,
  pub readonly booking: Booking,
  pub readonly seating: Seating? = none,
  pub readonly house: House,
  stage: Stage = :expected,
  // How far its table is from the pass.
  walk: Size = 0,
  // When the last errand that a waiter has begun for it ends.
  attended_until: Int = 0,
  // These have a time for each course that has got so far.
  due: List<Int>,
  served: List<Int> = [],
  cleared: List<Int> = [],
  // When the plates that it left on the table were cleared, if it left any.
  leftovers_cleared: Int? = none,
  ticket: Ticket = Ticket {},
  deliveries: List<Delivery> = [],
  pub readonly remakes: List<Remake> = [],
}
  claim every plate in @ticket.plates { @evening.menu.has(plate.dish) }
  claim every delivery in @deliveries {
    @evening.menu.has(delivery.plate.dish) and is_good(delivery.plate, delivery.picked_up)
  }
  claim every remake in @remakes { remake.had_spoiled(@evening.menu) }
  // No plate is taken ahead of one that spoils sooner, be it waiting, fetched later or binned.
  claim every delivery in @deliveries {
    every plate in @ticket.plates { delivery.is_due_before(plate, @served.size) }
  }
  claim are_soonest_first(@deliveries)
  claim every delivery in @deliveries {
    every remake in @remakes {
      remake.was_not_passed_over(
        delivery.course,
        delivery.picked_up,
        good_until(delivery.plate),
        @evening.menu,
      )
    }
  }
  claim every delivery in @deliveries {
    delivery.course <= @cleared.size and delivery.served <= @attended_until
  }
  claim every delivery in @deliveries {
    every course, time in @cleared {
      (if course == delivery.course - 1 { time <= delivery.served })
        and (if course == delivery.course { delivery.served <= time })
    }
  }
  claim match @stage {
    :expected | :choosing(_) => @cleared.is_empty() and @deliveries.is_empty()
    :awaiting_food(since) => @cleared.is_empty() or @cleared[@cleared.size - 1] <= since
    :eating(until) => @attended_until <= until
    :awaiting_bill(_) | :gone(_) => true
  }
  claim if @stage is :expected { @seating is none }
  // Its plates come after it's seated, and before it leaves.
  claim every delivery in @deliveries {
    @seating is some(seating) and seating.time <= delivery.served
  }
  claim match @stage {
    :expected => true
    :choosing(time) | :awaiting_food(time) | :eating(time) => {
      @seating is some(seating) and seating.time <= time
    }
    :awaiting_bill(since) => @attended_until <= since
    :gone(departure) => @attended_until <= departure.time
  }
  // Its courses are cleared before it leaves, and anything that it leaves is cleared after.
  claim @cleared.size <= @booking.courses.size
    and every time in @cleared { time <= @attended_until }
  claim if @leftovers_cleared is some(time) {
    @stage is :gone(departure) and departure.time <= time
  }
  // Only a party that has had all of its courses gets as far as the bill.
  claim 0 < @due.size == min(@served.size + 1, @booking.courses.size)
  claim @due[0] == @booking.time + @house.first_course
  claim match @stage {
    :expected | :choosing(_) => @served.is_empty()
    :awaiting_food(_) => @cleared.size == @served.size < @booking.courses.size
    :eating(_) => @cleared.size + 1 == @served.size <= @booking.courses.size
    :awaiting_bill(_) => @served.size == @booking.courses.size
    :gone(departure) => (departure.ending == :finished) == (@served.size >= @booking.courses.size)
  }

type Stage =
  | expected
  | choosing(Int)
  | awaiting_food(Int)
  | eating(Int)
  | awaiting_bill(Int)
  | gone(Departure)

data Departure { time: Int, ending: Ending }

// A plate that a waiter has brought, or has set out for.
type Delivery { plate: Plate, course: Size, picked_up: Int, served: Int }

// The plates of the next course that are cooking or waiting at the pass.
type Ticket {
  plates: List<Plate> = [],
  // When the last of them is ready. That may be one that a waiter has already set out for.
  all_ready: Int = 0,
  // Once a plate has been remade, the rest go out as they're ready. Otherwise they would spoil
  // while they waited for it, and the course might never be served.
  is_split: Bool = false,
  // The dishes that the kitchen had no cook for, and when it was last asked.
  refused: List<Text> = [],
  asked: Int = 0,
}

pub type Errand = seat | take_order | serve | clear | bill

// What a party needs from a waiter next, and from when.
pub data Want { errand: Errand, since: Int }

// The times between which a pick-up saves a plate, and when that plate spoils.
pub data PickUpWindow { from: Int, until: Int, spoils: Int }

pub fn Party.new(evening: Evening, id: Size) -> Party {
  booking = evening.bookings[id]
  if booking.courses.is_empty() { panic("a booking with no courses is refused") }
  due = Int(booking.time) + evening.house.first_course
  Party { evening: proof_only(evening), id, booking, house: evening.house, due: [due] }
}

spec fn is_good(plate: Plate, time: Int) -> Bool { plate.ready <= time <= good_until(plate) }

spec fn good_until(plate: Plate) -> Int { plate.ready + plate.dish.hold_limit }

// If another plate of its course could have gone with it, that one spoils no sooner.
spec fn Delivery.is_due_before(self, other: Plate, course: Int) -> Bool {
  if @course == course and is_good(other, @picked_up) { good_until(@plate) <= good_until(other) }
}

spec fn are_soonest_first(deliveries: [Delivery]) -> Bool {
  every at, delivery in deliveries {
    every later, other in deliveries {
      if at < later and delivery.picked_up < other.picked_up {
        delivery.is_due_before(other.plate, other.course)
      }
    }
  }
}

// How many of a station's places this party's plates fill at a time.
pub spec fn Party.load(self, station: Text, time: Int) -> Int {
  load_of([], @remakes, @evening.menu, station, time)
    + @deliveries.sum(delivery => delivery.plate.load(station, time))
    + @ticket.plates.sum(plate => plate.load(station, time))
}

// Any places that a change gives to the party's plates were booked for them, and it frees no
// others.
spec fn keeps_to_its_places(
  was: Party,
  kitchen_was: Kitchen,
  party: Party,
  kitchen: Kitchen,
) -> Bool {
  every station: Text {
    every time: Int {
      party.load(station, time) - was.load(station, time)
        <= kitchen.load(station, time) - kitchen_was.load(station, time)
    }
  }
}

pub fn Party.want(self) -> Want? {
  match @stage {
    :expected => Want { errand: :seat, since: @booking.time }
    :choosing(until) => Want { errand: :take_order, since: until }
    :awaiting_food(since) => Want { errand: :serve, since: max(since, try @ticket.ready()) }
    :eating(until) => Want { errand: :clear, since: until }
    :awaiting_bill(since) => Want { errand: :bill, since }
    :gone(departure) if @has_leftovers() => Want { errand: :clear, since: departure.time }
    :gone(_) => none
  }
}

fn Party.has_leftovers(self) -> Bool { @leftovers_cleared is none and @plates_to_clear() > 0 }

fn Ticket.lacks_cook(self) -> Bool { not @refused.is_empty() }

fn Ticket.ready(self) -> Int? {
  if @plates.is_empty() { return none }
  if @is_split { @plates.map(plate => plate.ready).min() } else { @all_ready }
}

pub fn Party.left(self) -> Int? {
  if @stage is :gone(departure) { departure.time } else { none }
}

pub fn Party.has_left(self, now: Int) -> Bool { @left() is some(time) and time <= now }

// When it has left and its table is bare. This is none while nobody has set out to clear it.
pub fn Party.vacated(self) -> Int? {
  left = try @left()
  if @plates_to_clear() > 0 { @leftovers_cleared } else { left }
}

pub fn Party.has_vacated(self, now: Int) -> Bool { @vacated() is some(time) and time <= now }

// `walk` is how far their table is from the pass.
pub fn Party.seat(edit self, seating: Seating, walk: Size) {
  require @stage is :expected

  @seating = seating
  @attended_until = seating.time
  @stage = :choosing(seating.time + @house.choosing)
  @walk = walk
}

// How long a waiter at its table takes to fetch a tray. The kitchen aims to have a course ready
// this long before it's due.
fn Party.lead(self) -> Int { 2 * @walk + @house.picking_up + @house.serving }

// `reached` is the soonest that a waiter could then pick up a plate, if one is free.
pub fn Party.order(
  edit self,
  edit kitchen: Kitchen,
  edit crew: [Person],
  time: Int,
  reached: Int?,
) {
  require @stage is :choosing(until) and until <= time
  proved require kitchen.evening == @evening
  claim only_adds_cooking(old crew, crew)
  claim keeps_to_its_places(old self, old kitchen, self, kitchen)

  @attended_until = time
  @stage = :awaiting_food(time)
  @send_to_kitchen(
    edit kitchen,
    edit crew,
    @booking.courses[0].dishes,
    time,
    @limits(time, reached),
  )
}

fn Party.send_to_kitchen(
  edit self,
  edit kitchen: Kitchen,
  edit crew: [Person],
  dishes: [Text],
  now: Int,
  limits: Limits,
) {
  proved require kitchen.evening == @evening
  claim only_adds_cooking(old crew, crew)
  claim keeps_to_its_places(old self, old kitchen, self, kitchen)

  // allow(slow-guard): It looks up each dish once, which is little beside planning it.
  match kitchen.plan(edit crew, @id, dishes, now, @due[@served.size] - @lead(), limits) {
    some(plates) => {
      for at, plate in plates {
        invariant every station: Text {
          every time: Int {
            @load(station, time)
              == (old self).load(station, time) + plates[..at].sum(each => each.load(station, time))
          }
        }

        @add_to_ticket(plate)
      }
    }
    none => {
      @ticket.refused.extend(dishes)
      @ticket.asked = now
    }
  }
}

// What the kitchen has to allow for, if it's asked for plates of the next course at this time. Only
// the floor can say when a plate could be `reached`, which it does for a first course or a remake.
fn Party.limits(self, now: Int, reached: Int?) -> Limits {
  walk_out = @patience_ends() else panic("a party that orders is waiting for a course")
  Limits {
    walk_out,
    last_pick_up: walk_out + @lead(),
    go_together: not @ticket.is_split,
    clearing: @soonest_clearing(now),
    reached,
  }
}

// This is none if the next course is the first.
fn Party.soonest_clearing(self, now: Int) -> Clearing? {
  done = match @stage {
    :eating(until) => max(until, now) + @clearing_time()
    :awaiting_food(since) if not @cleared.is_empty() => since
    else => return none
  }

  Clearing { done, back_at_pass: done + @walk + @house.dropping_off + @house.picking_up }
}

// A waiter's tray is chosen as they set out, but a plate may be remade before they reach the pass.
// It then takes the place of one that keeps longer, which waits for the next trip instead.
fn Party.add_to_ticket(edit self, take plate: Plate) {
  proved require @evening.menu.has(plate.dish)
  claim every station: Text {
    every time: Int {
      @load(station, time) == (old self).load(station, time) + plate.load(station, time)
    }
  }

  @ticket.all_ready = max(@ticket.all_ready, plate.ready)

  var waiting = plate
  while @deliveries.find_where(each => each.passes_over(waiting, @served.size)) is some(at) {
    swap(edit waiting, edit @deliveries[at].plate)
  }

  @ticket.plates.push(waiting)
}

// Another plate of this course could go in its place, and spoils sooner.
fn Delivery.passes_over(self, other: Plate, course: Size) -> Bool {
  @course == course and can_go(other, @picked_up) and other.spoils() < @plate.spoils()
}

// Sends the kitchen any dishes that it had no cook for, now that it may have.
pub fn Party.ask_again(edit self, edit kitchen: Kitchen, edit crew: [Person], now: Int) {
  proved require kitchen.evening == @evening
  claim only_adds_cooking(old crew, crew)
  claim keeps_to_its_places(old self, old kitchen, self, kitchen)
  claim @vacated() == (old self).vacated()

  if not @ticket.lacks_cook() { return }
  dishes = replace(edit @ticket.refused, [])

  // A waiter may still be taking the order, or bringing the course before.
  time = max(now, @ticket.asked)
  @send_to_kitchen(edit kitchen, edit crew, dishes, time, @limits(time, reached: none))
}

// Returns how many plates a waiter could take from the pass for this party at this time.
pub fn Party.plates_to_go(self, time: Int) -> Int {
  if not @can_be_served(time) { return 0 }
  @ticket.plates.count(plate => can_go(plate, time))
}

fn Party.can_be_served(self, time: Int) -> Bool {
  @want() is some(want) and want.errand == :serve and want.since <= time
}

// Each plate that can go before it spoils or the party gives up has a window. One that won't fit on
// the first tray has another too, for that first pick-up, if one waiter is to come back for it.
pub fn Party.pick_up_windows(self) -> List<PickUpWindow> {
  :awaiting_food(since) = @stage else return []

  var windows = List<PickUpWindow>(), plates_ahead = 0
  for (spoils, ready) in @ticket.plates.map(plate => (plate.spoils(), plate.ready)).sorted() {
    from = max(since, if @ticket.is_split { ready } else { @ticket.all_ready })
    if spoils < from or @is_giving_up(from) { continue }

    // It isn't the walk that spoils a dish which keeps for less time than picking it up takes.
    if spoils - ready < @house.picking_up { continue }
    windows.push(PickUpWindow { from, until: spoils, spoils })

    trips = plates_ahead / @house.tray
    if trips > 0 {
      windows.push(PickUpWindow { from, until: spoils - trips * @lead(), spoils })
    }

    plates_ahead += 1
  }

  windows
}

pub fn Party.has_plate_that_spoils_at(self, time: Int) -> Bool {
  @ticket.plates.any(plate => plate.spoils() == time)
}

fn can_go(plate: Plate, time: Int) -> Bool { plate.ready <= time <= plate.spoils() }

// Returns the position of the next plate for a tray. Those that spoil soonest go first if some will
// be left behind, and otherwise, or in a tie, they go in the kitchen's order.
fn Ticket.next_to_go(self, time: Int, is_tray_short: Bool) -> Size? {
  claim (result is none) == every plate in @plates { not is_good(plate, time) }
  claim if result is some(at) { at < @plates.size and is_good(@plates[at], time) }
  claim if is_tray_short and result is some(at) {
    every plate in @plates {
      if is_good(plate, time) { good_until(@plates[at]) <= good_until(plate) }
    }
  }

  var next: Size? = none
  for at, plate in @plates {
    if not can_go(plate, time) { continue }
    if not is_tray_short { return at }
    if next is some(other) and @plates[other].spoils() <= plate.spoils() { continue }
    next = at
  }

  next
}

// Brings up to `room` of the plates that can go. If that completes the course, the kitchen is told
// when the next is due.
pub fn Party.serve(
  edit self,
  edit kitchen: Kitchen,
  edit crew: [Person],
  room: Int,
  picked_up: Int,
  served: Int,
) {
  proved require @can_be_served(picked_up) and picked_up <= served
  proved require every remake in @remakes { remake.binned < picked_up }
  proved require kitchen.evening == @evening
  claim only_adds_cooking(old crew, crew)
  claim keeps_to_its_places(old self, old kitchen, self, kitchen)
  claim @left() is none

  course = @cleared.size
  @attended_until = max(@attended_until, served)
  is_tray_short = @plates_to_go(picked_up) > room
  for count in 0..room {
    invariant is_tray_short
      or @ticket.plates.count(plate => is_good(plate, picked_up)) <= room - count
    invariant every delivery in @deliveries {
      (not is_tray_short and delivery.picked_up == picked_up)
        or every plate in @ticket.plates { delivery.is_due_before(plate, course) }
    }

    at = @ticket.next_to_go(picked_up, is_tray_short) else break
    @deliveries.push(Delivery { plate: @ticket.plates.remove(at), course, picked_up, served })
  }

  prove is_tray_short or every plate in @ticket.plates { not is_good(plate, picked_up) }
  prove every delivery in @deliveries {
    every plate in @ticket.plates { delivery.is_due_before(plate, @served.size) }
  }

  if not @ticket.plates.is_empty() or @ticket.lacks_cook() { return }

  // Another waiter may still be on the way with the rest of the course.
  complete = @attended_until
  eaten = complete + @booking.courses[course].eating
  @served.push(complete)
  @stage = :eating(eaten)
  @ticket = Ticket {}
  if @booking.courses.get(course + 1) is some(next) {
    @due.push(eaten + @house.pause)
    @send_to_kitchen(
      edit kitchen,
      edit crew,
      next.dishes,
      complete,
      @limits(complete, reached: none),
    )
  }
}

fn Delivery.served_plate(self) -> ServedPlate {
  ServedPlate {
    course: @course,
    dish: @plate.dish.name,
    step_starts: @plate.step_starts(),
    ready: @plate.ready,
    spoils: @plate.spoils(),
    picked_up: @picked_up,
    served: @served,
    has_cooled: @plate.dish.stays_hot is some(limit) and @served - @plate.ready > limit,
  }
}

// A party that has walked out may have had only part of the course.
pub fn Party.plates_to_clear(self) -> Size {
  @deliveries.count(delivery => delivery.course == @cleared.size)
}

// A table with more plates than a tray holds takes extra trips to the pass and back.
fn Party.extra_trips(self) -> Int { (@plates_to_clear() - 1) / @house.tray }

// The waiter is still holding these once the table is clear.
pub fn Party.plates_on_last_tray(self) -> Int { @plates_to_clear() - @extra_trips() * @house.tray }

pub fn Party.clearing_time(self) -> Int {
  trip = 2 * @walk + @house.dropping_off + @house.clearing
  @house.clearing + @extra_trips() * trip
}

pub fn Party.clear(edit self, time: Int) {
  require match @stage {
    :eating(until) => until <= time
    :gone(departure) => departure.time <= time and @leftovers_cleared is none
    else => false
  }

  if @stage is :gone(_) {
    @leftovers_cleared = time
    return
  }

  @cleared.push(time)
  @attended_until = time
  is_last = @cleared.size == @booking.courses.size
  @stage = if is_last { :awaiting_bill(time) } else { :awaiting_food(time) }
}

pub fn Party.pay(edit self, time: Int) {
  require @stage is :awaiting_bill(since) and since <= time

  @stage = :gone(Departure { time, ending: :finished })
}

pub fn Party.has_spoiled_plate(self, now: Int) -> Bool {
  @ticket.plates.any(plate => plate.spoils() <= now)
}

// Bins the plates that have spoiled, and orders them again. `reached` is the soonest that a waiter
// could pick up a new one, if one is free.
pub fn Party.remake(
  edit self,
  edit kitchen: Kitchen,
  edit crew: [Person],
  now: Int,
  reached: Int?,
) {
  proved require kitchen.evening == @evening and @has_spoiled_plate(now)
  claim only_adds_cooking(old crew, crew)
  claim keeps_to_its_places(old self, old kitchen, self, kitchen)
  claim @left() == (old self).left()
  claim if (old self).left() is not none { @vacated() == (old self).vacated() }
  claim every remake in @remakes { remake.binned == now or (old @remakes).has(remake) }

  spoiled = @ticket.plates.filter(plate => plate.spoils() <= now)
  @ticket.plates.retain(plate => plate.spoils() > now)
  @ticket.is_split = true
  prove every station: Text {
    every time: Int {
      @load(station, time) + spoiled.sum(plate => plate.load(station, time))
        == (old self).load(station, time)
    }
  }

  for at, plate in spoiled {
    invariant every station: Text {
      every time: Int {
        @load(station, time) + spoiled[at..].sum(each => each.load(station, time))
          == (old self).load(station, time)
      }
    }

    @remakes.push(binned_plate(plate, @served.size, now))
  }

  dishes = spoiled.map(plate => plate.dish.name)
  @send_to_kitchen(edit kitchen, edit crew, dishes, now, @limits(now, reached))
}

fn binned_plate(plate: Plate, course: Size, binned: Int) -> Remake {
  Remake {
    course,
    dish: plate.dish.name,
    step_starts: plate.step_starts(),
    ready: plate.ready,
    binned,
  }
}

// When it walks out, unless its next course has come. This is none once it has had the last.
fn Party.patience_ends(self) -> Int? {
  if @stage is :gone(_) { return none }
  (try @due.get(@served.size)) + @house.patience
}

pub fn Party.is_giving_up(self, now: Int) -> Bool { @patience_ends() is some(time) and time <= now }

pub fn Party.give_up(edit self, edit kitchen: Kitchen, edit crew: [Person], now: Int) {
  proved require @is_giving_up(now)
  claim only_adds_cooking(old crew, crew)
  claim keeps_to_its_places(old self, old kitchen, self, kitchen)
  claim (old self).left() is none and @left() is some(time) and time >= now
  claim @remakes == old @remakes

  kitchen.cancel_all(edit crew, @ticket.plates, now)

  ending: Ending = if @stage is :expected {
    :never_seated
  } else if @ticket.lacks_cook() {
    :no_cook
  } else {
    :walked_out
  }

  // They let a waiter who is already on the way finish.
  @stage = :gone(Departure { time: max(now, @attended_until), ending })
  @ticket = Ticket {}
}

// Returns the first time after `now` at which something changes for this party.
pub fn Party.next_event(self, now: Int) -> Int? {
  var times = [@want()?.since, @patience_ends(), @left()].filter_map(time => time)
  for plate in @ticket.plates { times.extend([plate.ready, plate.spoils()]) }
  times.filter(time => time > now).min()
}

pub fn Party.visit(self) -> Visit {
  proved require @evening.menu.all_distinct(dish => dish.name)
  claim result.has_courses_in_turn()
    and result.clears_whole_courses()
    and result.is_served_during_its_stay()
    and result.has_only_fresh_plates(@evening.menu)
    and result.has_soonest_plates_first(@evening.menu)
  claim result.vacated() == @vacated() and result.is_cleared_up_after_leaving()
  claim result.accounts_for(@booking, @house)
  claim every station: Text {
    every time: Int {
      load_of(result.plates, result.remakes, @evening.menu, station, time) <= @load(station, time)
    }
  }

  :gone(departure) = @stage else panic("a service goes on until every party has left")
  courses = List.filled_by(@booking.courses.size, at => CourseResult {
    due: @due.get(at),
    served: @served.get(at),
    cleared: @cleared.get(at),
    delay: course_delay(@due.get(at), @served.get(at), @house.patience),
  })

  plates = @deliveries.map(delivery => delivery.served_plate())

  // A plate in the report fills the places that were booked for it.
  prove every station: Text {
    every time: Int {
      every at, plate in plates {
        load_by_name(@evening.menu, plate.dish, plate.step_starts, station, time)
          == @deliveries[at].plate.load(station, time)
      }
    }
  }

  Visit {
    ending: departure.ending,
    seating: @seating,
    left: departure.time,
    leftovers_cleared: @leftovers_cleared,
    courses,
    plates,
    remakes: @remakes,
  }
}
