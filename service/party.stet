// One party's way through the evening, from the door to the bill.
//
// An errand is recorded as soon as a waiter sets out on it, with the time at which it will be done.
// So the times here may still be in the future.
//
// This file has the party's stages. ticket.stet has its plates while they're with the kitchen, and
// trays.stet once a waiter comes for them.

part ticket, trays

import ./crew { Person, only_adds_cooking }
import ./evening { Booking, Evening, House }
import ./kitchen { Clearing, Kitchen, Limits, Plate }
import ./visit {
  CourseResult, Ending, Remake, Seating, ServedPlate, Visit, course_delay, load_by_name, load_of,
}

pub type Party {
  pub readonly evening: ProofOnly<Evening>,
  // The position of its booking.
  pub readonly id: Size,
  pub readonly booking: Booking,
  pub readonly seating: Seating? = none,
  pub readonly house: House,
  stage: Stage = :expected,
  // How far its table is from the pass.
  walk: Size = 0,
  // When the last errand that a waiter has begun for it ends.
  attended_until: Int = 0,
  // These have a time for each course that has got so far.
  due: List<Int>,
  served: List<Int> = [],
  cleared: List<Int> = [],
  // When the plates that it left on the table were cleared, if it left any.
  leftovers_cleared: Int? = none,
  ticket: Ticket = Ticket {},
  deliveries: List<Delivery> = [],
  pub readonly remakes: List<Remake> = [],
}
  claim every plate in @ticket.plates { @evening.menu.has(plate.dish) }
  claim every delivery in @deliveries {
    @evening.menu.has(delivery.plate.dish) and is_good(delivery.plate, delivery.picked_up)
  }
  claim every remake in @remakes { remake.had_spoiled(@evening.menu) }
  // No plate is taken ahead of one that spoils sooner, be it waiting, fetched later or binned.
  claim every delivery in @deliveries {
    every plate in @ticket.plates { delivery.is_due_before(plate, @served.size) }
  }
  claim are_soonest_first(@deliveries)
  claim every delivery in @deliveries {
    every remake in @remakes {
      remake.was_not_passed_over(
        delivery.course,
        delivery.picked_up,
        good_until(delivery.plate),
        @evening.menu,
      )
    }
  }
  claim every delivery in @deliveries {
    delivery.course <= @cleared.size and delivery.served <= @attended_until
  }
  claim every delivery in @deliveries {
    every course, time in @cleared {
      (if course == delivery.course - 1 { time <= delivery.served })
        and (if course == delivery.course { delivery.served <= time })
    }
  }
  claim match @stage {
    :expected | :choosing(_) => @cleared.is_empty() and @deliveries.is_empty()
    :awaiting_food(since) => @cleared.is_empty() or @cleared[@cleared.size - 1] <= since
    :eating(until) => @attended_until <= until
    :awaiting_bill(_) | :gone(_) => true
  }
  claim if @stage is :expected { @seating is none }
  // Its plates come after it's seated, and before it leaves.
  claim every delivery in @deliveries {
    @seating is some(seating) and seating.time <= delivery.served
  }
  claim match @stage {
    :expected => true
    :choosing(time) | :awaiting_food(time) | :eating(time) => {
      @seating is some(seating) and seating.time <= time
    }
    :awaiting_bill(since) => @attended_until <= since
    :gone(departure) => @attended_until <= departure.time
  }
  // Its courses are cleared before it leaves, and anything that it leaves is cleared after.
  claim @cleared.size <= @booking.courses.size
    and every time in @cleared { time <= @attended_until }
  claim if @leftovers_cleared is some(time) {
    @stage is :gone(departure) and departure.time <= time
  }
  // Only a party that has had all of its courses gets as far as the bill.
  claim 0 < @due.size == min(@served.size + 1, @booking.courses.size)
  claim @due[0] == @booking.time + @house.first_course
  claim match @stage {
    :expected | :choosing(_) => @served.is_empty()
    :awaiting_food(_) => @cleared.size == @served.size < @booking.courses.size
    :eating(_) => @cleared.size + 1 == @served.size <= @booking.courses.size
    :awaiting_bill(_) => @served.size == @booking.courses.size
    :gone(departure) => (departure.ending == :finished) == (@served.size >= @booking.courses.size)
  }

type Stage =
  | expected
  | choosing(Int)
  | awaiting_food(Int)
  | eating(Int)
  | awaiting_bill(Int)
  | gone(Departure)

data Departure { time: Int, ending: Ending }

pub type Errand = seat | take_order | serve | clear | bill

// What a party needs from a waiter next, and from when.
pub data Want { errand: Errand, since: Int }

pub fn Party.new(evening: Evening, id: Size) -> Party {
  booking = evening.bookings[id]
  if booking.courses.is_empty() { panic("a booking with no courses is refused") }
  due = Int(booking.time) + evening.house.first_course
  Party { evening: proof_only(evening), id, booking, house: evening.house, due: [due] }
}

// The course that the party is to be served next, which is the one that the kitchen has. It's one
// ahead of the course on the table, from when that has all been served until it's cleared.
fn Party.next_course(self) -> Size { @served.size }

// The course that any plates on its table belong to, which is the one to be cleared next.
fn Party.course_on_table(self) -> Size { @cleared.size }

pub fn Party.want(self) -> Want? {
  match @stage {
    :expected => Want { errand: :seat, since: @booking.time }
    :choosing(until) => Want { errand: :take_order, since: until }
    :awaiting_food(since) => Want { errand: :serve, since: max(since, try @ticket.ready()) }
    :eating(until) => Want { errand: :clear, since: until }
    :awaiting_bill(since) => Want { errand: :bill, since }
    :gone(departure) if @has_leftovers() => Want { errand: :clear, since: departure.time }
    :gone(_) => none
  }
}

fn Party.has_leftovers(self) -> Bool { @leftovers_cleared is none and @plates_to_clear() > 0 }

pub fn Party.left(self) -> Int? {
  if @stage is :gone(departure) { departure.time } else { none }
}

pub fn Party.has_left(self, now: Int) -> Bool { @left() is some(time) and time <= now }

// When it has left and its table is bare. This is none while nobody has set out to clear it.
pub fn Party.vacated(self) -> Int? {
  left = try @left()
  if @plates_to_clear() > 0 { @leftovers_cleared } else { left }
}

pub fn Party.has_vacated(self, now: Int) -> Bool { @vacated() is some(time) and time <= now }

// `walk` is how far their table is from the pass.
pub fn Party.seat(edit self, seating: Seating, walk: Size) {
  require @stage is :expected

  @seating = seating
  @attended_until = seating.time
  @stage = :choosing(seating.time + @house.choosing)
  @walk = walk
}

// `reached` is the soonest that a waiter could then pick up a plate, if one is free.
pub fn Party.order(
  edit self,
  edit kitchen: Kitchen,
  edit crew: [Person],
  time: Int,
  reached: Int?,
) {
  require @stage is :choosing(until) and until <= time
  proved require kitchen.evening == @evening
  claim only_adds_cooking(old crew, crew)
  claim keeps_to_its_places(old self, old kitchen, self, kitchen)

  @attended_until = time
  @stage = :awaiting_food(time)
  limits = @limits(time, reached)
  @send_to_kitchen(edit kitchen, edit crew, @booking.courses[0].dishes, time, limits)
}

// Brings up to `room` of the plates that can go. If that completes the course, the kitchen is told
// when the next is due.
pub fn Party.serve(
  edit self,
  edit kitchen: Kitchen,
  edit crew: [Person],
  room: Int,
  picked_up: Int,
  served: Int,
) {
  proved require @can_be_served(picked_up) and picked_up <= served
  proved require every remake in @remakes { remake.binned < picked_up }
  proved require kitchen.evening == @evening
  claim only_adds_cooking(old crew, crew)
  claim keeps_to_its_places(old self, old kitchen, self, kitchen)
  claim @left() is none

  course = @next_course()
  @load_tray(room, picked_up, served)
  if not @ticket.is_done() { return }

  // Another waiter may still be on the way with the rest of the course.
  complete = @attended_until
  eaten = complete + @booking.courses[course].eating
  @served.push(complete)
  @stage = :eating(eaten)
  @ticket = Ticket {}
  if @booking.courses.get(course + 1) is some(next) {
    @due.push(eaten + @house.pause)
    limits = @limits(complete, reached: none)
    @send_to_kitchen(edit kitchen, edit crew, next.dishes, complete, limits)
  }
}

// Clears a course that has been eaten.
pub fn Party.clear_course(edit self, time: Int) {
  require @stage is :eating(until) and until <= time

  @cleared.push(time)
  @attended_until = time
  is_last = @cleared.size == @booking.courses.size
  @stage = if is_last { :awaiting_bill(time) } else { :awaiting_food(time) }
}

// Clears the plates that it left on the table when it walked out.
pub fn Party.clear_leftovers(edit self, time: Int) {
  require @stage is :gone(departure) and departure.time <= time and @leftovers_cleared is none

  @leftovers_cleared = time
}

pub fn Party.pay(edit self, time: Int) {
  require @stage is :awaiting_bill(since) and since <= time

  @stage = :gone(Departure { time, ending: :finished })
}

// When it walks out, unless its next course has come. This is none once it has had the last.
fn Party.patience_ends(self) -> Int? {
  if @stage is :gone(_) { return none }
  (try @due.get(@next_course())) + @house.patience
}

pub fn Party.is_giving_up(self, now: Int) -> Bool { @patience_ends() is some(time) and time <= now }

pub fn Party.give_up(edit self, edit kitchen: Kitchen, edit crew: [Person], now: Int) {
  proved require @is_giving_up(now)
  claim only_adds_cooking(old crew, crew)
  claim keeps_to_its_places(old self, old kitchen, self, kitchen)
  claim (old self).left() is none and @left() is some(time) and time >= now
  claim @remakes == old @remakes

  kitchen.cancel_all(edit crew, @ticket.plates, now)

  ending: Ending = if @stage is :expected {
    :never_seated
  } else if @ticket.lacks_cook() {
    :no_cook
  } else {
    :walked_out
  }

  // They let a waiter who is already on the way finish.
  @stage = :gone(Departure { time: max(now, @attended_until), ending })
  @ticket = Ticket {}
}

// Returns the first time after `now` at which something changes for this party.
pub fn Party.next_event(self, now: Int) -> Int? {
  var times = [@want()?.since, @patience_ends(), @left()].filter_map(time => time)
  for plate in @ticket.plates { times.extend([plate.ready, plate.spoils()]) }
  times.filter(time => time > now).min()
}

pub fn Party.visit(self) -> Visit {
  proved require @evening.menu.all_distinct(dish => dish.name)
  claim result.has_courses_in_turn()
    and result.clears_whole_courses()
    and result.is_served_during_its_stay()
    and result.has_only_fresh_plates(@evening.menu)
    and result.has_soonest_plates_first(@evening.menu)
  claim result.vacated() == @vacated() and result.is_cleared_up_after_leaving()
  claim result.accounts_for(@booking, @house)
  claim every station: Text {
    every time: Int {
      load_of(result.plates, result.remakes, @evening.menu, station, time) <= @load(station, time)
    }
  }

  :gone(departure) = @stage else panic("a service goes on until every party has left")
  courses = List.filled_by(@booking.courses.size, at => CourseResult {
    due: @due.get(at),
    served: @served.get(at),
    cleared: @cleared.get(at),
    delay: course_delay(@due.get(at), @served.get(at), @house.patience),
  })

  plates = @deliveries.map(delivery => delivery.served_plate())

  // A plate in the report fills the places that were booked for it.
  prove every station: Text {
    every time: Int {
      every at, plate in plates {
        load_by_name(@evening.menu, plate.dish, plate.step_starts, station, time)
          == @deliveries[at].plate.load(station, time)
      }
    }
  }

  Visit {
    ending: departure.ending,
    seating: @seating,
    left: departure.time,
    leftovers_cleared: @leftovers_cleared,
    courses,
    plates,
    remakes: @remakes,
  }
}
