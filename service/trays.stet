// Which of a party's plates go on each tray, from the pass to its table and back.

part of party

// A plate that a waiter has brought, or has set out for.
type Delivery { plate: Plate, course: Size, picked_up: Int, served: Int }

// The times between which a pick-up saves a plate, and when that plate spoils.
pub data PickUpWindow { from: Int, until: Int, spoils: Int }

spec fn is_good(plate: Plate, time: Int) -> Bool { plate.ready <= time <= good_until(plate) }

spec fn good_until(plate: Plate) -> Int { plate.ready + plate.dish.hold_limit }

// If another plate of its course could have gone with it, that one spoils no sooner.
spec fn Delivery.is_due_before(self, other: Plate, course: Int) -> Bool {
  if @course == course and is_good(other, @picked_up) { good_until(@plate) <= good_until(other) }
}

spec fn are_soonest_first(deliveries: [Delivery]) -> Bool {
  every at, delivery in deliveries {
    every later, other in deliveries {
      if at < later and delivery.picked_up < other.picked_up {
        delivery.is_due_before(other.plate, other.course)
      }
    }
  }
}

fn can_go(plate: Plate, time: Int) -> Bool { plate.ready <= time <= plate.spoils() }

// Returns how many plates a waiter could take from the pass for this party at this time.
pub fn Party.plates_to_go(self, time: Int) -> Int {
  if not @can_be_served(time) { return 0 }
  @ticket.plates.count(plate => can_go(plate, time))
}

fn Party.can_be_served(self, time: Int) -> Bool {
  @want() is some(want) and want.errand == :serve and want.since <= time
}

// Each plate that can go before it spoils or the party gives up has a window. One that won't fit on
// the first tray has another too, for that first pick-up, if one waiter is to come back for it.
pub fn Party.pick_up_windows(self) -> List<PickUpWindow> {
  :awaiting_food(since) = @stage else return []

  var windows = List<PickUpWindow>(), plates_ahead = 0
  times = @ticket.plates.map(plate => (plate.spoils(), plate.ready, @ticket.may_go_from(plate)))
  for (spoils, ready, may_go) in times.sorted() {
    from = max(since, may_go)
    if spoils < from or @is_giving_up(from) { continue }

    // It isn't the walk that spoils a dish which keeps for less time than picking it up takes.
    if spoils - ready < @house.picking_up { continue }
    windows.push(PickUpWindow { from, until: spoils, spoils })

    trips = plates_ahead / @house.tray
    if trips > 0 {
      windows.push(PickUpWindow { from, until: spoils - trips * @lead(), spoils })
    }

    plates_ahead += 1
  }

  windows
}

// Moves up to `room` of the plates that can go from the ticket to a waiter's tray.
fn Party.load_tray(edit self, room: Int, picked_up: Int, served: Int) {
  proved require @can_be_served(picked_up) and picked_up <= served
  proved require every remake in @remakes { remake.binned < picked_up }
  claim every station: Text {
    every time: Int { @load(station, time) == (old self).load(station, time) }
  }

  course = @next_course()
  @attended_until = max(@attended_until, served)
  is_tray_short = @plates_to_go(picked_up) > room
  for count in 0..room {
    invariant is_tray_short
      or @ticket.plates.count(plate => is_good(plate, picked_up)) <= room - count
    invariant every delivery in @deliveries {
      (not is_tray_short and delivery.picked_up == picked_up)
        or every plate in @ticket.plates { delivery.is_due_before(plate, course) }
    }

    at = @ticket.next_to_go(picked_up, is_tray_short) else break
    @deliveries.push(Delivery { plate: @ticket.plates.remove(at), course, picked_up, served })
  }

  prove is_tray_short or every plate in @ticket.plates { not is_good(plate, picked_up) }
  prove every delivery in @deliveries {
    every plate in @ticket.plates { delivery.is_due_before(plate, @served.size) }
  }
}

// Returns the position of the next plate for a tray. Those that spoil soonest go first if some will
// be left behind, and otherwise, or in a tie, they go in the kitchen's order.
fn Ticket.next_to_go(self, time: Int, is_tray_short: Bool) -> Size? {
  claim (result is none) == every plate in @plates { not is_good(plate, time) }
  claim if result is some(at) { at < @plates.size and is_good(@plates[at], time) }
  claim if is_tray_short and result is some(at) {
    every plate in @plates {
      if is_good(plate, time) { good_until(@plates[at]) <= good_until(plate) }
    }
  }

  var next: Size? = none
  for at, plate in @plates {
    if not can_go(plate, time) { continue }
    if not is_tray_short { return at }
    if next is some(other) and @plates[other].spoils() <= plate.spoils() { continue }
    next = at
  }

  next
}

// A waiter's tray is chosen as they set out, but a plate may be remade before they reach the pass.
// It then takes the place of one that keeps longer, which waits for the next trip instead.
fn Party.add_to_ticket(edit self, take plate: Plate) {
  proved require @evening.menu.has(plate.dish)
  claim every station: Text {
    every time: Int {
      @load(station, time) == (old self).load(station, time) + plate.load(station, time)
    }
  }

  @ticket.all_ready = max(@ticket.all_ready, plate.ready)

  var waiting = plate
  while @deliveries.find_where(each => each.passes_over(waiting, @next_course())) is some(at) {
    swap(edit waiting, edit @deliveries[at].plate)
  }

  @ticket.plates.push(waiting)
}

// Another plate of this course could go in its place, and spoils sooner.
fn Delivery.passes_over(self, other: Plate, course: Size) -> Bool {
  @course == course and can_go(other, @picked_up) and other.spoils() < @plate.spoils()
}

fn Delivery.served_plate(self) -> ServedPlate {
  ServedPlate {
    course: @course,
    dish: @plate.dish.name,
    step_starts: @plate.step_starts(),
    ready: @plate.ready,
    spoils: @plate.spoils(),
    picked_up: @picked_up,
    served: @served,
    has_cooled: @plate.dish.stays_hot is some(limit) and @served - @plate.ready > limit,
  }
}

// A party that has walked out may have had only part of the course.
pub fn Party.plates_to_clear(self) -> Size {
  @deliveries.count(delivery => delivery.course == @course_on_table())
}

// A table with more plates than a tray holds takes extra trips to the pass and back.
fn Party.extra_trips(self) -> Int { (@plates_to_clear() - 1) / @house.tray }

// The waiter is still holding these once the table is clear.
pub fn Party.plates_on_last_tray(self) -> Int { @plates_to_clear() - @extra_trips() * @house.tray }

pub fn Party.clearing_time(self) -> Int {
  trip = 2 * @walk + @house.dropping_off + @house.clearing
  @house.clearing + @extra_trips() * trip
}
