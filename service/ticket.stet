// A party's next course in the kitchen: asking for its plates, and remaking those that spoil.

part of party

// The plates of the next course that are cooking or waiting at the pass.
type Ticket {
  plates: List<Plate> = [],
  // When the last of them is ready. That may be one that a waiter has already set out for.
  all_ready: Int = 0,
  // Once a plate has been remade, the rest go out as they're ready. Otherwise they would spoil
  // while they waited for it, and the course might never be served.
  is_split: Bool = false,
  // The dishes that the kitchen had no cook for, and when it was last asked.
  refused: List<Text> = [],
  asked: Int = 0,
}

fn Ticket.lacks_cook(self) -> Bool { not @refused.is_empty() }

// A waiter has set out for every plate of the course.
fn Ticket.is_done(self) -> Bool { @plates.is_empty() and not @lacks_cook() }

// When one of its plates may leave the pass, as far as the rest of the ticket is concerned.
fn Ticket.may_go_from(self, plate: Plate) -> Int {
  if @is_split { plate.ready } else { @all_ready }
}

// When the first of its plates may.
fn Ticket.ready(self) -> Int? { @may_go_from(try @plates.min_by(plate => plate.ready)) }

// How long a waiter at its table takes to fetch a tray. The kitchen aims to have a course ready
// this long before it's due.
fn Party.lead(self) -> Int { 2 * @walk + @house.picking_up + @house.serving }

fn Party.send_to_kitchen(
  edit self,
  edit kitchen: Kitchen,
  edit crew: [Person],
  dishes: [Text],
  now: Int,
  limits: Limits,
) {
  proved require kitchen.evening == @evening
  claim only_adds_cooking(old crew, crew)
  claim keeps_to_its_places(old self, old kitchen, self, kitchen)

  // allow(slow-guard): It looks up each dish once, which is little beside planning it.
  match kitchen.plan(edit crew, @id, dishes, now, @due[@next_course()] - @lead(), limits) {
    some(plates) => {
      for at, plate in plates {
        invariant every station: Text {
          every time: Int {
            @load(station, time)
              == (old self).load(station, time) + plates[..at].sum(each => each.load(station, time))
          }
        }

        @add_to_ticket(plate)
      }
    }
    none => {
      @ticket.refused.extend(dishes)
      @ticket.asked = now
    }
  }
}

// What the kitchen has to allow for, if it's asked for plates of the next course at this time. Only
// the floor can say when a plate could be `reached`, which it does for a first course or a remake.
fn Party.limits(self, now: Int, reached: Int?) -> Limits {
  walk_out = @patience_ends() else panic("a party that orders is waiting for a course")
  Limits {
    walk_out,
    last_pick_up: walk_out + @lead(),
    go_together: not @ticket.is_split,
    clearing: @soonest_clearing(now),
    reached,
  }
}

// This is none if the next course is the first.
fn Party.soonest_clearing(self, now: Int) -> Clearing? {
  done = match @stage {
    :eating(until) => max(until, now) + @clearing_time()
    :awaiting_food(since) if not @cleared.is_empty() => since
    else => return none
  }

  Clearing { done, back_at_pass: done + @walk + @house.dropping_off + @house.picking_up }
}

// Sends the kitchen any dishes that it had no cook for, now that it may have.
pub fn Party.ask_again(edit self, edit kitchen: Kitchen, edit crew: [Person], now: Int) {
  proved require kitchen.evening == @evening
  claim only_adds_cooking(old crew, crew)
  claim keeps_to_its_places(old self, old kitchen, self, kitchen)
  claim @vacated() == (old self).vacated()

  if not @ticket.lacks_cook() { return }
  dishes = replace(edit @ticket.refused, [])

  // A waiter may still be taking the order, or bringing the course before.
  time = max(now, @ticket.asked)
  @send_to_kitchen(edit kitchen, edit crew, dishes, time, @limits(time, reached: none))
}

pub fn Party.has_spoiled_plate(self, now: Int) -> Bool {
  @ticket.plates.any(plate => plate.spoils() <= now)
}

pub fn Party.has_plate_that_spoils_at(self, time: Int) -> Bool {
  @ticket.plates.any(plate => plate.spoils() == time)
}

// Bins the plates that have spoiled, and orders them again. `reached` is the soonest that a waiter
// could pick up a new one, if one is free.
pub fn Party.remake(
  edit self,
  edit kitchen: Kitchen,
  edit crew: [Person],
  now: Int,
  reached: Int?,
) {
  proved require kitchen.evening == @evening and @has_spoiled_plate(now)
  claim only_adds_cooking(old crew, crew)
  claim keeps_to_its_places(old self, old kitchen, self, kitchen)
  claim @left() == (old self).left()
  claim if (old self).left() is not none { @vacated() == (old self).vacated() }
  claim every remake in @remakes { remake.binned == now or (old @remakes).has(remake) }

  spoiled = @ticket.plates.filter(plate => plate.spoils() <= now)
  @ticket.plates.retain(plate => plate.spoils() > now)
  @ticket.is_split = true
  prove every station: Text {
    every time: Int {
      @load(station, time) + spoiled.sum(plate => plate.load(station, time))
        == (old self).load(station, time)
    }
  }

  for at, plate in spoiled {
    invariant every station: Text {
      every time: Int {
        @load(station, time) + spoiled[at..].sum(each => each.load(station, time))
          == (old self).load(station, time)
      }
    }

    @remakes.push(binned_plate(plate, @next_course(), now))
  }

  dishes = spoiled.map(plate => plate.dish.name)
  @send_to_kitchen(edit kitchen, edit crew, dishes, now, @limits(now, reached))
}

fn binned_plate(plate: Plate, course: Size, binned: Int) -> Remake {
  Remake {
    course,
    dish: plate.dish.name,
    step_starts: plate.step_starts(),
    ready: plate.ready,
    binned,
  }
}

// How many of a station's places this party's plates fill at a time.
pub spec fn Party.load(self, station: Text, time: Int) -> Int {
  load_of([], @remakes, @evening.menu, station, time)
    + @deliveries.sum(delivery => delivery.plate.load(station, time))
    + @ticket.plates.sum(plate => plate.load(station, time))
}

// Any places that a change gives to the party's plates were booked for them, and it frees no
// others.
spec fn keeps_to_its_places(
  was: Party,
  kitchen_was: Kitchen,
  party: Party,
  kitchen: Kitchen,
) -> Bool {
  every station: Text {
    every time: Int {
      party.load(station, time) - was.load(station, time)
        <= kitchen.load(station, time) - kitchen_was.load(station, time)
    }
  }
}
