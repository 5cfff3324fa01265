// Plays random evenings, and checks each report against the rules, using only the evening and the
// report.

import ./evenings {
  at_random_pace, brief_evening, random_evening, with_ample_kitchen, with_ample_places,
  with_requests, with_short_holds, with_two_table_sizes,
}
import /service/bistro { is_at_station }
import /service/diary { Task, Work }
import /service/evening { Dish, Evening, House, Spot, Step }
import /service/floor { Service, expected_stay, run }
import /service/seating { best_fit }
import /service/totals { Totals, add_up }
import /service/validation { validate }
import /service/visit { ServedPlate, Visit }

type Audit { evening: Evening, service: Service }

fn Audit.new(take evening: Evening) -> Audit {
  validate(evening)
  Audit { service: run(evening), evening }
}

fn Audit.dish(self, name: Str) -> read Dish {
  @evening.menu.first_where(dish => dish.name == name) else panic("it's on the menu")
}

fn Audit.tasks_for(self, booking: Size, work: Work) -> List<Task> {
  tasks = @service.staff.flat_map(sheet => sheet.tasks)
  tasks.filter(task => task.booking == booking and task.work == work).sorted_by(task => task.end)
}

fn Audit.is_waiting(self, person: Size, time: Int) -> Bool {
  @evening.shifts.any(shift => {
    shift.person == @service.staff[person].person
      and shift.role == :waiter
      and shift.start <= time < shift.end
  })
}

fn Audit.check_courses(self, id: Size, visit: Visit) {
  booking = @evening.bookings[id]
  clearings = @meal_clearings(id)
  expect visit.courses.size == booking.courses.size

  var due: Int? = Int(booking.time) + @evening.house.first_course
  for at, course in visit.courses {
    plates = visit.plates.filter(plate => plate.course == at)
    expect course.due == due and course.cleared == clearings.get(at)?.end
    for plate in plates {
      expect @tasks_for(id, :serve).any(task => task.end == plate.served)
      expect at == 0 or clearings[at - 1].end <= plate.picked_up
    }

    served = course.served else {
      expect visit.ending != :finished and plates.size < booking.courses[at].dishes.size
      expect course.delay == @evening.house.patience and course.cleared is none
      due = none
      continue
    }

    expect plates.map(plate => plate.dish).sorted() == booking.courses[at].dishes.sorted()
    expect plates.map(plate => plate.served).max() == served
    expect course.delay
      == min(max(served - (due else panic("it came")), 0), @evening.house.patience)

    eaten = served + booking.courses[at].eating
    if clearings.get(at) is some(clearing) { expect clearing.start >= eaten }
    due = eaten + @evening.house.pause
  }

  expect @tasks_for(id, :bill).size == if visit.ending == :finished { 1 } else { 0 }
}

// When a party that didn't finish ran out of patience.
fn Audit.gave_up(self, visit: Visit) -> Int? {
  missed = try visit.courses.first_where(course => course.served is none)
  (missed.due else panic("the course before came")) + @evening.house.patience
}

// The clearings that were begun before the party gave up, if it did.
fn Audit.meal_clearings(self, id: Size) -> List<Task> {
  clearings = @tasks_for(id, :clear)
  gave_up = @gave_up(@service.visits[id]) else return clearings
  clearings.filter(task => task.start < gave_up)
}

// A party leaves once it has paid, or else when its patience ends and no waiter is on the way.
fn Audit.check_leaving(self, id: Size, visit: Visit) {
  at_table: List<Work> = [:seat, :take_order, :serve, :bill]
  errands = at_table.flat_map(work => @tasks_for(id, work)) + @meal_clearings(id)
  ends = errands.map(task => task.end)
  expect visit.left == max(ends.max() else 0, @gave_up(visit) else 0)
  expect visit.seating?.time == @tasks_for(id, :seat).first()?.end
}

// A plate that was cooked to the end, whether it was then served or binned.
type Cooked { course: Size, dish: Text, step_starts: List<Int>, ready: Int }

fn cooked_for(visit: Visit) -> List<Cooked> {
  served = visit.plates.map(plate => Cooked {
    course: plate.course,
    dish: plate.dish,
    step_starts: plate.step_starts,
    ready: plate.ready,
  })

  served + visit.remakes.map(plate => Cooked {
    course: plate.course,
    dish: plate.dish,
    step_starts: plate.step_starts,
    ready: plate.ready,
  })
}

// When the kitchen is told of a course.
fn Audit.ordered(self, id: Size, course: Size) -> Int {
  if course == 0 { return @tasks_for(id, :take_order)[0].end }
  @service.visits[id].courses[course - 1].served else panic("the course before came")
}

fn Audit.check_plates(self, id: Size, visit: Visit) {
  cooked = cooked_for(visit)
  for plate in cooked {
    dish = @dish(plate.dish)
    expect plate.step_starts.size == dish.steps.size

    var done = @ordered(id, plate.course)
    for at, step in dish.steps {
      start = plate.step_starts[at]
      expect start >= done
      expect at == 0 or start - done <= dish.hold_limit
      done = start + step.hands_on + step.unattended
    }

    expect done == plate.ready

    // A dish is only cooked more often than it was ordered once a plate of it has been binned.
    wanted = @evening.bookings[id].courses[plate.course].dishes.count(name => name == plate.dish)
    begun = cooked.count(other => {
      (other.course, other.dish[..]) == (plate.course, plate.dish[..])
        and other.step_starts[0] <= plate.step_starts[0]
    })

    expect begun
      <= wanted + visit.remakes.count(other => {
        (other.course, other.dish[..]) == (plate.course, plate.dish[..])
          and other.binned <= plate.step_starts[0]
      })
  }

  for plate in visit.plates {
    dish = @dish(plate.dish)
    expect plate.ready <= plate.picked_up <= plate.spoils == plate.ready + dish.hold_limit
    expect plate.has_cooled
      == (dish.stays_hot is some(limit) and plate.served > plate.ready + limit)
  }

  for remake in visit.remakes {
    expect remake.binned == remake.ready + @dish(remake.dish).hold_limit
  }
}

// A course waits at the pass until all of it is ready, unless a plate has been remade.
fn Audit.check_pickups(self, id: Size, visit: Visit) {
  cooked = cooked_for(visit)
  for plate in visit.plates {
    if visit.courses[plate.course].served is none { continue }
    if visit.remakes.any(
      other => other.course == plate.course and other.binned <= plate.picked_up
    ) {
      continue
    }

    expect cooked.count(other => other.course == plate.course and other.ready <= plate.picked_up)
      == @evening.bookings[id].courses[plate.course].dishes.size
  }
}

// No plate of a complete course is binned if a waiter stood idle for the whole of a trip that would
// have fetched it, unless it keeps for less time than picking up takes.
fn Audit.check_spoiling(self, id: Size, visit: Visit) {
  for remake in visit.remakes {
    if @dish(remake.dish).hold_limit < @evening.house.picking_up { continue }
    course = remake.course
    earlier = visit.remakes.filter(other => other.course == course and other.binned < remake.binned)
    made = cooked_for(visit).count(plate => plate.course == course and plate.ready <= remake.binned)
    if earlier.is_empty() and made < @evening.bookings[id].courses[course].dishes.size { continue }

    // Nobody can set out until they know when the plate can go.
    var known = earlier.map(other => other.binned).max() else @ordered(id, course)
    if course > 0 {
      clearing = @meal_clearings(id).get(course - 1) else continue
      if clearing.end > remake.binned { continue }
      known = max(known, clearing.start)
    }

    for person, sheet in @service.staff {
      trip = metres(@spot_of(person, remake.binned), Spot {}) + @evening.house.picking_up
      set_out = remake.binned - trip
      expect set_out < known
        or not @is_idle_waiter(person, set_out)
        or sheet.tasks.any(task => set_out <= task.start < remake.binned)
    }
  }
}

// Where the last errand that a person began before this time took them.
fn Audit.spot_of(self, person: Size, time: Int) -> Spot {
  errand = @service.staff[person].tasks.last_where(task => task.work != :cook and task.start < time)
    else return Spot {}
  if errand.work is :pick_up | :drop_off { return Spot {} }
  @evening.tables[@service.visits[errand.booking].seating?.table else panic("it was seated")].spot
}

// A waiter only leaves behind a ready plate that spoils sooner if a colleague set out for it first.
fn Audit.check_soonest_first(self, id: Size, visit: Visit) {
  for taken in visit.plates {
    for other in visit.plates {
      if other.course != taken.course or other.spoils >= taken.spoils { continue }
      if not other.ready <= taken.picked_up < other.picked_up { continue }
      own = @settings_out(id, taken)
      expect @settings_out(id, other).any(sooner => own.any(start => sooner <= start))
    }

    for remake in visit.remakes {
      if remake.course == taken.course and remake.ready <= taken.picked_up <= remake.binned {
        expect taken.spoils <= remake.binned
      }
    }
  }
}

// When a plate's waiter set out for the pass. Two waiters may have kept the same times from there.
fn Audit.settings_out(self, id: Size, plate: ServedPlate) -> List<Int> {
  @service.staff
    .filter(sheet => {
      sheet.tasks.any(
        task => task.work == :serve and task.booking == id and task.end == plate.served
      )
    })
    .flat_map(sheet => sheet.tasks)
    .filter(task => task.work == :pick_up and task.end == plate.picked_up)
    .map(task => task.start)
}

// With nothing in their way, a ticket's dishes are all ready in the same second. That's just in
// time to be served when they're due, or else as soon as the slowest can be.
fn Audit.check_finishing_together(self, id: Size, visit: Visit) {
  house = @evening.house
  seating = visit.seating else return
  lead = 2 * metres(@evening.tables[seating.table].spot, Spot {}) + house.picking_up + house.serving
  for at, course in visit.courses {
    cooked = cooked_for(visit).filter(plate => plate.course == at)
    if cooked.is_empty() { continue }

    // Plates that are binned together are ordered again together.
    var tickets: List<(Int, List<Text>)> = [
      (@ordered(id, at), @evening.bookings[id].courses[at].dishes),
    ]
    remakes = visit.remakes.filter(remake => remake.course == at)
    for binned, plates in remakes.group_by(remake => remake.binned) {
      tickets.push((binned, plates.map(plate => plate.dish)))
    }

    aim = (course.due else panic("it was ordered")) - lead
    var expected = List<(Text, Int)>()
    for (sent, dishes) in tickets {
      slowest = dishes.map(name => seconds_to_cook(@dish(name))).max() else panic("it has a dish")
      for name in dishes { expected.push((name, max(aim, sent + slowest))) }
    }

    for plate in cooked {
      expect plate.step_starts[0] == plate.ready - seconds_to_cook(@dish(plate.dish))
      expect expected.has((plate.dish, plate.ready))
      _ = expected.remove(expected.find((plate.dish, plate.ready)) else panic("it's there"))
    }

    expect course.served is none or expected.is_empty()
  }
}

fn seconds_to_cook(dish: Dish) -> Int {
  dish.steps.sum(step => Int(step.hands_on) + step.unattended)
}

// A party's cooking is all for plates that it was served or that were binned, unless it left with
// more on the way. Nothing is started for it after that.
fn Audit.check_cooking(self, id: Size, visit: Visit) {
  var tasks = @tasks_for(id, :cook)
  for plate in cooked_for(visit) {
    for at, step in @dish(plate.dish).steps {
      if step.hands_on == 0 { continue }
      start = plate.step_starts[at]
      found = tasks.find_where(task => task.start == start and task.end == start + step.hands_on)
      _ = tasks.remove(found else panic("a step was done by nobody"))
    }
  }

  expect visit.ending != :finished or tasks.is_empty()
  expect tasks.all(task => task.start < visit.left)
}

// Matches each step of each plate with a task of its own, by a cook who works that station.
fn Audit.check_kitchen(self) {
  var steps = List<(Size, Int, Step)>()
  for id, visit in @service.visits {
    for plate in cooked_for(visit) {
      for at, step in @dish(plate.dish).steps { steps.push((id, plate.step_starts[at], step)) }
    }
  }

  for (id, start, step) in steps {
    station = @evening.stations.first_where(each => each.name == step.station) else panic("known")
    expect station.places >= steps.count(((_, from, other)) => {
      other.station == step.station and from <= start < from + other.hands_on + other.unattended
    })

    if step.hands_on == 0 { continue }
    task = Task { start, end: start + step.hands_on, work: :cook, booking: id }
    cooks = @service.staff.count(sheet => {
      sheet.tasks.has(task) and is_at_station(@evening.shifts, sheet.person, step, start)
    })

    expect cooks >= steps.count(each => each == (id, start, step))
  }
}

// A party that lacked just one plate only has "no cook" if the timesheets show no time to make it.
// This doesn't look at places, so the stations need plenty.
fn Audit.check_lack_of_cook(self, id: Size, visit: Visit) {
  if visit.ending != :no_cook { return }
  course = visit.courses.count(each => each.served is not none)
  var missing = copy @evening.bookings[id].courses[course].dishes
  for plate in visit.plates {
    if plate.course != course { continue }
    _ = missing.remove(missing.find(plate.dish) else panic("it was ordered"))
  }

  [name] = missing else return
  remakes = visit.remakes.filter(remake => remake.course == course)
  wanted = remakes.map(remake => remake.binned).max() else @ordered(id, course)
  gave_up = @gave_up(visit) else panic("it didn't finish")

  // A walk-out frees time that nobody could have counted on, so a timing may not span one.
  walk_outs = @service.visits.filter_map(other => @gave_up(other))
  var from = wanted
  for until in walk_outs.filter(time => wanted < time <= gave_up).sorted() {
    expect not @could_be_made(@dish(name), from, until)
    from = until
  }
}

// Tries every second for each step.
fn Audit.could_be_made(self, dish: Dish, from: Int, until: Int) -> Bool {
  var ends = List<Int>()
  for at, step in dish.steps {
    var next = List<Int>()
    for start in from..=until - step.hands_on {
      is_fresh = at == 0 or ends.any(end => end <= start <= end + dish.hold_limit)
      if is_fresh and @has_idle_cook(step, start) {
        next.push(start + step.hands_on + step.unattended)
      }
    }

    ends = next
  }

  not ends.is_empty()
}

fn Audit.has_idle_cook(self, step: Step, start: Int) -> Bool {
  end = start + step.hands_on
  step.hands_on == 0 or @service.staff.any(sheet => {
    is_at_station(@evening.shifts, sheet.person, step, start)
      and sheet.tasks.all(task => task.end <= start or end <= task.start)
  })
}

fn Audit.check_hands(self) {
  for sheet in @service.staff {
    var tray = 0
    for at, task in sheet.tasks {
      expect sheet.tasks[..at].all(other => other.end <= task.start)
      if task.work == :pick_up { tray = 0 }
      if task.work != :serve { continue }

      // Food goes straight from the pass to the tables.
      previous = sheet.tasks[at - 1]
      expect previous.work is :pick_up | :serve and previous.end == task.start

      // Two waiters may reach a table in the same second, so this is the least that one brought.
      arrivals = @tasks_for(task.booking, :serve).count(other => other.end == task.end)
      plates = @service.visits[task.booking].plates.count(plate => plate.served == task.end)
      tray += if arrivals == 1 { plates } else { 1 }
      expect plates > 0 and tray <= @evening.house.tray
    }
  }
}

// Each errand takes the walk from where the last one ended, and then the house's time for it.
fn Audit.check_errand_times(self, tasks: [Task]) {
  house = @evening.house
  pass = Spot {}
  var here = pass
  for task in tasks {
    if task.work == :cook { continue }
    visit = @service.visits[task.booking]
    table = @evening.tables[visit.seating?.table else panic("the party was seated")].spot
    (there, length): (Spot, Int) = match task.work {
      :seat => (table, house.seating)
      :take_order => (table, house.ordering)
      :pick_up => (pass, house.picking_up)
      :serve => (table, house.serving)
      :clear => (table, @clearing_time(task, table))
      :bill => (table, house.billing)
      :drop_off => (pass, house.dropping_off)
      :cook => panic("cooking isn't an errand")
    }

    expect task.end - task.start == metres(here, there) + length
    here = there
  }
}

// Each trayful but the last is taken to the pass as part of the clearing.
fn Audit.clearing_time(self, task: Task, table: Spot) -> Int {
  house = @evening.house
  trays = @plates_cleared(task).ceil_div(house.tray)
  trays * house.clearing + (trays - 1) * (2 * metres(table, Spot {}) + house.dropping_off)
}

fn Audit.plates_cleared(self, task: Task) -> Int {
  course = @tasks_for(task.booking, :clear).find(task) else panic("it's one of them")
  @service.visits[task.booking].plates.count(plate => plate.course == course)
}

fn metres(from: Spot, to: Spot) -> Int { (Int(from.x) - to.x).abs() + (Int(from.y) - to.y).abs() }

// A stretch of time for which one waiter has a party's table.
type Stint { waiter: Size, from: Int, until: Int }

// Follows a table from waiter to waiter, for as long as one party has it.
fn Audit.stints(self, id: Size) -> List<Stint> {
  visit = @service.visits[id]
  seating = visit.seating else return []
  opened = @tasks_for(id, :seat)[0].start
  var stints = List<Stint>(), waiter = seating.waiter, from = opened
  for handover in @service.handovers {
    if handover.table != seating.table or not opened < handover.time < visit.left { continue }
    expect handover.booking == id and handover.from == waiter and handover.time > from
    expect not @is_waiting(waiter, handover.time) and @is_waiting(handover.to, handover.time)
    stints.push(Stint { waiter, from, until: handover.time })
    waiter = handover.to
    from = handover.time
  }

  stints + [Stint { waiter, from, until: visit.left }]
}

fn Audit.all_stints(self) -> List<Stint> {
  List.filled_by(@service.visits.size, id => @stints(id)).flat_map(stints => stints)
}

fn Audit.check_table(self, id: Size, visit: Visit) {
  expect (visit.seating is none) == (visit.ending == :never_seated)
  seating = visit.seating else return
  opened = @tasks_for(id, :seat)[0].start
  expect opened >= @evening.bookings[id].time and @is_waiting(seating.waiter, opened)
  expect @evening.tables[seating.table].seats >= @evening.bookings[id].guests
  for other, rival in @service.visits {
    if other == id or rival.seating?.table != seating.table { continue }
    expect rival.left <= opened or visit.left <= @tasks_for(other, :seat)[0].start
  }

  for stint in @stints(id) { @check_stint(id, stint) }
}

// The waiter that a party asked for, if they're on a waiting shift at this time.
fn Audit.asked_for(self, id: Size, time: Int) -> Size? {
  person = try @service.staff.find_where(sheet => sheet.person == @evening.bookings[id].waiter)
  if @is_waiting(person, time) { person } else { none }
}

fn Audit.check_request(self, id: Size) {
  for person, sheet in @service.staff {
    for task in sheet.tasks {
      if task.booking != id or task.work != :seat { continue }
      expect (@asked_for(id, task.start) else person) == person
    }
  }
}

// The waiter that it asked for had its table from the door to the bill, or to its walking out.
fn Audit.was_looked_after(self, id: Size) -> Bool {
  last_moment = @tasks_for(id, :bill).first()?.start else (@service.visits[id].left - 1)
  stints = @stints(id).filter(stint => stint.from <= last_moment)
  not stints.is_empty()
    and stints.all(stint => @service.staff[stint.waiter].person == @evening.bookings[id].waiter)
}

// No party stands at the door while there's a table that it may have and an idle waiter who may
// seat it. Nor does it lose a table of its size to a later party while its own waiter is idle.
fn Audit.check_door(self) {
  bookings = @evening.bookings
  tables = @evening.tables
  visits = @service.visits
  opened = @openings()
  fits = bookings.map(booking => best_fit(tables, booking.guests))
  moments = bookings.map(booking => Int(booking.time))
    + visits.map(visit => visit.left)
    + @evening.shifts.flat_map(shift => [Int(shift.start), Int(shift.end)])
    + @service.staff.flat_map(sheet => sheet.tasks.map(task => task.end))

  for time in Set.of(moments) {
    unseated =
      List.filled_by(visits.size, id => id).filter(id => time < (opened[id] else visits[id].left))
    for id in unseated {
      if time < bookings[id].time { continue }
      if @asked_for(id, time) is some(waiter) {
        if not @is_idle_waiter(waiter, time) { continue }
        for other, visit in visits {
          if opened[other] == time and visit.seating is some(seating) {
            expect tables[seating.table].seats != fits[id]
              or (bookings[other].time, other) < (bookings[id].time, id)
          }
        }
      } else if not any person in 0..@service.staff.size { @is_idle_waiter(person, time) } {
        continue
      }

      for at, table in tables {
        if table.seats < bookings[id].guests or @party_at(at, opened, time) is not none { continue }
        expect table.seats > fits[id] and @would_be_missed(at, id, opened, time)
      }
    }
  }
}

// No party gets a larger table than it needs if another would then find none. This skips one that
// was seated in the same second as another, since the report doesn't say which went first.
fn Audit.check_larger_tables(self) {
  opened = @openings()
  for id, visit in @service.visits {
    table = visit.seating?.table else continue
    time = opened[id] else panic("it was seated")
    if opened.count(other => other == time) > 1 { continue }
    expect @evening.tables[table].seats == best_fit(@evening.tables, @evening.bookings[id].guests)
      or not @would_be_missed(table, id, opened, time)
  }
}

// When a waiter set out to seat each party.
fn Audit.openings(self) -> List<Int?> {
  List.filled_by(@service.visits.size, id => @tasks_for(id, :seat).first()?.start)
}

// Whether a party of a table's size would find none, if another had that one from this time on.
// It seats each party that's due during that meal, or that anyone could seat now, in turn.
fn Audit.would_be_missed(self, table: Size, id: Size, opened: [Int?], time: Int) -> Bool {
  bookings = @evening.bookings
  seats = @evening.tables[table].seats
  stays = bookings.map(booking => expected_stay(booking, @evening.house))

  var free_from = List<Int>()
  for at, other in @evening.tables {
    if at == table or other.seats != seats { continue }
    holder = @party_at(at, opened, time) else {
      free_from.push(time)
      continue
    }

    due_back = (opened[holder] else panic("it was seated")) + stays[holder]
    if due_back > time { free_from.push(due_back) }
  }

  due = List.filled_by(bookings.size, other => other).filter(other => {
    best_fit(@evening.tables, bookings[other].guests) == seats
      and time < (opened[other] else @service.visits[other].left)
      and bookings[other].time < time + stays[id]
      and (time < bookings[other].time or @asked_for(other, time) is none)
  })

  for other in due.sorted_by(other => bookings[other].time) {
    comes = max(time, bookings[other].time)
    found = free_from.find_where(from => from <= comes) else return true
    free_from[found] = comes + stays[other]
  }

  false
}

// Who has a table, or has left plates on it, given when a waiter set out to seat each party.
fn Audit.party_at(self, table: Size, opened: [Int?], time: Int) -> Size? {
  for id, visit in @service.visits {
    if visit.seating?.table != table or not (opened[id] is some(start) and start <= time) {
      continue
    }

    is_bare = visit.plates.all(plate => visit.courses[plate.course].cleared is not none)
    freed: Int? = if is_bare { visit.left } else { visit.leftovers_cleared }
    if not (freed is some(end) and end <= time) { return id }
  }

  none
}

// Every plate that reaches a table is cleared before anyone starts to seat another party there.
fn Audit.check_bare_table(self, id: Size, visit: Visit) {
  table = visit.seating?.table else return
  clearings = @tasks_for(id, :clear)
  for other, next in @service.visits {
    if next.seating?.table != table or next.left <= visit.left { continue }
    opened = @tasks_for(other, :seat)[0].start
    for plate in visit.plates {
      expect clearings.get(plate.course) is some(task) and plate.served <= task.start
      expect clearings[plate.course].end <= opened
    }
  }
}

// What a party leaves is cleared once, by the free waiter on shift who has the fewest tables, and
// no waiter is idle while it waits.
fn Audit.check_leftovers(self, id: Size, visit: Visit) {
  cleared = @meal_clearings(id).size
  clearings = @tasks_for(id, :clear)
  clearing = clearings.get(cleared)
  expect visit.leftovers_cleared == clearing?.end
  if visit.plates.all(plate => plate.course < cleared) {
    expect clearings.size == cleared
    return
  }

  expect clearings.size <= cleared + 1
  for person, sheet in @service.staff {
    moments = [visit.left]
      + sheet.tasks.map(task => task.end)
      + @evening.shifts.map(shift => Int(shift.start))

    for time in moments {
      is_uncleared = visit.left <= time and not (clearing is some(task) and task.start <= time)
      expect not (is_uncleared and @is_idle_waiter(person, time))
    }

    task = clearing else continue
    if not sheet.tasks.has(task) { continue }
    expect task.start >= visit.left and @is_waiting(person, task.start)

    stints = @all_stints().filter(stint => stint.from <= task.start < stint.until)
    for colleague in 0..@service.staff.size {
      if not @is_idle_waiter(colleague, task.start) { continue }
      expect (stints.count(stint => stint.waiter == person), person)
        < (stints.count(stint => stint.waiter == colleague), colleague)
    }
  }
}

// This leaves out anyone who also cooks, since they may be keeping clear for a dish.
fn Audit.is_idle_waiter(self, person: Size, time: Int) -> Bool {
  sheet = @service.staff[person]
  @is_waiting(person, time)
    and sheet.tasks.all(task => not task.start <= time < task.end)
    and @evening.shifts.all(shift => shift.person != sheet.person or shift.role == :waiter)
}

fn Audit.check_stint(self, id: Size, stint: Stint) {
  // A waiter only keeps a table outside their shifts while there's nobody to take it.
  for time in @evening.shifts.flat_map(shift => [Int(shift.start), Int(shift.end)]) {
    if not stint.from <= time < stint.until or @is_waiting(stint.waiter, time) { continue }
    for colleague in 0..@service.staff.size { expect not @is_waiting(colleague, time) }
  }

  // Nobody else seats the party, or takes its order or its bill.
  for person, sheet in @service.staff {
    for task in sheet.tasks {
      if task.booking != id or not stint.from <= task.start < stint.until { continue }
      if task.work is :seat | :take_order | :bill { expect person == stint.waiter }
    }
  }
}

// Plates are only carried by a table's own waiter or one who's on shift, and dirty ones have to fit
// on the tray too.
fn Audit.check_carrying(self, person: Size, tasks: [Task]) {
  tray = @evening.house.tray
  var set_out = 0, dirty = 0
  for task in tasks {
    if task.work is :pick_up | :clear { set_out = task.start }
    if task.work is :pick_up | :serve | :clear {
      expect @is_waiting(person, set_out) or @stints(task.booking).any(stint => {
        stint.waiter == person and stint.from <= set_out < stint.until
      })
    }

    if task.work == :clear {
      plates = @plates_cleared(task)
      dirty += if dirty == 0 { (plates - 1) % tray + 1 } else { plates }
    }

    if task.work == :drop_off { dirty = 0 }
    expect dirty <= tray and (dirty == 0 or task.work is :clear | :cook)
  }
}

// Overtime is the time outside a person's shifts in which they have a task, a table or dirty
// plates.
fn Audit.check_overtime(self) {
  stints = @all_stints()
  for person, sheet in @service.staff {
    shifts = @evening.shifts.filter(shift => shift.person == sheet.person)
    paid = shifts.map(shift => (Int(shift.start), Int(shift.end)))
    var busy = sheet.tasks.map(task => (task.start, task.end))
    for stint in stints {
      if stint.waiter == person { busy.push((stint.from, stint.until)) }
    }

    errands = sheet.tasks.filter(task => task.work != :cook)
    for at, task in errands {
      if task.work == :clear { busy.push((task.end, errands[at + 1].start)) }
    }

    expect sheet.overtime == seconds_in(paid + busy) - seconds_in(paid)
  }
}

// How many seconds are in at least one of these spans.
fn seconds_in(spans: [(Int, Int)]) -> Int {
  var seconds = 0, counted_until = 0
  for (start, end) in spans.sorted() {
    seconds += max(end - max(start, counted_until), 0)
    counted_until = max(counted_until, end)
  }

  seconds
}

// The totals are counted from the bookings, the plates and the bills, where they can be.
fn Audit.check_totals(self) {
  var delay = 0, late = 0, unserved = 0, missed = 0
  for id, booking in @evening.bookings {
    if booking.waiter != "" and not @was_looked_after(id) { missed += 1 }
    for course in @service.visits[id].courses {
      delay += booking.guests * course.delay
      match (course.due, course.served) {
        (some(due), some(served)) => if served > due + @evening.house.grace { late += 1 }
        else => unserved += 1
      }
    }
  }

  plates = @service.visits.flat_map(visit => visit.plates)
  bills = @service.staff.sum(sheet => sheet.tasks.count(task => task.work == :bill))
  expect add_up(@evening, @service) == Totals {
    guest_delay: delay,
    late_courses: late,
    unserved_courses: unserved,
    lost_parties: @evening.bookings.size - bills,
    cooled_plates: plates.count(plate => plate.has_cooled),
    remade_plates: @service.visits.flat_map(visit => visit.remakes).size,
    overtime: @service.staff.map(sheet => sheet.overtime).sum(),
    missed_requests: missed,
  }
}

fn Audit.check(self) {
  expect @service.visits.size == @evening.bookings.size
  for id, visit in @service.visits {
    @check_courses(id, visit)
    @check_plates(id, visit)
    @check_pickups(id, visit)
    @check_spoiling(id, visit)
    @check_soonest_first(id, visit)
    @check_cooking(id, visit)
    @check_table(id, visit)
    @check_request(id)
    @check_bare_table(id, visit)
    @check_leftovers(id, visit)
    @check_leaving(id, visit)
  }

  // No table is handed over but those that were followed above.
  seated = @service.visits.count(visit => visit.seating is not none)
  expect @all_stints().size == seated + @service.handovers.size

  @check_kitchen()
  @check_hands()
  @check_overtime()
  @check_totals()
  for person, sheet in @service.staff {
    @check_errand_times(sheet.tasks)
    @check_carrying(person, sheet.tasks)
  }
}

test "any evening keeps the rules" (seed: u32) { Audit(random_evening(seed)).check() }

test "any evening keeps the rules at any pace" (seed: u32) { Audit(at_random_pace(seed)).check() }

test "any evening keeps the rules when everything takes seconds" (seed: u32) {
  Audit(brief_evening(seed)).check()
}

// The audit's finds have been as rare as one evening in thousands, which the tests above would
// miss.
test "five thousand evenings keep the rules" {
  set_time_limit(120s)
  for seed in 0..2500 {
    Audit(random_evening(u32(seed))).check()
    Audit(at_random_pace(u32(seed))).check()
  }
}

fn check_with_requests(seed: u32) {
  for evening in [random_evening(seed), at_random_pace(seed), brief_evening(seed)] {
    audit = Audit(with_requests(evening, seed))
    audit.check()
    audit.check_door()
    audit.check_larger_tables()
  }
}

test "any evening keeps the rules when parties ask for waiters" (seed: u32) {
  check_with_requests(seed)
}

test "three thousand evenings with requests keep the rules" {
  set_time_limit(120s)
  for seed in 0..1000 { check_with_requests(u32(seed)) }
}

test "a larger table is kept just when a party of its size would otherwise find none" {
  set_time_limit(120s)
  for seed in 0..1000 {
    for evening in [random_evening(u32(seed)), brief_evening(u32(seed))] {
      audit = Audit(with_two_table_sizes(evening))
      audit.check_door()
      audit.check_larger_tables()
    }
  }
}

test "a party keeps its table when its waiter's nearer job goes to a colleague" {
  check_with_requests(30149)
}

// A plate can only be remade within a waiter's walk to the pass if it's quick to make.
test "no plate is passed over when dishes are quicker to make than to fetch" {
  set_time_limit(120s)
  for seed in 0..5000 {
    evening = brief_evening(u32(seed))
    house = House { ..evening.house, picking_up: u32(4 + seed % 8), patience: 120 }
    Audit(Evening { ..evening, house }).check()
  }
}

test "evenings keep the rules when dishes keep for about as long as a walk to the pass" {
  set_time_limit(120s)
  for seed in 0..1000 { Audit(with_short_holds(random_evening(u32(seed)))).check() }
}

test "a ticket's dishes finish together in a kitchen that has room" (seed: u32) {
  audit = Audit(with_ample_kitchen(at_random_pace(seed)))
  for id, visit in audit.service.visits { audit.check_finishing_together(id, visit) }
}

// Few evenings have a walk-out that frees a cook in time, so this tries many.
test "no party is lost for lack of a cook while one is idle for long enough" {
  set_time_limit(120s)
  for seed in 0..20_000 {
    audit = Audit(with_ample_places(brief_evening(u32(seed))))
    for id, visit in audit.service.visits { audit.check_lack_of_cook(id, visit) }
  }
}

test "a waiter who is about to cook doesn't take on a party" { Audit(random_evening(6721)).check() }

test "a waiter who is about to cook doesn't book an errand for a table that will have moved on" {
  Audit(at_random_pace(5)).check()
}

test "a waiter whose dirty plates wait for their cooking is working between the two shifts" {
  Audit(at_random_pace(1424)).check()
}

test "a plate doesn't leave the pass ahead of the rest of its course" {
  Audit(random_evening(22960)).check()
}

test "the random evenings reach every ending, and remakes, handovers and overtime" {
  audits = List.filled_by(60, seed => Audit(random_evening(u32(seed))))
  for audit in audits { audit.check() }

  visits = audits.flat_map(audit => audit.service.visits)
  expect Set.of(visits.map(visit => visit.ending)).size == 4
  expect visits.count(visit => visit.ending == :finished and not visit.remakes.is_empty()) >= 10
  expect audits.sum(audit => audit.service.handovers.size) >= 10
  expect audits.any(audit => audit.service.staff.any(sheet => sheet.overtime > 600))
}
