// Plays random evenings, and checks each report against the rules, using only the evening and the
// report.

import random
import /friday { one_fewer, play }
import /service/diary { Task, Work }
import /service/evening {
  Booking, Course, Dish, Evening, House, Role, Shift, Spot, Station, Step, Table,
}
import /service/floor { Service, run }
import /service/validation { validate }
import /service/visit { Visit }

// Times are drawn on a grid, so that things often happen at the same moment. Rotas are often too
// thin, and have gaps, split shifts and people who both cook and wait.
fn random_evening(seed: u32) -> Evening {
  var rng = random.new(seed)
  grid = [1, 30, 60][rng.below(3)]
  stations = List.filled_by(1 + rng.below(3), at => Station {
    name: "station {at}",
    places: u16(1 + rng.below(4)),
  })

  tables = List.filled_by(1 + rng.below(6), at => Table {
    name: "table {at}",
    seats: u16(if at == 0 { 6 } else { 1 + rng.below(6) }),
    spot: Spot { x: i16(rng.below(3) * 15), y: i16(rng.below(3) * 15 - 15) },
  })

  menu = List.filled_by(1 + rng.below(5), at => Dish {
    name: "dish {at}",
    steps: List.filled_by(1 + rng.below(3), _ => random_step(edit rng, stations, grid)),
    hold_limit: draw(edit rng, 60, 900, grid),
    stays_hot: if rng.below(3) == 0 { none } else { draw(edit rng, 0, 300, grid) },
  })

  bookings = List.filled_by(rng.below(14), at => Booking {
    name: "party {at}",
    time: draw(edit rng, 0, 7200, 900),
    guests: u16(1 + rng.below(6)),
    courses: List.filled_by(1 + rng.below(3), _ => Course {
      dishes: List.filled_by(1 + rng.below(5), _ => menu[rng.below(menu.size)].name),
      eating: draw(edit rng, 0, 1200, grid),
    }),
  })

  house = House {
    tray: u16(1 + rng.below(8)),
    choosing: draw(edit rng, 0, 300, grid),
    pause: draw(edit rng, 0, 600, grid),
    patience: draw(edit rng, 360, 3600, grid),
  }

  shifts = random_shifts(edit rng, stations)
  Evening { tables, stations, menu, bookings, shifts, house }
}

fn draw(edit rng: random.Rng, low: Int, high: Int, grid: Int) -> u32 {
  u32(low + rng.below((high - low) / grid + 1) * grid)
}

fn random_step(edit rng: random.Rng, stations: [Station], grid: Int) -> Step {
  hands_on = draw(edit rng, 0, 120, grid)
  unattended = draw(edit rng, if hands_on == 0 { 60 } else { 0 }, 240, grid)
  Step { station: stations[rng.below(stations.size)].name, hands_on, unattended }
}

fn random_shifts(edit rng: random.Rng, stations: [Station]) -> List<Shift> {
  var shifts = List<Shift>()
  for person in 0..rng.below(9) {
    var start = draw(edit rng, 0, 1800, 900)
    for _ in 0..=rng.below(3) {
      role = Role.all[rng.below(2)]
      end = start + draw(edit rng, 900, 9000, 900)
      is_specialist = role == :cook and rng.below(3) == 0
      own: List<Text> = if is_specialist { [stations[rng.below(stations.size)].name] } else { [] }
      shifts.push(Shift { person: "person {person}", role, start, end, stations: own })
      start = end + draw(edit rng, 0, 900, 900)
    }
  }

  shifts
}

type Audit { evening: Evening, service: Service }

fn Audit.new(seed: u32) -> Audit {
  evening = random_evening(seed)
  validate(evening)
  Audit { service: run(evening), evening }
}

fn Audit.dish(self, name: Str) -> read Dish {
  @evening.menu.first_where(dish => dish.name == name) else panic("it's on the menu")
}

fn Audit.tasks_for(self, booking: Size, work: Work) -> List<Task> {
  tasks = @service.staff.flat_map(sheet => sheet.tasks)
  tasks.filter(task => task.booking == booking and task.work == work).sorted_by(task => task.end)
}

fn Audit.is_waiting(self, person: Size, time: Int) -> Bool {
  @evening.shifts.any(shift => {
    shift.person == @service.staff[person].person
      and shift.role == :waiter
      and shift.start <= time < shift.end
  })
}

fn Audit.check_courses(self, id: Size, visit: Visit) {
  booking = @evening.bookings[id]
  clearings = @tasks_for(id, :clear)
  expect visit.courses.size == booking.courses.size

  var due: Int? = Int(booking.time) + @evening.house.first_course
  for at, course in visit.courses {
    plates = visit.plates.filter(plate => plate.course == at)
    expect course.due == due and course.cleared == clearings.get(at)?.end
    for plate in plates {
      expect @tasks_for(id, :serve).any(task => task.end == plate.served)
      expect at == 0 or clearings[at - 1].end <= plate.picked_up
    }

    served = course.served else {
      expect visit.ending != :finished and plates.size < booking.courses[at].dishes.size
      expect course.delay == @evening.house.patience and course.cleared is none
      due = none
      continue
    }

    expect plates.map(plate => plate.dish).sorted() == booking.courses[at].dishes.sorted()
    expect plates.map(plate => plate.served).max() == served
    expect course.delay
      == min(max(served - (due else panic("it came")), 0), @evening.house.patience)

    eaten = served + booking.courses[at].eating
    if clearings.get(at) is some(clearing) { expect clearing.start >= eaten }
    due = eaten + @evening.house.pause
  }

  expect @tasks_for(id, :bill).size == if visit.ending == :finished { 1 } else { 0 }
}

fn Audit.check_plates(self, id: Size, visit: Visit) {
  for plate in visit.plates {
    dish = @dish(plate.dish)
    var done = @tasks_for(id, :take_order)[0].end
    for at, step in dish.steps {
      start = plate.step_starts[at]
      expect start >= done
      expect at == 0 or start - done <= dish.hold_limit
      done = start + step.hands_on + step.unattended
    }

    expect done == plate.ready <= plate.picked_up <= plate.ready + dish.hold_limit
    expect plate.has_cooled
      == (dish.stays_hot is some(limit) and plate.served > plate.ready + limit)
  }

  for remake in visit.remakes {
    expect remake.binned == remake.ready + @dish(remake.dish).hold_limit
  }
}

// Matches each step of each served plate with a task of its own, by a cook who works that station.
fn Audit.check_kitchen(self) {
  var steps = List<(Size, Int, Step)>()
  for id, visit in @service.visits {
    for plate in visit.plates {
      for at, step in @dish(plate.dish).steps { steps.push((id, plate.step_starts[at], step)) }
    }
  }

  for (id, start, step) in steps {
    station = @evening.stations.first_where(each => each.name == step.station) else panic("known")
    expect station.places >= steps.count(((_, from, other)) => {
      other.station == step.station and from <= start < from + other.hands_on + other.unattended
    })

    if step.hands_on == 0 { continue }
    task = Task { start, end: start + step.hands_on, work: :cook, booking: id }
    cooks = @evening.shifts.count(shift => {
      shift.role == :cook
        and shift.start <= task.start
        and task.end <= shift.end
        and (shift.stations.is_empty() or shift.stations.has(step.station))
        and @service.staff.any(sheet => sheet.person == shift.person and sheet.tasks.has(task))
    })

    expect cooks >= steps.count(each => each == (id, start, step))
  }
}

fn Audit.check_hands(self) {
  for sheet in @service.staff {
    var tray = 0
    for at, task in sheet.tasks {
      expect sheet.tasks[..at].all(other => other.end <= task.start)
      if task.work == :pick_up { tray = 0 }
      if task.work != :serve { continue }

      // Two waiters may reach a table in the same second, so this is the least that one brought.
      arrivals = @tasks_for(task.booking, :serve).count(other => other.end == task.end)
      plates = @service.visits[task.booking].plates.count(plate => plate.served == task.end)
      tray += if arrivals == 1 { plates } else { 1 }
      expect plates > 0 and tray <= @evening.house.tray
    }
  }
}

// Follows a table from waiter to waiter, for as long as one party has it.
fn Audit.check_table(self, id: Size, visit: Visit) {
  expect (visit.seating is none) == (visit.ending == :never_seated)
  seating = visit.seating else return
  opened = @tasks_for(id, :seat)[0].start
  expect opened >= @evening.bookings[id].time and @is_waiting(seating.waiter, opened)
  expect @evening.tables[seating.table].seats >= @evening.bookings[id].guests
  for other, rival in @service.visits {
    if other == id or rival.seating?.table != seating.table { continue }
    expect rival.left <= opened or visit.left <= @tasks_for(other, :seat)[0].start
  }

  var waiter = seating.waiter, since = opened
  for handover in @service.handovers {
    if handover.table != seating.table or not opened < handover.time < visit.left { continue }
    expect handover.from == waiter and handover.time > since
    expect not @is_waiting(waiter, handover.time) and @is_waiting(handover.to, handover.time)
    @check_stint(waiter, since, handover.time)
    waiter = handover.to
    since = handover.time
  }

  @check_stint(waiter, since, visit.left)
}

// A waiter only keeps a table outside their shifts while there's nobody to take it.
fn Audit.check_stint(self, waiter: Size, from: Int, until: Int) {
  for time in @evening.shifts.flat_map(shift => [Int(shift.start), Int(shift.end)]) {
    if not from <= time < until or @is_waiting(waiter, time) { continue }
    for colleague in 0..@service.staff.size { expect not @is_waiting(colleague, time) }
  }
}

fn Audit.check(self) {
  expect @service.visits.size == @evening.bookings.size
  for id, visit in @service.visits {
    @check_courses(id, visit)
    @check_plates(id, visit)
    @check_table(id, visit)
  }

  @check_kitchen()
  @check_hands()
}

test "any evening keeps the rules" (seed: u32) { Audit(seed).check() }

test "a waiter who is about to cook doesn't take on a party" { Audit(6721).check() }

test "the random evenings reach every ending, and remakes, handovers and overtime" {
  audits = List.filled_by(60, seed => Audit(u32(seed)))
  for audit in audits { audit.check() }

  visits = audits.flat_map(audit => audit.service.visits)
  expect Set.of(visits.map(visit => visit.ending)).size == 4
  expect visits.count(visit => visit.ending == :finished and not visit.remakes.is_empty()) >= 10
  expect audits.sum(audit => audit.service.handovers.size) >= 10
  expect audits.any(audit => audit.service.staff.any(sheet => sheet.overtime > 600))
}

test "a need or an absence is what changing the rota by hand gives" (seed: u32) {
  set_time_limit(120s)
  evening = random_evening(seed)
  report = play(evening)
  expect report.service == run(evening)

  if report.needs.first() is some(need) {
    extra = Shift { person: "extra", role: need.role, start: need.start, end: need.start + 1800 }
    helped = play(Evening { ..evening, shifts: evening.shifts + [extra] })
    expect helped.totals.guest_delay == report.totals.guest_delay - need.delay_saved
    expect report.needs.all(other => 0 < other.delay_saved <= need.delay_saved)
  }

  comparison = one_fewer(evening)
  expect comparison.full_rota == report.totals
  expect comparison.absences.map(absence => Int(absence.shift)).sorted()
    == List.filled_by(evening.shifts.size, at => at)
  worst = comparison.absences.first() else return
  var short = copy evening
  _ = short.shifts.remove(worst.shift)
  expect play(short).totals == worst.totals
  expect comparison.absences.all(other => other.totals.guest_delay <= worst.totals.guest_delay)
}
