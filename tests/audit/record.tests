// An evening and its report, and what the audit's checks look up in them.

import /service/diary { Task, Work }
import /service/evening { Dish, Evening, Spot }
import /service/floor { Service, run }
import /service/validation { validate }
import /service/visit { Visit }

pub data Audit { evening: Evening, service: Service }

pub fn Audit.new(take evening: Evening) -> Audit {
  validate(evening)
  Audit { service: run(evening), evening }
}

pub fn Audit.dish(self, name: Str) -> read Dish {
  @evening.menu.first_where(dish => dish.name == name) else panic("it's on the menu")
}

pub fn Audit.tasks_for(self, booking: Size, work: Work) -> List<Task> {
  tasks = @service.staff.flat_map(sheet => sheet.tasks)
  tasks.filter(task => task.booking == booking and task.work == work).sorted_by(task => task.end)
}

pub fn Audit.is_waiting(self, person: Size, time: Int) -> Bool {
  @evening.shifts.any(shift => {
    shift.person == @service.staff[person].person
      and shift.role == :waiter
      and shift.start <= time < shift.end
  })
}

// This leaves out anyone who also cooks, since they may be keeping clear for a dish.
pub fn Audit.is_idle_waiter(self, person: Size, time: Int) -> Bool {
  sheet = @service.staff[person]
  @is_waiting(person, time)
    and sheet.tasks.all(task => not task.start <= time < task.end)
    and @evening.shifts.all(shift => shift.person != sheet.person or shift.role == :waiter)
}

// The waiter that a party asked for, if they're on a waiting shift at this time.
pub fn Audit.asked_for(self, id: Size, time: Int) -> Size? {
  person = try @service.staff.find_where(sheet => sheet.person == @evening.bookings[id].waiter)
  if @is_waiting(person, time) { person } else { none }
}

// When the kitchen is told of a course.
pub fn Audit.ordered(self, id: Size, course: Size) -> Int {
  if course == 0 { return @tasks_for(id, :take_order)[0].end }
  @service.visits[id].courses[course - 1].served else panic("the course before came")
}

// When a party that didn't finish ran out of patience.
pub fn Audit.gave_up(self, visit: Visit) -> Int? {
  missed = try visit.courses.first_where(course => course.served is none)
  (missed.due else panic("the course before came")) + @evening.house.patience
}

// The clearings that were begun before the party gave up, if it did.
pub fn Audit.meal_clearings(self, id: Size) -> List<Task> {
  clearings = @tasks_for(id, :clear)
  gave_up = @gave_up(@service.visits[id]) else return clearings
  clearings.filter(task => task.start < gave_up)
}

// A plate that was cooked to the end, whether it was then served or binned.
pub data Cooked { course: Size, dish: Text, step_starts: List<Int>, ready: Int }

pub fn cooked_for(visit: Visit) -> List<Cooked> {
  served = visit.plates.map(plate => Cooked {
    course: plate.course,
    dish: plate.dish,
    step_starts: plate.step_starts,
    ready: plate.ready,
  })

  served + visit.remakes.map(plate => Cooked {
    course: plate.course,
    dish: plate.dish,
    step_starts: plate.step_starts,
    ready: plate.ready,
  })
}

pub fn metres(from: Spot, to: Spot) -> Int {
  (Int(from.x) - to.x).abs() + (Int(from.y) - to.y).abs()
}

// A stretch of time for which one waiter has a party's table.
pub data Stint { waiter: Size, from: Int, until: Int }

// Follows a table from waiter to waiter, for as long as one party has it.
pub fn Audit.stints(self, id: Size) -> List<Stint> {
  visit = @service.visits[id]
  seating = visit.seating else return []
  opened = @tasks_for(id, :seat)[0].start
  var stints = List<Stint>(), waiter = seating.waiter, from = opened
  for handover in @service.handovers {
    if handover.table != seating.table or not opened < handover.time < visit.left { continue }
    expect handover.booking == id and handover.from == waiter and handover.time > from
    expect not @is_waiting(waiter, handover.time) and @is_waiting(handover.to, handover.time)
    stints.push(Stint { waiter, from, until: handover.time })
    waiter = handover.to
    from = handover.time
  }

  stints + [Stint { waiter, from, until: visit.left }]
}

pub fn Audit.all_stints(self) -> List<Stint> {
  List.filled_by(@service.visits.size, id => @stints(id)).flat_map(stints => stints)
}
