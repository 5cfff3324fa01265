// Checks when each plate was cooked, where, and by whom.

import ./record { Audit, cooked_for, metres }
import /service/bistro { is_at_station }
import /service/diary { Task }
import /service/evening { Dish, Spot, Step }
import /service/visit { Visit }
import /tests/evenings { at_random_pace, with_ample_kitchen }

pub fn check_kitchen(audit: Audit) {
  audit.check_stations()
  for id, visit in audit.service.visits {
    audit.check_plates(id, visit)
    audit.check_cooking(id, visit)
  }
}

// Matches each step of each plate with a task of its own, by a cook who works that station.
fn Audit.check_stations(self) {
  var steps = List<(Size, Int, Step)>()
  for id, visit in @service.visits {
    for plate in cooked_for(visit) {
      for at, step in @dish(plate.dish).steps { steps.push((id, plate.step_starts[at], step)) }
    }
  }

  for (id, start, step) in steps {
    station = @evening.stations.first_where(each => each.name == step.station) else panic("known")
    expect station.places >= steps.count(((_, from, other)) => {
      other.station == step.station and from <= start < from + other.hands_on + other.unattended
    })

    if step.hands_on == 0 { continue }
    task = Task { start, end: start + step.hands_on, work: :cook, booking: id }
    cooks = @service.staff.count(sheet => {
      sheet.tasks.has(task) and is_at_station(@evening.shifts, sheet.person, step, start)
    })

    expect cooks >= steps.count(each => each == (id, start, step))
  }
}

fn Audit.check_plates(self, id: Size, visit: Visit) {
  cooked = cooked_for(visit)
  for plate in cooked {
    dish = @dish(plate.dish)
    expect plate.step_starts.size == dish.steps.size

    var done = @ordered(id, plate.course)
    for at, step in dish.steps {
      start = plate.step_starts[at]
      expect start >= done
      expect at == 0 or start - done <= dish.hold_limit
      done = start + step.hands_on + step.unattended
    }

    expect done == plate.ready

    // A dish is only cooked more often than it was ordered once a plate of it has been binned.
    wanted = @evening.bookings[id].courses[plate.course].dishes.count(name => name == plate.dish)
    begun = cooked.count(other => {
      (other.course, other.dish[..]) == (plate.course, plate.dish[..])
        and other.step_starts[0] <= plate.step_starts[0]
    })

    expect begun
      <= wanted + visit.remakes.count(other => {
        (other.course, other.dish[..]) == (plate.course, plate.dish[..])
          and other.binned <= plate.step_starts[0]
      })
  }

  for plate in visit.plates {
    dish = @dish(plate.dish)
    expect plate.ready <= plate.picked_up <= plate.spoils == plate.ready + dish.hold_limit
    expect plate.has_cooled
      == (dish.stays_hot is some(limit) and plate.served > plate.ready + limit)
  }

  for remake in visit.remakes {
    expect remake.binned == remake.ready + @dish(remake.dish).hold_limit
  }
}

// A party's cooking is all for plates that it was served or that were binned, unless it left with
// more on the way. Nothing is started for it after that.
fn Audit.check_cooking(self, id: Size, visit: Visit) {
  var tasks = @tasks_for(id, :cook)
  for plate in cooked_for(visit) {
    for at, step in @dish(plate.dish).steps {
      if step.hands_on == 0 { continue }
      start = plate.step_starts[at]
      found = tasks.find_where(task => task.start == start and task.end == start + step.hands_on)
      _ = tasks.remove(found else panic("a step was done by nobody"))
    }
  }

  expect visit.ending != :finished or tasks.is_empty()
  expect tasks.all(task => task.start < visit.left)
}

// With nothing in their way, a ticket's dishes are all ready in the same second. That's just in
// time to be served when they're due, or else as soon as the slowest can be.
fn Audit.check_finishing_together(self, id: Size, visit: Visit) {
  house = @evening.house
  seating = visit.seating else return
  lead = 2 * metres(@evening.tables[seating.table].spot, Spot {}) + house.picking_up + house.serving
  for at, course in visit.courses {
    cooked = cooked_for(visit).filter(plate => plate.course == at)
    if cooked.is_empty() { continue }

    // Plates that are binned together are ordered again together.
    var tickets: List<(Int, List<Text>)> = [
      (@ordered(id, at), @evening.bookings[id].courses[at].dishes),
    ]
    remakes = visit.remakes.filter(remake => remake.course == at)
    for binned, plates in remakes.group_by(remake => remake.binned) {
      tickets.push((binned, plates.map(plate => plate.dish)))
    }

    aim = (course.due else panic("it was ordered")) - lead
    var expected = List<(Text, Int)>()
    for (sent, dishes) in tickets {
      slowest = dishes.map(name => seconds_to_cook(@dish(name))).max() else panic("it has a dish")
      for name in dishes { expected.push((name, max(aim, sent + slowest))) }
    }

    for plate in cooked {
      expect plate.step_starts[0] == plate.ready - seconds_to_cook(@dish(plate.dish))
      expect expected.has((plate.dish, plate.ready))
      _ = expected.remove(expected.find((plate.dish, plate.ready)) else panic("it's there"))
    }

    expect course.served is none or expected.is_empty()
  }
}

fn seconds_to_cook(dish: Dish) -> Int {
  dish.steps.sum(step => Int(step.hands_on) + step.unattended)
}

test "a ticket's dishes finish together in a kitchen that has room" (seed: u32) {
  audit = Audit(with_ample_kitchen(at_random_pace(seed)))
  for id, visit in audit.service.visits { audit.check_finishing_together(id, visit) }
}
