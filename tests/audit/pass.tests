// Checks which plates leave the pass, and when.

import ./record { Audit, cooked_for, metres }
import /service/evening { Spot }
import /service/visit { ServedPlate, Visit }

pub fn check_pass(audit: Audit) {
  for id, visit in audit.service.visits {
    audit.check_pickups(id, visit)
    audit.check_spoiling(id, visit)
    audit.check_soonest_first(id, visit)
  }
}

// A course waits at the pass until all of it is ready, unless a plate has been remade.
fn Audit.check_pickups(self, id: Size, visit: Visit) {
  cooked = cooked_for(visit)
  for plate in visit.plates {
    if visit.courses[plate.course].served is none { continue }
    if visit.remakes.any(
      other => other.course == plate.course and other.binned <= plate.picked_up
    ) {
      continue
    }

    expect cooked.count(other => other.course == plate.course and other.ready <= plate.picked_up)
      == @evening.bookings[id].courses[plate.course].dishes.size
  }
}

// No plate of a complete course is binned if a waiter stood idle for the whole of a trip that would
// have fetched it, unless it keeps for less time than picking up takes.
fn Audit.check_spoiling(self, id: Size, visit: Visit) {
  for remake in visit.remakes {
    if @dish(remake.dish).hold_limit < @evening.house.picking_up { continue }
    course = remake.course
    earlier = visit.remakes.filter(other => other.course == course and other.binned < remake.binned)
    made = cooked_for(visit).count(plate => plate.course == course and plate.ready <= remake.binned)
    if earlier.is_empty() and made < @evening.bookings[id].courses[course].dishes.size { continue }

    // Nobody can set out until they know when the plate can go.
    var known = earlier.map(other => other.binned).max() else @ordered(id, course)
    if course > 0 {
      clearing = @meal_clearings(id).get(course - 1) else continue
      if clearing.end > remake.binned { continue }
      known = max(known, clearing.start)
    }

    for person, sheet in @service.staff {
      trip = metres(@spot_of(person, remake.binned), Spot {}) + @evening.house.picking_up
      set_out = remake.binned - trip
      expect set_out < known
        or not @is_idle_waiter(person, set_out)
        or sheet.tasks.any(task => set_out <= task.start < remake.binned)
    }
  }
}

// Where the last errand that a person began before this time took them.
fn Audit.spot_of(self, person: Size, time: Int) -> Spot {
  errand = @service.staff[person].tasks.last_where(task => task.work != :cook and task.start < time)
    else return Spot {}
  if errand.work is :pick_up | :drop_off { return Spot {} }
  @evening.tables[@service.visits[errand.booking].seating?.table else panic("it was seated")].spot
}

// A waiter only leaves behind a ready plate that spoils sooner if a colleague set out for it first.
fn Audit.check_soonest_first(self, id: Size, visit: Visit) {
  for taken in visit.plates {
    for other in visit.plates {
      if other.course != taken.course or other.spoils >= taken.spoils { continue }
      if not other.ready <= taken.picked_up < other.picked_up { continue }
      own = @settings_out(id, taken)
      expect @settings_out(id, other).any(sooner => own.any(start => sooner <= start))
    }

    for remake in visit.remakes {
      if remake.course == taken.course and remake.ready <= taken.picked_up <= remake.binned {
        expect taken.spoils <= remake.binned
      }
    }
  }
}

// When a plate's waiter set out for the pass. Two waiters may have kept the same times from there.
fn Audit.settings_out(self, id: Size, plate: ServedPlate) -> List<Int> {
  @service.staff
    .filter(sheet => {
      sheet.tasks.any(
        task => task.work == :serve and task.booking == id and task.end == plate.served
      )
    })
    .flat_map(sheet => sheet.tasks)
    .filter(task => task.work == :pick_up and task.end == plate.picked_up)
    .map(task => task.start)
}
