// Checks that each party has its courses in turn, and leaves when it should.

import ./record { Audit }
import /service/diary { Work }
import /service/visit { Visit }

pub fn check_meals(audit: Audit) {
  expect audit.service.visits.size == audit.evening.bookings.size
  for id, visit in audit.service.visits {
    audit.check_courses(id, visit)
    audit.check_leaving(id, visit)
  }
}

fn Audit.check_courses(self, id: Size, visit: Visit) {
  booking = @evening.bookings[id]
  clearings = @meal_clearings(id)
  expect visit.courses.size == booking.courses.size

  var due: Int? = Int(booking.time) + @evening.house.first_course
  for at, course in visit.courses {
    plates = visit.plates.filter(plate => plate.course == at)
    expect course.due == due and course.cleared == clearings.get(at)?.end
    for plate in plates {
      expect @tasks_for(id, :serve).any(task => task.end == plate.served)
      expect at == 0 or clearings[at - 1].end <= plate.picked_up
    }

    served = course.served else {
      expect visit.ending != :finished and plates.size < booking.courses[at].dishes.size
      expect course.delay == @evening.house.patience and course.cleared is none
      due = none
      continue
    }

    expect plates.map(plate => plate.dish).sorted() == booking.courses[at].dishes.sorted()
    expect plates.map(plate => plate.served).max() == served
    expect course.delay
      == min(max(served - (due else panic("it came")), 0), @evening.house.patience)

    eaten = served + booking.courses[at].eating
    if clearings.get(at) is some(clearing) { expect clearing.start >= eaten }
    due = eaten + @evening.house.pause
  }

  expect @tasks_for(id, :bill).size == if visit.ending == :finished { 1 } else { 0 }
}

// A party leaves once it has paid, or else when its patience ends and no waiter is on the way.
fn Audit.check_leaving(self, id: Size, visit: Visit) {
  at_table: List<Work> = [:seat, :take_order, :serve, :bill]
  errands = at_table.flat_map(work => @tasks_for(id, work)) + @meal_clearings(id)
  ends = errands.map(task => task.end)
  expect visit.left == max(ends.max() else 0, @gave_up(visit) else 0)
  expect visit.seating?.time == @tasks_for(id, :seat).first()?.end
}
