// Sums a service up, so that two rotas can be compared.

import ./evening { Evening }
import ./floor { Service }

pub data Totals {
  // Each course's delay times the guests who waited for it, in seconds. Rotas are ranked by this.
  guest_delay: Int = 0,
  // Courses that came, but with a delay of more than the house's grace.
  late_courses: Int = 0,
  unserved_courses: Int = 0,
  // Parties that left before the end of their meal.
  lost_parties: Int = 0,
  cooled_plates: Int = 0,
  remade_plates: Int = 0,
  overtime: Int = 0,
  // Parties that asked for a waiter and weren't looked after by them. Nothing is ranked by this.
  missed_requests: Int = 0,
}

// The delay of the first `count` bookings.
pub spec fn guest_delay_of(evening: Evening, service: Service, count: Int) -> Int {
  range_list(0, count).sum(id => {
    if evening.bookings.get(id) is some(booking) and service.visits.get(id) is some(visit) {
      booking.guests * visit.courses.sum(course => course.delay)
    } else {
      0
    }
  })
}

// The booking asked for a waiter, who didn't seat it, or handed its table over before setting out
// with its bill.
spec fn is_disappointed(evening: Evening, service: Service, id: Int) -> Bool {
  evening.bookings.get(id) is some(booking)
    and not booking.waiter.is_empty()
    and not (service.visits.get(id) is some(visit)
      and visit.seating is some(seating)
      and service.staff.find_where(sheet => sheet.person == booking.waiter) == seating.waiter
      and service.staff.get(seating.waiter) is some(sheet)
      and every handover in service.handovers {
        handover.booking != id or any task in sheet.tasks {
          task.work == :bill and task.booking == id and task.start < handover.time
        }
      })
}

pub fn add_up(evening: Evening, service: Service) -> Totals {
  require service.visits.size == evening.bookings.size
  claim result.guest_delay == guest_delay_of(evening, service, service.visits.size)
  claim result.lost_parties == service.visits.count(visit => visit.ending != :finished)
  claim result.overtime == service.staff.sum(sheet => sheet.overtime)
  claim result.missed_requests
    == range_list(0, evening.bookings.size).count(id => is_disappointed(evening, service, id))
  claim if evening.bookings.all(booking => booking.waiter.is_empty()) {
    result.missed_requests == 0
  }

  var totals = Totals { overtime: service.staff.sum(sheet => sheet.overtime) }
  for id, visit in service.visits {
    invariant totals.guest_delay == guest_delay_of(evening, service, id)

    for at, course in visit.courses {
      invariant totals.guest_delay
        == guest_delay_of(evening, service, id)
          + evening.bookings[id].guests * visit.courses[..at].sum(each => each.delay)

      totals.guest_delay += course.delay * evening.bookings[id].guests
      if course.served is none {
        totals.unserved_courses += 1
      } else if course.delay > evening.house.grace {
        totals.late_courses += 1
      }
    }

    if visit.ending != :finished { totals.lost_parties += 1 }
    totals.cooled_plates += visit.plates.count(plate => plate.has_cooled)
    totals.remade_plates += visit.remakes.size
    if misses_request(service, id, evening.bookings[id].waiter) { totals.missed_requests += 1 }
  }

  totals
}

// A request is met if that waiter seats the party and keeps its table. A handover doesn't matter
// once they've set out with the bill, since they finish that errand themselves.
fn misses_request(service: Service, id: Size, name: Text) -> Bool {
  if name.is_empty() { return false }
  waiter = service.staff.find_where(sheet => sheet.person == name) else return true
  if service.visits[id].seating?.waiter != waiter { return true }

  sheet = service.staff[waiter]
  service.handovers.any(handover => {
    handover.booking == id
      and not sheet.tasks.any(
        task => task.work == :bill and task.booking == id and task.start < handover.time
      )
  })
}

// Losing courses can't make a service look better, unless the others come sooner for it.
pub proof fn losing_courses_saves_nothing(evening: Evening, fed: Service, hungry: Service) {
  require fed.accounts_for(evening), hungry.accounts_for(evening)
  require every id, visit in hungry.visits {
    every at, course in visit.courses {
      course.served is none or course.delay >= fed.visits[id].courses[at].delay
    }
  }

  claim add_up(evening, hungry).guest_delay >= add_up(evening, fed).guest_delay

  prove every id, visit in hungry.visits {
    visit.courses.sum(course => course.delay) >= fed.visits[id].courses.sum(course => course.delay)
  }

  prove guest_delay_of(evening, hungry, evening.bookings.size)
    >= guest_delay_of(evening, fed, evening.bookings.size)
}
