// Sums a service up, so that two rotas can be compared.

import ./evening { Evening }
import ./floor { Service }

pub data Totals {
  // Each course's delay times the guests who waited for it, in seconds. Rotas are ranked by this.
  guest_delay: Int = 0,
  // Courses that came, but with a delay of more than the house's grace.
  late_courses: Int = 0,
  unserved_courses: Int = 0,
  // Parties that left before the end of their meal.
  lost_parties: Int = 0,
  cooled_plates: Int = 0,
  remade_plates: Int = 0,
  overtime: Int = 0,
}

pub fn add_up(evening: Evening, service: Service) -> Totals {
  var totals = Totals { overtime: service.staff.sum(sheet => sheet.overtime) }
  for id, visit in service.visits {
    for course in visit.courses {
      totals.guest_delay += course.delay * evening.bookings[id].guests
      if course.served is none {
        totals.unserved_courses += 1
      } else if course.delay > evening.house.grace {
        totals.late_courses += 1
      }
    }

    if visit.ending != :finished { totals.lost_parties += 1 }
    totals.cooled_plates += visit.plates.count(plate => plate.has_cooled)
    totals.remade_plates += visit.remakes.size
  }

  totals
}
