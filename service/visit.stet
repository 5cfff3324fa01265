// What became of one booking. Times are seconds since midnight.

import ./evening { Booking, Dish, House }

pub data Visit {
  ending: Ending,
  seating: Seating?,
  left: Int,
  // When a waiter finished clearing the plates that it left on the table, if one did.
  leftovers_cleared: Int?,
  // One for each course that was booked, whether or not it came.
  courses: List<CourseResult>,
  // The plates that reached the table, in the order that waiters came for them.
  plates: List<ServedPlate>,
  remakes: List<Remake>,
}

// The last three are ways of running out of patience: at the door, at the table, or at the table
// with no cook left who could make the order within its hold limits.
pub type Ending = finished | never_seated | walked_out | no_cook

pub data Seating { time: Int, table: Size, waiter: Size }

pub data CourseResult {
  // This is none if the course before never came.
  due: Int?,
  // When its last plate reached the table.
  served: Int?,
  cleared: Int?,
  delay: Int,
}

pub data ServedPlate {
  course: Size,
  dish: Text,
  step_starts: List<Int>,
  ready: Int,
  // The last moment at which it could have left the pass.
  spoils: Int,
  picked_up: Int,
  served: Int,
  has_cooled: Bool,
}

// A plate that was thrown away for being held too long, and ordered again.
pub data Remake { course: Size, dish: Text, step_starts: List<Int>, ready: Int, binned: Int }

// A plate only arrives once the course before it has been cleared.
pub spec fn Visit.has_courses_in_turn(self) -> Bool {
  every plate in @plates {
    every at, course in @courses {
      if at == plate.course - 1 { course.cleared is some(cleared) and cleared <= plate.served }
    }
  }
}

// No course is cleared while one of its own plates is still to come, so a table never has two.
pub spec fn Visit.clears_whole_courses(self) -> Bool {
  every plate in @plates {
    every at, course in @courses {
      if at == plate.course and course.cleared is some(cleared) { plate.served <= cleared }
    }
  }
}

// When the party had gone and all of its plates had been cleared, or none if they never were.
pub spec fn Visit.vacated(self) -> Int? {
  is_bare = every plate in @plates {
    @courses.get(plate.course) is some(course) and course.cleared is some(time) and time <= @left
  }

  if is_bare { @left } else { @leftovers_cleared }
}

// No plate arrives after a party has left, so this clearing can't miss one.
pub spec fn Visit.is_cleared_up_after_leaving(self) -> Bool {
  if @leftovers_cleared is some(time) { @left <= time }
}

// The rules about tables and handovers go by when a party was seated and when it left, so its
// whole meal has to lie between the two.
pub spec fn Visit.is_served_during_its_stay(self) -> Bool {
  every plate in @plates {
    @seating is some(seating) and seating.time <= plate.served <= @left
  }
}

pub spec fn Visit.has_only_fresh_plates(self, menu: [Dish]) -> Bool {
  (every plate in @plates { plate.is_fresh(menu) })
    and every remake in @remakes { remake.had_spoiled(menu) }
}

// By the menu's own times, it never stood for too long, either between its steps or at the pass.
pub spec fn ServedPlate.is_fresh(self, menu: [Dish]) -> Bool {
  any dish in menu {
    dish.name == @dish
      and dish.is_never_left_standing(@step_starts, @ready)
      and @ready <= @picked_up <= @spoils
      and @spoils == @ready + dish.hold_limit
  }
}

// It wasn't thrown away before it had stood at the pass for its whole hold limit.
pub spec fn Remake.had_spoiled(self, menu: [Dish]) -> Bool {
  any dish in menu {
    dish.name == @dish
      and dish.is_never_left_standing(@step_starts, @ready)
      and @binned >= @ready + dish.hold_limit
  }
}

// No plate leaves the pass while a ready one of its course that spoils sooner stays there, whether
// that's later fetched or binned. One that's listed before it was already being fetched.
pub spec fn Visit.has_soonest_plates_first(self, menu: [Dish]) -> Bool {
  every at, plate in @plates {
    (every later, other in @plates {
      if at < later
          and other.course == plate.course
          and other.ready <= plate.picked_up < other.picked_up {
        plate.spoils <= other.spoils
      }
    })
      and every remake in @remakes {
        remake.was_not_passed_over(plate.course, plate.picked_up, plate.spoils, menu)
      }
  }
}

// If it could have gone with a plate that was picked up, that one spoiled no later.
pub spec fn Remake.was_not_passed_over(
  self,
  course: Size,
  picked_up: Int,
  spoils: Int,
  menu: [Dish],
) -> Bool {
  any dish in menu {
    dish.name == @dish
      and if @course == course and @ready <= picked_up <= @ready + dish.hold_limit {
        spoils <= @ready + dish.hold_limit
      }
  }
}

// How many of a station's places are filled at a time by the plates that were served or binned.
pub spec fn load_of(
  plates: [ServedPlate],
  remakes: [Remake],
  menu: [Dish],
  station: Text,
  time: Int,
) -> Int {
  plates.sum(plate => load_by_name(menu, plate.dish, plate.step_starts, station, time))
    + remakes.sum(plate => load_by_name(menu, plate.dish, plate.step_starts, station, time))
}

pub spec fn load_by_name(
  menu: [Dish],
  name: Text,
  step_starts: [Int],
  station: Text,
  time: Int,
) -> Int {
  if menu.first_where(dish => dish.name == name) is some(dish) {
    dish.load(step_starts, station, time)
  } else {
    0
  }
}

// Each course that was booked has a result, and the party is lost just if one of them never came.
pub spec fn Visit.accounts_for(self, booking: Booking, house: House) -> Bool {
  @courses.size == booking.courses.size
    and (@ending == :finished) == (every course in @courses { course.served is not none })
    and every at, course in @courses {
      course.is_counted(house.patience)
        and if at == 0 {
          course.due is some(due) and due == booking.time + house.first_course
        }
    }
}

// A course that never came has the worst delay that any can have.
pub spec fn CourseResult.is_counted(self, patience: Int) -> Bool {
  match @served {
    some(served) => @due is some(due) and @delay == min(max(served - due, 0), patience)
    none => @delay == patience
  }
}

pub fn course_delay(due: Int?, served: Int?, patience: Size) -> Int {
  claim if due is some(wanted) and served is some(came) and wanted <= came <= wanted + patience {
    result == came - wanted
  }

  // An early course can't make up for a late one, and no course is worse than one that never came.
  claim 0 <= result <= patience
  claim if served is none { result == patience }

  wanted = due else return patience
  came = served else return patience
  (came - wanted).clamp(0, patience)
}

expect course_delay(100, 160, 900) == 60 and course_delay(100, 90, 900) == 0
expect course_delay(100, 1010, 900) == 900 and course_delay(none, none, 900) == 900
