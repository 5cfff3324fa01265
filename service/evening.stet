// What the caller supplies: the room, the kitchen, the menu, the bookings and the rota.

// A length of time, or a time of day counted from the midnight before the service. It goes on past
// 24 hours, so 1 a.m. on Saturday is 25 * 3600.
pub type Seconds = u32

pub data Evening {
  tables: List<Table>,
  stations: List<Station>,
  menu: List<Dish>,
  bookings: List<Booking>,
  shifts: List<Shift>,
  house: House = House {},
}

pub data Table { name: Text, seats: u16, spot: Spot = Spot {} }

// A place in the dining room, in metres from the pass, where the kitchen hands over its plates.
pub data Spot { x: i16 = 0, y: i16 = 0 }

pub data Station {
  name: Text,
  // How many dishes it holds at once.
  places: u16,
}

pub data Dish {
  name: Text,
  steps: List<Step>,
  // How long it may stand at a time: between two steps, or at the pass before it has to be remade.
  hold_limit: Seconds,
  // How long it stays hot once it's ready, or none if it's served cold.
  stays_hot: Seconds? = none,
}

// A step needs a cook for its hands-on time, and then goes on alone. It fills one of the station's
// places throughout.
pub data Step { station: Text, hands_on: Seconds, unattended: Seconds = 0 }

pub data Booking {
  name: Text,
  time: Seconds,
  guests: u16,
  courses: List<Course>,
  // The waiter that it asks for, by their exact name on the rota. An empty name is no request.
  waiter: Text = "",
}

pub data Course {
  // The name of a dish for each plate.
  dishes: List<Text>,
  eating: Seconds,
}

pub type Role = cook | waiter

pub data Shift {
  // Shifts with the same name are the same person's.
  person: Text,
  role: Role,
  start: Seconds,
  end: Seconds,
  // Where a cook can work. An empty list means every station.
  stations: List<Text> = [],
}

// The pace of the restaurant.
pub data House {
  // How long each of a waiter's errands takes, apart from the walk to it.
  seating: Seconds = 60,
  ordering: Seconds = 150,
  picking_up: Seconds = 15,
  serving: Seconds = 30,
  clearing: Seconds = 60,
  billing: Seconds = 180,
  dropping_off: Seconds = 15,
  // How many plates a waiter can carry.
  tray: u16 = 6,
  // How long a party reads the menu.
  choosing: Seconds = 300,
  // The first course is due this long after the booked time.
  first_course: Seconds = 1200,
  // Each other course is due this long after the party has eaten the one before.
  pause: Seconds = 480,
  // A course counts as late if it's delayed by more than this.
  grace: Seconds = 300,
  // A party leaves when a course is this long overdue.
  patience: Seconds = 2700,
}

pub fn Step.length(self) -> Size { Int(@hands_on) + @unattended }

pub fn Dish.cooking_time(self) -> Int { @steps.sum(step => step.length()) }

// The steps are done in order, and no wait between two is longer than the hold limit. The dish is
// ready as the last one ends, so no waiting goes uncounted.
pub spec fn Dish.is_never_left_standing(self, step_starts: [Int], ready: Int) -> Bool {
  step_starts.size == @steps.size and every at, step in @steps {
    ended = step_starts[at] + step.hands_on + step.unattended
    if at == @steps.size - 1 {
      ready == ended
    } else {
      ended <= step_starts[at + 1] <= ended + @hold_limit
    }
  }
}

// How many of a station's places one plate of this dish fills at a time.
pub spec fn Dish.load(self, step_starts: [Int], station: Text, time: Int) -> Int {
  @load_before(@steps.size, step_starts, station, time)
}

// The same, counting only its first steps.
pub spec fn Dish.load_before(
  self,
  count: Int,
  step_starts: [Int],
  station: Text,
  time: Int,
) -> Int {
  range_list(0, count).sum(at => {
    if @steps.get(at) is some(step) and step_starts.get(at) is some(start) {
      step.load(start, station, time)
    } else {
      0
    }
  })
}

pub spec fn Step.load(self, start: Int, station: Text, time: Int) -> Int {
  if @station == station and start <= time < start + @hands_on + @unattended { 1 } else { 0 }
}

// How long it takes to eat at a percentage of the booked time, rounded down.
pub fn Course.eating_at(self, pace: Int) -> Int { @eating * pace / 100 }

pub fn Shift.can_cook_at(self, station: Str) -> Bool {
  @role == :cook and (@stations.is_empty() or @stations.any(name => name == station))
}

// The two are one stretch of a cook's work at the same stations, which could have been one shift.
pub fn Shift.is_continued_by(self, next: Shift) -> Bool {
  @end == next.start
    and @role == :cook
    and next.role == :cook
    and @person == next.person
    and @stations.sorted() == next.stations.sorted()
}

pub spec fn Shift.is_waiting_at(self, time: Int) -> Bool {
  @role == :waiter and @start <= time < @end
}

// Waiters keep to the aisles, and walk a metre in a second.
pub fn Spot.walk_to(self, other: Spot) -> Size {
  (Int(@x) - other.x).abs() + (Int(@y) - other.y).abs()
}
