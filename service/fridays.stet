// Draws the versions of an evening that might really happen.

import random
import ./evening { Booking, Course, Evening, Seconds, Shift }

pub const most_fridays = 10_000

pub data Settings {
  // How many are played. They're numbered from 0.
  fridays: Int = 100,
  luck: Luck = Luck {},
  allowance: Allowance = Allowance {},
}

// How much one Friday may differ from the next. Drawing one needs no other setting.
pub data Luck {
  seed: Int = 1,
  // The most that a party may be early or late.
  early: Seconds = 300,
  late: Seconds = 600,
  // A party's eating times are within this percentage of the booked ones.
  pace: Int = 20,
  // The chance that a party doesn't come, as a percentage.
  no_shows: Int = 5,
}

// How much cutting a shift may add to a Friday without spoiling it.
pub data Allowance {
  // For each guest who came.
  delay: Seconds = 120,
  // For the whole staff.
  overtime: Seconds = 1800,
}

// It's the same party with the same order and request, and its arrival and pace are within the
// luck's limits.
spec fn could_become(booked: Booking, came: Booking, luck: Luck) -> Bool {
  came.name == booked.name
    and came.guests == booked.guests
    and came.waiter == booked.waiter
    and booked.time - luck.early <= came.time <= booked.time + luck.late
    and came.courses.size == booked.courses.size
    and any pace in 100 - luck.pace..=100 + luck.pace {
      every at, course in came.courses {
        course.dishes == booked.courses[at].dishes
          and course.eating == booked.courses[at].eating * pace / 100
      }
    }
}

// Every shift but the one at position `cut` is kept, and there are no others.
spec fn keeps_all_but(cut: Size?, shifts: [Shift], kept: [Shift]) -> Bool {
  (every at, shift in shifts { at == cut or kept.has(shift) }) and every shift in kept {
    any at, given in shifts { at != cut and given == shift }
  }
}

// Returns one Friday, without the shift at position `cut` if there is one. The evening and its luck
// have to have been validated.
pub fn draw(evening: Evening, luck: Luck, number: Int, cut: Size?) -> Evening {
  claim result.bookings == draw_bookings(evening.bookings, luck, number)
  claim Evening { ..result, bookings: evening.bookings, shifts: evening.shifts } == evening
  claim every came in result.bookings {
    any booked in evening.bookings { could_become(booked, came, luck) }
  }

  claim keeps_all_but(cut, evening.shifts, result.shifts)

  Evening {
    ..evening,
    bookings: draw_bookings(evening.bookings, luck, number),
    shifts: draw_shifts(evening.shifts, luck.seed, number, cut),
  }
}

// Each Friday has one generator for its guests and another for its shifts, so nothing but the
// bookings and the luck can affect who comes.
fn draw_bookings(bookings: [Booking], luck: Luck, number: Int) -> List<Booking> {
  claim every came in result {
    any booked in bookings { could_become(booked, came, luck) }
  }

  var rng = random.stream(luck.seed, 2 * number)
  var came = List<Booking>()
  for booking in bookings {
    is_no_show = rng.below(100) < luck.no_shows
    time = rng.between(booking.time - luck.early, booking.time + luck.late)
    pace = rng.between(100 - luck.pace, 100 + luck.pace)
    if is_no_show { continue }

    courses =
      booking.courses.map(course => Course { ..course, eating: u32(course.eating_at(pace)) })
    came.push(Booking { ..booking, time: u32(time), courses })
  }

  rng.shuffle(edit came)
  came
}

// The whole rota is shuffled before one shift is cut, so that ties among the rest go the same way.
// Shifts that could have been written as one are shuffled as one, so that it changes no Friday.
fn draw_shifts(shifts: [Shift], seed: Int, number: Int, cut: Size?) -> List<Shift> {
  claim keeps_all_but(cut, shifts, result)

  var rng = random.stream(seed, 2 * number + 1)
  stretch_of = List.filled_by(shifts.size, at => start_of_stretch(shifts, at))
  var stretches = Set.of(stretch_of).keys()
  rng.shuffle(edit stretches)

  var order: List<Size> = List.filled_by(shifts.size, at => at)
  order.sort_by(at => stretches.find(stretch_of[at]) else panic("every stretch was shuffled"))
  order.filter(at => at != cut).map(at => shifts[at])
}

// Returns the position of the earliest shift that runs on into this one, which may be its own.
fn start_of_stretch(shifts: [Shift], at: Size) -> Size {
  var first = at
  while shifts.find_where(shift => shift.is_continued_by(shifts[first])) is some(earlier) {
    first = earlier
  }

  first
}
