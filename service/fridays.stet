// Draws the versions of an evening that might really happen.

import random
import ./evening { Booking, Course, Evening, Seconds, Shift }

pub const most_fridays = 10_000

pub data Settings {
  // How many are played. They're numbered from 0.
  fridays: Int = 100,
  luck: Luck = Luck {},
  allowance: Allowance = Allowance {},
}

// How much one Friday may differ from the next. Drawing one needs no other setting.
pub data Luck {
  seed: Int = 1,
  // The most that a party may be early or late.
  early: Seconds = 300,
  late: Seconds = 600,
  // A party's eating times are within this percentage of the booked ones.
  pace: Int = 20,
  // The chance that a party doesn't come, as a percentage.
  no_shows: Int = 5,
}

// How much cutting a shift may add to a Friday without spoiling it.
pub data Allowance {
  // For each guest who came.
  delay: Seconds = 120,
  // For the whole staff.
  overtime: Seconds = 1800,
}

// Returns one Friday, without the shift at position `cut` if there is one. The evening and its luck
// have to have been validated.
pub fn draw(evening: Evening, luck: Luck, number: Int, cut: Size?) -> Evening {
  claim result.bookings == draw_bookings(evening.bookings, luck, number)

  Evening {
    ..evening,
    bookings: draw_bookings(evening.bookings, luck, number),
    shifts: draw_shifts(evening.shifts, luck.seed, number, cut),
  }
}

// Each Friday has one generator for its guests and another for its shifts, so nothing but the
// bookings and the luck can affect who comes.
fn draw_bookings(bookings: [Booking], luck: Luck, number: Int) -> List<Booking> {
  var rng = random.stream(luck.seed, 2 * number)
  var came = List<Booking>()
  for booking in bookings {
    is_no_show = rng.below(100) < luck.no_shows
    time = rng.between(booking.time - luck.early, booking.time + luck.late)
    pace = rng.between(100 - luck.pace, 100 + luck.pace)
    if is_no_show { continue }

    courses =
      booking.courses.map(course => Course { ..course, eating: u32(course.eating_at(pace)) })
    came.push(Booking { ..booking, time: u32(time), courses })
  }

  rng.shuffle(edit came)
  came
}

// The whole rota is shuffled before one shift is cut, so that ties among the rest go the same way.
fn draw_shifts(shifts: [Shift], seed: Int, number: Int, cut: Size?) -> List<Shift> {
  var rng = random.stream(seed, 2 * number + 1)
  var order: List<Size> = List.filled_by(shifts.size, at => at)
  rng.shuffle(edit order)
  order.filter(at => at != cut).map(at => shifts[at])
}
