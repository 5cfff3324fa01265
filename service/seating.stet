// Chooses a party's table.

import ./evening { Booking, House, Table }

// Returns the number of seats at the smallest table that this many guests fit.
pub fn best_fit(tables: [Table], guests: u16) -> u16 {
  tables.map(table => table.seats).filter(seats => seats >= guests).min()
    else panic("a booking that fits no table is refused")
}

// How long a party keeps its table if nothing is late.
pub fn expected_stay(booking: Booking, house: House) -> Int {
  meal =
    booking.courses.sum(course => Int(course.eating)) + (booking.courses.size - 1) * house.pause
  meal + house.first_course + house.clearing + house.billing
}

// When a party is expected to take a table, and to give it back.
pub data Stay { start: Int, end: Int }

// Returns how many free tables it takes for each of these parties to find one as it comes. They're
// in order of their starts, and can also have the tables that are in use, once those are due back.
pub fn tables_needed(stays: [Stay], take due_back: List<Int>) -> Int {
  var in_use = Heap.of(due_back, is_sooner), needed = 0
  for stay in stays {
    if in_use.peek() is some(back) and back <= stay.start {
      in_use.pop(is_sooner)
    } else {
      needed += 1
    }

    in_use.push(stay.end, is_sooner)
  }

  needed
}

fn is_sooner(time: Int, other: Int) -> Bool { time < other }

// Returns the smallest of the free tables that the guests fit. They only get one that's larger than
// their best fit if it's spare, where `needed` says how many free tables of a size other parties
// will need before these guests have finished.
pub fn choose_table(tables: [Table], free: [Size], guests: u16, needed: fn(u16) -> Int) -> Size? {
  claim if result is some(table) { free.has(table) and tables[table].seats >= guests }

  var best: Size? = none, kept_sizes = List<u16>()
  for table in free {
    seats = tables[table].seats
    if seats < guests or kept_sizes.has(seats) { continue }
    if best is some(other) and tables[other].seats <= seats { continue }

    is_too_large = seats > best_fit(tables, guests)
    if is_too_large and free.count(other => tables[other].seats == seats) <= needed(seats) {
      kept_sizes.push(seats)
    } else {
      best = table
    }
  }

  best
}
