// Chooses a party's table, given how many of each size forecast.stet says that others will need.

import ./evening { Table }

// Returns the number of seats at the smallest table that this many guests fit.
pub fn best_fit(tables: [Table], guests: u16) -> u16 {
  tables.map(table => table.seats).filter(seats => seats >= guests).min()
    else panic("a booking that fits no table is refused")
}

// Returns the smallest of the free tables that the guests fit. They only get one that's larger than
// their best fit if it's spare, where `needed` says how many free tables of a size other parties
// will need before these guests have finished.
pub fn choose_table(tables: [Table], free: [Size], guests: u16, needed: fn(u16) -> Int) -> Size? {
  claim if result is some(table) { free.has(table) and tables[table].seats >= guests }

  var best: Size? = none, kept_sizes = List<u16>()
  for table in free {
    seats = tables[table].seats
    if seats < guests or kept_sizes.has(seats) { continue }
    if best is some(other) and tables[other].seats <= seats { continue }

    is_too_large = seats > best_fit(tables, guests)
    if is_too_large and free.count(other => tables[other].seats == seats) <= needed(seats) {
      kept_sizes.push(seats)
    } else {
      best = table
    }
  }

  best
}
