// Forecasts which tables will be needed, so that a small party only gets a larger one that's spare.

part of floor

type Forecast {
  // The size of table that suits each party best.
  best_fits: List<u16>,
  // When each table that's taken would be free again, if nothing were late for its party.
  due_back: List<Int>,
}

// When a party is expected to take a table, and to give it back.
data Stay { start: Int, end: Int }

fn Forecast.new(evening: Evening) -> Forecast {
  Forecast {
    best_fits: evening.bookings.map(booking => best_fit(evening.tables, booking.guests)),
    due_back: List.filled(evening.tables.size, 0),
  }
}

// Returns the free table that a party at the door may have at this time, if there is one.
fn Floor.table_for(self, id: Size, free_tables: [Size], time: Int) -> Size? {
  choose_table(@tables, free_tables, @parties[id].booking.guests, seats => {
    tables_needed(@parties_due(seats, free_tables, @stay(id, time)), @tables_due_back(seats, time))
  })
}

// A waiter is setting out to seat this party at this table.
fn Floor.expect_table_back(edit self, table: Size, id: Size) {
  @forecast.due_back[table] = @stay(id, @now).end
}

// The stay that's expected of a party, if a waiter can set out to seat it from this time on.
fn Floor.stay(self, id: Size, time: Int) -> Stay {
  booking = @parties[id].booking
  start = max(time, booking.time)
  Stay { start, end: start + expected_stay(booking, @house) }
}

// How long a party keeps its table if nothing is late.
pub fn expected_stay(booking: Booking, house: House) -> Int {
  meal =
    booking.courses.sum(course => Int(course.eating)) + (booking.courses.size - 1) * house.pause
  meal + house.first_course + house.clearing + house.billing
}

// Lists the parties that will need a table of this size during another's meal.
fn Floor.parties_due(self, seats: u16, free_tables: [Size], meal: Stay) -> List<Stay> {
  var due = @present.filter(id => {
    @forecast.best_fits[id] == seats
      and @parties[id].seating is none
      and not @is_waiting_for_waiter(id, seats, free_tables)
  })

  for id in @coming {
    if @parties[id].booking.time >= meal.end { break }
    if @forecast.best_fits[id] == seats { due.push(id) }
  }

  due.map(id => @stay(id, meal.start))
}

// When the taken tables of this size should be free. One that's overdue isn't counted on.
fn Floor.tables_due_back(self, seats: u16, time: Int) -> List<Int> {
  var times = List<Int>()
  for table, back in @forecast.due_back {
    if @tables[table].seats == seats and @sections.is_taken[table] and back > time {
      times.push(back)
    }
  }

  times
}

// Returns how many free tables it takes for each of these parties to find one as it comes. They're
// in order of their starts, and can also have the tables that are in use, once those are due back.
fn tables_needed(stays: [Stay], take due_back: List<Int>) -> Int {
  var in_use = Heap.of(due_back, is_sooner), needed = 0
  for stay in stays {
    if in_use.peek() is some(back) and back <= stay.start {
      in_use.pop(is_sooner)
    } else {
      needed += 1
    }

    in_use.push(stay.end, is_sooner)
  }

  needed
}

fn is_sooner(time: Int, other: Int) -> Bool { time < other }
