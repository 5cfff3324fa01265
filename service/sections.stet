// Which waiter looks after each open table.

// One table passing from a departing waiter to a colleague.
pub data Handover { time: Int, table: Size, booking: Size, from: Size, to: Size }

// Who has a party's table at a time, if `first` is the waiter who seated it.
pub spec fn waiter_at(handovers: [Handover], booking: Int, first: Size, time: Int) -> Size {
  handovers.last_where(handover => handover.booking == booking and handover.time <= time)?.to
    else first
}

// A table has room for one waiter and one party, so neither can be shared.
pub type Sections {
  // Only an open table has one.
  pub readonly waiters: List<Size?>,
  // A table is taken while it's open, and then until any plates that were left on it are cleared.
  pub readonly is_taken: List<Bool>,
  // The booking that each table is taken by.
  pub readonly bookings: List<Size>,
}
  claim @bookings.size == @waiters.size == @is_taken.size
  claim every table, waiter in @waiters { waiter is none or @is_taken[table] }

pub fn Sections.new(table_count: Size) -> Sections {
  Sections {
    waiters: List.filled_by(table_count, _ => none),
    is_taken: List.filled(table_count, false),
    bookings: List.filled(table_count, 0),
  }
}

pub fn Sections.open(edit self, table: Size, booking: Size, waiter: Size) {
  require not @is_taken[table]

  @waiters[table] = waiter
  @is_taken[table] = true
  @bookings[table] = booking
}

pub spec fn Sections.is_open_for(self, table: Size, booking: Int) -> Bool {
  table < @waiters.size and @waiters[table] is not none and @bookings[table] == booking
}

pub spec fn Sections.is_taken_by(self, table: Size, booking: Int) -> Bool {
  table < @is_taken.size and @is_taken[table] and @bookings[table] == booking
}

pub fn Sections.booking_at(self, table: Size) -> Size? {
  if @is_taken[table] { @bookings[table] } else { none }
}

// A table that has closed is nobody's, but it can't be opened again until it's freed.
pub fn Sections.close(edit self, table: Size) { @waiters[table] = none }

pub fn Sections.free(edit self, table: Size) {
  require @waiters[table] is none

  @is_taken[table] = false
}

pub fn Sections.free_tables(self) -> List<Size> {
  var tables = List<Size>()
  for table, is_taken in @is_taken {
    if not is_taken { tables.push(table) }
  }

  tables
}

pub fn Sections.table_count(self, waiter: Size) -> Int { @waiters.count(each => each == waiter) }

// Passes each of a waiter's tables to whichever colleague has the fewest at that point.
pub fn Sections.hand_over(edit self, from: Size, colleagues: [Size], time: Int) -> List<Handover> {
  proved require not colleagues.is_empty() and not colleagues.has(from)

  // Each of their tables is passed on once, and nobody else's is touched.
  claim @waiters.size == old @waiters.size
  claim every table, waiter in old @waiters {
    if waiter == from {
      result.count(handover => handover.table == table) == 1
    } else {
      @waiters[table] == waiter
    }
  }

  claim result.all_distinct(handover => handover.table)

  // What's reported is what happened.
  claim every handover in result {
    handover.from == from
      and handover.time == time
      and colleagues.has(handover.to)
      and handover.booking == @bookings[handover.table]
      and (old @waiters)[handover.table] == from
      and @waiters[handover.table] == handover.to
  }

  // The waiter leaves with no table, and no table is left with no waiter.
  claim every table, waiter in @waiters {
    waiter != from and (waiter is none) == ((old @waiters)[table] is none)
  }

  var handovers = List<Handover>()
  for table in 0..@waiters.size {
    if @waiters[table] != from { continue }
    to = colleagues.min_by(colleague => @table_count(colleague)) else panic("there's a colleague")
    @waiters[table] = to
    handovers.push(Handover { time, table, booking: @bookings[table], from, to })
  }

  handovers
}
