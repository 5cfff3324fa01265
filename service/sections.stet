// Which waiter looks after each open table.

// One table passing from a departing waiter to a colleague.
pub data Handover { time: Int, table: Size, booking: Size, from: Size, to: Size }

// Who has a party's table at a time, if `first` is the waiter who seated it.
pub spec fn waiter_at(handovers: [Handover], booking: Int, first: Size, time: Int) -> Size {
  handovers.last_where(handover => handover.booking == booking and handover.time <= time)?.to
    else first
}

// A table has room for one waiter and one party, so neither can be shared.
pub type Sections {
  // A free table has none.
  pub readonly waiters: List<Size?>,
  // The booking that each open table is for.
  pub readonly bookings: List<Size>,
}
  claim @bookings.size == @waiters.size

pub fn Sections.new(table_count: Size) -> Sections {
  Sections {
    waiters: List.filled_by(table_count, _ => none),
    bookings: List.filled(table_count, 0),
  }
}

pub fn Sections.open(edit self, table: Size, booking: Size, waiter: Size) {
  require @waiters[table] is none

  @waiters[table] = waiter
  @bookings[table] = booking
}

pub spec fn Sections.is_open_for(self, table: Size, booking: Int) -> Bool {
  table < @waiters.size and @waiters[table] is not none and @bookings[table] == booking
}

pub fn Sections.booking_at(self, table: Size) -> Size? {
  if @waiters[table] is none { none } else { @bookings[table] }
}

pub fn Sections.close(edit self, table: Size) { @waiters[table] = none }

pub fn Sections.free_tables(self) -> List<Size> {
  var tables = List<Size>()
  for table, waiter in @waiters {
    if waiter is none { tables.push(table) }
  }

  tables
}

pub fn Sections.table_count(self, waiter: Size) -> Int { @waiters.count(each => each == waiter) }

// Passes each of a waiter's tables to whichever colleague has the fewest at that point.
pub fn Sections.hand_over(edit self, from: Size, colleagues: [Size], time: Int) -> List<Handover> {
  proved require not colleagues.is_empty() and not colleagues.has(from)

  // Each of their tables is passed on once, and nobody else's is touched.
  claim @waiters.size == old @waiters.size
  claim every table, waiter in old @waiters {
    if waiter == from {
      result.count(handover => handover.table == table) == 1
    } else {
      @waiters[table] == waiter
    }
  }

  claim result.all_distinct(handover => handover.table)

  // What's reported is what happened.
  claim every handover in result {
    handover.from == from
      and handover.time == time
      and colleagues.has(handover.to)
      and handover.booking == @bookings[handover.table]
      and (old @waiters)[handover.table] == from
      and @waiters[handover.table] == handover.to
  }

  // The waiter leaves with no table, and no table is left with no waiter.
  claim every table, waiter in @waiters {
    waiter != from and (waiter is none) == ((old @waiters)[table] is none)
  }

  var handovers = List<Handover>()
  for table in 0..@waiters.size {
    if @waiters[table] != from { continue }
    to = colleagues.min_by(colleague => @table_count(colleague)) else panic("there's a colleague")
    @waiters[table] = to
    handovers.push(Handover { time, table, booking: @bookings[table], from, to })
  }

  handovers
}
