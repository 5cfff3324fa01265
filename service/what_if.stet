// Finds what a pair of hands is worth, by playing the evening again with one more or one fewer.

import ./evening { Evening, Role, Seconds, Shift }
import ./floor { Service, run }
import ./totals { Totals, add_up }

pub const half_hour = 1800

// A half hour in which another cook or waiter would have helped.
pub data Need {
  role: Role,
  // This is on the hour or the half hour.
  start: Seconds,
  // How much less the guest delay is with that person there for just this half hour. A waiter with
  // nobody to pass their tables to stays on after it, and that counts too.
  delay_saved: Int,
}

// How the evening goes if one shift is left off the rota.
pub data Absence {
  // The shift's position in the evening's list.
  shift: Size,
  totals: Totals,
  // How much more the guest delay is than with the full rota. It may be negative, since any change
  // to the rota also changes the order in which things are done.
  added_delay: Int,
}

// Returns the needs, greatest first. `service` is how the evening went as it stands.
pub fn needs(evening: Evening, service: Service) -> List<Need> {
  if add_up(evening, service).guest_delay == 0 { return [] }
  savings(evening, service)
    .filter(need => need.delay_saved > 0)
    .sorted_by(need => -need.delay_saved)
}

// Returns what another cook or waiter saves in each half hour that has guests, even if that's
// nothing, or they make it worse.
pub fn savings(evening: Evening, service: Service) -> List<Need> {
  delay = add_up(evening, service).guest_delay
  var found = List<Need>()
  for start in busy_half_hours(evening, service) {
    for role in Role.all {
      // The caller's shifts all have names, so this one can't be mistaken for any of them.
      helper = Shift { person: "", role, start, end: start + half_hour }
      delay_saved = delay - totals_with(evening, (copy evening.shifts) + [helper]).guest_delay
      found.push(Need { role, start, delay_saved })
    }
  }

  found
}

// Returns the starts of the half hours in which there were guests, as far as a shift could go.
fn busy_half_hours(evening: Evening, service: Service) -> List<Seconds> {
  var starts = Set<Seconds>()
  for id, booking in evening.bookings {
    first = Int(booking.time) / half_hour * half_hour
    for start in first..service.visits[id].left by half_hour {
      if start + half_hour > u32.max_value() { break }
      starts.add(u32(start))
    }
  }

  starts.keys().sorted()
}

// Each shift is listed once, in order of the guest delay without it, and then of the overtime.
pub spec fn is_ranking(absences: [Absence], shift_count: Int, full_rota: Totals) -> Bool {
  absences.size == shift_count
    and (every shift in 0..shift_count {
      any absence in absences { absence.shift == shift }
    })
    and every at, absence in absences {
      totals = absence.totals
      absence.added_delay == totals.guest_delay - full_rota.guest_delay
        and every higher in absences[..at] {
          higher.totals.guest_delay > totals.guest_delay
            or (higher.totals.guest_delay == totals.guest_delay
              and higher.totals.overtime >= totals.overtime)
        }
    }
}

// Returns an absence for each shift, with the most harmful first.
pub fn absences(evening: Evening, full_rota: Totals) -> List<Absence> {
  claim is_ranking(result, evening.shifts.size, full_rota)
  claim every absence in result {
    absence.shift < evening.shifts.size
      and absence.totals == totals_with(evening, evening.shifts.without(absence.shift))
  }

  each_shift = List.filled_by(evening.shifts.size, shift => {
    totals = totals_with(evening, evening.shifts[..shift] + evening.shifts[shift + 1..])
    Absence { shift, totals, added_delay: totals.guest_delay - full_rota.guest_delay }
  })

  each_shift.sorted_by(absence => (-absence.added_delay, -absence.totals.overtime))
}

fn totals_with(evening: Evening, take shifts: List<Shift>) -> Totals {
  changed = Evening { ..evening, shifts }
  add_up(changed, run(changed))
}
