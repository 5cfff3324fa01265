// Finds what a pair of hands is worth over many Fridays, and judges which shifts can be cut.

import ./evening { Booking, Evening, Role, Seconds }
import ./floor { run }
import ./fridays { Allowance, Settings, draw }
import ./totals { Totals, add_up }
import ./visit { Visit }
import ./what_if { savings }

// How one rota does over all of the Fridays.
pub data Trial {
  // One for each Friday, by its number.
  fridays: List<Outcome>,
  average_delay: F64,
}

pub data Outcome {
  totals: Totals,
  // How many came, and how many of those were in lost parties.
  guests: Int,
  lost_guests: Int,
}

// What comes of leaving one shift off the rota.
pub data Cut {
  // The shift's position in the caller's list.
  shift: Size,
  trial: Trial,
  added_delay: AddedDelay,
  spoiled: Spoiled,
  verdict: Verdict,
}

// How much more guest delay there is than with the full rota. It may be negative.
pub data AddedDelay {
  average: F64,
  // Its range, once the best and worst tenths of the Fridays are dropped.
  low: Int,
  high: Int,
  // The first Friday with the most.
  worst_friday: Size,
}

// How many Fridays a cut spoils. One Friday may have several causes.
pub data Spoiled { in_all: Int, by_delay: Int, by_lost_guests: Int, by_overtime: Int }

pub type Verdict = safe_to_cut | too_close_to_call | needed

// A half hour in which another cook or waiter would help the full rota, on average.
pub data AverageNeed {
  role: Role,
  start: Seconds,
  // Over all of the Fridays, including those that they make worse and those with no guests then.
  delay_saved: F64,
  // On how many they saved anything.
  fridays_helped: Int,
}

// Each Friday has the figures that it gives when it's drawn and played by itself.
pub spec fn Trial.is_of(self, evening: Evening, settings: Settings, cut: Size?) -> Bool {
  @fridays.size == settings.fridays and every number, outcome in @fridays {
    outcome.is_of(draw(evening, settings.luck, number, cut))
  }
}

spec fn Outcome.is_of(self, friday: Evening) -> Bool {
  @totals == add_up(friday, run(friday))
    and @guests == friday.bookings.sum(booking => booking.guests)
    and @lost_guests == lost_guests_of(friday.bookings, run(friday).visits, friday.bookings.size)
}

// How many of the first `count` bookings' guests left before the end of their meal.
spec fn lost_guests_of(bookings: [Booking], visits: [Visit], count: Int) -> Int {
  range_list(0, count).sum(id => {
    if bookings.get(id) is some(booking)
        and visits.get(id) is some(visit)
        and visit.ending != :finished {
      booking.guests
    } else {
      0
    }
  })
}

// Plays every Friday, without the shift at position `cut` if there is one.
pub fn try_rota(evening: Evening, settings: Settings, cut: Size?) -> Trial {
  claim result.is_of(evening, settings, cut)

  fridays = List.filled_by(settings.fridays, number => {
    outcome_of(draw(evening, settings.luck, number, cut))
  })

  Trial { average_delay: average(total_delay(fridays), fridays.size), fridays }
}

fn outcome_of(friday: Evening) -> Outcome {
  claim result.is_of(friday)

  service = run(friday)
  var guests = 0, lost_guests = 0
  for id, booking in friday.bookings {
    guests += booking.guests
    if service.visits[id].ending != :finished { lost_guests += booking.guests }
  }

  Outcome { totals: add_up(friday, service), guests, lost_guests }
}

// The spoiled Fridays are counted from the two rotas' own figures, and the verdict follows.
pub spec fn Cut.is_judged_against(self, full: [Outcome], allowance: Allowance) -> Bool {
  @spoiled.is_counted_from(full, @trial.fridays, allowance)
    and (@verdict == :safe_to_cut) == (@spoiled.in_all * 10 <= full.size)
    and (@verdict == :needed) == (@spoiled.in_all * 2 >= full.size)
}

spec fn Spoiled.is_counted_from(
  self,
  full: [Outcome],
  short: [Outcome],
  allowance: Allowance,
) -> Bool {
  numbers = range_list(0, full.size)
  @by_delay == numbers.count(at => is_later(full, short, at, allowance))
    and @by_lost_guests == numbers.count(at => loses_more(full, short, at))
    and @by_overtime == numbers.count(at => stays_longer(full, short, at, allowance))
    and @in_all == numbers.count(at => {
      is_later(full, short, at, allowance)
        or loses_more(full, short, at)
        or stays_longer(full, short, at, allowance)
    })
}

spec fn is_later(full: [Outcome], short: [Outcome], at: Int, allowance: Allowance) -> Bool {
  full.get(at) is some(before)
    and short.get(at) is some(after)
    and after.totals.guest_delay > before.totals.guest_delay + allowance.delay * before.guests
}

pub spec fn loses_more(full: [Outcome], short: [Outcome], at: Int) -> Bool {
  full.get(at) is some(before)
    and short.get(at) is some(after)
    and after.lost_guests > before.lost_guests
}

spec fn stays_longer(full: [Outcome], short: [Outcome], at: Int, allowance: Allowance) -> Bool {
  full.get(at) is some(before)
    and short.get(at) is some(after)
    and after.totals.overtime > before.totals.overtime + allowance.overtime
}

// Each shift is listed once, in order of guest delay, then of overtime, and then as it was given.
pub spec fn are_ranked(cuts: [Cut], shift_count: Int) -> Bool {
  cuts.size == shift_count
    and (every shift in 0..shift_count {
      any cut in cuts { cut.shift == shift }
    })
    and every at, cut in cuts {
      every higher in cuts[..at] { higher.outranks(cut) }
    }
}

spec fn Cut.outranks(self, other: Cut) -> Bool {
  more_delay = @trial.fridays.sum(each => each.totals.guest_delay)
    - other.trial.fridays.sum(each => each.totals.guest_delay)
  more_overtime = @trial.fridays.sum(each => each.totals.overtime)
    - other.trial.fridays.sum(each => each.totals.overtime)
  if more_delay != 0 { return more_delay > 0 }
  if more_overtime != 0 { more_overtime > 0 } else { @shift < other.shift }
}

// Returns a cut for each shift, with the most harmful first.
pub fn cuts(evening: Evening, settings: Settings, full_rota: Trial) -> List<Cut> {
  require full_rota.fridays.size == settings.fridays > 0
  claim are_ranked(result, evening.shifts.size)
  claim every cut in result { cut.is_judged_against(full_rota.fridays, settings.allowance) }
  claim every cut in result {
    cut.shift < evening.shifts.size and cut.trial.is_of(evening, settings, cut.shift)
  }

  each_shift = List.filled_by(evening.shifts.size, shift => {
    trial = try_rota(evening, settings, shift)
    added_delay = added_delay_of(full_rota.fridays, trial.fridays)
    spoiled = count_spoiled(full_rota.fridays, trial.fridays, settings.allowance)
    Cut {
      shift,
      trial,
      added_delay,
      spoiled,
      verdict: verdict_on(spoiled.in_all, settings.fridays),
    }
  })

  // Sums rank as their averages do, and aren't rounded.
  each_shift.sorted_by(cut => (-total_delay(cut.trial.fridays), -total_overtime(cut.trial.fridays)))
}

fn added_delay_of(full: [Outcome], short: [Outcome]) -> AddedDelay {
  added =
    List.filled_by(full.size, at => short[at].totals.guest_delay - full[at].totals.guest_delay)
  in_order = added.sorted()
  tenth = added.size / 10
  AddedDelay {
    average: average(total_delay(short) - total_delay(full), added.size),
    low: in_order[tenth],
    high: in_order[added.size - 1 - tenth],
    worst_friday: added.find_max_by(delay => delay) else panic("there's at least one Friday"),
  }
}

fn count_spoiled(full: [Outcome], short: [Outcome], allowance: Allowance) -> Spoiled {
  claim result.is_counted_from(full, short, allowance)

  harms = List.filled_by(full.size, at => harm_of(full[at], short[at], allowance))
  Spoiled {
    in_all: harms.count(harm => harm.delays or harm.loses_guests or harm.adds_overtime),
    by_delay: harms.count(harm => harm.delays),
    by_lost_guests: harms.count(harm => harm.loses_guests),
    by_overtime: harms.count(harm => harm.adds_overtime),
  }
}

// The ways in which a cut spoils one Friday.
type Harm { delays: Bool, loses_guests: Bool, adds_overtime: Bool }

fn harm_of(full: Outcome, short: Outcome, allowance: Allowance) -> Harm {
  Harm {
    delays: short.totals.guest_delay - full.totals.guest_delay
      > i128(allowance.delay) * full.guests,
    loses_guests: short.lost_guests > full.lost_guests,
    adds_overtime: short.totals.overtime - full.totals.overtime > allowance.overtime,
  }
}

fn verdict_on(spoiled: Int, fridays: Int) -> Verdict {
  if spoiled * 10 <= fridays { return :safe_to_cut }
  if spoiled * 2 >= fridays { :needed } else { :too_close_to_call }
}

// Returns the needs, greatest first.
pub fn average_needs(evening: Evening, settings: Settings) -> List<AverageNeed> {
  var tallies = Map<(Seconds, Role), Tally>()
  for number in 0..settings.fridays {
    friday = draw(evening, settings.luck, number, none)

    // Even a Friday with no delay is tried, since another person could make it worse.
    for saving in savings(friday, run(friday)) {
      (start, role) = (saving.start, saving.role)
      edit tally = tallies.get_or_insert((start, role), Tally { start, role })
      tally.delay_saved += saving.delay_saved
      if saving.delay_saved > 0 { tally.fridays_helped += 1 }
    }
  }

  tallies.values()
    .filter(tally => tally.delay_saved > 0)
    .sorted_by(tally => (-tally.delay_saved, tally.start, tally.role != :cook))
    .map(tally => AverageNeed {
      role: tally.role,
      start: tally.start,
      delay_saved: average(tally.delay_saved, settings.fridays),
      fridays_helped: tally.fridays_helped,
    })
}

type Tally { start: Seconds, role: Role, delay_saved: i128 = 0, fridays_helped: Int = 0 }

// A delay that fits in an Int on one Friday may not when thousands are added up.
fn total_delay(fridays: [Outcome]) -> i128 { fridays.sum(each => i128(each.totals.guest_delay)) }

fn total_overtime(fridays: [Outcome]) -> i128 { fridays.sum(each => i128(each.totals.overtime)) }

fn average(total: i128, fridays: Int) -> F64 { F64(total) / F64(fridays) }
