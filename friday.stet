// Plays a restaurant's service, to show which missing shift makes dinner late.

import ./service/evening { Evening, House }
import ./service/floor { Service, run }
import ./service/fridays { Settings, draw }
import ./service/totals { Totals, add_up }
import ./service/validation { Problem, validate, validate_fridays, validate_range, validate_shift }
import ./service/verdicts {
  AverageNeed, Cut, Trial, are_ranked, average_needs, cuts, loses_more, try_rota,
}
import ./service/what_if { Absence, Need, absences, is_ranking, needs }

pub data Report {
  service: Service,
  totals: Totals,
  // The half hours in which another cook or waiter would have saved some delay, greatest first.
  needs: List<Need>,
}

pub data Comparison {
  full_rota: Totals,
  // One for each shift, with the one that's missed most first.
  absences: List<Absence>,
}

pub data Outlook {
  full_rota: Trial,
  // One for each shift, with the one that's missed most first.
  cuts: List<Cut>,
  // The full rota's, greatest first.
  needs: List<AverageNeed>,
}

// The pace of a typical table-service restaurant, for a caller to adjust.
export fn default_house() -> House { House {} }

// The usual settings for playing many Fridays, for a caller to adjust.
export fn default_settings() -> Settings { Settings {} }

// Plays the evening as its rota stands. The same evening always gives the same report.
export fn play(evening: Evening) -> Report fails Problem {
  claim fails == (validate(evening) fails _)
  claim if succeeds {
    result.service == run(evening) and result.totals == add_up(evening, result.service)
  }

  // A report names its dishes, and each name stands for just one.
  claim if succeeds { evening.menu.all_distinct(dish => dish.name) }
  claim if succeeds { result.service.keeps_the_rules(evening) }

  validate(evening)
  service = run(evening)
  Report { totals: add_up(evening, service), needs: needs(evening, service), service }
}

// Plays the evening once with the full rota, and once without each shift.
export fn one_fewer(evening: Evening) -> Comparison fails Problem {
  claim fails == (validate(evening) fails _)
  claim if succeeds {
    is_ranking(result.absences, evening.shifts.size, result.full_rota)
  }

  // The totals are those that `play` gives, for the evening itself and for each shorter rota.
  claim if succeeds { result.full_rota == add_up(evening, run(evening)) }
  claim if succeeds {
    every absence in result.absences {
      short = Evening { ..evening, shifts: evening.shifts.without(absence.shift) }
      absence.totals == add_up(short, run(short))
    }
  }

  validate(evening)
  full_rota = add_up(evening, run(evening))
  Comparison { full_rota, absences: absences(evening, full_rota) }
}

// Plays many versions of the evening, with the full rota and without each shift, and gives a
// verdict on cutting each shift alone. The same input always gives the same Fridays.
export fn many_fridays(evening: Evening, settings: Settings) -> Outlook fails Problem {
  claim fails == (validate_fridays(evening, settings) fails _)
  claim if succeeds { result.full_rota.is_of(evening, settings, none) }
  claim if succeeds {
    every cut in result.cuts {
      cut.trial.is_of(evening, settings, cut.shift)
        and cut.is_judged_against(result.full_rota.fridays, settings.allowance)
    }
  }

  claim if succeeds { are_ranked(result.cuts, evening.shifts.size) }

  // However much delay it saves, a cut that often loses more guests is never called safe.
  claim if succeeds {
    every cut in result.cuts {
      worse = range_list(0, settings.fridays)
        .count(number => loses_more(result.full_rota.fridays, cut.trial.fridays, number))
      if worse * 10 > settings.fridays { cut.verdict != :safe_to_cut }
    }
  }

  validate_fridays(evening, settings)
  full_rota = try_rota(evening, settings, none)
  Outlook {
    cuts: cuts(evening, settings, full_rota),
    needs: average_needs(evening, settings),
    full_rota,
  }
}

// Gives one of those Fridays as an ordinary evening, with the full rota or without one shift.
// `without` is a position in the caller's own list, and not in the Friday's, which is shuffled.
export fn one_friday(
  evening: Evening,
  settings: Settings,
  number: Int,
  without: Int? = none,
) -> Evening fails Problem {
  claim succeeds
    == (not (validate_fridays(evening, settings) fails _)
      and 0 <= number < settings.fridays
      and if without is some(at) { 0 <= at < evening.shifts.size })

  // It's the Friday that `many_fridays` plays.
  claim if succeeds {
    result == draw(evening, settings.luck, number, without.map(at => Size(at)))
  }

  validate_fridays(evening, settings)
  validate_range("friday", number, 0, settings.fridays - 1)
  cut: Size? = if without is some(at) { validate_shift(evening, at) } else { none }
  draw(evening, settings.luck, number, cut)
}

// A Friday's guests and their order don't depend on the rota, the allowances or how many are
// played.
pub proof fn every_rota_faces_the_same_guests(
  evening: Evening,
  settings: Settings,
  number: Int,
  without: Int?,
  other_evening: Evening,
  other_settings: Settings,
  other_without: Int?,
) {
  require evening.bookings == other_evening.bookings, settings.luck == other_settings.luck
  require not (one_friday(evening, settings, number, without) fails _)
  require not (one_friday(other_evening, other_settings, number, other_without) fails _)

  claim one_friday(evening, settings, number, without).bookings
    == one_friday(other_evening, other_settings, number, other_without).bookings
}
