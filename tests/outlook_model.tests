// Works an outlook out the slow way, by fetching each Friday and playing it by itself.

import ./evenings { at_random_pace, brief_evening, random_settings, with_requests }
import /friday { many_fridays, one_friday }
import /service/bistro { bistro, clock, cook, party, waiter }
import /service/evening { Evening, Role, Shift }
import /service/floor { run }
import /service/fridays { Luck, Settings }
import /service/totals { add_up }
import /service/validation { validate }
import /service/verdicts { AddedDelay, AverageNeed, Cut, Outcome, Spoiled, Trial, Verdict }

fn mean(figures: [Int]) -> F64 { F64(figures.sum()) / F64(figures.size) }

fn slow_trial(evening: Evening, settings: Settings, without: Int?) -> Trial {
  fridays = List.filled_by(settings.fridays, number => {
    friday = one_friday(evening, settings, number, without)
    validate(friday)
    service = run(friday)
    parties = friday.bookings.map(booking => Int(booking.guests))
    lost = List.filled_by(parties.size, id => {
      if service.visits[id].courses.any(course => course.served is none) { parties[id] } else { 0 }
    })

    Outcome { totals: add_up(friday, service), guests: parties.sum(), lost_guests: lost.sum() }
  })

  Trial { average_delay: mean(fridays.map(friday => friday.totals.guest_delay)), fridays }
}

fn slow_cut(evening: Evening, settings: Settings, full_rota: Trial, shift: Size) -> Cut {
  trial = slow_trial(evening, settings, shift)
  var added = List<Int>(), late = Set<Int>(), lost = Set<Int>(), stayed = Set<Int>()
  for number, full in full_rota.fridays {
    short = trial.fridays[number]
    added.push(short.totals.guest_delay - full.totals.guest_delay)
    if added[number] > short.guests * settings.allowance.delay { late.add(number) }
    if short.lost_guests > full.lost_guests { lost.add(number) }
    if short.totals.overtime > full.totals.overtime + settings.allowance.overtime {
      stayed.add(number)
    }
  }

  spoiled = Spoiled {
    in_all: late.union(lost).union(stayed).size,
    by_delay: late.size,
    by_lost_guests: lost.size,
    by_overtime: stayed.size,
  }

  share = F64(spoiled.in_all) / F64(settings.fridays)
  verdict: Verdict = if share >= 0.5 {
    :needed
  } else if share > 0.1 {
    :too_close_to_call
  } else {
    :safe_to_cut
  }

  Cut { shift, trial, added_delay: slow_added_delay(added), spoiled, verdict }
}

fn slow_added_delay(added: [Int]) -> AddedDelay {
  var kept = added.sorted()
  worst = kept[kept.size - 1]
  for _ in 0..added.size / 10 {
    _ = kept.remove(0)
    _ = kept.pop()
  }

  AddedDelay {
    average: mean(added),
    low: kept[0],
    high: kept[kept.size - 1],
    worst_friday: added.find(worst) else panic("it's one of them"),
  }
}

fn slow_saving(friday: Evening, role: Role, start: Int) -> Int {
  service = run(friday)
  has_guests = any id, booking in friday.bookings {
    booking.time < start + 1800 and start < service.visits[id].left
  }

  if not has_guests { return 0 }
  extra = Shift { person: "extra", role, start: u32(start), end: u32(start + 1800) }
  helped = Evening { ..friday, shifts: friday.shifts + [extra] }
  add_up(friday, service).guest_delay - add_up(helped, run(helped)).guest_delay
}

fn slow_needs(evening: Evening, settings: Settings) -> List<AverageNeed> {
  fridays = List.filled_by(settings.fridays, number => one_friday(evening, settings, number))
  closing = fridays.flat_map(friday => run(friday).visits.map(visit => visit.left)).max() else 0
  var needs = List<AverageNeed>()
  for start in 0..closing by 1800 {
    for role in [Role.cook, Role.waiter] {
      saved = fridays.map(friday => slow_saving(friday, role, start))
      fridays_helped = saved.count(delay => delay > 0)
      needs.push(AverageNeed { role, start: u32(start), delay_saved: mean(saved), fridays_helped })
    }
  }

  needs.filter(need => need.delay_saved > 0.0).sorted_by(need => -need.delay_saved)
}

fn expect_the_slow_outlook(evening: Evening, settings: Settings) {
  outlook = many_fridays(evening, settings)
  full_rota = slow_trial(evening, settings, none)
  expect outlook.full_rota == full_rota
  expect outlook.needs == slow_needs(evening, settings)

  cuts = List.filled_by(evening.shifts.size, shift => slow_cut(evening, settings, full_rota, shift))
  expect outlook.cuts == cuts.sorted_by(cut => {
    overtime = mean(cut.trial.fridays.map(friday => friday.totals.overtime))
    (-cut.trial.average_delay, -overtime, cut.shift)
  })
}

test "an outlook is what playing each Friday by itself gives" (seed: u32) {
  set_time_limit(120s)
  evening = brief_evening(seed)
  expect_the_slow_outlook(evening, random_settings(evening, seed))
}

// The slow way never looks at the missed requests when it ranks or judges.
test "so is that of an evening with requests" (seed: u32) {
  set_time_limit(120s)
  evening = with_requests(brief_evening(seed), seed)
  expect_the_slow_outlook(evening, random_settings(evening, seed))
}

// These last for hours, so they have many needs, but they take longer to play.
test "so is that of a long evening" {
  set_time_limit(120s)
  seed = u32(each(0..40))
  evening = at_random_pace(seed)
  expect_the_slow_outlook(evening, random_settings(evening, seed))
}

test "a Friday with no delay counts against someone who would have caused some" {
  bookings = [party(clock(19), 2, ["salad"]), party(clock(19, 15), 4, ["salad"])]
  evening = bistro(bookings, [waiter("Wu"), cook("Al")])
  settings = Settings { luck: Luck { early: 0, late: 300 } }
  expect any number in 0..settings.fridays {
    friday = one_friday(evening, settings, number)
    add_up(friday, run(friday)).guest_delay == 0 and slow_saving(friday, :waiter, clock(19)) < 0
  }

  expect many_fridays(evening, settings).needs
    .any(need => (need.role, need.start) == (:waiter, clock(19)))
  expect_the_slow_outlook(evening, settings)
}
