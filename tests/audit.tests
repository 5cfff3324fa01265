// Plays random evenings, and checks each report against the rules, using only the evening and the
// report. The checks are in audit/, by subject. These cover the numbered rules in NOTES.md:
//
//   meals.tests       1, 6      courses in turn, delays and leaving
//   kitchen.tests     4, 5      steps, hold limits, stations and cooks
//   pass.tests        8, 14     complete courses, the order of plates and setting out early
//   tables.tests      1, 5, 12  seating, requests and leftovers
//   waiters.tests     2, 3      hands, handovers, trays and errands' times
//   totals.tests                overtime and the counts
//   door_model.tests            waiting at the door, and keeping larger tables
//   cook_model.tests  7         dishes that had no cook
//
// The other rules need more than one play. Rules 9 to 11 are in draws.tests,
// outlook_model.tests and outlooks.tests, 13 is in split_shifts.tests and 15 in later_cooks.tests.

import ./audit/door_model { check_door }
import ./audit/kitchen { check_kitchen }
import ./audit/meals { check_meals }
import ./audit/pass { check_pass }
import ./audit/record { Audit }
import ./audit/tables { check_tables }
import ./audit/totals { check_totals }
import ./audit/waiters { check_waiters }
import ./evenings { at_random_pace, brief_evening, random_evening, with_requests, with_short_holds }
import /service/evening { Evening, House }

// These checks hold of any evening, and are quick. Three others are left out:
// - audit/door_model.tests holds of any evening too, but is slow, so it's only run on those with
//   requests or with two sizes of table.
// - `check_finishing_together` in audit/kitchen.tests needs a kitchen in which nothing has to wait.
// - audit/cook_model.tests needs ample places, and an evening so brief that it can try each second.
fn Audit.check(self) {
  check_meals(self)
  check_kitchen(self)
  check_pass(self)
  check_tables(self)
  check_waiters(self)
  check_totals(self)
}

test "any evening keeps the rules" (seed: u32) { Audit(random_evening(seed)).check() }

test "any evening keeps the rules at any pace" (seed: u32) { Audit(at_random_pace(seed)).check() }

test "any evening keeps the rules when everything takes seconds" (seed: u32) {
  Audit(brief_evening(seed)).check()
}

// A fault may show on just one evening in thousands, which the tests above would miss.
test "five thousand evenings keep the rules" {
  set_time_limit(120s)
  for seed in 0..2500 {
    Audit(random_evening(u32(seed))).check()
    Audit(at_random_pace(u32(seed))).check()
  }
}

fn check_with_requests(seed: u32) {
  for evening in [random_evening(seed), at_random_pace(seed), brief_evening(seed)] {
    audit = Audit(with_requests(evening, seed))
    audit.check()
    check_door(audit)
  }
}

test "any evening keeps the rules when parties ask for waiters" (seed: u32) {
  check_with_requests(seed)
}

test "three thousand evenings with requests keep the rules" {
  set_time_limit(120s)
  for seed in 0..1000 { check_with_requests(u32(seed)) }
}

test "a party keeps its table when its waiter's nearer job goes to a colleague" {
  check_with_requests(30149)
}

// A plate can only be remade within a waiter's walk to the pass if it's quick to make.
test "no plate is passed over when dishes are quicker to make than to fetch" {
  set_time_limit(120s)
  for seed in 0..5000 {
    evening = brief_evening(u32(seed))
    house = House { ..evening.house, picking_up: u32(4 + seed % 8), patience: 120 }
    Audit(Evening { ..evening, house }).check()
  }
}

test "evenings keep the rules when dishes keep for about as long as a walk to the pass" {
  set_time_limit(120s)
  for seed in 0..1000 { Audit(with_short_holds(random_evening(u32(seed)))).check() }
}

test "a waiter who is about to cook doesn't take on a party" { Audit(random_evening(6721)).check() }

test "a waiter who is about to cook doesn't book an errand for a table that will have moved on" {
  Audit(at_random_pace(5)).check()
}

test "a waiter whose dirty plates wait for their cooking is working between the two shifts" {
  Audit(at_random_pace(1424)).check()
}

test "a plate doesn't leave the pass ahead of the rest of its course" {
  Audit(random_evening(22960)).check()
}

test "the random evenings reach every ending, and remakes, handovers and overtime" {
  audits = List.filled_by(60, seed => Audit(random_evening(u32(seed))))
  for audit in audits { audit.check() }

  visits = audits.flat_map(audit => audit.service.visits)
  expect Set.of(visits.map(visit => visit.ending)).size == 4
  expect visits.count(visit => visit.ending == :finished and not visit.remakes.is_empty()) >= 10
  expect audits.sum(audit => audit.service.handovers.size) >= 10
  expect audits.any(audit => audit.service.staff.any(sheet => sheet.overtime > 600))
}
