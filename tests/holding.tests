// Plays one table of steaks, to show that the hold limit covers the wait between a dish's steps.

import ./steakhouse { ana, counter, diners, first_visit, grill, steakhouse, tables_for }
import /service/bistro { clock, cook, minute, time_of_day }
import /service/evening { Dish, Shift, Station, Step }
import /service/visit { Visit }

const grill_then_plate: List<Step> = [
  Step { station: "grill", hands_on: 60, unattended: 480 },
  Step { station: "counter", hands_on: 15 },
]

// The party is booked for 19:00, and each guest has a steak that may be held for five minutes.
fn dinner(guests: u16, cooks: [Shift], steps: [Step] = grill_then_plate) -> Visit {
  first_visit(
    steakhouse(
      [diners(clock(19), guests, 20 * minute)],
      [ana] + cooks,
      tables_for([8], 5),
      stations: [Station { ..grill, places: 2 }, counter],
      menu: [Dish { name: "steak", steps, hold_limit: 300, stays_hot: 240 }],
    )
  )
}

fn lone_cook() -> List<Shift> { [cook("Al", clock(18), clock(23))] }

// The last steak that the grill's cook can start comes off at 19:24.
fn grill_and_counter(counter_opens: u32) -> List<Shift> {
  [
    Shift { ..cook("Al", clock(18), clock(19, 16)), stations: ["grill"] },
    Shift { ..cook("Bo", counter_opens, clock(23)), stations: ["counter"] },
  ]
}

// Gives the time at which each step of the only steak starts, and then when it's served.
fn timing(visit: Visit) -> Text {
  expect visit.plates.size == 1 and visit.remakes.is_empty()
  (visit.plates[0].step_starts + [visit.plates[0].served]).map(time_of_day).join(" ")
}

test "steaks that can't all be grilled at once don't stand until the last is done" {
  visit = dinner(6, lone_cook())
  expect visit.ending == :finished and visit.plates.size == 6
  for plate in visit.plates {
    expect 0 <= plate.step_starts[1] - (plate.step_starts[0] + 540) <= 300
    expect plate.ready == plate.step_starts[1] + 15 and plate.picked_up - plate.ready <= 300
  }

  expect not visit.remakes.is_empty()
}

test "a single steak goes straight from the grill to the plate" {
  expect timing(dinner(1, lone_cook())) == "19:09:50 19:18:50 19:20:00"
}

test "a steak isn't started before a long gap between cooks" {
  cooks = [cook("Al", clock(18), clock(19, 15)), cook("Bo", clock(19, 40), clock(23))]
  expect timing(dinner(1, cooks)) == "19:40:00 19:49:00 19:50:10"
}

test "a steak may wait for exactly its hold limit" {
  expect timing(dinner(1, grill_and_counter(clock(19, 29)))) == "19:15:00 19:29:00 19:30:10"
}

test "a steak that would have to wait a second longer has no cook" {
  visit = dinner(1, grill_and_counter(clock(19, 29) + 1))
  expect visit.ending == :no_cook and visit.left == clock(20, 5)
  expect visit.plates.is_empty() and visit.remakes.is_empty()
}

test "a steak of one step is only held at the pass" {
  visit = dinner(6, lone_cook(), [Step { station: "grill", hands_on: 60, unattended: 495 }])
  expect visit.remakes.size == 1 and visit.courses[0].served == clock(19, 46) + 30
}
