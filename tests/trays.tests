// Plays one course of fish and salads, to show which plates a waiter takes first.

import ./steakhouse { ana, counter, first_visit, plated, steakhouse, tables_for }
import /service/bistro { clock, cook, minute, party, time_of_day }
import /service/evening { House }
import /service/visit { Visit }

// The party is booked for 19:00, and sits 5 metres from the pass.
fn dinner(dishes: Str, house: House = House {}, cooks: [Str] = ["Al"]) -> Visit {
  first_visit(
    steakhouse(
      [party(clock(19), 8, [dishes], 20 * minute)],
      [ana] + cooks.map(name => cook(name, clock(18), clock(23))),
      tables_for([8], 5),
      stations: [counter],
      menu: [plated("fish", 4 * minute), plated("crab", 4 * minute), plated("salad", 20 * minute)],
      house: house,
    )
  )
}

// Lists what each trip brings, and when it arrives.
fn trips(visit: Visit) -> List<Text> {
  visit.plates.group_by(plate => plate.served).map((served, plates) => {
    names = plates.map(plate => plate.dish).join(" ")
    "{time_of_day(served)} {names}"
  })
}

test "the oldest plates go first when the tray can't hold them all" {
  visit = dinner("fish ".repeat(8))
  expect visit.remakes.is_empty()
  expect visit.plates.sorted_by(plate => plate.ready).map(plate => (plate.ready, plate.served))
    == List.filled_by(8, at => {
      (clock(19, 15) + 35 + 30 * at, Int(clock(19, 20)) + if at < 6 { 0 } else { 55 })
    })
}

test "plates that keep longer are left for the next trip, though they were ready first" {
  visit = dinner("salad salad " + "fish ".repeat(6))
  expect visit.plates.min_by(plate => plate.ready)?.dish == "salad" and visit.remakes.is_empty()
  expect trips(visit) == ["19:20:00 fish fish fish fish fish fish", "19:20:55 salad salad"]
}

test "plates that spoil together go in the kitchen's order" {
  (one, other) = each(("fish", "crab"), ("crab", "fish"))
  visit = dinner("{one} {other}", House { tray: 1 }, ["Al", "Bo"])
  expect visit.plates[0].spoils == visit.plates[1].spoils
  expect trips(visit) == ["19:20:00 {one}", "19:20:55 {other}"]
}

test "a course that fits on the tray is listed in the kitchen's order" {
  visit = dinner("fish crab", House { tray: 2 })
  expect visit.plates[0].spoils > visit.plates[1].spoils
  expect trips(visit) == ["19:20:00 fish crab"]
}

// Picking up takes so long that the first fish spoils meanwhile, and the second is ready by the
// end.
test "a plate that's remade while the waiter is on the way goes before one that keeps longer" {
  visit = dinner("fish salad", House { picking_up: 300 })
  expect trips(visit) == ["19:20:00 fish", "19:25:40 salad"] and visit.remakes.size == 1
}
