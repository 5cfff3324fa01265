// Tickets that come in when one cook is about to leave, and another is yet to start.

import ./steakhouse { grilled, ordering, outcome, steakhouse }
import /friday { many_fridays, play }
import /service/bistro { clock, cook, minute, waiter }
import /service/evening { Dish, Evening, Seconds, Shift, Step }
import /service/fridays { Luck, Settings }

const priya = cook("Priya", clock(18), clock(23))

// A couple have a pie and a steak. They only both fit before Marco leaves if he starts the steak
// first.
fn lunch(time: Seconds, later: [Shift]) -> Evening {
  steps: List<Step> = [
    Step { station: "grill", hands_on: minute, unattended: 8 * minute },
    Step { station: "grill", hands_on: minute },
  ]

  shifts = [waiter("Ana", clock(11), clock(23)), cook("Marco", clock(11), clock(15))] + later
  Evening {
    ..steakhouse([ordering(time, 2, ["pie steak"])], shifts),
    menu: [
      grilled("pie", 2 * minute, 12 * minute, 8 * minute),
      Dish { name: "steak", steps, hold_limit: 8 * minute },
    ],
  }
}

fn first_outcome(evening: Evening) -> Text { outcome(play(evening).service.visits[0]) }

test "a later cook doesn't spoil a lunch that just fits" {
  (minutes, served) = each((39, "15:02:39"), (40, "15:04:39"), (41, "15:05:39"))
  later: List<Shift> = each(
    [],
    [priya],
    [Shift { ..priya, person: "Marco" }],
    [Shift { ..priya, start: clock(15, 30) }],
    [
      Shift { ..priya, start: clock(15, 17) },
      Shift { ..priya, person: "Jonas", start: clock(15, 30) },
    ],
  )

  expect first_outcome(lunch(clock(14, minutes), later)) == served
}

test "a later cook still finishes a dish, if that spoils nothing" {
  evening = lunch(clock(14, 40), [Shift { ..priya, start: clock(15, 10) }])
  expect first_outcome(evening) == "15:12:01"
}

test "the only waiter and the only lunch cook are needed" {
  settings = Settings { luck: Luck { early: 0, late: 0 } }
  cuts = many_fridays(lunch(clock(14, 40), [priya]), settings).cuts
  expect cuts.map(cut => (cut.shift, cut.verdict, cut.spoiled.in_all))
    == [(0, :needed, 97), (1, :needed, 97), (2, :safe_to_cut, 0)]
}
