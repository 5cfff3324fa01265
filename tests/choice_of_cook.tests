// Which of two free cooks makes a dish.

import ./steakhouse { diners, outcome, steakhouse }
import /friday { play }
import /service/bistro { clock, cook, time_of_day, waiter }
import /service/evening { Shift }

test "the cook with fewer stations is chosen, and otherwise the one who is listed first" {
  (stations, chosen): (List<Text>, Text) = each((["grill"], "Priya"), ([], "Marco"))
  shifts = [
    waiter("Ana", clock(18), clock(23)),
    cook("Marco", clock(17), clock(23)),
    Shift { ..cook("Priya", clock(17), clock(23)), stations },
  ]

  service = play(steakhouse([diners(clock(19), 1)], shifts)).service
  cooking = service.staff[1..].flat_map(sheet => {
    sheet.tasks.map(task => "{sheet.person} {time_of_day(task.start)}-{time_of_day(task.end)}")
  })

  expect cooking == ["{chosen} 19:09:59-19:10:59"] and outcome(service.visits[0]) == "19:20:00"
}
