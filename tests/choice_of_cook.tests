// Which of two free cooks makes a dish.

import ./steakhouse { ana, diners, marco, outcome, steakhouse, tables_for, tasks_where }
import /friday { play }
import /service/bistro { clock }
import /service/evening { Shift }

test "the cook with fewer stations is chosen, and otherwise the one who is listed first" {
  (stations, chosen): (List<Text>, Text) = each((["grill"], "Priya"), ([], "Marco"))
  shifts = [ana, marco, Shift { ..marco, person: "Priya", stations }]
  service = play(steakhouse([diners(clock(19), 1)], shifts, tables_for([2]))).service
  expect tasks_where(service, task => task.work == :cook) == ["{chosen} cook 19:09:59-19:10:59"]
  expect outcome(service.visits[0]) == "19:20:00"
}
