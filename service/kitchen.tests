import ./bistro { bistro, clock, cook }
import ./crew { gather }
import ./evening { Shift }

type Rig { kitchen: Kitchen, crew: List<Person> }

fn Rig.new(shifts: [Shift]) -> Rig {
  crew = gather(shifts)
  Rig { kitchen: Kitchen(bistro([], shifts), crew), crew }
}

// The ticket comes in at 19:00, and is wanted this many minutes later.
fn Rig.order(edit self, names: Str, minutes: Int) -> List<Plate>? {
  @kitchen.plan(edit @crew, 0, names.words().map(name => "{name}"), clock(19), clock(19, minutes))
}

// Gives each plate's dish, and the minutes past 19:00 at which it starts and is ready.
fn Rig.timing(edit self, names: Str, minutes: Int) -> Text {
  plates = @order(names, minutes) else return "no cook"
  plates
    .map(plate => {
      "{plate.dish.name} {(plate.slots[0].start - clock(19)) / 60}-{(plate.ready - clock(19)) / 60}"
    })
    .join(", ")
}

test "dishes start at different times so that they finish together" {
  var rig = Rig([cook("Al"), cook("Bo"), cook("Cy")])
  expect rig.timing("salad steak fish", 20) == "fish 16-20, steak 10-20, salad 18-20"
}

test "quick dishes wait for a slow one that can't be on time" {
  var rig = Rig([cook("Al"), cook("Bo")])
  expect rig.timing("fish steak", 5) == "fish 6-10, steak 0-10"
}

test "a lone cook works on one dish while another cooks, and finishes the hardiest first" {
  var rig = Rig([cook("Al")])
  expect rig.timing("salad steak fish", 20) == "fish 16-20, steak 10-20, salad 17-19"
}

test "a full station holds up the next ticket, however many cooks there are" {
  var rig = Rig([cook("Al"), cook("Bo"), cook("Cy")])
  expect rig.timing("steak steak", 0) == "steak 0-10, steak 0-10"
  expect rig.timing("steak", 0) == "steak 9-19"
}

test "a cook only works their own stations, and only on shift" {
  var rig = Rig([Shift { ..cook("Al"), stations: ["larder"] }, cook("Bo", clock(19, 30))])
  expect rig.timing("salad", 0) == "salad 0-2"
  expect rig.timing("fish", 0) == "fish 30-34"

  var leaving = Rig([cook("Al", clock(17), clock(19, 10))])
  expect leaving.timing("salad", 20) == "salad 8-10"
}

test "a step with no hands-on time needs no cook" {
  var rig = Rig([])
  rig.kitchen.menu["rest"] = Dish {
    name: "rest",
    steps: [Step { station: "stove", hands_on: 0, unattended: 300 }],
    hold_limit: 60,
  }

  expect rig.timing("rest", 10) == "rest 5-10"
}

test "a ticket that can't be finished books nothing" {
  var rig = Rig([Shift { ..cook("Al"), stations: ["grill", "larder"] }])
  expect rig.timing("salad steak", 20) == "no cook"
  expect rig.crew[0].diary.tasks.is_empty()

  var leaving = Rig([cook("Al", clock(17), clock(19, 3))])
  expect leaving.timing("salad salad", 0) == "no cook"
  expect leaving.timing("salad", 0) == "salad 0-2"
}

test "canceling a plate keeps the steps that have begun" {
  var rig = Rig([cook("Al")])
  plates = rig.order("steak", 0) else panic("there's a cook")
  rig.kitchen.cancel(edit rig.crew, plates[0], clock(19, 5))
  expect rig.crew[0].diary.tasks.map(task => task.start) == [Int(clock(19))]
}

type Order = salad | steak | fish
type Minutes = Int where 0 <= it <= 40

test "steps keep their order and fit their stations" (tickets: List<(List<Order>, Minutes)>) {
  var rig = Rig([cook("Al"), cook("Bo", clock(19, 10), clock(19, 40))])
  var grilling = List<Int>()
  for (orders, minutes) in tickets {
    plates = rig.order(orders.map(order => "{order.name}").join(" "), minutes) else continue
    expect plates.size == orders.size
    for plate in plates {
      var done = Int(clock(19))
      for at, step in plate.dish.steps {
        expect plate.slots[at].start >= done
        done = plate.slots[at].start + step.length()
        if step.station == "grill" { grilling.push(plate.slots[at].start) }
      }

      expect plate.ready == done
    }
  }

  for moment in grilling {
    expect grilling.count(start => start <= moment < start + 540) <= 2
  }
}
