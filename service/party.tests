import ./bistro { bistro, clock, cook, party }
import ./crew { gather }
import ./evening { Shift }

type Rig { party: Party, kitchen: Kitchen, crew: List<Person> }

// The party is booked for 19:00, sits beside the pass, and orders at 19:05.
fn Rig.new(courses: [Str], shifts: [Shift] = [cook("Al"), cook("Bo")]) -> Rig {
  crew = gather(shifts)
  house = House { picking_up: 30, serving: 30 }
  evening = Evening { ..bistro([party(clock(19), 2, courses)], shifts), house }
  var rig = Rig { party: Party(evening, 0), kitchen: Kitchen(evening, crew), crew }

  rig.party.seat(Seating { time: clock(19), table: 0, waiter: 0 }, 0)
  rig.party.order(edit rig.kitchen, edit rig.crew, clock(19, 5), reached: none)
  rig
}

// Picks plates up at this many minutes past 19:00, and serves them a minute later.
fn Rig.serve(edit self, minutes: Int, room: Int = 6) {
  @party.serve(edit @kitchen, edit @crew, room, clock(19, minutes), clock(19, minutes + 1))
}

// A plate has spoiled by this many minutes past 19:00, and the party is still waiting.
fn Rig.remake(edit self, minutes: Int) {
  now = clock(19, minutes)
  expect @party.has_spoiled_plate(now) and not @party.is_giving_up(now)
  @party.remake(edit @kitchen, edit @crew, now, reached: none)
}

fn Rig.give_up(edit self, minutes: Int) {
  expect @party.is_giving_up(clock(19, minutes))
  @party.give_up(edit @kitchen, edit @crew, clock(19, minutes))
}

test "a meal goes from course to course, and then to the bill" {
  var rig = Rig(["salad salad", "steak fish"])
  expect rig.party.want() == Want { errand: :serve, since: clock(19, 19) }
  rig.serve(19)
  expect rig.party.want() == Want { errand: :clear, since: clock(19, 35) }
  rig.party.clear_course(clock(19, 36))
  expect rig.party.want() == Want { errand: :serve, since: clock(19, 42) }
  rig.serve(44)
  rig.party.clear_course(clock(20, 1))
  expect rig.party.want() == Want { errand: :bill, since: clock(20, 1) }
  rig.party.pay(clock(20, 4))

  visit = rig.party.visit()
  expect visit.ending == :finished and visit.left == clock(20, 4)
  expect visit.courses.map(course => course.delay) == [0, 120]
  expect visit.plates.filter(plate => plate.has_cooled).map(plate => plate.dish) == ["fish"]
}

test "food that's ready stays at the pass until the table is cleared" {
  var rig = Rig(["salad", "steak"])
  rig.serve(19)
  expect rig.party.plates_to_go(clock(19, 43)) == 0
  rig.party.clear_course(clock(19, 45))
  expect rig.party.plates_to_go(clock(19, 44)) == 0
  expect rig.party.plates_to_go(clock(19, 45)) == 1
}

test "a course isn't served until its last trayful is" {
  var rig = Rig(["salad salad"])
  rig.serve(19, room: 1)
  expect rig.party.served.is_empty() and rig.party.plates_to_go(clock(19, 21)) == 1
  rig.serve(21, room: 1)
  expect rig.party.served == [Int(clock(19, 22))]
}

test "the rest of a course still waits when a waiter has set out for its last plate" {
  var rig = Rig(["salad fish"], [cook("Al", clock(17), clock(19, 16))])
  expect rig.party.ticket.plates.map(plate => plate.ready) == [Int(clock(19, 19)), clock(19, 15)]
  rig.serve(19, room: 1)
  expect rig.party.plates_to_go(clock(19, 18)) == 0 and rig.party.plates_to_go(clock(19, 19)) == 1
}

test "a plate that's held too long is remade, and the rest don't wait for it" {
  var rig = Rig(["fish salad"])
  expect rig.party.plates_to_go(clock(19, 24)) == 2
  expect rig.party.plates_to_go(clock(19, 24) + 1) == 1

  rig.remake(24)
  expect rig.party.remakes == [
    Remake {
      course: 0,
      dish: "fish",
      step_starts: [clock(19, 15)],
      ready: clock(19, 19),
      binned: clock(19, 24),
    },
  ]
  rig.serve(25)
  expect rig.party.want() == Want { errand: :serve, since: clock(19, 28) }
  rig.serve(28)
  expect rig.party.deliveries.map(delivery => delivery.plate.dish.name) == ["salad", "fish"]
}

test "a party gives up, and every course that it missed counts as the worst delay" {
  var rig = Rig(["salad", "steak"], [])
  expect rig.party.next_event(clock(19, 5)) == clock(20, 5)
  rig.give_up(65)
  expect rig.party.visit().ending == :no_cook
  expect rig.party.visit().courses.map(course => course.delay) == [2700, 2700]
}

test "a course is never complete if a plate can't be remade" {
  var rig = Rig(["fish salad"], [cook("Al", clock(17), clock(19, 20))])
  rig.remake(24)
  rig.serve(25)
  rig.give_up(65)
  visit = rig.party.visit()
  expect visit.ending == :no_cook and visit.plates.size == 1 and visit.courses[0].served is none
}

test "the kitchen doesn't cook for a party that has left" {
  var rig = Rig(["steak"], [cook("Al", clock(21))])
  expect rig.crew[0].diary.tasks.size == 2
  rig.give_up(65)
  expect rig.party.visit().ending == :walked_out and rig.crew[0].diary.tasks.is_empty()
}
