import random
import ./bistro { bistro, clock, cook, is_at_station }
import ./crew { gather }
import ./evening { Shift }

type Rig { kitchen: Kitchen, crew: List<Person> }

fn Rig.new(shifts: [Shift]) -> Rig {
  crew = gather(shifts)
  Rig { kitchen: Kitchen(bistro([], shifts), crew), crew }
}

fn Rig.is_same_as(self, other: Rig) -> Bool {
  @kitchen.menu == other.kitchen.menu
    and @kitchen.stations == other.kitchen.stations
    and @crew == other.crew
}

// The party will wait until long after the last cook has left.
fn Rig.plan(edit self, names: [Text], now: Int, aim: Int) -> List<Plate>? {
  limits = Limits { walk_out: clock(1000), last_pick_up: clock(1000) }
  @kitchen.plan(edit @crew, 0, names, now, aim, limits)
}

// The ticket comes in at 19:00, and is wanted this many minutes later.
fn Rig.order(edit self, names: Str, minutes: Int) -> List<Plate>? {
  @plan(names.words().map(name => "{name}"), clock(19), clock(19, minutes))
}

// Gives each plate's dish, and the minutes past 19:00 at which it starts and is ready.
fn Rig.timing(edit self, names: Str, minutes: Int) -> Text {
  plates = @order(names, minutes) else return "no cook"
  plates
    .map(plate => {
      "{plate.dish.name} {(plate.slots[0].start - clock(19)) / 60}-{(plate.ready - clock(19)) / 60}"
    })
    .join(", ")
}

test "dishes start at different times so that they finish together" {
  var rig = Rig([cook("Al"), cook("Bo"), cook("Cy")])
  expect rig.timing("salad steak fish", 20) == "fish 16-20, steak 10-20, salad 18-20"
}

test "quick dishes wait for a slow one that can't be on time" {
  var rig = Rig([cook("Al"), cook("Bo")])
  expect rig.timing("fish steak", 5) == "fish 6-10, steak 0-10"
}

test "a lone cook works on one dish while another cooks, and finishes the hardiest first" {
  var rig = Rig([cook("Al")])
  expect rig.timing("salad steak fish", 20) == "fish 16-20, steak 10-20, salad 17-19"
}

test "a step moves into a slot that another dish has left" {
  var rig = Rig([cook("Al")])
  expect rig.timing("steak steak steak", 30) == "steak 20-30, steak 11-27, steak 19-29"
}

test "a full station holds up the next ticket, however many cooks there are" {
  var rig = Rig([cook("Al"), cook("Bo"), cook("Cy")])
  expect rig.timing("steak steak", 0) == "steak 0-10, steak 0-10"
  expect rig.timing("steak", 0) == "steak 9-19"
}

test "a cook only works their own stations, and only on shift" {
  var rig = Rig([Shift { ..cook("Al"), stations: ["larder"] }, cook("Bo", clock(19, 30))])
  expect rig.timing("salad", 0) == "salad 0-2"
  expect rig.timing("fish", 0) == "fish 30-34"

  var leaving = Rig([cook("Al", clock(17), clock(19, 10))])
  expect leaving.timing("salad", 20) == "salad 8-10"
}

test "a step with no hands-on time needs no cook" {
  var rig = Rig([])
  rig.kitchen.menu["rest"] = Dish {
    name: "rest",
    steps: [Step { station: "stove", hands_on: 0, unattended: 300 }],
    hold_limit: 60,
  }

  expect rig.timing("rest", 10) == "rest 5-10"
}

test "a ticket that can't be finished books nothing" {
  var rig = Rig([Shift { ..cook("Al"), stations: ["grill", "larder"] }])
  expect rig.timing("salad steak", 20) == "no cook"
  expect rig.crew[0].diary.tasks.is_empty()

  var leaving = Rig([cook("Al", clock(17), clock(19, 3))])
  expect leaving.timing("salad salad", 0) == "no cook"
  expect leaving.timing("salad", 0) == "salad 0-2"
}

test "a dish with only one timing isn't crowded out by another on its ticket" {
  var rig = Rig([
    Shift { ..cook("Al", clock(17), clock(19, 16)), stations: ["grill"] },
    Shift { ..cook("Bo", clock(19, 29)), stations: ["stove"] },
  ])

  // The steak has to be the last thing that Al starts, and the first that Bo finishes.
  steak = copy rig.kitchen.menu.get("steak") else panic("it's on the menu")
  rig.kitchen.menu["steak"] = Dish { ..steak, hold_limit: 300 }
  rig.kitchen.menu["chop"] = Dish { ..steak, name: "chop", hold_limit: 600 }
  expect rig.timing(each("chop steak", "steak chop"), 0) == "steak 15-30, chop 14-31"
}

test "a dish of one step doesn't take the only cook who could make another on its ticket" {
  var rig = Rig([
    cook("Al", clock(17), clock(19, 2)),
    Shift { ..cook("Bo", clock(19, 5)), stations: ["stove"] },
  ])

  expect rig.timing(each("salad fish", "fish salad"), 0) == "fish 5-9, salad 0-2"
}

test "canceling a plate keeps the steps that have begun" {
  var rig = Rig([cook("Al")])
  plates = rig.order("steak", 0) else panic("there's a cook")
  rig.kitchen.cancel(edit rig.crew, plates[0], each(clock(19) + 1, clock(19, 5), clock(19, 9)))
  expect rig.crew[0].diary.tasks.map(task => task.start) == [Int(clock(19))]
}

type Order = salad | steak | fish
type Minutes = Int where 0 <= it <= 40

test "steps keep their order and fit their stations" (tickets: List<(List<Order>, Minutes)>) {
  var rig = Rig([cook("Al"), cook("Bo", clock(19, 10), clock(19, 40))])
  var grilling = List<Int>()
  for (orders, minutes) in tickets {
    plates = rig.order(orders.map(order => "{order.name}").join(" "), minutes) else continue
    expect plates.size == orders.size
    for plate in plates {
      var done = Int(clock(19))
      for at, step in plate.dish.steps {
        expect plate.slots[at].start >= done
        done = plate.slots[at].start + step.length()
        if step.station == "grill" { grilling.push(plate.slots[at].start) }
      }

      expect plate.ready == done
    }
  }

  for moment in grilling {
    expect grilling.count(start => start <= moment < start + 540) <= 2
  }
}

// The kitchens below work in a few seconds, so that a model can try every one. No shift goes on
// past `closing`, and no ticket comes in or is wanted after it.
const closing = 90
const station_names: List<Text> = ["grill", "stove", "larder"]

// Shifts are short and hold limits are tight, so a dish often has few timings or none. A cook often
// changes stations partway through.
fn random_rig(edit rng: random.Rng, most_steps: Int = 4) -> Rig {
  var shifts = List<Shift>()
  for at in 0..=rng.below(6) {
    var start = rng.below(closing - 30)
    last_end = start + 1 + rng.below(30)
    while start < last_end {
      end = if rng.below(2) == 0 { last_end } else { rng.between(start + 1, last_end) }
      own: List<Text> = if rng.below(2) == 0 { [] } else { [station_names[rng.below(3)]] }
      shifts.push(Shift { ..cook("cook {at}", u32(start), u32(end)), stations: own })
      start = end
    }
  }

  var rig = Rig(shifts)
  rig.kitchen.menu = Map.of(List.filled_by(4, at => "dish {at}"), name => {
    steps = List.filled_by(1 + rng.below(most_steps), _ => random_step(edit rng))
    (name, Dish { name, steps, hold_limit: u32(1 + rng.below(6)) })
  })

  rig
}

fn random_step(edit rng: random.Rng) -> Step {
  hands_on = u32(rng.below(4))
  unattended = u32(if hands_on == 0 { 1 + rng.below(8) } else { rng.below(8) })
  Step { station: station_names[rng.below(3)], hands_on, unattended }
}

fn is_idle(diary: Diary, start: Int, end: Int) -> Bool {
  diary.tasks.all(task => task.end <= start or end <= task.start)
}

fn Rig.can_start(self, step: Step, start: Int) -> Bool {
  done = start + step.hands_on
  has_cook = step.hands_on == 0 or @crew.any(person => {
    is_idle(person.diary, start, done) and is_at_station(person.shifts, person.name, step, start)
  })

  places = @kitchen.station_for(step).places
  has_cook and places.any(place => is_idle(place, start, done + step.unattended))
}

// The model: every time at which a dish could be ready, around the work that's already planned.
fn Rig.ready_times(self, dish: Dish, now: Int) -> List<Int> {
  // This leaves room after all the planned work, for a dish that needs no cook.
  last_booked = @kitchen.stations.values()
    .flat_map(station => station.places)
    .filter_map(place => place.tasks.last()?.end)
    .max()
  horizon = max(last_booked else 0, closing) + dish.cooking_time()

  var ends = List<Int>()
  for at, step in dish.steps {
    var next = List<Int>()
    for start in now..=horizon {
      is_fresh = at == 0 or ends.any(end => end <= start <= end + dish.hold_limit)
      if is_fresh and @can_start(step, start) { next.push(start + step.hands_on + step.unattended) }
    }

    ends = next
  }

  ends
}

test "a dish is made if any timing keeps it fresh, and is as near on time as any" (seed: u32) {
  var rng = random.new(seed), rig = random_rig(edit rng)
  for _ in 0..12 {
    dish = rig.kitchen.menu.values()[rng.below(4)]
    now = rng.below(closing / 2)
    aim = rng.below(closing)
    possible = rig.ready_times(dish, now)
    before = copy rig

    plates = rig.plan([dish.name], now, aim) else {
      expect possible.is_empty() and rig.is_same_as(before)
      continue
    }

    expect plates[0].ready == (possible.filter(time => time <= aim).max() else possible.min())
    var done = now
    for at, step in dish.steps {
      start = plates[0].slots[at].start
      expect start >= done and before.can_start(step, start)
      expect at == 0 or start - done <= dish.hold_limit
      done = start + step.hands_on + step.unattended
    }
  }
}

// Whether the model finds a timing for the second dish once the first has been booked.
fn Rig.fits_in_turn(self, first: Dish, second: Dish, now: Int) -> Bool {
  var rig = copy self
  rig.kitchen.book_early(edit rig.crew, 0, first, Attempt { now, aim: now }) is not none
    and not rig.ready_times(second, now).is_empty()
}

test "two dishes are made if either fits around the other" (seed: u32) { check_pairs(seed, 4) }

// Few tickets depend on which dish goes first, so this tries many kitchens.
test "two dishes are made if either fits around the other, however few steps they have" {
  set_time_limit(120s)
  for seed in 0..1000 {
    for most_steps in 1..=3 { check_pairs(u32(seed), most_steps) }
  }
}

fn check_pairs(seed: u32, most_steps: Int) {
  var rng = random.new(seed), rig = random_rig(edit rng, most_steps)
  menu = rig.kitchen.menu.values()
  for _ in 0..12 {
    (one, other) = (menu[rng.below(4)], menu[rng.below(4)])
    now = rng.below(closing / 2)
    before = copy rig
    if rig.plan([one.name, other.name], now, now) is some(plates) {
      expect plates.map(plate => plate.dish.name).sorted() == [one.name, other.name].sorted()
      continue
    }

    expect rig.is_same_as(before)
    expect not rig.fits_in_turn(one, other, now) and not rig.fits_in_turn(other, one, now)
  }
}

test "in a tight kitchen, the hardiest dish only finishes early if it has to" (seed: u32) {
  var rng = random.new(seed), rig = random_rig(edit rng)
  menu = rig.kitchen.menu.values()
  for _ in 0..8 {
    names = List.filled_by(2 + rng.below(3), _ => menu[rng.below(4)].name)
    now = rng.below(closing / 2)
    aim = rng.below(closing)
    plates = rig.plan(names, now, aim) else continue
    finish = max(aim, plates.map(plate => plate.ready).max() else panic("it has dishes"))

    // It's moved last. The others have had two rounds, and may have missed a slot that it left.
    hardiest = plates[plates.size - 1]
    expect plates.all(plate => plate.dish.hold_limit <= hardiest.dish.hold_limit)

    var rest = copy rig
    rest.kitchen.cancel(edit rest.crew, hardiest, now)
    possible = rest.ready_times(hardiest.dish, now)
    expect possible.filter(time => time <= finish).max() == hardiest.ready
  }
}
