// A cook whose shifts touch.

import random
import ./evenings { at_random_pace, brief_evening, random_evening, random_settings }
import ./steakhouse {
  ana, ben, diners, first_outcome, grill, grilled, outcome, steakhouse, tasks_where,
}
import /friday { many_fridays, one_fewer, one_friday, play }
import /service/bistro { clock, cook, minute, party }
import /service/evening { Evening, Shift, Station }
import /service/floor { run }
import /service/fridays { Settings }

const first = cook("Marco", clock(17), clock(19, 30))
const second = cook("Marco", clock(19, 30), clock(20))

// One guest at 19:05 has a dish that takes 35 minutes hands-on.
fn slow_dinner(cooks: [Shift]) -> Evening {
  steakhouse(
    [party(clock(19, 5), 1, ["risotto"], 25 * minute)],
    [ana] + cooks,
    stations: [grill, Station { name: "larder", places: 1 }],
    menu: [grilled("risotto", 35 * minute, 0, 8 * minute)],
  )
}

test "a step runs across a cook's shifts that touch" {
  cooks: List<Shift> = each(
    [first, second],
    [second, first],
    [Shift { ..first, stations: ["grill"] }, second],
    [first, Shift { ..second, stations: ["grill"] }],
  )

  service = play(slow_dinner(cooks)).service
  expect outcome(service.visits[0]) == "19:49:39"
  expect tasks_where(service, task => task.work == :cook) == ["Marco cook 19:13:38-19:48:38"]
  expect service.staff[1].tasks.size == 1
}

test "each of a cook's shifts is still cut by itself" {
  absences = one_fewer(slow_dinner([first, second])).absences
  expect absences.map(absence => (absence.shift, absence.totals.lost_parties))
    == [(0, 1), (1, 1), (2, 1)]
  expect absences.all(absence => absence.added_delay > 0)
}

test "a step doesn't run across a break, or into another cook's, station's or role's shift" {
  other = each(
    Shift { ..second, start: second.start + 1 },
    Shift { ..second, person: "Priya" },
    Shift { ..second, stations: ["larder"] },
    Shift { ..second, role: :waiter },
  )

  expect first_outcome(slow_dinner([first, other])) == "no_cook"
}

test "a step that runs across shifts doesn't pass through one that lacks its station" {
  middle = Shift { ..second, end: clock(19, 31), stations: [each("grill", "larder")] }
  evening = slow_dinner([first, middle, Shift { ..second, start: middle.end }])
  expect first_outcome(evening) == if middle.stations == ["grill"] { "19:49:39" } else { "no_cook" }
}

// Lists the people in the order of their shifts, on each of the usual hundred Fridays.
fn rotas_drawn(cooks: [Shift]) -> List<List<Text>> {
  stations = [grill, Station { ..grill, name: "oven" }]
  evening = steakhouse([diners(clock(19), 1)], [ana, ben] + cooks, stations: stations)
  List.filled_by(100, number => {
    one_friday(evening, Settings {}, number).shifts.map(shift => shift.person)
  })
}

test "a cook's shifts that touch are drawn as one, if they name the same stations in any order" {
  early = Shift { ..first, stations: ["grill", "oven"] }
  late = Shift { ..second, end: clock(23), stations: ["oven", "grill"] }
  whole = rotas_drawn([Shift { ..early, end: late.end }])
  for number, people in rotas_drawn([early, late]) {
    expect people.join(" ") == whole[number].join(" ").replace("Marco", "Marco Marco")
  }

  expect rotas_drawn([early, Shift { ..late, stations: ["grill"] }])
    .any(people => not people.join(" ").contains("Marco Marco"))
}

// The same evening, with each cook's shift written as up to this many. One piece keeps the shift's
// place in the list, and the others go at the end.
fn split_up(evening: Evening, seed: u32, most_pieces: Int) -> Evening {
  var rng = random.stream(seed, 3), shifts = copy evening.shifts
  for at, shift in evening.shifts {
    if shift.role != :cook { continue }
    cuts = List.filled_by(most_pieces - 1, _ => u32(rng.between(shift.start, shift.end)))
    times = Set.of(cuts + [shift.start, shift.end]).keys().sorted()
    var pieces = List.filled_by(times.size - 1, piece => {
      Shift { ..shift, start: times[piece], end: times[piece + 1] }
    })

    shifts[at] = pieces.remove(rng.below(pieces.size))
    shifts.append(pieces)
  }

  Evening { ..evening, shifts }
}

// With many pieces, a seam often falls at a moment when nothing else would have happened.
test "writing a cook's shift as several that touch changes nothing" {
  set_time_limit(120s)
  most_pieces = each(2, 20)
  for seed in 0..1000 {
    for evening in [
      random_evening(u32(seed)),
      at_random_pace(u32(seed)),
      brief_evening(u32(seed)),
    ] {
      expect run(split_up(evening, u32(seed), most_pieces)) == run(evening)
    }
  }
}

test "writing a cook's shift as several that touch changes no Friday" (seed: u32) {
  evening = brief_evening(seed)
  settings = random_settings(evening, seed)
  whole = many_fridays(evening, settings)
  split = many_fridays(split_up(evening, seed, 3), settings)
  expect split.full_rota == whole.full_rota and split.needs == whole.needs
}
