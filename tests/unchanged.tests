// Notices any change in how evenings with no requests are played.

import ./evenings { at_random_pace, brief_evening, random_evening }
import /service/evening { Dish, Evening, Shift, Table }
import /service/floor { run }

// Returns the count of everyone's tasks over 1,500 random evenings, and a checksum of them.
fn figures(change: fn(Evening) -> Evening) -> (Int, Int) {
  var tasks = 0, checksum = 0
  for seed in 0..500 {
    for evening in [
      random_evening(u32(seed)),
      at_random_pace(u32(seed)),
      brief_evening(u32(seed)),
    ] {
      for person, sheet in run(change(evening)).staff {
        tasks += sheet.tasks.size
        checksum += sheet.tasks.sum(task => (person + 1) * (task.booking + 1) * task.end)
      }
    }
  }

  (tasks, checksum)
}

// These figures should only move when a rule does.
test "random evenings give the recorded figures" {
  expect figures(evening => evening) == (50_115, 3_405_705_610)
}

// The tables are all one size, nothing spoils, and each cook is in from the start, for one shift.
fn simplified(evening: Evening) -> Evening {
  cooks = List.filled_by(evening.shifts.size, at => {
    Shift { ..evening.shifts[at], person: "cook {at}", start: 0 }
  })

  Evening {
    ..evening,
    tables: evening.tables.map(table => Table { ..table, seats: 6 }),
    menu: evening.menu.map(dish => Dish { ..dish, hold_limit: 100_000 }),
    shifts: evening.shifts.filter(shift => shift.role == :waiter)
      + cooks.filter(shift => shift.role == :cook),
  }
}

// No rule about requests, table sizes, spoiling or later cooks applies here, so these figures
// should stay as they are even when one of those changes.
test "simple evenings give the recorded figures" {
  expect figures(simplified) == (59_796, 5_419_746_998)
}
