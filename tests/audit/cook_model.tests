// A slow model of the cooks' idle time, which says whether a party should have had "no cook".

import ./record { Audit }
import /service/bistro { is_at_station }
import /service/evening { Dish, Step }
import /service/visit { Visit }
import /tests/evenings { brief_evening, with_ample_places }

// A party that lacked just one plate only has "no cook" if the timesheets show no time to make it.
// This doesn't look at places, so the stations need plenty.
fn Audit.check_lack_of_cook(self, id: Size, visit: Visit) {
  if visit.ending != :no_cook { return }
  course = visit.courses.count(each => each.served is not none)
  var missing = copy @evening.bookings[id].courses[course].dishes
  for plate in visit.plates {
    if plate.course != course { continue }
    _ = missing.remove(missing.find(plate.dish) else panic("it was ordered"))
  }

  [name] = missing else return
  remakes = visit.remakes.filter(remake => remake.course == course)
  wanted = remakes.map(remake => remake.binned).max() else @ordered(id, course)
  gave_up = @gave_up(visit) else panic("it didn't finish")

  // A walk-out frees time that nobody could have counted on, so a timing may not span one.
  walk_outs = @service.visits.filter_map(other => @gave_up(other))
  var from = wanted
  for until in walk_outs.filter(time => wanted < time <= gave_up).sorted() {
    expect not @could_be_made(@dish(name), from, until)
    from = until
  }
}

// Tries every second for each step.
fn Audit.could_be_made(self, dish: Dish, from: Int, until: Int) -> Bool {
  var ends = List<Int>()
  for at, step in dish.steps {
    var next = List<Int>()
    for start in from..=until - step.hands_on {
      is_fresh = at == 0 or ends.any(end => end <= start <= end + dish.hold_limit)
      if is_fresh and @has_idle_cook(step, start) {
        next.push(start + step.hands_on + step.unattended)
      }
    }

    ends = next
  }

  not ends.is_empty()
}

fn Audit.has_idle_cook(self, step: Step, start: Int) -> Bool {
  end = start + step.hands_on
  step.hands_on == 0 or @service.staff.any(sheet => {
    is_at_station(@evening.shifts, sheet.person, step, start)
      and sheet.tasks.all(task => task.end <= start or end <= task.start)
  })
}

// Few evenings have a walk-out that frees a cook in time, so this tries many.
test "no party is lost for lack of a cook while one is idle for long enough" {
  set_time_limit(120s)
  for seed in 0..20_000 {
    audit = Audit(with_ample_places(brief_evening(u32(seed))))
    for id, visit in audit.service.visits { audit.check_lack_of_cook(id, visit) }
  }
}
