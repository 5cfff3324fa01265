// Checks whose each table is, what the waiters carry, and how long their errands take.

import ./record { Audit, Stint, metres }
import /service/diary { Task }
import /service/evening { Spot }

pub fn check_waiters(audit: Audit) {
  audit.check_handovers()
  audit.check_hands()
  for person, sheet in audit.service.staff {
    audit.check_errand_times(sheet.tasks)
    audit.check_carrying(person, sheet.tasks)
  }
}

// `stints` checks each handover as it follows it, and there are no others.
fn Audit.check_handovers(self) {
  for id in 0..@service.visits.size {
    for stint in @stints(id) { @check_stint(id, stint) }
  }

  seated = @service.visits.count(visit => visit.seating is not none)
  expect @all_stints().size == seated + @service.handovers.size
}

fn Audit.check_stint(self, id: Size, stint: Stint) {
  // A waiter only keeps a table outside their shifts while there's nobody to take it.
  for time in @evening.shifts.flat_map(shift => [Int(shift.start), Int(shift.end)]) {
    if not stint.from <= time < stint.until or @is_waiting(stint.waiter, time) { continue }
    for colleague in 0..@service.staff.size { expect not @is_waiting(colleague, time) }
  }

  // Nobody else seats the party, or takes its order or its bill.
  for person, sheet in @service.staff {
    for task in sheet.tasks {
      if task.booking != id or not stint.from <= task.start < stint.until { continue }
      if task.work is :seat | :take_order | :bill { expect person == stint.waiter }
    }
  }
}

fn Audit.check_hands(self) {
  for sheet in @service.staff {
    var tray = 0
    for at, task in sheet.tasks {
      expect sheet.tasks[..at].all(other => other.end <= task.start)
      if task.work == :pick_up { tray = 0 }
      if task.work != :serve { continue }

      // Food goes straight from the pass to the tables.
      previous = sheet.tasks[at - 1]
      expect previous.work is :pick_up | :serve and previous.end == task.start

      // Two waiters may reach a table in the same second, so this is the least that one brought.
      arrivals = @tasks_for(task.booking, :serve).count(other => other.end == task.end)
      plates = @service.visits[task.booking].plates.count(plate => plate.served == task.end)
      tray += if arrivals == 1 { plates } else { 1 }
      expect plates > 0 and tray <= @evening.house.tray
    }
  }
}

// Each errand takes the walk from where the last one ended, and then the house's time for it.
fn Audit.check_errand_times(self, tasks: [Task]) {
  house = @evening.house
  pass = Spot {}
  var here = pass
  for task in tasks {
    if task.work == :cook { continue }
    visit = @service.visits[task.booking]
    table = @evening.tables[visit.seating?.table else panic("the party was seated")].spot
    (there, length): (Spot, Int) = match task.work {
      :seat => (table, house.seating)
      :take_order => (table, house.ordering)
      :pick_up => (pass, house.picking_up)
      :serve => (table, house.serving)
      :clear => (table, @clearing_time(task, table))
      :bill => (table, house.billing)
      :drop_off => (pass, house.dropping_off)
      :cook => panic("cooking isn't an errand")
    }

    expect task.end - task.start == metres(here, there) + length
    here = there
  }
}

// Each trayful but the last is taken to the pass as part of the clearing.
fn Audit.clearing_time(self, task: Task, table: Spot) -> Int {
  house = @evening.house
  trays = @plates_cleared(task).ceil_div(house.tray)
  trays * house.clearing + (trays - 1) * (2 * metres(table, Spot {}) + house.dropping_off)
}

fn Audit.plates_cleared(self, task: Task) -> Int {
  course = @tasks_for(task.booking, :clear).find(task) else panic("it's one of them")
  @service.visits[task.booking].plates.count(plate => plate.course == course)
}

// Plates are only carried by a table's own waiter or one who's on shift, and dirty ones have to fit
// on the tray too.
fn Audit.check_carrying(self, person: Size, tasks: [Task]) {
  tray = @evening.house.tray
  var set_out = 0, dirty = 0
  for task in tasks {
    if task.work is :pick_up | :clear { set_out = task.start }
    if task.work is :pick_up | :serve | :clear {
      expect @is_waiting(person, set_out) or @stints(task.booking).any(stint => {
        stint.waiter == person and stint.from <= set_out < stint.until
      })
    }

    if task.work == :clear {
      plates = @plates_cleared(task)
      dirty += if dirty == 0 { (plates - 1) % tray + 1 } else { plates }
    }

    if task.work == :drop_off { dirty = 0 }
    expect dirty <= tray and (dirty == 0 or task.work is :clear | :cook)
  }
}
