// The people on the rota. Elsewhere a person is their position in the crew.

import ./diary { Diary }
import ./evening { Role, Shift }

// A person has one diary however many shifts they work, so that a task which runs past the end of
// one shift can't overlap a task in the next.
pub data Person { name: Text, shifts: List<Shift>, diary: Diary }

// Everyone on the rota is in the crew once, with all of their own shifts and no others.
pub spec fn is_crew_for(crew: [Person], shifts: [Shift]) -> Bool {
  crew.all_distinct(person => person.name)
    and (every shift in shifts {
      any person in crew { person.name == shift.person and person.shifts.has(shift) }
    })
    and every person in crew {
      every shift in person.shifts { shift.person == person.name and shifts.has(shift) }
    }
}

// Only their diaries differ.
pub spec fn are_same_people(crew: [Person], others: [Person]) -> Bool {
  crew.size == others.size and every at, person in crew {
    person.name == others[at].name and person.shifts == others[at].shifts
  }
}

// Nobody has been given any new task but cooking.
pub spec fn only_adds_cooking(was: [Person], crew: [Person]) -> Bool {
  crew.size == was.size and every at, person in crew {
    every task in person.diary.tasks { task.work == :cook or was[at].diary.tasks.has(task) }
  }
}

// Returns everyone who has a shift, in the order of their first ones in the list.
pub fn gather(shifts: [Shift]) -> List<Person> {
  claim is_crew_for(result, shifts)
  claim every person in result { person.diary.tasks.is_empty() }

  var crew = Map<Text, Person>()
  for shift in shifts {
    newcomer = Person { name: shift.person, shifts: [], diary: Diary() }
    crew.get_or_insert(shift.person, newcomer).shifts.push(shift)
  }

  crew.values()
}

pub fn Person.is_on_shift(self, role: Role, now: Int) -> Bool {
  @shifts.any(shift => shift.role == role and shift.start <= now < shift.end)
}

// Returns the first moment, from `now` on, at which they're on a waiting shift.
pub fn Person.next_waiting_time(self, now: Int) -> Int? {
  @shifts
    .filter(shift => shift.role == :waiter and shift.end > now)
    .map(shift => max(now, shift.start))
    .min()
}

pub fn waiters_on_shift(crew: [Person], now: Int) -> List<Size> {
  claim every waiter in result {
    waiter < crew.size and crew[waiter].is_on_shift(:waiter, now)
  }

  claim result.is_empty() == not crew.any(person => person.is_on_shift(:waiter, now))

  var waiters = List<Size>()
  for at, person in crew {
    if person.is_on_shift(:waiter, now) { waiters.push(at) }
  }

  waiters
}

// No waiting shift starts or ends after `from` and before `until`.
pub spec fn is_steady(crew: [Person], from: Int, until: Int) -> Bool {
  every person in crew {
    every shift in person.shifts {
      if shift.role == :waiter {
        not from < shift.start < until and not from < shift.end < until
      }
    }
  }
}

// Returns the first time after `now` at which a shift starts or ends. A cook who just carries on
// doesn't count, since the waiters look around again at each such time, and may choose differently.
pub fn next_shift_change(crew: [Person], now: Int) -> Int? {
  claim if result is some(next) { next > now and is_steady(crew, now, next) }
  claim if result is none {
    every person in crew {
      every shift in person.shifts {
        shift.role != :waiter or (shift.start <= now and shift.end <= now)
      }
    }
  }

  var next: Int? = none
  for at, person in crew {
    invariant every done in crew[..at] { change_no_sooner(done.shifts, now, next) }

    for shift in person.shifts {
      if shift.start > now and not person.shifts.any(other => other.is_continued_by(shift)) {
        next = min(next else shift.start, shift.start)
      }

      if shift.end > now and not person.shifts.any(other => shift.is_continued_by(other)) {
        next = min(next else shift.end, shift.end)
      }
    }
  }

  next
}

// After `now`, none of these waiting shifts starts or ends before `next`, or at all if that's none.
spec fn change_no_sooner(shifts: [Shift], now: Int, next: Int?) -> Bool {
  every shift in shifts {
    if shift.role == :waiter {
      (shift.start <= now or (next is some(time) and time <= shift.start))
        and (shift.end <= now or (next is some(time) and time <= shift.end))
    }
  }
}
