// The people on the rota. Elsewhere a person is their position in the crew.

import ./diary { Diary }
import ./evening { Role, Shift }

// A person has one diary however many shifts they work, so that a task which runs past the end of
// one shift can't overlap a task in the next.
pub data Person { name: Text, shifts: List<Shift>, diary: Diary }

// Returns everyone who has a shift, in the order of their first ones in the list.
pub fn gather(shifts: [Shift]) -> List<Person> {
  var crew = Map<Text, Person>()
  for shift in shifts {
    newcomer = Person { name: shift.person, shifts: [], diary: Diary() }
    crew.get_or_insert(shift.person, newcomer).shifts.push(shift)
  }

  crew.values()
}

pub fn Person.is_on_shift(self, role: Role, now: Int) -> Bool {
  @shifts.any(shift => shift.role == role and shift.start <= now < shift.end)
}

pub fn waiters_on_shift(crew: [Person], now: Int) -> List<Size> {
  claim every waiter in result {
    waiter < crew.size and crew[waiter].is_on_shift(:waiter, now)
  }

  claim result.is_empty() == not crew.any(person => person.is_on_shift(:waiter, now))

  var waiters = List<Size>()
  for at, person in crew {
    if person.is_on_shift(:waiter, now) { waiters.push(at) }
  }

  waiters
}
