// Finds when and where each step of a dish can be done, and by which cook. It books nothing.

part of kitchen

// A stretch of time for which a cook can work at a station.
type Cover { cook: Size, start: Int, end: Int }

type Direction = later | earlier

// Cooks with fewer stations come first, which keeps the all-rounders free for other work. A step
// may run across a cook's shifts that touch, and then ranks with the broadest of them.
fn cover_of(station: Str, crew: [Person]) -> List<Cover> {
  var ranked = List<(Int, Cover)>()
  for cook, person in crew {
    shifts = person.shifts.filter(shift => shift.can_cook_at(station))
    for shift in shifts {
      joinable = shifts.filter(other => breadth(other) <= breadth(shift))
      var start = shift.start, end = shift.end
      while joinable.first_where(other => other.end == start) is some(last) { start = last.start }
      while joinable.first_where(other => other.start == end) is some(next) { end = next.end }
      ranked.push_unique((breadth(shift), Cover { cook, start, end }))
    }
  }

  ranked.sorted_by(((rank, _)) => rank).map(((_, cover)) => cover)
}

fn breadth(shift: Shift) -> Int {
  if shift.stations.is_empty() { Int.max_value() } else { shift.stations.size }
}

// Returns a slot for each step, with no wait between them that's over the hold limit. They're as
// near as they can be, in one direction, to doing the steps back to back from `from`.
//
// Steps only move in that direction, and only as far as they have to, so none passes a time at
// which it could have been done. If one runs out of slots, no timing fits.
fn Kitchen.nearest_timing(
  self,
  crew: [Person],
  dish: Dish,
  from: Int,
  direction: Direction,
  attempt: Attempt,
) -> List<Slot>? {
  claim if result is some(timing) { is_never_left_standing(dish, timing) }

  var slots = List<Slot>(), start = from
  for at, step in dish.steps {
    if at == dish.steps.size - 1 and attempt.keeps_until is some(time) {
      start = max(start, time - dish.hold_limit - step.length())
    }

    slots.push(try @station_for(step).nearest_slot(crew, step, start, direction, attempt))
    start += step.length()
  }

  var at = 1
  while at < slots.size {
    // This is negative if the two steps overlap, and positive if they're too far apart.
    wait = slots[at].start - slots[at - 1].start - dish.steps[at - 1].length()
    excess = wait - wait.clamp(0, dish.hold_limit)
    if excess == 0 {
      at += 1
      continue
    }

    // Moving either step would mend the wait, but only one of them would go the right way.
    (moved, shift) = if (excess > 0) == (direction == :later) {
      (at - 1, excess)
    } else {
      (at, -excess)
    }

    step = dish.steps[moved]
    slots[moved] = try @station_for(step)
      .nearest_slot(crew, step, slots[moved].start + shift, direction, attempt)
    at = max(moved, 1)
  }

  slots
}

// Returns the slot nearest to `from`, in one direction, that has both a place and a cook free.
fn Station.nearest_slot(
  self,
  crew: [Person],
  step: Step,
  from: Int,
  direction: Direction,
  attempt: Attempt,
) -> Slot? {
  var start = from
  loop {
    (place, place_free) = try nearest(@places.size, start, at => {
      direction.opening(@places[at], start, step.length())
    })

    if step.hands_on == 0 { return Slot { start: place_free, place, cook: none } }
    (cover, cook_free) = try nearest(@cover.size, place_free, at => {
      (try attempt.allows(@cover[at])).opening(crew, place_free, step.hands_on, direction)
    })

    if cook_free == place_free {
      return Slot { start: cook_free, place, cook: @cover[cover].cook }
    }

    start = cook_free
  }
}

// Returns the first of `count` candidates whose opening is nearest to `from`, and that opening.
fn nearest(count: Size, from: Int, opening_of: fn(Size) -> Int?) -> (Size, Int)? {
  var best: (Size, Int)? = none
  for at in 0..count {
    opening = opening_of(at) else continue
    if opening == from { return (at, opening) }
    if best is some((_, other)) and (other - from).abs() <= (opening - from).abs() { continue }
    best = (at, opening)
  }

  best
}

// Returns the part of a cook's time that this attempt may use.
fn Attempt.allows(self, cover: Cover) -> Cover? {
  if @cutoff is some(cutoff) and cover.start >= cutoff { return none }
  from = @cooks_from else return cover
  Cover { ..cover, start: max(cover.start, from) }
}

fn Cover.opening(self, crew: [Person], from: Int, length: Int, direction: Direction) -> Int? {
  last_start = @end - length
  on_shift = match direction {
    :later => max(from, @start)
    :earlier => min(from, last_start)
  }

  start = direction.opening(crew[@cook].diary, on_shift, length)
  if @start <= start <= last_start { start } else { none }
}

fn Direction.opening(self, diary: Diary, from: Int, length: Int) -> Int {
  match self {
    :later => diary.opening_after(from, length)
    :earlier => diary.opening_before(from, length)
  }
}
