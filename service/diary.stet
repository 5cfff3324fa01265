// What one person, or one place at a station, is doing at each moment.

pub type Work = cook | seat | take_order | pick_up | serve | clear | bill | drop_off

// A task runs from its start up to its end. A waiter's includes the walk to get there.
pub data Task {
  start: Int,
  end: Int,
  work: Work,
  // The position of the booking that it's for.
  booking: Size,
}

pub spec fn one_at_a_time(tasks: [Task]) -> Bool {
  (every task in tasks { task.start < task.end }) and every later in 0..tasks.size {
    every earlier in 0..later { tasks[earlier].end <= tasks[later].start }
  }
}

pub type Diary { pub readonly tasks: List<Task> = [] }
  claim one_at_a_time(@tasks)

pub fn Diary.new() -> Diary { Diary {} }

pub spec fn Diary.is_free(self, start: Int, end: Int) -> Bool {
  every task in @tasks { task.end <= start or end <= task.start }
}

pub spec fn Diary.is_busy(self, time: Int) -> Bool {
  any task in @tasks { task.start <= time < task.end }
}

// Returns the earliest time, no sooner than `from`, at which a task of this length could start.
pub fn Diary.opening_after(self, from: Int, length: Int) -> Int {
  require length > 0
  claim result >= from and @is_free(result, result + length)
  claim if @is_free(from, from + length) { result == from }

  var start = from, next = @tasks.partition_point(task => task.end <= from)
  while next < @tasks.size and @tasks[next].start < start + length {
    start = @tasks[next].end
    next += 1
  }

  start
}

// Returns the latest time, no later than `from`, at which a task of this length could start.
pub fn Diary.opening_before(self, from: Int, length: Int) -> Int {
  require length > 0
  claim result <= from and @is_free(result, result + length)

  var start = from, next = @tasks.partition_point(task => task.start < from + length)
  while next > 0 and @tasks[next - 1].end > start {
    next -= 1
    start = @tasks[next].start - length
  }

  start
}

// Returns the first time after `now` at which a task ends.
pub fn Diary.next_end(self, now: Int) -> Int? {
  @tasks.get(@tasks.partition_point(task => task.end <= now))?.end
}

// Puts a task in the first opening from `from` on.
pub fn Diary.book(edit self, work: Work, booking: Size, from: Int, length: Int) -> ignorable Task {
  require length > 0
  claim result.start >= from and result.end == result.start + length
  claim @tasks.has(result) and @tasks.size == old @tasks.size + 1
  claim result.work == work and result.booking == booking
  claim every task in @tasks { task == result or (old @tasks).has(task) }
  claim (old self).is_free(result.start, result.end)
  claim every time: Int {
    @is_busy(time) == ((old self).is_busy(time) or result.start <= time < result.end)
  }

  start = @opening_after(from, length)
  task = Task { start, end: start + length, work, booking }
  @tasks.insert(@tasks.partition_point(other => other.end <= start), task)
  task
}

// Removes the task that has these times.
pub fn Diary.cancel(edit self, start: Int, length: Int) {
  claim every task in @tasks { (old @tasks).has(task) }
  claim every time: Int {
    @is_busy(time) == ((old self).is_busy(time) and not start <= time < start + length)
  }

  at = @tasks.partition_point(task => task.start < start)
  if at == @tasks.size or @tasks[at].start != start or @tasks[at].end != start + length {
    panic("only a booked task is canceled")
  }

  _ = @tasks.remove(at)
}
