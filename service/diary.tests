fn diary_of(spans: [(Int, Int)]) -> Diary {
  var diary = Diary()
  for (start, end) in spans { diary.book(:cook, 0, start, end - start) }
  diary
}

test "a task goes in the first opening that's long enough" {
  var diary = diary_of([(10, 20), (25, 30), (40, 50)])
  expect diary.book(:serve, 7, 12, 10) == Task { start: 30, end: 40, work: :serve, booking: 7 }
  expect diary.book(:serve, 7, 12, 5).start == 20
  expect diary.book(:serve, 7, 12, 1).start == 50
  expect diary.tasks.map(task => task.start) == [10, 20, 25, 30, 40, 50]
}

test "a canceled task leaves an opening" {
  var diary = diary_of([(10, 20), (20, 30), (30, 40)])
  diary.cancel(20, 10)
  expect diary.opening_after(10, 10) == 20 and diary.tasks.size == 2
}

test "the next end is that of the task in hand, or else of the next one" {
  diary = diary_of([(10, 20), (25, 30)])
  expect [0, 19, 20, 29, 30].map(now => diary.next_end(now)) == [20, 20, 30, 30, none]
}

type Time = Int where 0 <= it <= 60
type Length = Int where 1 <= it <= 12

test "openings are the nearest ones" (booked: List<(Time, Length)>, from: Time, length: Length) {
  diary = diary_of(booked.map(((start, span)) => (Int(start), start + span)))

  var later = Int(from), earlier = Int(from)
  while clashes(diary, later, length) { later += 1 }
  while clashes(diary, earlier, length) { earlier -= 1 }

  expect diary.opening_after(from, length) == later
  expect diary.opening_before(from, length) == earlier
}

fn clashes(diary: Diary, start: Int, length: Int) -> Bool {
  diary.tasks.any(task => task.start < start + length and start < task.end)
}
