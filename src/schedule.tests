// Starts all the schemes that may start now, and returns their numbers.
fn Schedule.start_all(edit self) -> List<Int> {
  var started = List<Int>()
  while @next_to_start() is some(scheme) {
    started.push(scheme)
    @note_start()
  }

  started
}

test "schemes start in order, as jobs come free" {
  var schedule = Schedule(3, jobs: 2)
  expect schedule.start_all() == [0, 1]
  schedule.note_exit()
  expect schedule.start_all() == [2]
  schedule.note_exit()
  expect schedule.start_all() == [] and not schedule.is_finished()
  schedule.note_exit()
  expect schedule.is_finished()
}

test "a postponed scheme waits for an exit, and only a shortage leaves fewer jobs" {
  obstacle = each(Obstacle.all)
  var schedule = Schedule(9, jobs: 3)
  schedule.note_start()
  expect schedule.postpone(obstacle)
  expect schedule.start_all() == []
  schedule.note_exit()
  expect schedule.start_all() == if obstacle is :file_is_busy { [1, 2, 3] } else { [1] }
}

test "a scheme isn't postponed if no other is running" {
  var schedule = Schedule(9, jobs: 3)
  expect not schedule.postpone(each(Obstacle.all))
  expect schedule.start_all() == [0, 1, 2]
}
