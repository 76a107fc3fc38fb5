// Decides when each scheme may start. They start in the plan's order, and no more than `jobs` run
// at once.

// Why a scheme couldn't be started just now, though it may be once another has ended.
pub type Obstacle = file_is_busy | out_of_files_or_processes

// `started` and `ended` count schemes, so `started` is also the number of the next one.
pub type Schedule {
  scheme_count: Size,
  jobs: Int,
  started: Size = 0,
  ended: Size = 0,
  awaits_exit: Bool = false,
}

pub fn Schedule.new(scheme_count: Size, jobs: Int) -> Schedule { Schedule { scheme_count, jobs } }

// Returns the scheme that may start now, if there is one.
pub fn Schedule.next_to_start(self) -> Size? {
  has_free_job = @running_count() < @jobs
  if @started < @scheme_count and has_free_job and not @awaits_exit { @started } else { none }
}

// Puts off the next scheme, and so those after it, until a running one has ended. Returns false if
// none is running, since waiting wouldn't help.
pub fn Schedule.postpone(edit self, obstacle: Obstacle) -> Bool {
  if @running_count() == 0 { return false }
  @awaits_exit = true

  // A busy file has no bearing on the rest of the run, but a shortage would only come again.
  if obstacle is :out_of_files_or_processes { @jobs = @running_count() }
  true
}

// A start that failed counts too, unless it was postponed. An exit is then noted for it as usual.
pub fn Schedule.note_start(edit self) { @started += 1 }

pub fn Schedule.note_exit(edit self) {
  @ended += 1
  @awaits_exit = false
}

pub fn Schedule.is_finished(self) -> Bool { @ended >= @scheme_count }

fn Schedule.running_count(self) -> Int { @started - @ended }
