// Runs each scheme in a child process of its own, several at a time, and logs how each one ends.
//
// A scheme's time limit is kept twice, since neither way is enough by itself:
// - The library's timeout is what kills the scheme. But it's only enforced during a `wait`, and any
//   exit that a `wait` finds counts as being in time. So if the simulator was suspended, as by
//   Ctrl-Z, the library would pass a scheme that had overrun and ended meanwhile.
// - The board's deadline is what judges the scheme, but it can't stop a process. It's set before
//   the process starts, and news is timed after it arrives, so no pause earns a scheme more time.
import children { Children }
import exec { RunResult }
import queue { Queue }
import tasks
import unix { FileInfo }
import ./board { Board, News }
import ./election { Election }
import ./exit_log
import ./plan { Plan }
import ./reasons
import ./schedule { Obstacle, Schedule }
import ./scheme_input { Inputs, input_for }
import ./survey { Survey }
import ./trial { Outcome }

// A scheme may be a script, so everything that it starts has to end with it. The second is for
// helpers that exit just after their parent, as Python's multiprocessing has.
const process_tree: exec.ProcessGroup = :tree(1s)

// The running schemes get a turn of up to this long before another starts. A wait that has no time
// at all may be canceled before it reads or writes anything.
const pause_before_start = 5ms

// Returns the outcome of each scheme, in the plan's order.
pub fn run_schemes(plan: Plan, election: Election) -> List<Outcome> {
  with exit_log.Entries = Queue<exit_log.Entry>.new(plan.schemes.size) {
    exit_log.write_during(() => watch_schemes(plan, election))
  }
}

// The schemes' clocks keep running while this is held up, so it mustn't print, write to the log or
// read a file, any of which may block. The claims cover the helpers below too.
fn watch_schemes(plan: Plan, election: Election) -> List<Outcome>
    uses programs, exec.any_program, tasks, Clock.monotonic, FileInfo.take_cause, exit_log.Entries {
  // ## What each scheme is asked

  // Schemes are judged on the same election and race that they're asked about.
  claim before Board.new(surveys, candidate_count) {
    surveys.size == plan.schemes.size
      and candidate_count == plan.candidates.size
      and every scheme, survey in surveys {
        survey.election == election
          and survey.kind == plan.schemes[scheme].kind
          and survey.keeps_detail == plan.keeps_detail
      }
  }

  claim before start(_, candidate_count) { candidate_count == plan.candidates.size }
  claim before Children<Size>.send(_, scheme, input) {
    scheme < plan.schemes.size and input == input_for(election, plan.schemes[scheme].kind)
  }

  // A process is filed under the number of the scheme that it was started for.
  claim before Children<Size>.add(_, scheme, _, _, _) {
    last start(path, _) returned _
      and path == plan.schemes[scheme].path
      and last Board.set_deadline(_, scheme, _) returned _
  }

  // ## No scheme gets more than its time

  // A scheme's deadline is set before its process starts, and never afterward.
  claim before Board.set_deadline(_, _, deadline) {
    last attend returned now and deadline == now + plan.time_limit
  }

  claim before start(_, _) {
    after attend returned _ { Board.set_deadline called }
  }

  claim before Board.set_deadline(_, scheme, _) {
    Children<Size>.add(_, scheme, _, _, _) never called
  }

  // News is timed once it has arrived.
  claim before Board.record(_, _, _, seen) { last attend returned seen }
  claim never uses Children.wait except [attend]

  // ## No scheme gets less than its time

  // It's given the whole limit, and is only stopped early for a fault of its own.
  claim before Children<Size>.add(_, _, _, timeout, _) { timeout == plan.time_limit }
  claim before Children<Size>.stop(_, stopped) { last Board.has_fault(_, stopped) returned true }

  // Nothing else cuts its time short, or holds up its output.
  claim never uses Children.set_time_limit
  claim never uses Children.pause
  claim never uses Children.stop_all
  claim never uses Exec.signal except [Children.add, Children.wait, Children.stop]

  // Only `wait` feeds the schemes, reads from them and enforces their limits. So none of them is
  // kept waiting for more than one other to start.
  claim before exec.start(_, _) {
    after Children<Size>.add(_, _, _, _, _) returned _ { Children<Size>.wait called }
  }

  // ## Each scheme is judged on its own news

  // The board is only told what a process has just done, and under that scheme's number.
  claim before Board.record(_, scheme, news, _) {
    last Children<Size>.next(_) returned event and is_news_of(event, scheme, news)
  }

  // No output and no exit is kept from the board.
  claim after Children<Size>.next(_) returned some(:output(scheme, output)) {
    Board.record(_, scheme, :printed(output), _) called
  }

  claim after Children<Size>.next(_) returned some(:exited(scheme, ending)) {
    Board.record(_, scheme, :ended(ending), _) called
  }

  // What's returned for each scheme is the board's verdict on it.
  claim result.size == plan.schemes.size
  claim every scheme, outcome in result { Board.outcome(_, scheme) returned some(outcome) }

  inputs = Inputs(election, plan.schemes.any(scheme => scheme.kind is :by_precinct))
  var board = new_board(plan, election)
  var processes = Children<Size>.new(max_queued_bytes: inputs.largest_size())
  var schedule = Schedule(plan.schemes.size, plan.jobs)
  while not schedule.is_finished() {
    // Each round attends to the running schemes first, while no event is queued. The library skips
    // that work if one is, and a start that fails queues one. So with the start first, a series of
    // failed starts would leave the running schemes unfed, unread and untimed.
    due = schedule.next_to_start()
    now = attend(edit processes, if due is none { forever } else { pause_before_start })

    if due is some(scheme) {
      board.set_deadline(scheme, now + plan.time_limit)
      input = inputs.for_kind(plan.schemes[scheme].kind)
      try_start(edit processes, edit schedule, plan, scheme, input)
    }

    record_news(edit processes, edit schedule, edit board, plan, now)
  }

  List.filled_by(plan.schemes.size, scheme => outcome_of(board, scheme))
}

fn new_board(plan: Plan, election: Election) -> Board {
  frozen = Frozen.of(election)
  surveys = plan.schemes.map(scheme => {
    Survey { election: frozen, kind: scheme.kind, keeps_detail: plan.keeps_detail }
  })

  Board(surveys, plan.candidates.size)
}

// Feeds and reads the schemes until there's news, or for `longest`. Returns the time afterward.
fn attend(edit processes: Children<Size>, longest: Duration) -> MonotonicTime {
  claim last Clock.monotonic returned result
  claim after Children<Size>.wait returned _ { Clock.monotonic called }

  tasks.limit_waits(longest, () => processes.wait())
  Clock.monotonic()
}

// Starts the scheme and hands it to the library, unless the schedule postpones it.
fn try_start(
  edit processes: Children<Size>,
  edit schedule: Schedule,
  plan: Plan,
  scheme: Size,
  input: [u8],
) {
  child = start(plan.schemes[scheme].path, plan.candidates.size)
  if obstacle_to(child) is some(obstacle) and schedule.postpone(obstacle) { return }

  // A scheme that couldn't be started gets an `exited` event like any other.
  if not processes.add(scheme, child, timeout: plan.time_limit) {
    panic("each scheme is added once")
  }

  // If its input has closed already, the scheme is judged by its output and its exit as usual.
  if processes.send(scheme, input) is :full { panic("nothing else is queued") }
  processes.close(scheme)
  schedule.note_start()
}

fn start(path: Str, candidate_count: Size) -> exec.StartResult {
  // A scheme is a file, so a bare name mustn't be looked up in PATH.
  program: Text = if path.contains("/") { path } else { "./{path}" }
  options = exec.Start { input: :pipe, output: :pipe, error: :pipe, group: process_tree }
  exec.start(exec.any_program(program, ["{candidate_count}"]), options)
}

// Returns none unless the start that was just tried failed, and for a reason that may pass.
fn obstacle_to(child: exec.StartResult) -> Obstacle? {
  match child {
    :failed(:too_many) => :out_of_files_or_processes

    // `:busy` is the answer both when there's no process to spare and when the file is open for
    // writing.
    :failed(:busy) if FileInfo.take_cause(:busy)?.name() == "EAGAIN" => :out_of_files_or_processes
    :failed(:busy) => :file_is_busy
    else => none
  }
}

// Takes all the library's events, which had arrived by the time `seen`.
fn record_news(
  edit processes: Children<Size>,
  edit schedule: Schedule,
  edit board: Board,
  plan: Plan,
  seen: MonotonicTime,
) {
  while processes.next() is some(event) {
    match take event {
      :output(scheme, output) => {
        board.record(scheme, :printed(output), seen)
        if board.has_fault(scheme) { processes.stop(scheme) }
      }
      :exited(scheme, ending) => {
        board.record(scheme, :ended(ending), seen)
        exit_log.add(log_entry(plan, scheme, ending, outcome_of(board, scheme)))
        schedule.note_exit()
      }
      :error(_, _) | :writable(_) => {}
    }
  }
}

spec fn is_news_of(event: children.Event<Size>?, scheme: Size, news: News) -> Bool {
  match news {
    :printed(output) => event == :output(scheme, output)
    :ended(ending) => event == :exited(scheme, ending)
  }
}

fn outcome_of(board: Board, scheme: Size) -> Outcome {
  board.outcome(scheme) else panic("the scheme has ended")
}

fn log_entry(plan: Plan, scheme: Size, ending: RunResult, outcome: Outcome) -> exit_log.Entry {
  exclusion: Text? = if outcome is :excluded(why) {
    reasons.exclusion_text(why, plan.candidates)
  } else {
    none
  }

  exit_log.Entry { scheme: plan.schemes[scheme].name(), ending, exclusion }
}
