import exec { FakeExec, FakeStreams, Script, Scripts }
import system { FakeDisk, FakeLog }
import tasks
import unix { SystemError }
import ./plan { Scheme }
import ./precinct_table

with Exec, Scripts = FakeExec.new(), Net = FakeStreams.new(), Log = FakeLog.new()
with FileInfo = FakeDisk.new()

const sound = "2 1\n1 2\n4 6\n6 4\n"

// What the system says when it has no process to spare, and when a program is open for writing.
const eagain = SystemError { number: 11 }
const etxtbsy = SystemError { number: 26 }

fn ordinary(paths: [Text]) -> List<Scheme> { paths.map(path => Scheme { path, kind: :ordinary }) }

fn run(paths: List<Text>, jobs: Int = 8) -> List<Outcome> { run_mixed(ordinary(paths), jobs) }

fn run_mixed(schemes: List<Scheme>, jobs: Int) -> List<Outcome> {
  plan = Plan { schemes, candidates: ["Ann", "Bo"], time_limit: 10s, jobs }
  run_schemes(plan, precinct_table.parse("size,turnout\n10,0.5\n3,1\n10,0\n"))
}

fn sound_after(delay: Duration) -> Script {
  Script { steps: [:read_to_end, :sleep(delay), :stdout(sound)] }
}

test "a scheme is started once, with the number of candidates, and is sent each size once" {
  Exec.register("./a", sound_after(1s))
  expect run(["a"]) is [:merged(_, _)]
  expect Exec.calls == [["./a", "2"]]
  expect Exec.stdin_of(0) == "3\n10\n"
}

test "both kinds share the jobs and the time limit, and each gets its own input" {
  Exec.register("./a", sound_after(9s))
  Exec.register("./b", Script { steps: [:read_to_end, :sleep(1h)] })
  began = Clock.monotonic()
  schemes: List<Scheme> = [Scheme { path: "b", kind: :by_precinct }] + ordinary(["a"])
  expect run_mixed(schemes, jobs: 1) is [:excluded(:bad_exit(:timed_out)), :merged(_, _)]
  expect 19s <= Clock.monotonic() - began < 20s
  expect Exec.calls == [["./b", "2"], ["./a", "2"]]
  expect Exec.stdin_of(0) == "10\n3\n10\n" and Exec.stdin_of(1) == "3\n10\n"
  expect Log.lines[..2] == [
    `info: scheme ended scheme="b (by precinct)" status="it timed out"`,
    `warn: scheme excluded scheme="b (by precinct)" reason="it timed out"`,
  ]
}

test "schemes run at once, and their outcomes keep the plan's order" {
  Exec.register("./stuck", Script { steps: [:stdout(sound), :sleep(1h)], ignores_signals: true })
  Exec.register("./slow", sound_after(9s))
  Exec.register("./crash", Script { code: 3, steps: [:sleep(5s), :stdout(sound)] })
  Exec.register("./missing", Script { runnable: false })
  began = Clock.monotonic()
  expect run(["stuck", "slow", "crash", "missing"]) is [
    :excluded(:bad_exit(:timed_out)),
    :merged(_, _),
    :excluded(:bad_exit(:exited(3))),
    :excluded(:bad_exit(:not_runnable)),
  ]
  expect 10s <= Clock.monotonic() - began < 11s
}

test "waiting for a turn doesn't use up a scheme's time" {
  Exec.register("./a", sound_after(9s))
  began = Clock.monotonic()
  expect run(["a", "a", "a"], jobs: 2) is [:merged(_, _), :merged(_, _), :merged(_, _)]
  expect 18s <= Clock.monotonic() - began < 19s
}

test "a scheme that the others have left no room for waits, and fewer then run at once" {
  Exec.register("./a", sound_after(9s))
  Exec.register("./quick", sound_after(2s))
  began = Clock.monotonic()

  // The third start is refused while the first scheme is running, so the last two run one by one.
  (outcomes, _) = tasks.all(
    () => run(["a", "quick", "a", "a"], jobs: 2),
    () => {
      _ = tasks.sleep(1s)
      Exec.spawn.answer_next(each(:failed(:too_many), :failed(:busy)))
      FileInfo.take_cause.answer_next(eagain)
    },
  )

  expect outcomes is [:merged(_, _), :merged(_, _), :merged(_, _), :merged(_, _)]
  expect 27s <= Clock.monotonic() - began < 28s
}

test "the run goes on four at a time once a scheme whose file was busy has started" {
  Exec.register("./a", sound_after(1s))
  began = Clock.monotonic()

  // The second scheme's file is open for writing when its turn comes.
  (outcomes, _) = tasks.all(
    () => run(List.filled(12, "a"), jobs: 4),
    () => {
      while Exec.calls.is_empty() { _ = tasks.sleep(1ms) }
      Exec.spawn.answer_next(:failed(:busy))
      FileInfo.take_cause.answer_next(etxtbsy)
    },
  )

  expect outcomes.all(outcome => outcome is :merged(_, _))
  expect 4s <= Clock.monotonic() - began < 5s
}

type Few = Int where 1 <= it <= 5

test "however starts are held up, all the jobs are used afterward if nothing has run out" (
  lengths: [Few; 4],
  jobs: Few,
  first_held: Few,
  refusals: Few,
) {
  var paths = List<Text>()
  for at, length in lengths {
    Exec.register("./short{at}", sound_after(200ms * length))
    paths.push("short{at}")
  }

  Exec.register("./long", sound_after(9s))
  _ = tasks.all(
    () => run(paths + List.filled(jobs + refusals + 1, "long"), jobs),
    () => {
      while Exec.calls.size < first_held - 1 { _ = tasks.sleep(1ms) }
      for _ in 0..refusals { Exec.spawn.answer_next(:failed(:busy)) }

      // By then the short schemes have all ended, and no long one has.
      _ = tasks.sleep(5s)
      expect Exec.calls.count(call => call[0] == "./long") == jobs
    },
  )
}

test "a scheme that can't be started even by itself is excluded, and the next still runs" {
  Exec.register("./a", sound_after(1s))
  Exec.spawn.answer_next(:failed(:too_many))
  expect run(["a", "a"]) is [:excluded(:bad_exit(:failed(:too_many))), :merged(_, _)]
}

test "a scheme that keeps printing gets no extra time, and doesn't use up another's" {
  var chatty = Script { ignores_signals: true }
  for _ in 0..60 {
    chatty.steps.append([:stdout("\n"), :stderr("."), :sleep(1s)])
  }

  Exec.register("./chatty", chatty)
  Exec.register("./a", sound_after(9s))
  began = Clock.monotonic()
  expect run(["chatty", "a"], jobs: 1) is [:excluded(:bad_exit(:timed_out)), :merged(_, _)]
  expect 19s <= Clock.monotonic() - began < 20s
}

test "a scheme is stopped at its first broken total" {
  Exec.register("./a", Script { steps: [:stdout("2 1\n2 1\n"), :sleep(1h)] })
  began = Clock.monotonic()
  expect run(["a"]) is [:excluded(:broken_total(:size(3), _))]
  expect Clock.monotonic() - began < 1s
}

test "each exit is logged, with the scheme's own errors and any total that failed" {
  Exec.register("./good", sound_after(1s))
  Exec.register("./bad", Script { steps: [:sleep(2s), :stderr("hmm\n"), :stdout("2 1\n2 1")] })
  _ = run(["bad", "good"])
  expect Log.lines == [
    `info: scheme ended scheme="good" status="it exited with code 0"`,
    `info: scheme ended scheme="bad" status="it exited with code 0" stderr="hmm"`,
    `warn: scheme excluded scheme="bad" reason="for size 3, the counts for position 1 add up to 4"`,
  ]
}

// On the simulated machine it takes a few milliseconds to start a process.
fn run_crowd(first: Script, others: Size, time_limit: Duration) -> Outcome {
  Exec.register("./first", first)
  Exec.register("./other", Script { steps: [:stdout(sound)], runnable: each(true, false) })
  paths: List<Text> = ["first"] + List.filled(others, "other")
  schemes = ordinary(paths)
  plan = Plan { schemes, candidates: ["Ann", "Bo"], time_limit, jobs: schemes.size }
  run_schemes(plan, precinct_table.parse("size,turnout\n10,0.5\n3,1\n"))[0]
}

test "a scheme's time isn't used up by starting the others" {
  expect run_crowd(sound_after(10ms), others: 300, time_limit: 200ms) is :merged(_, _)
}

test "a scheme gets no extra time while the others start" {
  late = Script { steps: [:sleep(400ms), :stdout(sound)] }
  expect run_crowd(late, others: 300, time_limit: 200ms) == :excluded(:bad_exit(:timed_out))
}

test "the log has the very end of a scheme's errors, even if they're cut inside a character" {
  last_words = "the real cause{each("", ".", "..")}"
  Exec.register("./a", Script { code: 1, steps: [:stderr("→".repeat(400) + last_words)] })
  _ = run(["a"])
  expect Log.lines[0].ends_with("{last_words}\"")
}
