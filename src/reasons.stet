// Puts into words why a scheme was excluded, for the report and the log.
import exec { ExitStatus }
import ./survey { Subject }
import ./trial { Exclusion }

pub fn exclusion_text(exclusion: Exclusion, candidates: [Text]) -> Text {
  match exclusion {
    :bad_line(bad) => "line {bad.line} of its output {bad.flaw.message}"
    :broken_total(subject, :candidate(index, total)) =>
      "for {subject_text(subject)}, the counts for {candidates[index]} add up to {total}"
    :broken_total(subject, :position(index, total)) =>
      "for {subject_text(subject)}, the counts for position {index + 1} add up to {total}"
    :missing_counts(subject) =>
      "its output ended without all the counts for {subject_text(subject)}"
    :extra_output(:ordinary) => "it printed more after the counts for the last size"
    :extra_output(:by_precinct) => "it printed more after the counts for the last precinct"
    :bad_exit(status) => status_text(status)
    :left_process_running => "it left a process running, so its output may be incomplete"
  }
}

fn subject_text(subject: Subject) -> Text {
  match subject {
    :size(size) => "size {size}"
    :precinct(line, size) => "the precinct on line {line} (size {size})"
  }
}

pub fn status_text(status: ExitStatus) -> Text {
  match status {
    :exited(code) => "it exited with code {code}"
    :killed(signal) => "it was killed by signal {signal}"
    :not_runnable => "it couldn't be started: it isn't an executable program"
    :failed(cause) => "it couldn't be started: {cause}"
    :timed_out => "it timed out"
    :needs_terminal => "it tried to use the terminal"
    :too_large => "it printed too much"
    :canceled => "it was stopped"
  }
}

expect exclusion_text(:broken_total(:size(10), :candidate(1, 9)), ["Ann", "Bo"])
  == "for size 10, the counts for Bo add up to 9"

expect exclusion_text(:broken_total(:size(10), :position(0, 20)), ["Ann", "Bo"])
  == "for size 10, the counts for position 1 add up to 20"

expect exclusion_text(:broken_total(:precinct(1004, 1875), :position(0, 20)), ["Ann", "Bo"])
  == "for the precinct on line 1004 (size 1875), the counts for position 1 add up to 20"
