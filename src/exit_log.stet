// Logs how each scheme ended, from a thread of its own. A log that isn't being read blocks the
// thread that writes to it, and the one that watches the schemes can't afford that.
import cores
import exec { RunResult }
import logging
import queue { Queue }
import ./reasons

// `exclusion` is the reason, in words, if the scheme was excluded.
pub data Entry { scheme: Text, ending: RunResult, exclusion: Text? }

// The log drops the end of a longer text, and the end of a scheme's errors is what matters.
const max_field_bytes = 1000

pub locked port Entries = Queue<Entry> { handle }
locked port Writer = cores.Crew<()>

fn entries(take request: queue.Request<Entry>) -> queue.Response<Entry> { Entries.handle(request) }

// Never waits, so the queue needs room for every entry.
pub fn add(take entry: Entry) {
  if not queue.try_put(entries, entry) { panic("the queue is open, and has room") }
}

// Runs `body`, and writes the entries as it adds them. Returns once they have all been written.
pub fn write_during<R: Copy + Owned>(body: concurrent fn() -> R) -> R {
  with Writer = cores.Crew<()>.new(max_threads: 1) {
    cores.with_threads(Writer, () => run_with_writer(body), _ => write_entries())
  }
}

fn run_with_writer<R>(body: fn() -> R) -> R {
  has_thread = Writer.start(())
  answer = body()
  queue.close(entries)

  // If the system had no thread to spare, the log is late, but it's whole.
  if not has_thread { write_entries() }
  answer
}

fn write_entries() {
  while queue.pop(entries) is :ok(entry) { write(entry) }
}

fn write(entry: Entry) {
  var fields: List<(LogLine, LogLine)> = [
    ("scheme", "{entry.scheme}"),
    ("status", "{reasons.status_text(entry.ending.status)}"),
  ]

  if not entry.ending.error.is_empty() {
    errors = entry.ending.error.utf8_lossy()
    fields.push(("stderr", "{errors.trim().last_bytes(max_field_bytes)}"))
  }

  logging.info("scheme ended", fields)
  if entry.exclusion is some(reason) {
    logging.warn("scheme excluded", [("scheme", "{entry.scheme}"), ("reason", "{reason}")])
  }
}
