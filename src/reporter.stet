// Writes the log: the other tasks' notes, and reports of what was dropped or slowed. Reports go by
// the clock, so that a flood of input can't flood the log.
import exec
import net
import system
import tasks
import ./notes { Notes }
import ./station { Station }
import ./tally { Tally }

const interval = 1s
const retry_delay = 100ms

// How long a standard stream gets to take its last lines.
pub const closing_time = 1s

fn open_stream() -> net.ConnId? {
  if Exec.standard_stream(:error) is :ok(stream) { stream } else { none }
}

// A log that can't be written, as on a full disk, is waited for like one that isn't read. Only a
// cancel gives up on it.
fn write_line(stream: net.ConnId, line: Str) {
  var text = "{line}\n"
  while net.write_counted(stream, text, forever).0 is not :sent {
    if tasks.sleep(retry_delay) is not :woke { return }

    // There's no telling how much reached a file, so whatever did is marked as cut short.
    text = "...\n{line}\n"
  }
}

// `Log.line` would block every task while standard error is full, but a write to `stream` blocks
// only this one.
fn write(stream: net.ConnId?, lines: [Text]) {
  for line in lines {
    match stream {
      some(connection) => write_line(connection, line)
      none => Log.line(system.unquoted_line(line))
    }
  }
}

// A report covers all the time since the last one, so a stalled log makes it late but not short.
fn write_until_closed(part_names: [Text]) {
  stream = open_stream()
  var reported = Tally.new(part_names), due = Clock.monotonic() + interval
  while not tasks.is_canceled() {
    _ = notes.changed.wait_until(due - Clock.monotonic(), () => {
      Notes.has_lines() or Notes.is_closed()
    })

    is_last = Notes.is_closed()
    if is_last or Clock.monotonic() >= due {
      tally = Station.tally()
      write(stream, tally.news_since(reported))
      (reported, due) = (tally, Clock.monotonic() + interval)
    }

    write(stream, Notes.take_lines())
    if is_last { return }
  }
}

fn wait_out_closing_time() {
  if notes.changed.wait_until(() => Notes.is_closed()) { _ = tasks.sleep(closing_time) }
}

// Writes the log while `work` runs, even after a cancel, and ends it with a last report.
pub fn log_during<R: Owned>(part_names: [Text], work: fn() -> R) -> R {
  (result, _) = tasks.all(
    () => {
      outcome = work()
      Notes.close()
      outcome
    },
    () => tasks.uncanceled(forever, () => {
      tasks.cancel_when(() => write_until_closed(part_names), wait_out_closing_time)
    }),
  )

  result
}

pub fn log_at_exit(lines: [Text]) {
  tasks.uncanceled(closing_time, () => write(open_stream(), lines))
}
