// Lines that are waiting to be logged. Adding one never waits, so a standard error that nobody
// reads can't hold up the events.
import tasks

// The oldest lines make way beyond this many.
const max_lines = 1000

// Woken when there's a new line, or when there will be no more.
pub const changed = tasks.Notify.new()

pub shared port Notes = Backlog { add, take_lines, has_lines, close, is_closed }

pub type Backlog { lines: Deque<Text> = Deque(), left_out: Int = 0, has_closed: Bool = false }
  claim @lines.size <= max_lines

pub fn Backlog.new() -> Backlog { Backlog {} }

fn Backlog.add(edit self, line: LogLine) {
  if @lines.size == max_lines {
    _ = @lines.pop_front()
    @left_out += 1
  }

  @lines.push_back("{line}")
  changed.wake_all()
}

fn Backlog.take_lines(edit self) -> List<Text> {
  var lines = List<Text>()
  if @left_out > 0 {
    lines.push("{@left_out.with_noun("line", "lines")} left out, as the log wasn't being read")
    @left_out = 0
  }

  while @lines.pop_front() is some(line) { lines.push(line) }
  lines
}

fn Backlog.has_lines(self) -> Bool { not @lines.is_empty() }

// Says that the run is over.
fn Backlog.close(edit self) {
  @has_closed = true
  changed.wake_all()
}

fn Backlog.is_closed(self) -> Bool { @has_closed }

test "a full backlog keeps the newest lines, and says how many it left out" {
  var backlog = Backlog.new()
  for number in 0..max_lines + 2 { backlog.add("line {number}") }
  lines = backlog.take_lines()
  expect lines[..2] == ["2 lines left out, as the log wasn't being read", "line 2"]
  expect lines.size == max_lines + 1 and lines.last() == "line {max_lines + 1}"
  expect backlog.take_lines().is_empty()
}
