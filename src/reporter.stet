// Logs what was dropped or slowed. It goes by the clock, so that a flood of input can't flood the
// log.
import system
import tasks
import ./station { Station }
import ./tally { Tally }

pub const interval = 1s

// Reports until the task is canceled, and then once more.
pub fn run(part_names: [Text]) {
  var reported = Tally.new(part_names)
  loop {
    is_last = tasks.sleep(interval) is not :woke
    tally = Station.tally()
    for line in tally.news_since(reported) { Log.line(system.unquoted_line(line)) }
    if is_last { return }
    reported = tally
  }
}
