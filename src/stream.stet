// What a reader knows of its part, and how long it goes on at a stop.
import system
import ./notes { Notes }

pub data Stream {
  part: Size,
  part_count: Size,
  name: Text,
  max_payload: Size,
  timeout: Duration,
  hold: Duration,
}

pub fn Stream.log(self, message: LogLine) { Notes.add("{system.unquoted_line(@name)}: {message}") }

// After a stop, a stream is read until it has been quiet this long.
pub const quiet_time = 50ms

// One that keeps sending gets this much time. Its backlog may need longer, so it also gets a share
// of these bytes. They're shared so that a stop doesn't take longer with more streams.
pub const remainder_time = 1s
pub const remainder_size = 64 << 20
