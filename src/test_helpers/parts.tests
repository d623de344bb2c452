// Plays the detector's parts on the simulated network.
import net
import random
import tasks
import server/scenarios { close, listen_at, write_bytes }
import ./frames { frame }

// Most scenes have these three parts, or else these two.
pub const part_names: List<Text> = ["tracker", "calo", "muon"]
pub const two_parts: List<Text> = ["calo", "muon"]

// Each part has the same port in every scene.
fn port_of(part: Str) -> net.Port {
  at = ["tracker", "calo", "muon", "veto", "time"].find(part) else panic("{part} has no port")
  net.Port(7001 + at)
}

// The options that name these parts, in this order.
pub fn streams_of(parts: [Text]) -> Text {
  parts.map(part => "-s {part}=127.0.0.1:{port_of(part)}").join(" ")
}

pub const streams = streams_of(part_names)

pub fn listen(parts: [Text]) {
  for part in parts { listen_at(part, port_of(part)) }
}

// Waits for the builder to connect again, in place of the part's last connection.
pub fn accept_again(part: Str) {
  listen([part])
  _ = write_bytes(part, [], 3s)
}

pub fn go_down(parts: [Text]) {
  for part in parts { close(part) }
}

// Like every range of triggers in these helpers, it includes its last.
pub fn span(first: Int, last: Int) -> List<Int> { List.filled_by(last - first + 1, i => first + i) }

pub fn send_bytes(part: Str, bytes: [u8]) { _ = write_bytes(part, bytes, 20ms) }

pub fn send(part: Str, triggers: [Int], payload: Str = "x") {
  send_bytes(part, triggers.flat_map(trigger => frame(part, u64(trigger), payload)))
}

pub fn all_send(first: Int, last: Int) {
  for part in part_names { send(part, span(first, last)) }
}

// What a part sends for each trigger that's made. It sends nothing for a none.
pub type Numbers = List<Int?>

pub fn each_of(first: Int, last: Int) -> Numbers { span(first, last).map(trigger => some(trigger)) }

// At this rate, a part sends all that it has in one write.
pub const at_once = 1_000_000_000

// Makes this many triggers a second from now on, and sends what it has whenever it's connected.
pub fn play_part(part: Str, numbers: [Int?], rate: Int, payload: Str = "x") {
  start = Clock.monotonic()
  var next = 0
  while next < numbers.size {
    due = min(numbers.size, ((Clock.monotonic() - start).ms() + 1) * rate / 1000)
    bytes = numbers[next..due]
      .filter_map(number => number)
      .flat_map(number => { frame(part, u64(number), payload) })

    if write_bytes(part, bytes, 10ms).end is not :refused { next = due }
  }
}

// `sent` has the numbers of tracker, calo and muon, or of the first two.
pub fn play(sent: [Numbers], rate: Int, payload: Str = "x") {
  tasks.each_index(sent.size, part => play_part(part_names[part], sent[part], rate, payload))
}

pub fn all_play(first: Int, last: Int, rate: Int) {
  play(List.filled(part_names.size, each_of(first, last)), rate)
}

// When a part sends each of its triggers, in milliseconds. Triggers come in bursts, with gaps that
// may be far longer than the hold, but no part is ever as much as the hold behind another.
pub fn draw_timings(
  edit rng: random.Rng,
  part_count: Size,
  trigger_count: Size,
) -> List<List<Int>> {
  var timings = List.filled(part_count, List<Int>()), fired = 0
  for _ in 0..trigger_count {
    if rng.below(3) == 0 {
      fired += rng.below(if rng.below(3) == 0 { 3000 } else { 400 })
    }

    for edit times in timings { times.push(max(times.last() else 0, fired + rng.below(700))) }
  }

  timings
}

// What falls due while it's sending goes out together.
pub fn send_at_times(part: Str, times: [Int], triggers: [Int], payload: Str) {
  start = Clock.monotonic()
  var next = 0
  while next < times.size {
    _ = tasks.sleep(start + Duration.from_ms(times[next]) - Clock.monotonic())
    due = times.count(time => time <= (Clock.monotonic() - start).ms())
    send(part, triggers[next..due], payload)
    next = due
  }
}
