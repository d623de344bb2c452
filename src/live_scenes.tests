// Helpers for the tests that run the real main against three parts that make triggers at a rate.
import net
import tasks
import server/scenarios { HostProcess, close, listen_at, read_file, start_command, write_bytes }
import ./detector { frame }
import ./split_scenes { part_names, streams, total }

// What a part sends for each trigger that's made. It sends nothing for a none.
pub type Numbers = List<Int?>

pub fn each_of(first: Int, last: Int) -> Numbers {
  List<Int?>.filled_by(last - first + 1, at => first + at)
}

// At this rate, a part sends all that it has in one write.
pub const at_once = 1_000_000_000

// Starts a builder while no part is listening.
pub fn launch(options: Str = "") -> HostProcess {
  start_command("{streams} --out run.jsonl {options}")
}

pub fn listen(part: Size) { listen_at(part_names[part], net.Port(7001 + part)) }

pub fn listen_together() {
  for part in 0..part_names.size { listen(part) }
}

pub fn go_down(parts: [Text]) {
  for part in parts { close(part) }
}

// Makes this many triggers a second from now on, and sends what it has whenever it's connected.
pub fn play_part(part: Str, numbers: [Int?], rate: Int, payload: Str = "x") {
  start = Clock.monotonic()
  var next = 0
  while next < numbers.size {
    due = min(numbers.size, ((Clock.monotonic() - start).ms() + 1) * rate / 1000)
    bytes = numbers[next..due]
      .filter_map(number => number)
      .flat_map(number => { frame(part, u64(number), payload) })

    if write_bytes(part, bytes, 10ms).end is not :refused { next = due }
  }
}

// `sent` has the numbers of tracker, calo and muon, or of the first two.
pub fn play(sent: [Numbers], rate: Int, payload: Str = "x") {
  tasks.each_index(sent.size, part => play_part(part_names[part], sent[part], rate, payload))
}

pub fn all_play(first: Int, last: Int, rate: Int) {
  play(List.filled(part_names.size, each_of(first, last)), rate)
}

// Counts the events in the file that lack just these parts.
pub fn lacking(parts: [Text]) -> Int {
  text = read_file("run.jsonl") else panic("the builder made its file")
  text.count("\"missing\":[{parts.map(part => "\"{part}\"").join(",")}]")
}

pub fn complete() -> Int { lacking([]) }

// Each part's total of this name.
pub fn totals(builder: HostProcess, name: Str) -> List<Int> {
  part_names.map(part => total(builder, part, name))
}
