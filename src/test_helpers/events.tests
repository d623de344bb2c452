// Reads the events that the builder has written.
import json
import server/scenarios { read_file }

pub data Line is json.Json {
  trigger: Int,
  complete: Bool,
  closed_by: Text,
  missing: List<Text>,
  conflicts: List<Text>,
  fragments: Map<Text, Text>,
}

pub fn lines_in(text: Str) -> List<Line> { text.lines().map(line => json.decode<Line>(line)) }

pub fn triggers_in(text: Str) -> List<Int> { lines_in(text).map(line => line.trigger) }

// The file of a run that isn't split.
pub fn output() -> Text {
  read_file("run.jsonl") else panic("the builder made its file")
}

pub fn lines() -> List<Line> { lines_in(output()) }

// Counts the events in the file that lack just these parts.
pub fn lacking(parts: [Text]) -> Int {
  output().count("\"missing\":[{parts.map(part => "\"{part}\"").join(",")}]")
}

pub fn complete_count() -> Int {
  count = output().count(`"complete":true`)
  expect count == lacking([])
  count
}

// Each event in the file, as its trigger, why it closed, and its missing parts.
pub fn events() -> List<Text> {
  lines().map(line => (["{line.trigger}", line.closed_by] + line.missing).join(" "))
}

// What `events` gives if these triggers are all complete.
pub fn completed(triggers: [Int]) -> List<Text> { triggers.map(trigger => "{trigger} complete") }
