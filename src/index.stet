// The index of a split run: a line that names the parts, and then one for each finished file.
import json { Json }
import ./event { Trigger }

pub const name = "index.jsonl"

pub type FileNumber = Int where it >= 1

pub fn final_name(number: FileNumber) -> Text { "{number.zero_pad(6)}.jsonl" }

pub fn open_name(number: FileNumber) -> Text { "{final_name(number)}.open" }

// What the index says of a file. `lowest` and `highest` mean nothing until it has an event.
pub data Contents {
  bytes: Size = 0,
  crc32: u32 = 0,
  events: Int = 0,
  complete: Int = 0,
  lowest: Trigger = Int.max_value(),
  highest: Trigger = 0,
}

pub fn Contents.count(edit self, trigger: Trigger, is_complete: Bool) {
  @events += 1
  if is_complete { @complete += 1 }
  @lowest = min(@lowest, trigger)
  @highest = max(@highest, trigger)
}

data Header is Json { parts: List<Text> }

data Entry is Json {
  file: Text,
  bytes: Size,
  crc32: u32,
  events: Size,
  complete: Size,
  lowest: Trigger,
  highest: Trigger,
}

pub fn first_line(part_names: [Text]) -> Text { "{json.encode(Header { parts: part_names })}\n" }

pub fn line_for(number: FileNumber, contents: Contents) -> Text {
  Contents { bytes, crc32, events, complete, lowest, highest } = contents
  entry = Entry { file: final_name(number), bytes, crc32, events, complete, lowest, highest }
  "{json.encode(entry)}\n"
}

expect final_name(7) == "000007.jsonl" and open_name(1_000_000) == "1000000.jsonl.open"
