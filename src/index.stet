// The index of a split run: a line that names the parts, and then one for each finished file.
import io
import json { Json }
import streams
import ./event { Trigger }

pub const name = "index.jsonl"

pub type FileNumber = Int where it >= 1

pub fn final_name(number: FileNumber) -> Text { "{number.zero_pad(6)}.jsonl" }

pub fn open_name(number: FileNumber) -> Text { "{final_name(number)}.open" }

pub fn torn_name(number: FileNumber) -> Text { "{number.zero_pad(6)}.torn" }

// Returns the number that a name begins with.
pub fn number_in(file_name: [u8]) -> FileNumber? {
  FileNumber.of(try file_name.cut('.').0.parse_digits(10))
}

// What the index says of a file. `lowest` and `highest` mean nothing until it has an event.
pub data Contents {
  bytes: Size = 0,
  crc32: u32 = 0,
  events: Int = 0,
  complete: Int = 0,
  lowest: Trigger = Int.max_value(),
  highest: Trigger = 0,
}

pub fn Contents.count(edit self, trigger: Trigger, is_complete: Bool) {
  claim @events == old @events + 1 and @lowest <= trigger <= @highest
  claim @highest >= old @highest

  @events += 1
  if is_complete { @complete += 1 }
  @lowest = min(@lowest, trigger)
  @highest = max(@highest, trigger)
}

data Header is Json { parts: List<Text> }

data Entry is Json {
  file: Text,
  bytes: Size,
  crc32: u32,
  events: Size,
  complete: Size,
  lowest: Trigger,
  highest: Trigger,
} where lowest <= highest and complete <= events

pub fn first_line(part_names: [Text]) -> Text { "{json.encode(Header { parts: part_names })}\n" }

pub fn line_for(number: FileNumber, contents: Contents) -> Text {
  Contents { bytes, crc32, events, complete, lowest, highest } = contents
  entry = Entry { file: final_name(number), bytes, crc32, events, complete, lowest, highest }
  "{json.encode(entry)}\n"
}

// What an index says, in its first `size` bytes.
pub data Listing { size: Size, files: Size = 0, highest: Trigger? = none }

pub type Mismatch = other_parts(List<Text>) | damaged(line_number: Int)

pub Mismatch is Shown {
  fn text(self) -> LogLine {
    match self {
      :other_parts(names) => "the run's parts are {names.join(", ")}, and these aren't the same"
      :damaged(line_number) => "the index is damaged at line {line_number}"
    }
  }
}

// A line that's longer than the first by this much isn't held in memory, and counts as unreadable.
const line_allowance = 1 << 20

// Returns none if the line can't be read.
fn listing_after(earlier: Listing?, bytes: [u8], part_names: [Text]) -> Listing? {
  line = try bytes.utf8()
  if not line.ends_with("\n") { return none }
  some(listing) = earlier else {
    // An entry in this place shows that the first line was lost, and not torn.
    if json.try_decode<Entry>(line) is not none { fail Mismatch.damaged(1) }
    header = try json.try_decode<Header>(line)
    if header.parts.sorted() != part_names.sorted() { fail Mismatch.other_parts(header.parts) }
    return Listing { size: line.size }
  }

  entry = try json.try_decode<Entry>(line)
  files = listing.files + 1
  if entry.file != final_name(files) { fail Mismatch.damaged(files + 1) }
  Listing {
    size: listing.size + line.size,
    files,
    highest: max(listing.highest else 0, entry.highest),
  }
}

// Leaves out a last line that's torn, and returns none if there's no other. It also leaves out one
// for `open_file`, which never got its final name. That line may not be on the disk, or true.
pub fn read(file: io.File, part_names: [Text], open_file: FileNumber?) -> Listing? {
  var lines = streams.LineReader.new(first_line(part_names).size + line_allowance), at: Size = 0
  var listing: Listing? = none, but_last: Listing? = none, unreadable_line: Size? = none
  loop {
    is_held = {
      if not lines.next(() => file.next_at(edit at)) { break }
      true
    } catch streams.LineTooLong(_) {
      false
    }

    if unreadable_line is some(number) { fail Mismatch.damaged(number) }
    if is_held and listing_after(listing, lines.line_with_ending(), part_names) is some(longer) {
      (but_last, listing) = (listing, longer)
    } else {
      unreadable_line = lines.number
    }
  }

  if open_file is some(number) and listing?.files == number { but_last } else { listing }
}

expect final_name(7) == "000007.jsonl" and open_name(1_000_000) == "1000000.jsonl.open"
