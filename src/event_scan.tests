import system { FakeDisk }
import ./assembler { ClosedEvent }
import ./event { Event }
import ./event_line
import ./payload { Payload }

with Fs, Disk, FileInfo, FileControl = FakeDisk.new()

const part_names: List<Text> = ["calo", "a-sixteen_letter"]

fn scan(bytes: [u8]) -> Contents {
  Fs.files["events"] = copy bytes
  whole_events(io.open("events"), part_names)
}

data Drawn {
  trigger: Trigger,
  reason: Reason,
  first: List<u8>,
  second: List<u8>?,
  has_conflict: Bool,
}

fn Drawn.line(self, names: [Text]) -> List<u8> {
  var event = Event.new(2), line = List<u8>()
  _ = event.add(0, Payload.of(@first))
  if @has_conflict { _ = event.add(0, Payload.of(concat([@first, "more"]))) }
  if @second is some(payload) { _ = event.add(1, Payload.of(payload)) }
  closed = ClosedEvent { trigger: @trigger, event, reason: @reason }
  event_line.format(closed, names, piece => line.extend(piece))
  line
}

test "every line that's written reads back, whatever the order of its parts" (
  events: List<Drawn>,
  is_reversed: Bool,
) {
  names = if is_reversed { part_names.reversed() } else { part_names }
  bytes = events.flat_map(event => event.line(names))
  contents = scan(bytes)
  expect contents.bytes == bytes.size and contents.crc32 == crc.crc32(0, bytes)
  expect contents.events == events.size
  expect contents.complete == events.count(event => event.second is not none)
  triggers = events.map(event => event.trigger)
  expect events.is_empty()
    or (contents.lowest == triggers.min() and contents.highest == triggers.max())
}

fn sample(trigger: Trigger, size: Size) -> List<u8> {
  first = List.filled(size, u8(7))
  Drawn { trigger, reason: :stop, first, second: none, has_conflict: true }.line(part_names)
}

test "a line that's cut or zeroed anywhere ends what's whole, though good ones follow" {
  (first, second, third) = (sample(1, 1), sample(Int.max_value(), 20), sample(3, 3))
  expect scan(first + second + third).events == 3
  for at in 0..second.size {
    var zeroed = copy second
    zeroed[at] = 0
    expect scan(first + zeroed + third) == scan(first)
    expect scan(concat([first, second[..at]])) == scan(first)
  }
}

test "a payload that spans many reads is checked to its end" {
  var line = sample(1, 100_000 + each(0..3))
  expect scan(line).bytes == line.size
  line[line.size - 10] = 0
  expect scan(line).events == 0
}

test "a line that the builder couldn't have written isn't whole" {
  line = `{"trigger":7,"complete":false,"closed_by":"stop","missing":["a-sixteen_letter"],`
    + `"conflicts":[],"fragments":{"calo":"eA=="}}`
  expect scan(line + "\n").events == 1
  (part, damaged) = each(
    (":7", ":07"),
    (":7", ":-7"),
    (":7", ":9223372036854775808"),
    ("false", "true"),
    ("stop", "whim"),
    ("calo", "veto"),
    ("a-sixteen_letter", "calo"),
    (`letter"`, `letter","calo"`),
    (`"a-sixteen_letter"`, ""),
    ("eA==", "eA="),
    ("}}", "}}\r"),
  )

  expect scan(line.replace(part, damaged) + "\n").events == 0
}
