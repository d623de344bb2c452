// Reads back the lines that event_line wrote, to find how much of a file is whole. It never holds a
// line, which may be larger than this start's memory.
import crc
import io
import streams
import ./assembler { Reason }
import ./event { Trigger }
import ./index { Contents }

data NotWhole {}

// The most bytes that a trigger, a reason or a part's name has.
const longest_word = 19

const word_characters = ascii_set_where(c => c is 'a'..='z' | 'A'..='Z' | '0'..='9' | '_' | '-')
const base64_characters = ascii_set_where(c => c is 'a'..='z' | 'A'..='Z' | '0'..='9' | '+' | '/')

type Scanner { file: read io.File, read_to: Size = 0, input: streams.Buffer }

// Returns how many bytes are buffered, which is less than `count` only at the file's end.
fn Scanner.fill(edit self, count: Size) -> Int {
  @input.fill(count, () => @file.next_at(edit @read_to))
}

fn Scanner.accept(edit self, text: Str) -> Bool {
  if @fill(text.size) < text.size or not @input.buffered().starts_with(text) { return false }
  @input.skip(text.size)
  true
}

fn Scanner.insist_on(edit self, text: Str) {
  if not @accept(text) { fail NotWhole {} }
}

fn Scanner.word(edit self) -> Text {
  _ = @fill(longest_word)
  size = @input.buffered().first_items(longest_word).skip(0, word_characters)
  @input.read(size).utf8_lossy()
}

// Reads a quoted name, and returns its position among the parts.
fn Scanner.part(edit self, positions: Map<Text, Size>) -> Size {
  @insist_on("\"")
  part = positions.get(@word()) else fail NotWhole {}
  @insist_on("\"")
  part
}

fn Scanner.part_list(edit self, positions: Map<Text, Size>) -> List<Size> {
  var parts = List<Size>()
  while not @accept("]") {
    if parts.size == positions.size { fail NotWhole {} }
    if not parts.is_empty() { @insist_on(",") }
    parts.push(@part(positions))
  }

  parts
}

fn Scanner.skip_payload(edit self) {
  start = @input.position()
  while @fill(1) > 0 {
    @input.skip(@input.buffered().skip(0, base64_characters))
    if not @input.is_empty() { break }
  }

  _ = @accept("==") or @accept("=")
  if (@input.position() - start) % 4 != 0 { fail NotWhole {} }
}

// Reads a line, and returns its trigger and whether it's complete.
fn Scanner.event(edit self, positions: Map<Text, Size>) -> (Trigger, Bool) {
  @insist_on(`{"trigger":`)
  digits = @word()
  trigger = digits.parse_digits(10) else fail NotWhole {}
  if digits.size > 1 and digits[0] == '0' { fail NotWhole {} }

  is_complete = @accept(`,"complete":true`)
  if not is_complete { @insist_on(`,"complete":false`) }
  @insist_on(`,"closed_by":"`)
  if Reason.from_name(@word()) is none { fail NotWhole {} }
  @insist_on(`","missing":[`)
  var named = @part_list(positions)
  if is_complete != named.is_empty() { fail NotWhole {} }
  @insist_on(`,"conflicts":[`)
  _ = @part_list(positions)

  @insist_on(`,"fragments":{`)
  loop {
    named.push(@part(positions))
    @insist_on(`:"`)
    @skip_payload()
    @insist_on("\"")
    if named.size >= positions.size { break }
    @insist_on(",")
  }

  // Each part is either missing or there.
  @insist_on("}}\n")
  named.sort()
  for at, part in named {
    if part != at { fail NotWhole {} }
  }

  (trigger, is_complete)
}

// Describes a file's lines, up to the first that isn't a whole event of these parts.
pub fn whole_events(file: io.File, part_names: [Text]) -> Contents {
  var positions = Map<Text, Size>()
  for at, name in part_names { positions[name] = at }

  var scanner = Scanner { file, input: streams.Buffer.new() }, contents = Contents {}
  loop {
    (trigger, is_complete) = scanner.event(positions) catch NotWhole(_) { break }
    contents.count(trigger, is_complete)
    contents.bytes = scanner.input.position()
  }

  file.read_with(
    max_bytes: contents.bytes,
    chunk => contents.crc32 = crc.crc32(contents.crc32, chunk),
  )
  contents
}
