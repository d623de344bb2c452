// Reads one part's fragments from its stream. README.md gives the layout of a frame.
import crc
import ./event { Trigger }
import ./payload { Payload }

const magic = "FRAG"
const name_size = 16

// Where each field of the header begins.
const name_at = 4
const trigger_at = 20
const payload_size_at = 28
const payload_crc_at = 32
const header_crc_at = 36
const header_size = 40

const name_characters = ascii_set_where(c => c is 'a'..='z' | 'A'..='Z' | '0'..='9' | '_' | '-')

// A name fits in a header, and needs no escaping in JSON.
pub fn is_part_name(name: Str) -> Bool {
  1 <= name.size <= name_size and name.bytes.all(byte => name_characters.has(byte))
}

// A frame that has a sound header. Its size is known, so the stream goes on even after a bad one.
pub type Frame = fragment(Trigger, Payload) | damaged | oversized

// After one of these, nothing more on the connection can be trusted.
pub table BadHeader | message: LogLine {
  garbled           | "a frame's header is damaged"
  wrong_part        | "a frame is from another part"
  trigger_too_large | "a frame's trigger number is above 2^63 - 1"
}

data Header { trigger: Trigger, payload_size: Size, payload_crc: u32 }

fn parse_header(bytes: [u8], part_name: Str) -> Header {
  require bytes.size == header_size

  is_sound = bytes.be32(header_crc_at) == crc.crc32(0, bytes[..header_crc_at])
  if not (is_sound and bytes.starts_with(magic)) { fail BadHeader.garbled }

  padding = bytes[name_at..trigger_at].strip_prefix(part_name) else fail BadHeader.wrong_part
  if padding.any(byte => byte != 0) { fail BadHeader.wrong_part }

  (some(number), some(payload_size), some(payload_crc)) = (
    bytes.be64(trigger_at),
    bytes.be32(payload_size_at),
    bytes.be32(payload_crc_at),
  ) else panic("the header is whole")
  trigger = Trigger.of(number) else fail BadHeader.trigger_too_large
  Header { trigger, payload_size, payload_crc }
}

type Stage = header | payload(Header) | skipping(Size)

// It holds at most one header and one payload of the allowed size, whatever the stream sends.
pub type Decoder {
  part_name: Text,
  max_payload: Size,
  stage: Stage = :header,
  header: List<u8> = [],
  payload: Payload = Payload.of([]),
  payload_crc: u32 = 0,
}
  claim @payload.size <= @max_payload
  claim if @stage is :payload(header) { @payload.size <= header.payload_size <= @max_payload }

pub fn Decoder.new(part_name: Str, max_payload: Size) -> Decoder {
  Decoder { part_name, max_payload }
}

// Whether a fragment would be lost if the stream ended here. An oversized one is already reported.
pub fn Decoder.is_inside_frame(self) -> Bool { not @header.is_empty() or @stage is :payload(_) }

// Returns up to `wanted` bytes of `chunk[at..]`, and moves `at` past them.
fn consume(chunk: [u8], edit at: Size, wanted: Size) -> [u8] {
  start = at
  at += min(wanted, chunk.size - at)
  chunk[start..at]
}

// Returns the next frame in `chunk[at..]`, and moves `at` past what it has used. Returns none once
// it needs the stream's next chunk.
pub fn Decoder.next(edit self, chunk: [u8], edit at: Size) -> Frame? {
  require at <= chunk.size
  claim @max_payload == old @max_payload
  claim if succeeds and result is none { at == chunk.size }
  claim if succeeds and result is some(:fragment(_, payload)) { payload.size <= @max_payload }

  loop {
    match @stage {
      :header => {
        @header.extend(consume(chunk, edit at, header_size - @header.size))
        if @header.size < header_size { return none }

        header = parse_header(@header, @part_name)
        @header.clear()
        if header.payload_size > @max_payload {
          @stage = :skipping(header.payload_size)
          return :oversized
        }

        (@payload, @payload_crc) = (Payload.expecting(header.payload_size), 0)
        @stage = :payload(header)
      }
      :payload(header) => {
        piece = consume(chunk, edit at, header.payload_size - @payload.size)
        @payload.extend(piece)
        @payload_crc = crc.crc32(@payload_crc, piece)
        if @payload.size < header.payload_size { return none }

        payload = replace(edit @payload, Payload.of([]))
        @stage = :header
        if @payload_crc != header.payload_crc { return :damaged }
        return :fragment(header.trigger, payload)
      }
      :skipping(left) => {
        count = consume(chunk, edit at, left).size
        @stage = if count == left { :header } else { :skipping(left - count) }
        if count < left { return none }
      }
    }
  }
}

// Reads just the triggers of a stream's frames, from the start of one, and skips their payloads.
pub type Scout { part_name: Text, header: List<u8> = [], skipping: Size = 0 }

pub fn Scout.new(part_name: Str) -> Scout { Scout { part_name } }

// Like `Decoder.next`, but a frame counts as soon as its header is whole.
pub fn Scout.next(edit self, chunk: [u8], edit at: Size) -> Trigger? {
  require at <= chunk.size

  @skipping -= consume(chunk, edit at, @skipping).size
  @header.extend(consume(chunk, edit at, header_size - @header.size))
  if @header.size < header_size { return none }

  header = parse_header(@header, @part_name)
  @header.clear()
  @skipping = header.payload_size
  header.trigger
}
