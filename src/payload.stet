// A fragment's bytes, kept in blocks that all have the same capacity. A freed block then fits any
// later payload. With one allocation for each payload, a run whose sizes drift leaves holes in the
// heap, which took the process 12% over its memory limit.

// A multiple of 3, so that the blocks' base64 joins with no padding between them.
pub const block_size = 384

// Every block but the last is full, so payloads with the same bytes are equal.
pub type Payload { pub readonly size: Size = 0, pub readonly blocks: List<List<u8>> = [] }
  claim @blocks.size == @size.ceil_div(block_size)
  claim every at, block in @blocks { block.size == min(block_size, @size - at * block_size) }

// Returns an empty payload that will grow to `size` bytes.
pub fn Payload.expecting(size: Size) -> Payload {
  var payload = Payload {}
  payload.blocks.reserve(size.ceil_div(block_size))
  payload
}

pub fn Payload.of(bytes: [u8]) -> Payload {
  var payload = Payload.expecting(bytes.size)
  payload.extend(bytes)
  payload
}

pub fn Payload.extend(edit self, bytes: [u8]) {
  claim @size == old @size + bytes.size

  var at: Size = 0
  while at < bytes.size {
    if @size % block_size == 0 {
      var block = List<u8>()
      block.reserve(block_size)
      @blocks.push(block)
    }

    count = min(block_size - @size % block_size, bytes.size - at)
    @blocks[@blocks.size - 1].extend(bytes[at..at + count])
    @size += count
    at += count
  }
}

test "a payload is the same however it's split" {
  bytes = List.filled_by(2 * block_size + each(-1, 0, 1), i => u8(i % 251))
  var payload = Payload.expecting(bytes.size)
  for piece in bytes.chunks(each(1, 100, block_size, 500)) { payload.extend(piece) }
  expect payload == Payload.of(bytes)
  expect payload.size == bytes.size and payload.blocks.flat_map(block => block) == bytes
}
