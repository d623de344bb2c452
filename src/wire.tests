import ./test_helpers/frames { frame }

const max_payload = 8

fn decode(stream: [u8], chunk_size: Size = 1000) -> List<Frame> {
  var decoder = Decoder.new("muon", max_payload), frames = List<Frame>()
  for chunk in stream.chunks(chunk_size) {
    var at: Size = 0
    while decoder.next(chunk, edit at) is some(found) { frames.push(found) }
  }

  frames
}

test "frames read back however the stream is split" (sent: List<(Trigger, List<u8>)>, split: u8) {
  stream = sent.flat_map(((trigger, payload)) => frame("muon", u64(trigger), payload))
  expected = sent.map(((trigger, payload)) => {
    if payload.size > max_payload {
      Frame.oversized
    } else {
      Frame.fragment(trigger, Payload.of(payload))
    }
  })

  expect decode(stream, 1 + Int(split)) == expected
}

test "the stream goes on after an oversized payload" {
  stream = frame("muon", 1, "123456789") + frame("muon", 2, "12345678") + frame("muon", 3, "")
  expect decode(stream, each(1, 7, 1000))
    == [:oversized, :fragment(2, Payload.of("12345678")), :fragment(3, Payload.of([]))]
}

test "a flipped bit anywhere in a frame is noticed" {
  var stream = frame("muon", 1, "abc") + frame("muon", 2, "")
  at = each(0..header_size + 3)
  stream[at] ^= 4
  if at < header_size {
    expect decode(stream) fails BadHeader.garbled
  } else {
    expect decode(stream) == [:damaged, :fragment(2, Payload.of([]))]
  }
}

test "another part's frame is refused" {
  expect decode(frame(each("calo", "muo", "muon2", ""), 1, "")) fails BadHeader.wrong_part
}

test "a trigger number has 63 bits" {
  expect decode(frame("muon", (1 << 63) - 1, "")) == [:fragment(Int.max_value(), Payload.of([]))]
  expect decode(frame("muon", 1 << 63, "")) fails BadHeader.trigger_too_large
}

test "a decoder knows when a frame is unfinished" {
  whole = frame("muon", 1, "abc")
  size = each(0..=whole.size)
  var decoder = Decoder.new("muon", max_payload), at: Size = 0
  _ = decoder.next(whole[..size], edit at)
  expect decoder.is_inside_frame() == (0 < size < whole.size)
}

test is_part_name {
  "Muon_2-a"          => true
  "sixteen_letters_"  => true
  "seventeen_letters" => false
  ""                  => false
  "a\"b"              => false
}

test "a scout finds each frame's trigger, however the stream is split" (
  sizes: List<u8>,
  split: u8,
) {
  var stream = List<u8>()
  for trigger, size in sizes {
    // Its payload looks like the start of another.
    stream.extend(frame("calo", u64(trigger), frame("calo", 999, "hit").first_items(size)))
  }

  var scout = Scout.new("calo"), found = List<Int>()
  for chunk in stream.chunks(1 + Int(split)) {
    var at: Size = 0
    while scout.next(chunk, edit at) is some(trigger) { found.push(trigger) }
  }

  expect found == List.filled_by(sizes.size, trigger => trigger)
}

test "a scout fails at a bad header" {
  var scout = Scout.new("calo"), at: Size = 0
  expect scout.next(frame("muon", 1, "hit"), edit at) fails BadHeader.wrong_part
}
