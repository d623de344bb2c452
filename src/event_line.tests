import json
import ./assembler { Reason }
import ./event { Trigger }
import ./payload { Payload, block_size }

fn line_of(closed: ClosedEvent, part_names: List<Text>) -> Text {
  var line = List<u8>()
  format(closed, part_names, piece => line.extend(piece))
  line.utf8_lossy()
}

test "an incomplete event names its missing and conflicting parts" {
  var event = Event.new(4)
  _ = event.add(1, Payload.of("hit"))
  _ = event.add(1, Payload.of("other"))
  _ = event.add(3, Payload.of([]))
  expect line_of(ClosedEvent { trigger: 7, event, reason: :deadline }, ["a", "b", "c", "d"])
    == `{"trigger":7,"complete":false,"closed_by":"deadline","missing":["a","c"],`
      + `"conflicts":["b"],"fragments":{"b":"aGl0","d":""}}`
      + "\n"
}

test "a payload of several blocks reads back" {
  payload = List.filled_by(2 * block_size + each(-1, 0, 1), i => u8(i % 251))
  var event = Event.new(1)
  _ = event.add(0, Payload.of(payload))
  line = json.parse(line_of(ClosedEvent { trigger: 0, event, reason: :complete }, ["a"]))
  expect line.at("complete").decode<Bool>()
  expect codec.from_base64(line.at("fragments").at("a").decode<Text>()) == payload
}

data Sent { payload: List<u8>, is_disputed: Bool }

data Line is json.Json {
  trigger: Int,
  complete: Bool,
  closed_by: Text,
  missing: List<Text>,
  conflicts: List<Text>,
  fragments: Map<Text, Text>,
}

test "a line says exactly what each part sent" (
  trigger: Trigger,
  reason: Reason,
  parts: List<Sent?>,
) {
  names = List.filled_by(parts.size, part => "part{part}")
  var event = Event.new(parts.size)
  var expected = Line {
    trigger,
    complete: true,
    closed_by: reason.name,
    missing: [],
    conflicts: [],
    fragments: Map(),
  }

  for part, contribution in parts {
    some(sent) = contribution else {
      expected.complete = false
      expected.missing.push(names[part])
      continue
    }

    _ = event.add(part, Payload.of(sent.payload))
    expected.fragments[names[part]] = codec.base64(sent.payload)
    if sent.is_disputed {
      _ = event.add(part, Payload.of(concat([sent.payload, "more"])))
      expected.conflicts.push(names[part])
    }
  }

  expect json.decode<Line>(line_of(ClosedEvent { trigger, event, reason }, names)) == expected
}
