import json
import ./payload { Payload, block_size }

fn line_of(closed: ClosedEvent, part_names: List<Text>) -> Text {
  var line = List<u8>()
  format(closed, part_names, piece => line.extend(piece))
  line.utf8_lossy()
}

test "an incomplete event names its missing and conflicting parts" {
  var event = Event.new(4)
  _ = event.add(1, Payload.of("hit"))
  _ = event.add(1, Payload.of("other"))
  _ = event.add(3, Payload.of([]))
  expect line_of(ClosedEvent { trigger: 7, event, reason: :deadline }, ["a", "b", "c", "d"])
    == `{"trigger":7,"complete":false,"closed_by":"deadline","missing":["a","c"],`
      + `"conflicts":["b"],"fragments":{"b":"aGl0","d":""}}`
      + "\n"
}

test "a payload of several blocks reads back" {
  payload = List.filled_by(2 * block_size + each(-1, 0, 1), i => u8(i % 251))
  var event = Event.new(1)
  _ = event.add(0, Payload.of(payload))
  line = json.parse(line_of(ClosedEvent { trigger: 0, event, reason: :complete }, ["a"]))
  expect line.at("complete").decode<Bool>()
  expect codec.from_base64(line.at("fragments").at("a").decode<Text>()) == payload
}
