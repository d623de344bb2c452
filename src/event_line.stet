// Formats a closed event as one line of JSON. The line comes in pieces, since an event can be too
// large to hold a second time.
import codec
import ./assembler { ClosedEvent }
import ./event { Event, Slot }

fn names_where(event: Event, part_names: [Text], is_wanted: fn(Slot) -> Bool) -> Text {
  var names = List<Text>()
  for part, slot in event.slots {
    if is_wanted(slot) { names.push("\"{part_names[part]}\"") }
  }

  names.join(",")
}

// The names have to pass `wire.is_part_name`, since they aren't escaped.
pub fn format<E>(closed: ClosedEvent, part_names: [Text], add: fn([u8]) fails E) fails E {
  require part_names.size == closed.event.slots.size

  event = closed.event
  missing = names_where(event, part_names, slot => slot is :missing)
  conflicts = names_where(event, part_names, slot => slot is :disputed(_))
  add("\{\"trigger\":{closed.trigger},\"complete\":{event.is_complete()},")
  add("\"closed_by\":\"{closed.reason.name}\",\"missing\":[{missing}],")
  add("\"conflicts\":[{conflicts}],\"fragments\":\{")

  var separator: Str = ""
  for part, slot in event.slots {
    :filled(payload) | :disputed(payload) = slot else continue
    add("{separator}\"{part_names[part]}\":\"")
    for block in payload.blocks { add(codec.base64(block)) }
    add("\"")
    separator = ","
  }

  add("}}\n")
}
