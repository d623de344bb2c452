// Limits for the tests that run short of memory.
import ../memory
import ../window { Distance }

// The smallest --memory that these options allow. Only a refusal tells that, so this asks for none.
pub fn least_memory(part_count: Size, max_payload: Size, distance: Distance) -> Size {
  memory.event_budget(0, part_count, max_payload, distance) catch e { Size(e.needed) }
}

// With two parts, these options leave room for four events that each have one fragment of the
// largest size.
pub const tight_memory = "--max-fragment 2000 --memory 18383886"
