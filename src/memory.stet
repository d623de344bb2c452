// Divides the operator's memory limit among everything that the process holds.
import ./event { empty_cost, payload_cost }
import ./window { Distance }

// The most that's read from a stream at once.
pub const chunk_size = 64 << 10

// Input waits while the closed events that aren't yet written cost more than this.
pub const outbox_limit = 1 << 20

// Output is gathered until there's this much, and then written.
pub const write_size = 128 << 10

// The program's code, its runtime, the write buffer, the lines that wait for the log, and what the
// allocator keeps in hand.
const process_cost = 16 << 20

// A stream's tasks, its chunk, and the newest one that it has read ahead.
const stream_cost = 4 * chunk_size

// The window has an Int for each trigger in it.
const window_entry_cost = 8

pub data TooLittleMemory { needed: i128 }

pub fn largest_event_cost(part_count: Size, max_payload: Size) -> Int {
  empty_cost(part_count) + part_count * payload_cost(max_payload)
}

// What the process holds besides its events: each stream may have one fragment on its way in.
pub spec fn overhead(part_count: Size, max_payload: Size, distance: Distance) -> Int {
  process_cost
    + distance * window_entry_cost
    + part_count * (stream_cost + payload_cost(max_payload))
}

// The most that all events, open or waiting for the file, can cost beyond the open ones' budget.
pub spec fn outbox_share(part_count: Size, max_payload: Size) -> Int {
  outbox_limit + empty_cost(part_count) + payload_cost(max_payload)
}

// Returns what's left for open events. Fails unless the largest event fits, or it could never be
// completed.
pub fn event_budget(limit: Size, part_count: Size, max_payload: Size, distance: Distance) -> Size {
  spec rest =
    limit - overhead(part_count, max_payload, distance) - outbox_share(part_count, max_payload)

  // The shares fit in the limit, with a third of the budget to spare, and use all but 3 bytes of
  // it.
  claim if succeeds { 0 <= rest - result - result.ceil_div(3) <= 3 }

  // It's refused only if the largest event wouldn't fit.
  claim if succeeds { result >= largest_event_cost(part_count, max_payload) }
  claim if fails { rest / 4 * 3 < largest_event_cost(part_count, max_payload) }

  // Each stream may have one fragment on its way in.
  streams = part_count * (stream_cost + payload_cost(max_payload))

  // The last fragment that's let in can take the outbox over its limit.
  outbox = outbox_limit + empty_cost(part_count) + payload_cost(max_payload)
  reserved = i128(distance) * window_entry_cost + process_cost + streams + outbox

  // A quarter of the rest is for holes in the heap, which events leave when their sizes change.
  needed = reserved + 4 * largest_event_cost(part_count, max_payload).ceil_div(3)
  if limit < needed { fail TooLittleMemory { needed } }
  Size((limit - reserved) / 4 * 3)
}

test "the smallest limit that's accepted has room for one event" {
  needed = event_budget(0, 3, 1000, 50) catch e { Size(e.needed) }
  expect event_budget(needed, 3, 1000, 50) == largest_event_cost(3, 1000).round_up(3)
  expect event_budget(needed - 1, 3, 1000, 50) fails TooLittleMemory { .. }
}

test "a huge distance is refused before its window is allocated" {
  expect event_budget(1 << 30, 1, 1, Int.max_value()) fails TooLittleMemory { .. }
}
