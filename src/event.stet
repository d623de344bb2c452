// An event: the fragments that the detector's parts sent for one trigger.

pub type Trigger = Int where it >= 0

// `part` is the sender's position among the expected parts.
pub data Fragment { part: Size, trigger: Trigger, payload: List<u8> }

// What one part contributed. `disputed` holds the first of several payloads that differed.
pub type Slot = missing | filled(List<u8>) | disputed(List<u8>)

fn Slot.into_disputed(take self) -> Slot {
  match take self {
    :missing => :missing
    :filled(payload) | :disputed(payload) => :disputed(payload)
  }
}

// What became of a fragment. Only an accepted one is kept.
pub type Verdict = accepted | repeated | conflicting | late

// A cost is a generous estimate of the bytes that something takes in memory, including the
// allocator's rounding and the spare room in the lists that hold it.
pub fn empty_cost(part_count: Size) -> Int { 384 + 48 * part_count }

pub fn payload_cost(size: Size) -> Int { 32 + size + size / 4 }

// It has a slot for each expected part.
pub type Event { pub readonly slots: List<Slot>, pub readonly cost: Int }

pub fn Event.new(part_count: Size) -> Event {
  Event { slots: List.filled(part_count, Slot.missing), cost: empty_cost(part_count) }
}

pub fn Event.is_complete(self) -> Bool { @slots.all(slot => slot is not :missing) }

// A part's first payload stands, and a different one only marks it as disputed.
pub fn Event.add(edit self, part: Size, take payload: List<u8>) -> Verdict {
  require part < @slots.size

  :filled(first) | :disputed(first) = @slots[part] else {
    @cost += payload_cost(payload.size)
    @slots[part] = :filled(payload)
    return :accepted
  }

  if first == payload { return :repeated }
  @slots[part] = replace(edit @slots[part], :missing).into_disputed()
  :conflicting
}

test "an event is complete once each part has contributed" {
  var event = Event.new(2)
  expect event.add(1, "b".bytes) == :accepted
  expect event.add(1, "b".bytes) == :repeated
  expect not event.is_complete()
  expect event.add(0, []) == :accepted
  expect event.is_complete()
}

test "a conflicting duplicate is noted, and the first payload stands" {
  var event = Event.new(1)
  _ = event.add(0, "first".bytes)
  expect event.add(0, "second".bytes) == :conflicting
  expect event.add(0, "second".bytes) == :conflicting
  expect event.add(0, "first".bytes) == :repeated
  expect event.slots[0] == :disputed(copy "first".bytes)
}
