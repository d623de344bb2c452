// An event: the fragments that the detector's parts sent for one trigger.
import ./payload { Payload, block_size }

pub type Trigger = Int where it >= 0

// `part` is the sender's position among the expected parts.
pub data Fragment { part: Size, trigger: Trigger, payload: Payload }

// What one part contributed. `disputed` holds the first of several payloads that differed.
pub type Slot = missing | filled(Payload) | disputed(Payload)

fn Slot.into_disputed(take self) -> Slot {
  match take self {
    :missing => :missing
    :filled(payload) | :disputed(payload) => :disputed(payload)
  }
}

// What became of a fragment. Only an accepted one is kept.
pub type Verdict = accepted | repeated | conflicting | late | beyond

pub spec fn Slot.holds(self, payload: Payload) -> Bool {
  match self {
    :missing => false
    :filled(first) | :disputed(first) => first == payload
  }
}

// What a slot holds once its part has sent `payload`. The first payload stands.
pub spec fn slot_after(slot: Slot, payload: Payload) -> Slot {
  match slot {
    :missing => :filled(payload)
    :filled(first) | :disputed(first) => if first == payload { slot } else { :disputed(first) }
  }
}

pub spec fn verdict_on(slot: Slot, payload: Payload) -> Verdict {
  match slot {
    :missing => :accepted
    :filled(first) | :disputed(first) => if first == payload { :repeated } else { :conflicting }
  }
}

// A cost is a generous estimate of the bytes that something takes in memory, including the
// allocator's rounding and the spare room in the lists that hold it.
pub fn empty_cost(part_count: Size) -> Int { 384 + 48 * part_count }

pub fn payload_cost(size: Size) -> Int { 32 + size.ceil_div(block_size) * (block_size + 64) }

spec fn slot_cost(slot: Slot) -> Int {
  match slot {
    :missing => 0
    :filled(payload) | :disputed(payload) => payload_cost(payload.size)
  }
}

// It has a slot for each expected part.
pub type Event { pub readonly slots: List<Slot>, pub readonly cost: Int }
  claim @cost == empty_cost(@slots.size) + @slots.sum(slot => slot_cost(slot))

pub fn Event.new(part_count: Size) -> Event {
  claim result.slots.size == part_count and every slot in result.slots { slot is :missing }

  Event { slots: List.filled(part_count, Slot.missing), cost: empty_cost(part_count) }
}

pub spec fn Event.has_every_part(self) -> Bool {
  every slot in @slots { slot is not :missing }
}

pub fn Event.is_complete(self) -> Bool {
  claim result == every part in 0..@slots.size { @slots[part] is not :missing }

  @slots.all(slot => slot is not :missing)
}

// A part's first payload stands, and a different one only marks it as disputed.
pub fn Event.add(edit self, part: Size, take payload: Payload) -> Verdict {
  require part < @slots.size

  // Only the sender's slot changes, and a payload that's there is never replaced.
  claim @slots.size == old @slots.size
  claim every other in 0..@slots.size { other == part or @slots[other] == old @slots[other] }
  claim @slots[part] == slot_after(old @slots[part], old payload)
  claim result == verdict_on(old @slots[part], old payload)

  :filled(first) | :disputed(first) = @slots[part] else {
    @cost += payload_cost(payload.size)
    @slots[part] = :filled(payload)
    return :accepted
  }

  if first == payload { return :repeated }
  @slots[part] = replace(edit @slots[part], :missing).into_disputed()
  :conflicting
}

test "an event is complete once each part has contributed" {
  var event = Event.new(2)
  expect event.add(1, Payload.of("b")) == :accepted
  expect event.add(1, Payload.of("b")) == :repeated
  expect not event.is_complete()
  expect event.add(0, Payload.of([])) == :accepted
  expect event.is_complete()
}

test "a conflicting duplicate is noted, and the first payload stands" {
  var event = Event.new(1)
  _ = event.add(0, Payload.of("first"))
  expect event.add(0, Payload.of("second")) == :conflicting
  expect event.add(0, Payload.of("second")) == :conflicting
  expect event.add(0, Payload.of("first")) == :repeated
  expect event.slots[0] == :disputed(Payload.of("first"))
}
