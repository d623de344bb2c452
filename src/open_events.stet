// The events that are still open, in order of trigger, and what they cost in all.
import sorted
import ./event {
  Event, Fragment, Slot, Trigger, Verdict, empty_cost, payload_cost, slot_after, verdict_on,
}

pub type OpenEvents {
  pub readonly part_count: Size,
  pub readonly cost: Int = 0,
  pub readonly by_trigger: sorted.SortedMap<Int, Event>,
}
  claim @by_trigger.is_valid()
  claim @cost == @by_trigger.entries().sum(entry => entry.value.cost)
  claim every entry in @by_trigger.entries() { entry.value.slots.size == @part_count }

pub fn OpenEvents.new(part_count: Size) -> OpenEvents {
  claim result.cost == 0 and every trigger: Int { not result.has(trigger) }

  OpenEvents { part_count, by_trigger: sorted.SortedMap.new() }
}

pub fn OpenEvents.has(self, trigger: Int) -> Bool { @by_trigger.has(trigger) }

// What a part has contributed to a trigger's event, which is nothing unless that's open.
pub spec fn OpenEvents.slot(self, trigger: Int, part: Int) -> Slot {
  event = @by_trigger.get(trigger) else return :missing
  event.slots.get(part) else :missing
}

// The same, once `fragment` has been stored.
pub spec fn OpenEvents.slot_with(self, fragment: Fragment, trigger: Int, part: Int) -> Slot {
  if trigger == fragment.trigger and part == fragment.part {
    slot_after(@slot(trigger, part), fragment.payload)
  } else {
    @slot(trigger, part)
  }
}

pub fn OpenEvents.is_complete(self, trigger: Trigger) -> Bool {
  @by_trigger.get(trigger) is some(event) and event.is_complete()
}

pub fn OpenEvents.oldest(self) -> Trigger? {
  claim match result {
    some(oldest) => @has(oldest) and every trigger: Int {
      if @has(trigger) { oldest <= trigger }
    }
    none => @cost == 0 and every trigger: Int { not @has(trigger) }
  }

  @by_trigger.first()?.key
}

// Puts the fragment in its event, which it opens if need be.
pub fn OpenEvents.store(edit self, take fragment: Fragment) -> Verdict {
  claim @part_count == old @part_count
  claim @cost <= old @cost + empty_cost(@part_count) + payload_cost((old fragment).payload.size)
  claim result == verdict_on(
    (old self).slot((old fragment).trigger, (old fragment).part),
    (old fragment).payload,
  )
  claim every other: Int, part: Int {
    @slot(other, part) == (old self).slot_with(old fragment, other, part)
  }

  claim every other: Int {
    @has(other) == (other == (old fragment).trigger or (old self).has(other))
  }

  Fragment { part, trigger, payload } = take fragment
  if not @has(trigger) {
    opened = Event.new(@part_count)
    @cost += opened.cost
    _ = @by_trigger.put(trigger, opened)
  }

  edit event = @by_trigger.get(trigger) else panic("the event is open")
  cost_before = event.cost
  verdict = event.add(part, payload)
  @cost += event.cost - cost_before
  verdict
}

pub fn OpenEvents.remove(edit self, trigger: Trigger) -> Event {
  claim (old self).by_trigger.get(trigger) == result
  claim every other: Int { @has(other) == (other != trigger and (old self).has(other)) }
  claim every other: Int {
    other == trigger or @by_trigger.get(other) == (old self).by_trigger.get(other)
  }

  event = @by_trigger.remove(trigger) else panic("only an open event is removed")
  @cost -= event.cost
  event
}
