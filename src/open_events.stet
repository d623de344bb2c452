// The events that are still open, in order of trigger, and what they cost in all.
import sorted
import ./event { Event, Fragment, Trigger, Verdict }

pub type OpenEvents {
  pub readonly part_count: Size,
  pub readonly cost: Int = 0,
  pub readonly by_trigger: sorted.SortedMap<Int, Event>,
}
  claim @by_trigger.is_valid()
  claim @cost == @by_trigger.entries().sum(entry => entry.value.cost)
  claim every entry in @by_trigger.entries() { entry.value.slots.size == @part_count }

pub fn OpenEvents.new(part_count: Size) -> OpenEvents {
  claim result.cost == 0 and every trigger: Int { not result.has(trigger) }

  OpenEvents { part_count, by_trigger: sorted.SortedMap.new() }
}

pub fn OpenEvents.has(self, trigger: Int) -> Bool { @by_trigger.has(trigger) }

pub fn OpenEvents.is_complete(self, trigger: Trigger) -> Bool {
  @by_trigger.get(trigger) is some(event) and event.is_complete()
}

pub fn OpenEvents.oldest(self) -> Trigger? {
  claim match result {
    some(oldest) => @has(oldest) and every trigger: Int {
      if @has(trigger) { oldest <= trigger }
    }
    none => @cost == 0 and every trigger: Int { not @has(trigger) }
  }

  @by_trigger.first()?.key
}

// Puts the fragment in its event, which it opens if need be.
pub fn OpenEvents.store(edit self, take fragment: Fragment) -> Verdict {
  claim result is not :late
  claim every other: Int {
    @has(other) == (other == (old fragment).trigger or (old self).has(other))
  }

  Fragment { part, trigger, payload } = take fragment
  if not @has(trigger) {
    opened = Event.new(@part_count)
    @cost += opened.cost
    _ = @by_trigger.put(trigger, opened)
  }

  edit event = @by_trigger.get(trigger) else panic("the event is open")
  cost_before = event.cost
  verdict = event.add(part, payload)
  @cost += event.cost - cost_before
  verdict
}

pub fn OpenEvents.remove(edit self, trigger: Trigger) -> Event {
  claim (old self).by_trigger.get(trigger) == result
  claim every other: Int { @has(other) == (other != trigger and (old self).has(other)) }

  event = @by_trigger.remove(trigger) else panic("only an open event is removed")
  @cost -= event.cost
  event
}
