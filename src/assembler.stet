// Sorts fragments into events, and decides when each event closes. It uses no ports.
import ./event { Event, Fragment, Trigger, Verdict, empty_cost, payload_cost, verdict_on }
import ./open_events { OpenEvents }
import ./window { Distance, Window }

// Why an event closed.
pub type Reason = complete | deadline | memory | stop

pub data ClosedEvent { trigger: Trigger, event: Event, reason: Reason }

// What became of a fragment, and the events that closed because of it.
pub data Outcome { verdict: Verdict, closed: List<ClosedEvent> }

pub type Assembler {
  pub readonly window: Window,
  pub readonly open: OpenEvents,
  pub readonly budget: Size,
  pub readonly last_trigger: Trigger?,
  pub readonly accepted: ProofOnly<List<Fragment>> = proof_only([]),
}
  claim @open.cost <= @budget

  // No event is open past its deadline, or after it has closed.
  claim every trigger: Trigger {
    if @open.has(trigger) { trigger <= @window.newest and not @window.is_closed(trigger) }
  }

  // No event is open above the last trigger.
  claim every trigger: Trigger {
    if @open.has(trigger) { is_in_run(trigger, @last_trigger) }
  }

  // An event never waits once it's complete.
  claim every trigger: Trigger { not is_ready(@open, trigger) }

  // Until a trigger closes, its event has the fragments that were ever accepted for it, and no
  // others.
  claim every fragment: Fragment {
    if not @window.is_closed(fragment.trigger) {
      @open.slot(fragment.trigger, fragment.part).holds(fragment.payload) == @accepted.has(fragment)
    }
  }

pub spec fn is_in_run(trigger: Int, last_trigger: Trigger?) -> Bool {
  trigger <= (last_trigger else trigger)
}

pub fn Assembler.new(
  part_count: Size,
  distance: Distance,
  budget: Size,
  last_trigger: Trigger? = none,
) -> Assembler {
  claim result.open.part_count == part_count and result.budget == budget
  claim result.window.distance == distance and result.window.newest == 0
  claim every trigger: Trigger {
    not result.open.has(trigger) and not result.window.is_closed(trigger)
  }

  claim result.accepted.is_empty() and result.last_trigger == last_trigger

  Assembler { window: Window.new(distance), open: OpenEvents.new(part_count), budget, last_trigger }
}

pub fn Assembler.is_beyond(self, trigger: Trigger) -> Bool {
  @last_trigger is some(limit) and trigger > limit
}

// Whether the run has nothing left to wait for.
pub fn Assembler.has_reached_last(self) -> Bool {
  @last_trigger is some(limit) and @window.is_closed(limit) and @open.oldest() is none
}

pub spec fn holds(closed: [ClosedEvent], trigger: Int) -> Bool {
  any one in closed { one.trigger == trigger }
}

spec fn is_ready(open: OpenEvents, trigger: Int) -> Bool {
  open.by_trigger.get(trigger) is some(event) and event.has_every_part()
}

pub spec fn total_cost(closed: [ClosedEvent]) -> Int { closed.sum(one => one.event.cost) }

pub spec fn are_distinct(closed: [ClosedEvent]) -> Bool {
  every i in 0..closed.size {
    every j in 0..i { closed[i].trigger != closed[j].trigger }
  }
}

// Whether the events in `closed` have left `was_open` as they were and been closed, and nothing
// else has changed.
spec fn only_closed(
  closed: [ClosedEvent],
  was_open: OpenEvents,
  earlier: Window,
  open: OpenEvents,
  window: Window,
) -> Bool {
  are_distinct(closed)
    and window.newest == earlier.newest
    and window.distance == earlier.distance
    and open.part_count == was_open.part_count
    and open.cost + total_cost(closed) == was_open.cost
    and (every one in closed {
      was_open.has(one.trigger) and one.event.slots.size == open.part_count
    })
    and (every one in closed { was_open.by_trigger.get(one.trigger) == one.event })
    and (every trigger: Trigger {
      if open.has(trigger) {
        open.by_trigger.get(trigger) == was_open.by_trigger.get(trigger)
      }
    })
    and (every trigger: Trigger {
      open.has(trigger) == (was_open.has(trigger) and not holds(closed, trigger))
    })
    and (every trigger: Trigger {
      window.is_closed(trigger) == (earlier.is_closed(trigger) or holds(closed, trigger))
    })
}

// Whether a fragment was right to close this event. `open` is what stayed open.
spec fn has_true_reason(closed: ClosedEvent, open: OpenEvents, newest: Int, distance: Int) -> Bool {
  is_overdue = newest - closed.trigger >= distance
  match closed.reason {
    :complete => closed.event.has_every_part()
    :deadline => is_overdue and not closed.event.has_every_part()
    :memory => not is_overdue and not closed.event.has_every_part() and every other: Trigger {
      if open.has(other) { closed.trigger < other }
    }
    :stop => false
  }
}

// Whether the open events were over the budget each time that one closed for memory. `cost_left`
// is what they cost afterward.
spec fn was_memory_short(closed: [ClosedEvent], cost_left: Int, budget: Int) -> Bool {
  every at, one in closed {
    if one.reason is :memory {
      cost_left + total_cost(closed) - total_cost(closed[..at]) > budget
    }
  }
}

// Whether an event has every fragment that was accepted for its trigger, each under its own part,
// and nothing else.
pub spec fn is_faithful(closed: ClosedEvent, accepted: [Fragment]) -> Bool {
  every fragment: Fragment {
    if fragment.trigger == closed.trigger {
      (closed.event.slots.get(fragment.part) else :missing).holds(fragment.payload)
        == accepted.has(fragment)
    }
  }
}

fn close(
  edit open: OpenEvents,
  edit window: Window,
  trigger: Trigger,
  reason: Reason,
) -> ClosedEvent {
  event = open.remove(trigger)
  window.close(trigger)
  ClosedEvent { trigger, event, reason }
}

// Returns the next event that has to close, after a fragment for `latest` was stored. Memory comes
// last, so that a fragment which completes its event never pushes another one out.
fn next_due(open: OpenEvents, window: Window, budget: Size, latest: Trigger) -> (Trigger, Reason)? {
  oldest = try open.oldest()
  if window.is_overdue(oldest) { return (oldest, :deadline) }
  if open.is_complete(latest) { return (latest, :complete) }
  if open.cost > budget { (oldest, :memory) } else { none }
}

fn close_due(
  edit open: OpenEvents,
  edit window: Window,
  budget: Size,
  latest: Trigger,
) -> List<ClosedEvent> {
  proved require not window.is_overdue(latest)
  proved require every trigger: Trigger { trigger == latest or not is_ready(open, trigger) }
  claim only_closed(result, old open, old window, open, window)
  claim every one in result { has_true_reason(one, open, window.newest, window.distance) }
  claim was_memory_short(result, open.cost, budget)
  claim every one in result { one.reason is not :memory or old open.cost > budget }
  claim every trigger: Trigger { not is_ready(open, trigger) }
  claim open.cost <= budget
  claim every trigger: Trigger {
    if open.has(trigger) { not window.is_overdue(trigger) }
  }

  var closed = List<ClosedEvent>()
  while next_due(open, window, budget, latest) is some((trigger, reason)) {
    invariant only_closed(closed, old open, old window, open, window)
    invariant every one in closed { has_true_reason(one, open, window.newest, window.distance) }
    invariant was_memory_short(closed, open.cost, budget)

    closed.push(close(edit open, edit window, trigger, reason))
  }

  closed
}

pub spec fn Assembler.verdict_on(self, fragment: Fragment) -> Verdict {
  if @window.is_closed(fragment.trigger) { return :late }
  if @last_trigger is some(limit) and fragment.trigger > limit { return :beyond }
  verdict_on(@open.slot(fragment.trigger, fragment.part), fragment.payload)
}

pub fn Assembler.add(edit self, take fragment: Fragment) -> Outcome {
  require fragment.part < @open.part_count

  // A fragment is late exactly when its trigger is closed, and then it changes nothing.
  claim (result.verdict is :late) == (old self).window.is_closed((old fragment).trigger)
  claim if result.verdict is :late { identical(self, old self) and result.closed.is_empty() }
  claim @window.newest == max((old self).window.newest, (old fragment).trigger)

  // An event is handed out once: it wasn't closed before, it is now, and it stays closed.
  claim are_distinct(result.closed)
  claim every one in result.closed {
    not (old self).window.is_closed(one.trigger) and @window.is_closed(one.trigger)
  }

  claim every other: Trigger {
    if (old self).window.is_closed(other) { @window.is_closed(other) }
  }

  // No event vanishes, and none is made up.
  claim every other: Trigger {
    (@open.has(other) or holds(result.closed, other))
      == ((old self).open.has(other)
        or (other == (old fragment).trigger and result.verdict is not :late | :beyond))
  }

  // The payload goes to its own part's slot in its own trigger's event. Every other slot is as it
  // was, whether its event stays open or closes.
  claim result.verdict == (old self).verdict_on(old fragment)
  claim every other: Trigger, part: Int {
    if @open.has(other) {
      @open.slot(other, part) == (old @open).slot_with(old fragment, other, part)
    }
  }

  claim every one in result.closed {
    every part, slot in one.event.slots {
      slot == (old @open).slot_with(old fragment, one.trigger, part)
    }
  }

  // However long ago a fragment was accepted, it's in its event when that closes.
  claim @accepted
    == if result.verdict is :accepted { old @accepted + [old fragment] } else { old @accepted }
  claim every one in result.closed { is_faithful(one, @accepted) }

  // Each event accounts for every part, and closes only for a reason that's true.
  claim every one in result.closed { one.event.slots.size == old @open.part_count }
  claim every one in result.closed {
    has_true_reason(one, @open, @window.newest, @window.distance)
  }

  claim was_memory_short(result.closed, @open.cost, @budget)
  claim @budget == old @budget and @window.distance == old @window.distance
  claim @open.part_count == old @open.part_count and @last_trigger == old @last_trigger
  claim every one in result.closed { is_in_run(one.trigger, @last_trigger) }

  // A fragment adds no more to the memory than itself and a new event.
  claim @open.cost + total_cost(result.closed)
    <= old @open.cost + empty_cost(@open.part_count) + payload_cost((old fragment).payload.size)

  // So nothing closes for memory if there was room for those.
  claim every one in result.closed {
    if one.reason is :memory {
      old @open.cost + empty_cost(@open.part_count) + payload_cost((old fragment).payload.size)
        > @budget
    }
  }

  // Nor does it for a fragment beyond the last trigger, which takes no room.
  claim every one in result.closed { one.reason is not :memory or result.verdict is not :beyond }

  // Nothing closes but the events that are handed out, and the triggers that are past their
  // deadline.
  claim every other: Trigger {
    @window.is_closed(other)
      == ((old @window).is_closed(other)
        or holds(result.closed, other)
        or @window.newest - other >= @window.distance)
  }

  trigger = fragment.trigger
  if @window.is_closed(trigger) { return Outcome { verdict: :late, closed: [] } }

  // A fragment beyond the last trigger moves the deadline too, or the last events might never
  // close.
  is_beyond = @is_beyond(trigger)
  @window.advance_to(trigger)
  spec offered = fragment
  verdict = if is_beyond { Verdict.beyond } else { @open.store(fragment) }
  @accepted = proof_only(if verdict is :accepted { @accepted + [offered] } else { @accepted })
  Outcome { verdict, closed: close_due(edit @open, edit @window, @budget, trigger) }
}

pub fn Assembler.set_budget(edit self, budget: Size) {
  require @open.cost <= budget

  @budget = budget
}

// Closes the triggers that an earlier start has dealt with. Call it before the first fragment.
pub fn Assembler.resume_after(edit self, highest: Trigger) {
  require @open.oldest() is none and @window.newest <= highest
  claim every trigger: Trigger { @window.is_closed(trigger) == (trigger <= highest) }

  @window.close_through(highest)
}

// Closes every open event, oldest first.
pub fn Assembler.stop(edit self) -> List<ClosedEvent> {
  claim only_closed(result, old @open, old @window, @open, @window)
  claim every trigger: Trigger { not @open.has(trigger) }
  claim every one in result { one.reason is :stop and not one.event.has_every_part() }
  claim @accepted == old @accepted and every one in result { is_faithful(one, @accepted) }

  var closed = List<ClosedEvent>()
  while @open.oldest() is some(oldest) {
    invariant only_closed(closed, old @open, old @window, @open, @window)
    invariant every one in closed { one.reason is :stop }

    closed.push(close(edit @open, edit @window, oldest, :stop))
  }

  closed
}
