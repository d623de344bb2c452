// Sorts fragments into events, and decides when each event closes. It uses no ports.
import sorted
import ./event { Event, Fragment, Trigger, Verdict }
import ./window { Distance, Window }

// Why an event closed.
pub type Reason = complete | deadline | memory | stop

pub data ClosedEvent { trigger: Trigger, event: Event, reason: Reason }

// What became of a fragment, and the events that closed because of it.
pub data Outcome { verdict: Verdict, closed: List<ClosedEvent> }

// `used` is the total cost of the open events, and `budget` is the most that it may be.
pub type Assembler {
  pub readonly part_count: Size,
  pub readonly window: Window,
  pub readonly budget: Size,
  pub readonly used: Int = 0,
  open: sorted.SortedMap<Int, Event>,
}

pub fn Assembler.new(part_count: Size, distance: Distance, budget: Size) -> Assembler {
  Assembler { part_count, window: Window.new(distance), budget, open: sorted.SortedMap.new() }
}

fn Assembler.oldest_open(self) -> Trigger? { @open.first()?.key }

fn Assembler.close(edit self, trigger: Trigger, reason: Reason) -> ClosedEvent {
  event = @open.remove(trigger) else panic("only an open event is closed")
  @used -= event.cost
  @window.close(trigger)
  ClosedEvent { trigger, event, reason }
}

// Puts the fragment in its event, which it opens if need be.
fn Assembler.store(edit self, take fragment: Fragment) -> Verdict {
  Fragment { part, trigger, payload } = take fragment
  if not @open.has(trigger) {
    opened = Event.new(@part_count)
    @used += opened.cost
    _ = @open.put(trigger, opened)
  }

  edit event = @open.get(trigger) else panic("the event is open")
  cost_before = event.cost
  verdict = event.add(part, payload)
  @used += event.cost - cost_before
  verdict
}

pub fn Assembler.add(edit self, take fragment: Fragment) -> Outcome {
  require fragment.part < @part_count

  trigger = fragment.trigger
  if @window.is_closed(trigger) { return Outcome { verdict: :late, closed: [] } }

  var closed = List<ClosedEvent>()
  @window.advance_to(trigger)
  while @oldest_open() is some(oldest) and @window.is_overdue(oldest) {
    closed.push(@close(oldest, :deadline))
  }

  verdict = @store(fragment)
  if @open.get(trigger) is some(event) and event.is_complete() {
    closed.push(@close(trigger, :complete))
  }

  // This comes last, so that a fragment which completes its event never pushes another one out.
  while @used > @budget and @oldest_open() is some(oldest) { closed.push(@close(oldest, :memory)) }

  Outcome { verdict, closed }
}

// Closes every open event, oldest first.
pub fn Assembler.stop(edit self) -> List<ClosedEvent> {
  var closed = List<ClosedEvent>()
  while @oldest_open() is some(oldest) { closed.push(@close(oldest, :stop)) }
  closed
}
