// Sorts fragments into events, and decides when each event closes. It uses no ports.
import sorted
import ./event { Event, Fragment, Trigger, Verdict }
import ./window { Distance, Window }

// Why an event closed.
pub type Reason = complete | deadline | stop

pub data ClosedEvent { trigger: Trigger, event: Event, reason: Reason }

// What became of a fragment, and the events that closed because of it.
pub data Outcome { verdict: Verdict, closed: List<ClosedEvent> }

pub type Assembler {
  pub readonly part_count: Size,
  pub readonly window: Window,
  open: sorted.SortedMap<Int, Event>,
}

pub fn Assembler.new(part_count: Size, distance: Distance) -> Assembler {
  Assembler { part_count, window: Window.new(distance), open: sorted.SortedMap.new() }
}

fn Assembler.oldest_open(self) -> Trigger? { @open.first()?.key }

fn Assembler.close(edit self, trigger: Trigger, reason: Reason) -> ClosedEvent {
  event = @open.remove(trigger) else panic("only an open event is closed")
  @window.close(trigger)
  ClosedEvent { trigger, event, reason }
}

pub fn Assembler.add(edit self, take fragment: Fragment) -> Outcome {
  require fragment.part < @part_count

  Fragment { part, trigger, payload } = take fragment
  if @window.is_closed(trigger) { return Outcome { verdict: :late, closed: [] } }

  var closed = List<ClosedEvent>()
  @window.advance_to(trigger)
  while @oldest_open() is some(oldest) and @window.is_overdue(oldest) {
    closed.push(@close(oldest, :deadline))
  }

  edit event = @open.get_or_insert(trigger, Event.new(@part_count))
  verdict = event.add(part, payload)
  if event.is_complete() { closed.push(@close(trigger, :complete)) }

  Outcome { verdict, closed }
}

// Closes every open event, oldest first.
pub fn Assembler.stop(edit self) -> List<ClosedEvent> {
  var closed = List<ClosedEvent>()
  while @oldest_open() is some(oldest) { closed.push(@close(oldest, :stop)) }
  closed
}
