// Takes closed events from the station, and writes them in the order that they closed.
import tasks
import ./assembler { ClosedEvent }
import ./output { Output }
import ./run_file { RunFile }
import ./station { Station }

// The events that were taken from the station and aren't written yet. Some may belong in the next
// file. They're in reverse, so that each is freed as it's written, while it's still in the cache.
pub type Batch { events: List<ClosedEvent> = [] }

pub fn Batch.new() -> Batch { Batch {} }

pub fn Batch.is_written(self) -> Bool { @events.is_empty() }

type Wait = found | timed_out | canceled

fn has_work() -> Bool { Station.has_outbox() or Station.is_stopped() }

fn wait_for_work(timeout: Duration) -> Wait {
  if station.changed.wait_until(timeout, has_work) { return :found }
  if tasks.is_canceled() { :canceled } else { :timed_out }
}

// Takes more events if these are all written. Returns false if there will never be any.
pub fn Batch.refill(edit self, timeout: Duration) -> Bool {
  // No event is dropped, or stops counting toward the memory, until it has been written.
  claim (old self).is_written()
    or (self == old self and Station.release never called and Station.take_outbox never called)
  claim Station.take_outbox.calls.size <= 1
  claim every Station.take_outbox() returned taken { @events == taken.reversed() }

  // Unless it's canceled, it gives up only when it has found nothing left to write.
  claim result
    or wait_for_work returned :canceled
    or (Station.take_outbox called and @events.is_empty())

  if not @is_written() { return true }

  self = Batch {}
  Station.release()
  match wait_for_work(timeout) {
    :timed_out => true
    :canceled => false
    :found => {
      self = Batch { events: Station.take_outbox() }
      @events.reverse()
      not @is_written()
    }
  }
}

// Writes events until there are no more, or the file has reached `size`.
pub fn Batch.write(
  edit self,
  edit output: Output,
  edit file: RunFile,
  size: Int,
  part_names: [Text],
) {
  // Each event is formatted once, in order, and counted, and nothing is left in the buffer.
  claim before Output.add(_, _, closed, _) {
    (old @events).get(old @events.size - 1 - Output.add.calls.size) == closed
  }

  claim @events == (old @events).first_items(@events.size)
  claim if succeeds {
    old @events.size == @events.size + Output.add.calls.size
      and output.contents.events == old output.contents.events + Output.add.calls.size
      and output.pending.is_empty()
  }

  // No line is begun in a file that has reached the size, and no event is put off before then.
  claim before Output.add(so_far, _, _, _) { so_far.contents.bytes < size }
  claim if succeeds { @is_written() or output.contents.bytes >= size }
  claim if succeeds and not (old self).is_written() and old output.contents.bytes < size {
    @events.size < old @events.size and output.contents.events > old output.contents.events
  }

  claim output.contents.events >= old output.contents.events

  while output.contents.bytes < size {
    invariant @events == (old @events).first_items(@events.size)
    invariant old @events.size == @events.size + Output.add.calls.size

    closed = @events.pop() else break
    output.add(edit file, closed, part_names)
  }

  output.flush(edit file)
}
