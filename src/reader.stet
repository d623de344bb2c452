// Reads one connection to its end, and counts what can't be delivered.
import backoff
import net
import tasks
import ./event { Fragment }
import ./inlet { Inlet }
import ./memory
import ./station { Station }
import ./stream { Stream, quiet_time, remainder_size, remainder_time }
import ./turn { deliver }
import ./wire

fn deliver_frame(edit inlet: Inlet, take frame: wire.Frame) {
  // Each frame is counted once, for its own part.
  claim deliver.calls.size + Station.count.calls.size == 1
  claim before deliver(_, fragment) {
    fragment.part == (old inlet).stream.part
      and old frame == :fragment(fragment.trigger, fragment.payload)
  }

  claim before Station.count(part, counter) {
    part == (old inlet).stream.part
      and (old frame, counter) is (:damaged, :damaged) | (:oversized, :oversized)
  }

  part = inlet.stream.part
  match take frame {
    :fragment(trigger, payload) => deliver(edit inlet, Fragment { part, trigger, payload })
    :damaged => Station.count(part, :damaged)
    :oversized => Station.count(part, :oversized)
  }
}

// A chunk that has been begun is always delivered, even after a cancel.
fn deliver_chunk(edit inlet: Inlet) {
  // Each frame is delivered before the next is decoded, until the chunk is used up.
  claim before wire.Decoder.next(_, _, _) {
    deliver_frame.calls.size == wire.Decoder.next.calls.size
  }

  claim before deliver_frame(_, frame) {
    last wire.Decoder.next returned some(decoded) and decoded == frame
  }

  claim if succeeds { last wire.Decoder.next returned none }

  start = Clock.monotonic()
  tasks.uncanceled(forever, () => {
    while take inlet.next_frame() is some(frame) { deliver_frame(edit inlet, frame) }
    _ = tasks.yield_now()
  })

  // A full chunk means that input had piled up.
  if inlet.chunk.size == memory.chunk_size {
    Station.add_delay(inlet.stream.part, :backlog, Clock.monotonic() - start)
  }
}

// Why a connection ended.
type Ending = stopped | left_unread | closed | broken | silent | unreadable(wire.BadHeader)

// After a stop, takes in what the part had already sent. It gives up on one that keeps sending.
fn read_remainder(edit inlet: Inlet) -> Ending {
  deadline = Clock.monotonic() + remainder_time

  // What was read ahead before the stop doesn't count against its share.
  var size = -inlet.size_ahead(), time_awaited = 0s
  loop {
    (start, is_caught_up) = (Clock.monotonic(), inlet.is_quiet())
    match tasks.uncanceled(forever, () => inlet.read(quiet_time)) {
      :ok(_) => {}
      :timed_out | :closed => return :stopped
      :malformed => return :broken
      :canceled => return :left_unread
    }

    // Time spent waiting for the disk or for other parts isn't this part's doing.
    now = Clock.monotonic()
    if is_caught_up { time_awaited += min(now - start, quiet_time) }
    size += inlet.chunk.size
    deliver_chunk(edit inlet)
    has_had_share = now >= deadline and size >= remainder_size / inlet.stream.part_count
    if has_had_share or time_awaited >= remainder_time { return :left_unread }
  }
}

fn read_connection(edit inlet: Inlet, edit retries: backoff.Backoff) -> Ending {
  // A stop is clean only if the last read found nothing more to take.
  claim if succeeds and result is :stopped {
    last Inlet.read returned :timed_out or last Inlet.read returned :closed
  }

  (part, timeout) = (inlet.stream.part, inlet.stream.timeout)
  loop {
    match inlet.read(timeout) {
      :ok(_) => deliver_chunk(edit inlet)
      :closed => return :closed
      :malformed => return :broken
      :timed_out => return :silent
      :canceled => return read_remainder(edit inlet)
    }

    is_idle_on_trial =
      Station.is_on_trial(part) and not inlet.is_inside_frame() and inlet.is_quiet()
    if is_idle_on_trial { Station.end_trial(part) }
    retries.reset()
  }
}

// Reads one connection to its end, and reports how it ended.
pub fn follow(stream: Stream, take connection: net.Conn, edit retries: backoff.Backoff) {
  // Any other ending may have lost input, and so it's in the totals.
  claim read_connection returned :stopped or Station.count(part: stream.part) called

  var inlet = Inlet.new(stream, connection)
  ending = read_connection(edit inlet, edit retries) catch problem { Ending.unreadable(problem) }

  is_cut_off = inlet.is_inside_frame()
  _ = take inlet
  Station.lower_loan(stream.part, 0)
  Station.end_trial(stream.part)
  match ending {
    :stopped => {}
    :left_unread => Station.count(stream.part, :left_unread)
    else => Station.count(stream.part, :disconnects)
  }

  if ending is :unreadable(_) {
    Station.count(stream.part, :bad_headers)
  } else if is_cut_off {
    Station.count(stream.part, :cut_off)
  }

  match ending {
    :stopped => {}
    :left_unread => stream.log("still sending at the stop, so the rest was left unread")
    :closed => stream.log("the part closed the connection")
    :broken => stream.log("the connection broke")
    :unreadable(problem) => stream.log("{problem.message}, so the connection was dropped")
    :silent => {
      stream.log("silent for {stream.timeout}, so the connection was dropped")
      retries.reset()  // The detector may only be idle.
    }
  }
}
