// Reads one part's stream, and hands its fragments to the station.
import backoff
import net
import settings
import tasks
import ./event { Fragment, Trigger }
import ./inlet { Inlet }
import ./memory
import ./station { JumpWait, Station }
import ./stream { Stream, quiet_time, remainder_size, remainder_time }
import ./tally { Delay }
import ./wire

// A long wait is counted in slices, so that it's reported while it lasts.
const wait_slice = 50ms

// The time that it takes to connect counts against a part's hold, so this doesn't grow.
const connect_interval = 50ms

// The pause after a connection has ended. It grows only while they end with nothing sent.
const first_retry_delay = 100ms
const longest_retry_delay = 2s

// Waits for up to `slice`, or until the station has changed so. Meanwhile it looks ahead if the
// station needs that.
fn wait_for_change(
  edit inlet: Inlet,
  slice: Duration,
  has_changed: concurrent nonblocking fn() -> Bool,
) {
  part = inlet.stream.part
  if not Station.needs_lookahead(part) {
    _ = station.changed.wait_until(slice, () => has_changed() or Station.needs_lookahead(part))
    return
  }

  doubt_count = Station.doubt_count()
  tasks.cancel_when(
    () => inlet.look_ahead(),
    () => {
      _ = station.changed.wait_until(
        slice,
        () => has_changed() or Station.doubt_count() != doubt_count,
      )
    },
  )
}

// Waits for up to one slice, and reports the time as this delay. If it's counted, it also comes out
// of `time_left`.
fn wait_a_slice(
  edit inlet: Inlet,
  delay: Delay,
  is_counted: Bool,
  edit time_left: Duration,
  has_changed: concurrent nonblocking fn() -> Bool,
) {
  slice = if is_counted { min(wait_slice, time_left) } else { wait_slice }
  start = Clock.monotonic()
  wait_for_change(edit inlet, slice, has_changed)
  waited = Clock.monotonic() - start
  Station.add_delay(inlet.stream.part, delay, waited)

  // If this process was paused, the other parts had no chance to catch up in that time.
  if is_counted { time_left -= min(waited, slice) }
}

// Waits until the station has no obstacle to a fragment for this trigger.
fn wait_for_turn(edit inlet: Inlet, trigger: Trigger) {
  var hold_left = inlet.stream.hold, restarts = Station.hold_restarts()
  while Station.obstacle(trigger) is some(delay) {
    // When any hold expires, the parts that it held up get a full hold's time to catch up.
    if Station.hold_restarts() != restarts {
      (hold_left, restarts) = (inlet.stream.hold, Station.hold_restarts())
    }

    uses_hold = delay is :held and not Station.is_held_for_lookahead(trigger)
    if uses_hold and hold_left <= 0s {
      Station.expire_hold(trigger)
      continue
    }

    wait_a_slice(edit inlet, delay, uses_hold, edit hold_left, () => {
      Station.obstacle(trigger) != delay
    })
  }
}

// At a stop, parts that wait for each other's input can't end the wait by finishing.
table limit_at_stop(reason: JumpWait) -> Duration {
  :sign_of_gap                          => remainder_time
  :next_fragment                        => quiet_time
  :second_part or :held_part or :output => forever
}

// Gives a far-ahead fragment up to the hold to prove to be a jump or a gap. Once it lacks only its
// part's next fragment, that has until the timeout to come.
fn wait_while_in_doubt(edit inlet: Inlet) {
  claim Station.expire_hold never called

  inlet.show_what_is_read()
  part = inlet.stream.part
  var hold_left = inlet.stream.hold, silence_left = inlet.stream.timeout
  while Station.jump_wait(part) is some(reason) {
    edit left = if reason is :next_fragment { silence_left } else { hold_left }
    if Station.is_stopping() { left = min(left, limit_at_stop(reason)) }
    if left <= 0s { return }

    wait_a_slice(edit inlet, reason.delay, reason.is_counted, edit left, () => {
      Station.jump_wait(part) != reason
    })
  }
}

// Announces a fragment, and returns false if it's a stray.
fn announce(edit inlet: Inlet, part: Size, trigger: Trigger) -> Bool {
  claim Station.announce.calls.size == 1
  claim before Station.announce(own, number) { own == part and number == trigger }
  claim before Station.end_jump_wait(own, number) { own == part and number == trigger }
  claim Station.end_jump_wait.calls.size == if Station.announce returned :must_wait { 1 } else { 0 }
  claim result == (Station.announce returned :trusted or Station.end_jump_wait returned true)

  match Station.announce(part, trigger) {
    :trusted => true
    :stray => false
    :must_wait => {
      wait_while_in_doubt(edit inlet)
      Station.end_jump_wait(part, trigger)
    }
  }
}

fn deliver(edit inlet: Inlet, take fragment: Fragment) {
  // The station counts a fragment when it calls it a stray, or when it lets it in.
  claim announce.calls.size == 1 and Station.announce.calls.size == 1
  claim before announce(_, part, trigger) {
    part == (old fragment).part and trigger == (old fragment).trigger
  }

  claim before Station.admit(_) { announce returned true and not Station.admit returned none }
  claim announce returned false or Station.admit returned none
  claim Station.count never called

  if not announce(edit inlet, fragment.part, fragment.trigger) { return }

  var pending = fragment
  while take Station.admit(pending) is some(returned) {
    wait_for_turn(edit inlet, returned.trigger)
    pending = returned
  }
}

fn deliver_frame(edit inlet: Inlet, take frame: wire.Frame) {
  // Each frame is counted once, for its own part.
  claim deliver.calls.size + Station.count.calls.size == 1
  claim before deliver(_, fragment) {
    fragment.part == (old inlet).stream.part
      and old frame == :fragment(fragment.trigger, fragment.payload)
  }

  claim before Station.count(part, counter) {
    part == (old inlet).stream.part
      and (old frame, counter) is (:damaged, :damaged) | (:oversized, :oversized)
  }

  part = inlet.stream.part
  match take frame {
    :fragment(trigger, payload) => deliver(edit inlet, Fragment { part, trigger, payload })
    :damaged => Station.count(part, :damaged)
    :oversized => Station.count(part, :oversized)
  }
}

// A chunk that has been begun is always delivered, even after a cancel.
fn deliver_chunk(edit inlet: Inlet) {
  // Each frame is delivered before the next is decoded, until the chunk is used up.
  claim before wire.Decoder.next(_, _, _) {
    deliver_frame.calls.size == wire.Decoder.next.calls.size
  }

  claim before deliver_frame(_, frame) {
    last wire.Decoder.next returned some(decoded) and decoded == frame
  }

  claim if succeeds { last wire.Decoder.next returned none }

  start = Clock.monotonic()
  tasks.uncanceled(forever, () => {
    while take inlet.next_frame() is some(frame) { deliver_frame(edit inlet, frame) }
    _ = tasks.yield_now()
  })

  // A full chunk means that input had piled up.
  if inlet.chunk.size == memory.chunk_size {
    Station.add_delay(inlet.stream.part, :backlog, Clock.monotonic() - start)
  }
}

// Why a connection ended.
type Ending = stopped | left_unread | closed | broken | silent | unreadable(wire.BadHeader)

// After a stop, takes in what the part had already sent. It gives up on one that keeps sending.
fn read_remainder(edit inlet: Inlet) -> Ending {
  deadline = Clock.monotonic() + remainder_time

  // What was read ahead before the stop doesn't count against its share.
  var size = -inlet.size_ahead(), time_awaited = 0s
  loop {
    (start, is_caught_up) = (Clock.monotonic(), inlet.is_quiet())
    match tasks.uncanceled(forever, () => inlet.read(quiet_time)) {
      :ok(_) => {}
      :timed_out | :closed => return :stopped
      :malformed => return :broken
      :canceled => return :left_unread
    }

    // Time spent waiting for the disk or for other parts isn't this part's doing.
    now = Clock.monotonic()
    if is_caught_up { time_awaited += min(now - start, quiet_time) }
    size += inlet.chunk.size
    deliver_chunk(edit inlet)
    has_had_share = now >= deadline and size >= remainder_size / inlet.stream.part_count
    if has_had_share or time_awaited >= remainder_time { return :left_unread }
  }
}

fn read_connection(edit inlet: Inlet, edit retries: backoff.Backoff) -> Ending {
  // A stop is clean only if the last read found nothing more to take.
  claim if succeeds and result is :stopped {
    last Inlet.read returned :timed_out or last Inlet.read returned :closed
  }

  (part, timeout) = (inlet.stream.part, inlet.stream.timeout)
  loop {
    match inlet.read(timeout) {
      :ok(_) => deliver_chunk(edit inlet)
      :closed => return :closed
      :malformed => return :broken
      :timed_out => return :silent
      :canceled => return read_remainder(edit inlet)
    }

    is_idle_on_trial =
      Station.is_on_trial(part) and not inlet.is_inside_frame() and inlet.is_quiet()
    if is_idle_on_trial { Station.end_trial(part) }
    retries.reset()
  }
}

// Reads one connection to its end, and reports how it ended.
fn follow(stream: Stream, take connection: net.Conn, edit retries: backoff.Backoff) {
  // Any other ending may have lost input, and so it's in the totals.
  claim read_connection returned :stopped or Station.count(part: stream.part) called

  var inlet = Inlet.new(stream, connection)
  ending = read_connection(edit inlet, edit retries) catch problem { Ending.unreadable(problem) }

  is_cut_off = inlet.is_inside_frame()
  _ = take inlet
  Station.lower_loan(stream.part, 0)
  Station.end_trial(stream.part)
  match ending {
    :stopped => {}
    :left_unread => Station.count(stream.part, :left_unread)
    else => Station.count(stream.part, :disconnects)
  }

  if ending is :unreadable(_) {
    Station.count(stream.part, :bad_headers)
  } else if is_cut_off {
    Station.count(stream.part, :cut_off)
  }

  match ending {
    :stopped => {}
    :left_unread => stream.log("still sending at the stop, so the rest was left unread")
    :closed => stream.log("the part closed the connection")
    :broken => stream.log("the connection broke")
    :unreadable(problem) => stream.log("{problem.message}, so the connection was dropped")
    :silent => {
      stream.log("silent for {stream.timeout}, so the connection was dropped")
      retries.reset()  // The detector may only be idle.
    }
  }
}

// Once another part has connected, keeps trying this one. Returns none at a cancel.
fn connect_after_another(peer: settings.Peer) -> net.Conn? {
  count = Station.connections_made()
  if not station.changed.wait_until(() => Station.connections_made() != count) { return none }

  while tasks.sleep(connect_interval) is :woke {
    return net.connect(peer.host, peer.port) catch _ { continue }
  }

  none
}

// If a host doesn't answer, the system asks it again only seconds later. So another part's answer
// begins a second try, beside the first, which may only be slow.
fn connect(peer: settings.Peer) -> net.Conn {
  var second: net.Conn? = none
  tasks.cancel_when_with(
    edit second,
    () => net.connect(peer.host, peer.port),
    connection => connection = connect_after_another(peer),
  ) catch e {
    take second else fail e
  }
}

// Keeps the stream connected until the task is canceled.
pub fn run(stream: Stream, peer: settings.Peer) {
  var retries = backoff.Backoff.new(Int.max_value(), first_retry_delay, longest_retry_delay)
  var is_in_outage = false
  loop {
    connection = tasks.limit_waits(stream.timeout, () => connect(peer)) catch e {
      if tasks.is_canceled() { return }
      if not is_in_outage { stream.log("can't connect, and will keep trying: {e}") }

      is_in_outage = true
      if tasks.sleep(connect_interval) is :woke { continue }
      return
    }

    stream.log("connected")

    // At a stop, the parts that have finished mustn't be waited for again.
    Station.connect(stream.part, ends_outage: is_in_outage and not tasks.is_canceled())
    is_in_outage = false
    follow(stream, connection, edit retries)
    Station.disconnect(stream.part)
    if not retries.wait() { return }
  }
}
