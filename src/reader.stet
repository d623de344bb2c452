// Reads one part's stream, and hands its fragments to the station.
import backoff
import net
import settings
import system
import tasks
import ./event { Fragment, Trigger }
import ./inlet { Inlet }
import ./memory
import ./notes { Notes }
import ./station { JumpWait, Station }
import ./wire

// A long wait is counted in slices, so that it's reported while it lasts.
const wait_slice = 50ms

// The time that it takes to connect counts against a part's hold, so this doesn't grow.
const connect_interval = 50ms

// The pause after a connection has ended. It grows only while they end with nothing sent.
const first_retry_delay = 100ms
const longest_retry_delay = 2s

// After a stop, a stream is read until it has been quiet this long.
const quiet_time = 50ms

// One that keeps sending gets this much time. Its backlog may need longer, so it also gets a share
// of these bytes. They're shared so that a stop doesn't take longer with more streams.
const remainder_time = 1s
const remainder_size = 64 << 20

pub data Stream {
  part: Size,
  part_count: Size,
  name: Text,
  max_payload: Size,
  timeout: Duration,
  hold: Duration,
}

fn Stream.log(self, message: LogLine) { Notes.add("{system.unquoted_line(@name)}: {message}") }

// Waits for up to `slice`, or until the station has changed so, and returns how long that took.
// Meanwhile it looks ahead if the station needs that. `rest` follows the fragment in its chunk.
fn wait_for_change(
  stream: Stream,
  edit inlet: Inlet,
  rest: [u8],
  slice: Duration,
  has_changed: concurrent nonblocking fn() -> Bool,
) -> Duration {
  start = Clock.monotonic()
  if Station.needs_lookahead(stream.part) {
    doubt_count = Station.doubt_count()
    tasks.cancel_when(
      () => inlet.look_ahead(rest),
      () => {
        _ = station.changed.wait_until(
          slice,
          () => has_changed() or Station.doubt_count() != doubt_count,
        )
      },
    )
  } else {
    _ = station.changed.wait_until(
      slice,
      () => has_changed() or Station.needs_lookahead(stream.part),
    )
  }

  Clock.monotonic() - start
}

// Waits until the station has no obstacle to a fragment for this trigger.
fn wait_for_turn(stream: Stream, edit inlet: Inlet, rest: [u8], trigger: Trigger) {
  var hold_left = stream.hold, restarts = Station.hold_restarts()
  while Station.obstacle(trigger) is some(delay) {
    // When any hold expires, the parts that it held up get a full hold's time to catch up.
    if Station.hold_restarts() != restarts {
      (hold_left, restarts) = (stream.hold, Station.hold_restarts())
    }

    uses_hold = delay is :held and not Station.is_held_for_lookahead(trigger)
    if uses_hold and hold_left <= 0s {
      Station.expire_hold(trigger)
      continue
    }

    slice = if uses_hold { min(wait_slice, hold_left) } else { wait_slice }
    waited =
      wait_for_change(stream, edit inlet, rest, slice, () => Station.obstacle(trigger) != delay)
    Station.add_delay(stream.part, delay, waited)

    // If this process was paused, the slower parts had no chance to catch up in that time.
    if uses_hold { hold_left -= min(waited, slice) }
  }
}

// At a stop, parts that wait for each other's input can't end the wait by finishing.
table limit_at_stop(reason: JumpWait) -> Duration {
  :sign_of_gap                          => remainder_time
  :next_fragment                        => quiet_time
  :second_part or :held_part or :output => forever
}

// Gives a second part up to the hold to get as far as this one has. If one does, this part has
// until its timeout to go on.
fn wait_for_second_part(stream: Stream, edit inlet: Inlet, rest: [u8]) {
  claim Station.expire_hold never called

  inlet.show_what_is_read(rest)
  var hold_left = stream.hold, silence_left = stream.timeout
  while Station.jump_wait(stream.part) is some(reason) {
    edit left = if reason is :next_fragment { silence_left } else { hold_left }
    if Station.is_stopping() { left = min(left, limit_at_stop(reason)) }
    if left <= 0s { return }

    slice = if reason.is_counted { min(wait_slice, left) } else { wait_slice }
    waited = wait_for_change(
      stream,
      edit inlet,
      rest,
      slice,
      () => Station.jump_wait(stream.part) != reason,
    )
    Station.add_delay(stream.part, reason.delay, waited)
    if reason.is_counted { left -= min(waited, slice) }
  }
}

// Announces a fragment, and returns false if it's a stray.
fn announce(stream: Stream, edit inlet: Inlet, rest: [u8], part: Size, trigger: Trigger) -> Bool {
  claim Station.announce.calls.size == 1
  claim before Station.announce(own, number) { own == part and number == trigger }
  claim before Station.end_jump_wait(own, number) { own == part and number == trigger }
  claim Station.end_jump_wait.calls.size == if Station.announce returned :must_wait { 1 } else { 0 }
  claim result == (Station.announce returned :trusted or Station.end_jump_wait returned true)

  match Station.announce(part, trigger) {
    :trusted => true
    :stray => false
    :must_wait => {
      wait_for_second_part(stream, edit inlet, rest)
      Station.end_jump_wait(part, trigger)
    }
  }
}

fn deliver(stream: Stream, edit inlet: Inlet, rest: [u8], take fragment: Fragment) {
  // The station counts a fragment when it calls it a stray, or when it lets it in.
  claim announce.calls.size == 1 and Station.announce.calls.size == 1
  claim before announce(_, _, _, part, trigger) {
    part == (old fragment).part and trigger == (old fragment).trigger
  }

  claim before Station.admit(_) { announce returned true and not Station.admit returned none }
  claim announce returned false or Station.admit returned none
  claim Station.count never called

  if not announce(stream, edit inlet, rest, fragment.part, fragment.trigger) { return }

  var pending = fragment
  while take Station.admit(pending) is some(returned) {
    wait_for_turn(stream, edit inlet, rest, returned.trigger)
    pending = returned
  }
}

fn deliver_frame(stream: Stream, edit inlet: Inlet, rest: [u8], take frame: wire.Frame) {
  // Each frame is counted once, for its own part.
  claim deliver.calls.size + Station.count.calls.size == 1
  claim before deliver(_, _, _, fragment) {
    fragment.part == stream.part and old frame == :fragment(fragment.trigger, fragment.payload)
  }

  claim before Station.count(part, counter) {
    part == stream.part and (old frame, counter) is (:damaged, :damaged) | (:oversized, :oversized)
  }

  match take frame {
    :fragment(trigger, payload) =>
      deliver(stream, edit inlet, rest, Fragment { part: stream.part, trigger, payload })
    :damaged => Station.count(stream.part, :damaged)
    :oversized => Station.count(stream.part, :oversized)
  }
}

// A chunk that has been begun is always delivered, even after a cancel.
fn deliver_chunk(stream: Stream, edit inlet: Inlet, edit decoder: wire.Decoder, chunk: [u8]) {
  // Each frame is delivered before the next is decoded, until the chunk is used up.
  claim before wire.Decoder.next(_, _, _) {
    deliver_frame.calls.size == wire.Decoder.next.calls.size
  }

  claim before deliver_frame(_, _, _, frame) {
    last wire.Decoder.next returned some(decoded) and decoded == frame
  }

  claim if succeeds { last wire.Decoder.next returned none }

  start = Clock.monotonic()
  tasks.uncanceled(forever, () => {
    var at: Size = 0
    while take decoder.next(chunk, edit at) is some(frame) {
      deliver_frame(stream, edit inlet, chunk[at..], frame)
    }

    _ = tasks.yield_now()
  })

  // A full chunk means that input had piled up.
  if chunk.size == memory.chunk_size {
    Station.add_delay(stream.part, :backlog, Clock.monotonic() - start)
  }
}

// Why a connection ended.
type Ending = stopped | left_unread | closed | broken | silent | unreadable(wire.BadHeader)

// After a stop, takes in what the part had already sent. It gives up on one that keeps sending.
fn read_remainder(stream: Stream, edit inlet: Inlet, edit decoder: wire.Decoder) -> Ending {
  deadline = Clock.monotonic() + remainder_time

  // What was read ahead before the stop doesn't count against its share.
  var chunk = List<u8>(), size = -inlet.size_ahead(), time_awaited = 0s
  loop {
    (start, is_caught_up) = (Clock.monotonic(), inlet.is_quiet())
    match tasks.uncanceled(forever, () => inlet.read(edit chunk, quiet_time)) {
      :ok(_) => {}
      :timed_out | :closed => return :stopped
      :malformed => return :broken
      :canceled => return :left_unread
    }

    // Time spent waiting for the disk or for other parts isn't this part's doing.
    now = Clock.monotonic()
    if is_caught_up { time_awaited += min(now - start, quiet_time) }
    size += chunk.size
    deliver_chunk(stream, edit inlet, edit decoder, chunk)
    has_had_share = now >= deadline and size >= remainder_size / stream.part_count
    if has_had_share or time_awaited >= remainder_time { return :left_unread }
  }
}

fn read_connection(
  stream: Stream,
  edit inlet: Inlet,
  edit decoder: wire.Decoder,
  edit retries: backoff.Backoff,
) -> Ending {
  // A stop is clean only if the last read found nothing more to take.
  claim if succeeds and result is :stopped {
    last Inlet.read returned :timed_out or last Inlet.read returned :closed
  }

  var chunk = List<u8>()
  loop {
    match inlet.read(edit chunk, stream.timeout) {
      :ok(_) => deliver_chunk(stream, edit inlet, edit decoder, chunk)
      :closed => return :closed
      :malformed => return :broken
      :timed_out => return :silent
      :canceled => return read_remainder(stream, edit inlet, edit decoder)
    }

    is_idle_on_trial =
      Station.is_on_trial(stream.part) and not decoder.is_inside_frame() and inlet.is_quiet()
    if is_idle_on_trial { Station.end_trial(stream.part) }
    retries.reset()
  }
}

// Reads one connection to its end, and reports how it ended.
fn follow(stream: Stream, take connection: net.Conn, edit retries: backoff.Backoff) {
  // Any other ending may have lost input, and so it's in the totals.
  claim read_connection returned :stopped or Station.count(part: stream.part) called

  var decoder = wire.Decoder.new(stream.name, stream.max_payload)
  var inlet = Inlet.new(stream.part, stream.name, connection)
  ending = read_connection(stream, edit inlet, edit decoder, edit retries) catch problem {
    Ending.unreadable(problem)
  }

  _ = take inlet
  Station.lower_loan(stream.part, 0)
  Station.end_trial(stream.part)
  match ending {
    :stopped => {}
    :left_unread => Station.count(stream.part, :left_unread)
    else => Station.count(stream.part, :disconnects)
  }

  if ending is :unreadable(_) {
    Station.count(stream.part, :bad_headers)
  } else if decoder.is_inside_frame() {
    Station.count(stream.part, :cut_off)
  }

  match ending {
    :stopped => {}
    :left_unread => stream.log("still sending at the stop, so the rest was left unread")
    :closed => stream.log("the part closed the connection")
    :broken => stream.log("the connection broke")
    :unreadable(problem) => stream.log("{problem.message}, so the connection was dropped")
    :silent => {
      stream.log("silent for {stream.timeout}, so the connection was dropped")
      retries.reset()  // The detector may only be idle.
    }
  }
}

// Once another part has connected, keeps trying this one. Returns none at a cancel.
fn connect_after_another(peer: settings.Peer) -> net.Conn? {
  count = Station.connections_made()
  if not station.changed.wait_until(() => Station.connections_made() != count) { return none }

  while tasks.sleep(connect_interval) is :woke {
    return net.connect(peer.host, peer.port) catch _ { continue }
  }

  none
}

// If a host doesn't answer, the system asks it again only seconds later. So another part's answer
// begins a second try, beside the first, which may only be slow.
fn connect(peer: settings.Peer) -> net.Conn {
  var second: net.Conn? = none
  tasks.cancel_when_with(
    edit second,
    () => net.connect(peer.host, peer.port),
    connection => connection = connect_after_another(peer),
  ) catch e {
    take second else fail e
  }
}

// Keeps the stream connected until the task is canceled.
pub fn run(stream: Stream, peer: settings.Peer) {
  var retries = backoff.Backoff.new(Int.max_value(), first_retry_delay, longest_retry_delay)
  var is_in_outage = false
  loop {
    connection = tasks.limit_waits(stream.timeout, () => connect(peer)) catch e {
      if tasks.is_canceled() { return }
      if not is_in_outage { stream.log("can't connect, and will keep trying: {e}") }

      is_in_outage = true
      if tasks.sleep(connect_interval) is :woke { continue }
      return
    }

    stream.log("connected")

    // At a stop, the parts that have finished mustn't be waited for again.
    Station.connect(stream.part, ends_outage: is_in_outage and not tasks.is_canceled())
    is_in_outage = false
    follow(stream, connection, edit retries)
    Station.disconnect(stream.part)
    if not retries.wait() { return }
  }
}
