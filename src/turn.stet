// Hands a fragment to the station, once it's trusted and its turn has come. Its stream isn't
// delivered any further until then.
import tasks
import ./event { Fragment, Trigger }
import ./inlet { Inlet }
import ./station { JumpWait, Station }
import ./stream { quiet_time, remainder_time }
import ./tally { Delay }

// A long wait is counted in slices, so that it's reported while it lasts.
const wait_slice = 50ms

// Waits for up to `slice`, or until the station has changed so. Meanwhile it looks ahead if the
// station needs that.
fn wait_for_change(
  edit inlet: Inlet,
  slice: Duration,
  has_changed: concurrent nonblocking fn() -> Bool,
) {
  part = inlet.stream.part
  if not Station.needs_lookahead(part) {
    _ = station.changed.wait_until(slice, () => has_changed() or Station.needs_lookahead(part))
    return
  }

  // A new doubt ends this wait, so that the next one shows the input again from its start.
  doubt_count = Station.doubt_count()
  tasks.cancel_when(
    () => inlet.look_ahead(),
    () => {
      _ = station.changed.wait_until(
        slice,
        () => has_changed() or Station.doubt_count() != doubt_count,
      )
    },
  )
}

// Waits for up to one slice, and reports the time as this delay. If it's counted, it also comes out
// of `time_left`.
fn wait_a_slice(
  edit inlet: Inlet,
  delay: Delay,
  is_counted: Bool,
  edit time_left: Duration,
  has_changed: concurrent nonblocking fn() -> Bool,
) {
  slice = if is_counted { min(wait_slice, time_left) } else { wait_slice }
  start = Clock.monotonic()
  wait_for_change(edit inlet, slice, has_changed)
  waited = Clock.monotonic() - start
  Station.add_delay(inlet.stream.part, delay, waited)

  // If this process was paused, the other parts had no chance to catch up in that time.
  if is_counted { time_left -= min(waited, slice) }
}

// Waits until the station has no obstacle to a fragment for this trigger.
fn wait_for_turn(edit inlet: Inlet, trigger: Trigger) {
  var hold_left = inlet.stream.hold, restarts = Station.hold_restarts()
  while Station.obstacle(trigger) is some(delay) {
    // When any hold expires, the parts that it held up get a full hold's time to catch up.
    if Station.hold_restarts() != restarts {
      (hold_left, restarts) = (inlet.stream.hold, Station.hold_restarts())
    }

    uses_hold = delay is :held and not Station.is_held_for_lookahead(trigger)
    if uses_hold and hold_left <= 0s {
      Station.expire_hold(trigger)
      continue
    }

    wait_a_slice(edit inlet, delay, uses_hold, edit hold_left, () => {
      Station.obstacle(trigger) != delay
    })
  }
}

// At a stop, parts that wait for each other's input can't end the wait by finishing.
table limit_at_stop(reason: JumpWait) -> Duration {
  :sign_of_gap                          => remainder_time
  :next_fragment                        => quiet_time
  :second_part or :held_part or :output => forever
}

// Gives a far-ahead fragment up to the hold to prove to be a jump or a gap. Once it lacks only its
// part's next fragment, that has until the timeout to come.
fn wait_while_in_doubt(edit inlet: Inlet) {
  claim Station.expire_hold never called

  inlet.show_what_is_read()
  part = inlet.stream.part
  var hold_left = inlet.stream.hold, silence_left = inlet.stream.timeout
  while Station.jump_wait(part) is some(reason) {
    edit left = if reason is :next_fragment { silence_left } else { hold_left }
    if Station.is_stopping() { left = min(left, limit_at_stop(reason)) }
    if left <= 0s { return }

    wait_a_slice(edit inlet, reason.delay, reason.is_counted, edit left, () => {
      Station.jump_wait(part) != reason
    })
  }
}

// Announces a fragment, and returns false if it's a stray.
fn announce(edit inlet: Inlet, part: Size, trigger: Trigger) -> Bool {
  claim Station.announce.calls.size == 1
  claim before Station.announce(own, number) { own == part and number == trigger }
  claim before Station.end_jump_wait(own, number) { own == part and number == trigger }
  claim Station.end_jump_wait.calls.size == if Station.announce returned :must_wait { 1 } else { 0 }
  claim result == (Station.announce returned :trusted or Station.end_jump_wait returned true)

  match Station.announce(part, trigger) {
    :trusted => true
    :stray => false
    :must_wait => {
      wait_while_in_doubt(edit inlet)
      Station.end_jump_wait(part, trigger)
    }
  }
}

pub fn deliver(edit inlet: Inlet, take fragment: Fragment) {
  // The station counts a fragment when it calls it a stray, or when it lets it in.
  claim announce.calls.size == 1 and Station.announce.calls.size == 1
  claim before announce(_, part, trigger) {
    part == (old fragment).part and trigger == (old fragment).trigger
  }

  claim before Station.admit(_) { announce returned true and not Station.admit returned none }
  claim announce returned false or Station.admit returned none
  claim Station.count never called

  if not announce(edit inlet, fragment.part, fragment.trigger) { return }

  var pending = fragment
  while take Station.admit(pending) is some(returned) {
    wait_for_turn(edit inlet, returned.trigger)
    pending = returned
  }
}
