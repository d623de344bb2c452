// Tracks how far each stream has got, so that one that's ahead can wait for the others. Without
// that, the order in which the streams happen to be read could make a healthy part's fragments
// late.
import ./event { Trigger }

// `passed` is the highest trigger that the part has sent or skipped, and is -1 at first. A lagging
// part has already been waited for in vain. A waiting part has announced a fragment that isn't
// admitted yet.
data Progress { passed: Int = -1, is_lagging: Bool = false, is_waiting: Bool = false }

pub type Pacing { parts: List<Progress> }

pub fn Pacing.new(part_count: Size) -> Pacing {
  Pacing { parts: List.filled(part_count, Progress {}) }
}

// Call this before a fragment waits. Nobody then waits for its part to send an earlier trigger, so
// the stream that's furthest behind is always free to go on.
pub fn Pacing.announce(edit self, part: Size, trigger: Trigger) {
  edit progress = @parts[part]
  progress.passed = max(progress.passed, trigger - 1)
  progress.is_waiting = true
}

// A part whose fragment was in time has caught up.
pub fn Pacing.note_admitted(edit self, part: Size, trigger: Trigger, is_in_time: Bool) {
  edit progress = @parts[part]
  progress.passed = max(progress.passed, trigger)
  progress.is_waiting = false
  if is_in_time { progress.is_lagging = false }
}

// Stops waiting for a part whose reader has ended.
pub fn Pacing.leave(edit self, part: Size) { @parts[part].is_lagging = true }

// Whether a part that's worth waiting for has yet to pass this trigger.
pub fn Pacing.is_awaited(self, trigger: Int) -> Bool {
  @parts.any(progress => not progress.is_lagging and progress.passed < trigger)
}

// Stops waiting for the parts that have yet to pass this trigger, and returns them. A part that's
// waiting itself isn't to blame, and is spared.
pub fn Pacing.give_up_on(edit self, trigger: Int) -> List<Size> {
  var given_up = List<Size>()
  for part, edit progress in @parts {
    if not (progress.is_lagging or progress.is_waiting) and progress.passed < trigger {
      progress.is_lagging = true
      given_up.push(part)
    }
  }

  given_up
}

test "the stream that's furthest behind never waits" (triggers: List<Trigger>) {
  var pacing = Pacing.new(triggers.size)
  for part, trigger in triggers { pacing.announce(part, trigger) }
  lowest = triggers.min() else return
  expect not pacing.is_awaited(lowest - 1) and pacing.is_awaited(lowest)
}

test "a lagging part isn't waited for again until it has caught up" {
  var pacing = Pacing.new(2)
  pacing.note_admitted(0, 100, true)
  expect pacing.give_up_on(90) == [1]
  pacing.note_admitted(1, 5, false)
  expect not pacing.is_awaited(90)
  pacing.note_admitted(1, 85, true)
  expect pacing.is_awaited(90)
}
