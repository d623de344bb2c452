// Tracks how far each stream has got, so that one that's ahead can wait for the others. Without
// that, the order in which the streams happen to be read could make a healthy part's fragments
// late.
import ./event { Trigger }

// `passed` is the highest trigger that the part has sent or skipped, and is -1 at first. A lagging
// part has already been waited for in vain. `waiting` is the trigger of a fragment that's been
// announced and isn't admitted yet. A part that's on trial is only waited for while it has input.
pub data Progress {
  passed: Int = -1,
  is_lagging: Bool = false,
  is_on_trial: Bool = false,
  waiting: Trigger? = none,
}

// Whether the part is worth waiting for, and has yet to pass this trigger.
pub spec fn Progress.still_owes(self, trigger: Int) -> Bool {
  not @is_lagging and @passed < trigger
}

pub type Pacing { pub readonly parts: List<Progress> }
  claim every progress in @parts {
    if progress.waiting is some(trigger) { progress.passed >= trigger - 1 }
  }

spec fn changes_only(part: Size, earlier: [Progress], parts: [Progress]) -> Bool {
  parts.size == earlier.size
    and every other in 0..parts.size { other == part or parts[other] == earlier[other] }
}

pub fn Pacing.new(part_count: Size) -> Pacing {
  claim result.parts.size == part_count
    and every progress in result.parts { progress.still_owes(0) }

  Pacing { parts: List.filled(part_count, Progress {}) }
}

// No part owes a trigger that an earlier start has closed.
pub fn Pacing.resume_after(edit self, highest: Trigger) {
  for edit progress in @parts { progress.passed = max(progress.passed, highest) }
}

// Call this before a fragment waits. Nobody then waits for its part to send an earlier trigger, so
// the stream that's furthest behind is always free to go on.
pub fn Pacing.announce(edit self, part: Size, trigger: Trigger) {
  claim changes_only(part, old @parts, @parts)
  claim @parts[part] == Progress {
    ..old @parts[part],
    passed: max(old @parts[part].passed, trigger - 1),
    waiting: trigger,
  }

  edit progress = @parts[part]
  progress.passed = max(progress.passed, trigger - 1)
  progress.waiting = trigger
}

// A part whose fragment was in time has caught up.
pub fn Pacing.note_admitted(edit self, part: Size, trigger: Trigger, is_in_time: Bool) {
  claim changes_only(part, old @parts, @parts)
  claim @parts[part] == Progress {
    passed: max(old @parts[part].passed, trigger),
    is_lagging: old @parts[part].is_lagging and not is_in_time,
    is_on_trial: old @parts[part].is_on_trial and not is_in_time,
  }

  edit progress = @parts[part]
  progress.passed = max(progress.passed, trigger)
  progress.waiting = none
  if is_in_time { (progress.is_lagging, progress.is_on_trial) = (false, false) }
}

// Call this before the builder stops reading a part that may be lagging. Otherwise the others could
// run on meanwhile, and make fragments late that it had sent in time.
pub fn Pacing.begin_trial(edit self, part: Size) {
  edit progress = @parts[part]
  if progress.is_lagging { (progress.is_lagging, progress.is_on_trial) = (false, true) }
}

pub fn Pacing.end_trial(edit self, part: Size) {
  edit progress = @parts[part]
  if progress.is_on_trial { (progress.is_lagging, progress.is_on_trial) = (true, false) }
}

// Waits for every part again, even those that were given up.
pub fn Pacing.await_all(edit self) {
  for edit progress in @parts { (progress.is_lagging, progress.is_on_trial) = (false, false) }
}

// Stops waiting for a part whose reader has ended.
pub fn Pacing.leave(edit self, part: Size) { @parts[part].is_lagging = true }

// Whether a part that's worth waiting for has yet to pass this trigger.
pub fn Pacing.is_awaited(self, trigger: Int) -> Bool {
  @parts.any(progress => not progress.is_lagging and progress.passed < trigger)
}

// Stops waiting for the parts that have yet to pass this trigger, and returns them. A part that's
// waiting itself isn't to blame, and is spared.
pub fn Pacing.give_up_on(edit self, trigger: Int) -> List<Size> {
  claim @parts.size == old @parts.size
  claim every part, earlier in old @parts {
    is_to_blame = earlier.still_owes(trigger) and earlier.waiting is none
    result.has(part) == is_to_blame
      and @parts[part] == Progress { ..earlier, is_lagging: earlier.is_lagging or is_to_blame }
  }

  var given_up = List<Size>()
  for part, edit progress in @parts {
    if not progress.is_lagging and progress.waiting is none and progress.passed < trigger {
      progress.is_lagging = true
      given_up.push(part)
    }
  }

  given_up
}

test "the stream that's furthest behind never waits" (triggers: List<Trigger>) {
  var pacing = Pacing.new(triggers.size)
  for part, trigger in triggers { pacing.announce(part, trigger) }
  lowest = triggers.min() else return
  expect not pacing.is_awaited(lowest - 1) and pacing.is_awaited(lowest)
}

test "a lagging part isn't waited for again until it has caught up" {
  var pacing = Pacing.new(2)
  pacing.note_admitted(0, 100, true)
  expect pacing.give_up_on(90) == [1]
  pacing.note_admitted(1, 5, false)
  expect not pacing.is_awaited(90)
  pacing.note_admitted(1, 85, true)
  expect pacing.is_awaited(90)
}
