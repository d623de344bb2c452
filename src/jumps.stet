// Spots a stray trigger number. One that's far too high would otherwise pass the deadline of every
// event still to come.
import ./event { Trigger }

pub type MaxJump = Int where it >= 1

// The range of a part's latest triggers, since it last jumped.
data Stretch { low: Trigger, high: Trigger }

fn Stretch.is_near(self, trigger: Trigger, max_jump: MaxJump) -> Bool {
  @low - trigger <= max_jump and trigger - @high <= max_jump
}

fn stretch_after(latest: Stretch?, trigger: Trigger, max_jump: MaxJump) -> Stretch {
  if latest is some(stretch) and stretch.is_near(trigger, max_jump) {
    return Stretch { low: min(stretch.low, trigger), high: max(stretch.high, trigger) }
  }

  Stretch { low: trigger, high: trigger }
}

// A part is `:waiting` while it has a fragment that's too far ahead, until a second part jumps too.
// If that fragment is dropped, the part has `:strayed` there, until it sends one that's in time.
pub type Standing = sound | waiting(Trigger) | strayed(Trigger)

// `stretches` has each part's, stray or not, and `highest` is the highest trigger that's trusted.
pub type JumpGuard {
  pub readonly max_jump: MaxJump?,
  pub readonly standings: List<Standing>,
  stretches: List<Stretch?>,
  highest: Trigger? = none,
}

// With no `max_jump`, every number is trusted.
pub fn JumpGuard.new(part_count: Size, max_jump: MaxJump?) -> JumpGuard {
  JumpGuard {
    max_jump,
    standings: List.filled(part_count, Standing.sound),
    stretches: List<Stretch?>.filled(part_count, none),
  }
}

// Trusts the highest trigger of an earlier start, so that this one's first fragment can be a stray.
pub fn JumpGuard.resume_after(edit self, highest: Trigger) { @highest = highest }

// Notes a fragment's trigger, and returns whether the fragment may be used.
pub fn JumpGuard.trust(edit self, part: Size, trigger: Trigger) -> Bool {
  claim @max_jump == old @max_jump and (result or @max_jump is not none)

  max_jump = @max_jump else return true
  has_jumped = not (@stretches[part] is some(own) and own.is_near(trigger, max_jump))
  @stretches[part] = stretch_after(@stretches[part], trigger, max_jump)

  var highest = @highest else trigger
  if trigger - highest <= max_jump {
    @highest = max(highest, trigger)

    // A third part may have narrowed the gap since the first one jumped here.
    if has_jumped { @confirm_waits(trigger, 0) }
    return true
  }

  // In a real jump, as after an outage, a second part jumps too. The first may have run far ahead
  // by then, so its whole stretch is trusted. Creeping up to a stretch shows nothing, since that
  // also happens when one part's counter has slipped.
  for other, latest in @stretches {
    if other != part and latest is some(stretch) and stretch.is_near(trigger, max_jump) {
      highest = max(highest, stretch.high)
    }
  }

  if trigger - highest > max_jump { return false }

  highest = max(highest, trigger)
  @highest = highest
  @confirm_waits(highest, max_jump)
  true
}

// Trusts the waiting fragments that are at most `margin` beyond `reached`.
fn JumpGuard.confirm_waits(edit self, reached: Trigger, margin: Int) {
  for edit standing in @standings {
    if standing is :waiting(trigger) and trigger - reached <= margin {
      @highest = max(@highest else trigger, trigger)
      standing = :sound
    }
  }
}

// Call this for a fragment that isn't trusted. Returns whether it may wait. One that's below the
// part's stray may have come after a gap.
pub fn JumpGuard.begin_wait(edit self, part: Size, trigger: Trigger) -> Bool {
  if @standings[part] is :strayed(stray) and trigger >= stray { return false }
  @standings[part] = :waiting(trigger)
  true
}

// Makes the part's fragment a stray, if it has one that's still waiting.
pub fn JumpGuard.end_wait(edit self, part: Size) {
  if @standings[part] is :waiting(trigger) { @standings[part] = :strayed(trigger) }
}

// Trusts a waiting fragment that has come after a gap.
pub fn JumpGuard.confirm_gap(edit self, part: Size) { @standings[part] = :sound }

// The trigger after a gap is trusted for the other parts only now, when they've nearly reached it.
pub fn JumpGuard.note_admitted(edit self, part: Size, trigger: Trigger, is_in_time: Bool) {
  @highest = max(@highest else trigger, trigger)
  if is_in_time { @standings[part] = :sound }
}

// Lets the parts that have strayed wait again.
pub fn JumpGuard.forget_strays(edit self) {
  for edit standing in @standings {
    if standing is :strayed(_) { standing = :sound }
  }
}

test "one part can't jump alone, but two can" {
  var guard = JumpGuard.new(2, 10)
  expect guard.trust(0, 500) and guard.trust(0, 510) and guard.trust(1, 3)
  expect not guard.trust(0, 521) and not guard.trust(0, 9000) and not guard.trust(0, 9001)
  expect guard.trust(1, 9000) and guard.trust(0, 9002)
}

test "with no limit, any jump is trusted" {
  var guard = JumpGuard.new(1, none)
  expect guard.trust(0, 0) and guard.trust(0, Int.max_value())
}
