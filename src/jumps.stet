// Spots a stray trigger number. One that's far too high would otherwise pass the deadline of every
// event still to come.
import ./event { Trigger }

pub type MaxJump = Int where it >= 1

// The range of a part's latest triggers, since it last jumped.
data Stretch { low: Trigger, high: Trigger }

fn Stretch.is_near(self, trigger: Trigger, max_jump: MaxJump) -> Bool {
  @low - trigger <= max_jump and trigger - @high <= max_jump
}

fn stretch_after(latest: Stretch?, trigger: Trigger, max_jump: MaxJump) -> Stretch {
  if latest is some(stretch) and stretch.is_near(trigger, max_jump) {
    return Stretch { low: min(stretch.low, trigger), high: max(stretch.high, trigger) }
  }

  Stretch { low: trigger, high: trigger }
}

// `stretches` has each part's, stray or not, and `highest` is the highest trigger that's trusted.
pub type JumpGuard {
  pub readonly max_jump: MaxJump?,
  stretches: List<Stretch?>,
  highest: Trigger? = none,
}

// With no `max_jump`, every number is trusted.
pub fn JumpGuard.new(part_count: Size, max_jump: MaxJump?) -> JumpGuard {
  JumpGuard { max_jump, stretches: List<Stretch?>.filled(part_count, none) }
}

// Notes a fragment's trigger, and returns whether the fragment may be used.
pub fn JumpGuard.trust(edit self, part: Size, trigger: Trigger) -> Bool {
  claim @max_jump == old @max_jump and (result or @max_jump is not none)

  max_jump = @max_jump else return true
  @stretches[part] = stretch_after(@stretches[part], trigger, max_jump)

  // In a real jump, as after an outage, a second part jumps too. The first may have run far ahead
  // by then, so its whole stretch is trusted. Creeping up to a stretch shows nothing, since that
  // also happens when one part's counter has slipped.
  var highest = @highest else trigger
  if trigger - highest > max_jump {
    for other, latest in @stretches {
      if other != part and latest is some(stretch) and stretch.is_near(trigger, max_jump) {
        highest = max(highest, stretch.high)
      }
    }
  }

  is_trusted = trigger - highest <= max_jump
  @highest = if is_trusted { max(highest, trigger) } else { highest }
  is_trusted
}

test "one part can't jump alone, but two can" {
  var guard = JumpGuard.new(2, 10)
  expect guard.trust(0, 500) and guard.trust(0, 510) and guard.trust(1, 3)
  expect not guard.trust(0, 521) and not guard.trust(0, 9000) and not guard.trust(0, 9001)
  expect guard.trust(1, 9000) and guard.trust(0, 9002)
}

test "with no limit, any jump is trusted" {
  var guard = JumpGuard.new(1, none)
  expect guard.trust(0, 0) and guard.trust(0, Int.max_value())
}
