// Spots a stray trigger number. One that's far too high would otherwise pass the deadline of every
// event still to come.
import ./event { Trigger }

pub type MaxJump = Int where it >= 1

// `latest` has each part's last trigger, stray or not, and `highest` is the highest that was
// trusted.
pub type JumpGuard { max_jump: MaxJump?, latest: List<Trigger?>, highest: Trigger? = none }

// With no `max_jump`, every number is trusted.
pub fn JumpGuard.new(part_count: Size, max_jump: MaxJump?) -> JumpGuard {
  JumpGuard { max_jump, latest: List<Trigger?>.filled(part_count, none) }
}

fn JumpGuard.is_stray(self, part: Size, trigger: Trigger) -> Bool {
  (some(max_jump), some(highest)) = (@max_jump, @highest) else return false
  if trigger - highest <= max_jump { return false }

  // A real jump, as after an outage, shows on a second stream too.
  for other, latest in @latest {
    if other != part and latest is some(seen) and (trigger - seen).abs() <= max_jump {
      return false
    }
  }

  true
}

// Notes a fragment's trigger, and returns whether the fragment may be used.
pub fn JumpGuard.trust(edit self, part: Size, trigger: Trigger) -> Bool {
  @latest[part] = trigger
  if @is_stray(part, trigger) { return false }
  @highest = max(@highest else trigger, trigger)
  true
}

test "one part can't jump alone, but two can" {
  var guard = JumpGuard.new(2, 10)
  expect guard.trust(0, 500) and guard.trust(0, 510) and guard.trust(1, 3)
  expect not guard.trust(0, 521) and not guard.trust(0, 9000) and not guard.trust(0, 9001)
  expect guard.trust(1, 9000) and guard.trust(0, 9002)
}

test "with no limit, any jump is trusted" {
  var guard = JumpGuard.new(1, none)
  expect guard.trust(0, 0) and guard.trust(0, Int.max_value())
}
