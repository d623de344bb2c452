// Spots a stray trigger number. One that's far too high would otherwise pass the deadline of every
// event still to come. far_ahead.stet says how this fits with the rest of a fragment's wait.
import ./doubt { Doubt, Outlook, Ruling }
import ./event { Trigger }

pub type MaxJump = Int where it >= 1

// The range of a part's latest triggers, since it last jumped.
data Stretch { low: Trigger, high: Trigger }

fn Stretch.is_near(self, trigger: Trigger, max_jump: MaxJump) -> Bool {
  @low - trigger <= max_jump and trigger - @high <= max_jump
}

fn stretch_after(latest: Stretch?, trigger: Trigger, max_jump: MaxJump) -> Stretch {
  if latest is some(stretch) and stretch.is_near(trigger, max_jump) {
    return Stretch { low: min(stretch.low, trigger), high: max(stretch.high, trigger) }
  }

  Stretch { low: trigger, high: trigger }
}

pub type JumpGuard {
  pub readonly max_jump: MaxJump?,

  // The highest trigger that's trusted.
  highest: Trigger? = none,

  // Each part's stretch, whether it's trusted or not.
  stretches: List<Stretch?>,

  // Each part's last trigger that waited in vain, until it sends one that's in time.
  pub readonly strays: List<Trigger?>,

  // The fragments that are waiting as too far ahead, by their parts.
  pub readonly doubts: Map<Size, Doubt> = Map(),

  // A new doubt knows nothing of the triggers that were foreseen before it. A reader tells by this
  // count that it has to show them again.
  pub readonly doubts_raised: Int = 0,
}

// With no `max_jump`, every number is trusted.
pub fn JumpGuard.new(part_count: Size, max_jump: MaxJump?) -> JumpGuard {
  JumpGuard {
    max_jump,
    stretches: List<Stretch?>.filled(part_count, none),
    strays: List<Trigger?>.filled(part_count, none),
  }
}

// Trusts the highest trigger of an earlier start, so that this one's first fragment can be a stray.
pub fn JumpGuard.resume_after(edit self, highest: Trigger) { @highest = highest }

// Notes a fragment's trigger, and returns whether the fragment may be used.
pub fn JumpGuard.trust(edit self, part: Size, trigger: Trigger) -> Bool {
  claim @max_jump == old @max_jump and (result or @max_jump is not none)

  max_jump = @max_jump else return true
  has_jumped = not (@stretches[part] is some(own) and own.is_near(trigger, max_jump))
  @stretches[part] = stretch_after(@stretches[part], trigger, max_jump)

  var highest = @highest else trigger
  if trigger - highest <= max_jump {
    @highest = max(highest, trigger)

    // A third part may have narrowed the gap since the first one jumped here.
    if has_jumped { @confirm_doubts(trigger, 0) }
    return true
  }

  // In a real jump, as after an outage, a second part jumps too. The first may have run far ahead
  // by then, so its whole stretch is trusted. Creeping up to a stretch shows nothing, since that
  // also happens when one part's counter has slipped.
  for other, latest in @stretches {
    if other != part and latest is some(stretch) and stretch.is_near(trigger, max_jump) {
      highest = max(highest, stretch.high)
    }
  }

  if trigger - highest > max_jump { return false }

  highest = max(highest, trigger)
  @highest = highest
  @confirm_doubts(highest, max_jump)
  true
}

// Trusts the waiting fragments that are at most `margin` beyond `reached`.
fn JumpGuard.confirm_doubts(edit self, reached: Trigger, margin: Int) {
  for _, edit doubt in @doubts {
    if doubt.ruling is :open and doubt.trigger - reached <= margin {
      @highest = max(@highest else doubt.trigger, doubt.trigger)
      doubt.rule(:confirmed)
    }
  }
}

// Call this for a fragment that isn't trusted, whose part had `passed` an earlier trigger. Returns
// whether it may wait. One that's below the part's stray may have come after a gap.
pub fn JumpGuard.raise_doubt(edit self, part: Size, trigger: Trigger, passed: Int) -> Bool {
  if @strays[part] is some(stray) and trigger >= stray { return false }

  @strays[part] = none
  @doubts[part] = Doubt.new(trigger, passed)
  @doubts_raised += 1
  true
}

pub fn JumpGuard.is_in_doubt(self, part: Size) -> Bool { @doubts.get(part)?.ruling == Ruling.open }

// Ends the wait of a part's fragment, and returns whether it may be used. Otherwise it's a stray.
pub fn JumpGuard.end_doubt(edit self, part: Size) -> Bool {
  doubt = @doubts.swap_remove(part) else panic("the part has a fragment waiting")
  if doubt.ruling is :confirmed or doubt.is_gap() { return true }

  @strays[part] = doubt.trigger
  false
}

// Gives up on the waiting fragments that only a second part's jump could save.
pub fn JumpGuard.dismiss_doubts(edit self) {
  for _, edit doubt in @doubts {
    if not doubt.may_be_gap() { doubt.rule(:dismissed) }
  }
}

// Shows a part's trigger to the other parts' doubts. Returns whether it's the first witness of one.
pub fn JumpGuard.witness(edit self, part: Size, trigger: Trigger) -> Bool {
  max_jump = @max_jump else return false
  var is_first = false
  for waiter, edit doubt in @doubts {
    if waiter != part and not doubt.is_reached {
      doubt.note_other(trigger, max_jump)
      is_first = is_first or doubt.is_reached
    }
  }

  is_first
}

// Shows a part's trigger to its own doubt. Returns false if it has none.
pub fn JumpGuard.note_own(edit self, part: Size, trigger: Trigger) -> Bool {
  edit doubt = @doubts.get(part) else return false
  doubt.note_own(trigger)
  true
}

pub fn JumpGuard.note_outlook(edit self, part: Size, outlook: Outlook) {
  if edit @doubts.get(part) is some(doubt) { doubt.note_outlook(outlook) }
}

pub fn JumpGuard.recount(edit self, part: Size) {
  if edit @doubts.get(part) is some(doubt) { doubt.recount() }
}

// The trigger after a gap is trusted for the other parts only now, when they've nearly reached it.
pub fn JumpGuard.note_admitted(edit self, part: Size, trigger: Trigger, is_in_time: Bool) {
  @highest = max(@highest else trigger, trigger)
  if is_in_time { @strays[part] = none }
}

// Lets the parts that have strayed wait again.
pub fn JumpGuard.forget_strays(edit self) {
  for edit stray in @strays { stray = none }
}

test "one part can't jump alone, but two can" {
  var guard = JumpGuard.new(2, 10)
  expect guard.trust(0, 500) and guard.trust(0, 510) and guard.trust(1, 3)
  expect not guard.trust(0, 521) and not guard.trust(0, 9000) and not guard.trust(0, 9001)
  expect guard.trust(1, 9000) and guard.trust(0, 9002)
}

test "with no limit, any jump is trusted" {
  var guard = JumpGuard.new(1, none)
  expect guard.trust(0, 0) and guard.trust(0, Int.max_value())
}
