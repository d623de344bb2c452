// Tells a gap in a part's triggers from wrong numbers, by what the parts send next.
// far_ahead.stet says how this fits with the rest of a fragment's wait.
import ./event { Trigger }
import ./jumps { MaxJump }

// How far a part's input has been looked at. If it's `:dry`, that's all that has arrived. If it's
// `:blind`, there's no room for more, or the connection has ended.
pub type Outlook = partial | dry | blind

// What the other parts' own fragments have decided. A doubt is `:confirmed` if a second part has
// jumped too, and `:dismissed` if none is left that could. It's kept until its reader wakes.
pub type Ruling = open | confirmed | dismissed

// What's known of a fragment that's waiting as too far ahead. Its part had `passed` an earlier
// trigger, and has since sent `followers` higher ones. It `is_reached` once it has a witness.
pub type Doubt {
  pub readonly trigger: Trigger,
  pub readonly passed: Int,
  pub readonly followers: Size = 0,
  pub readonly has_fallen_back: Bool = false,
  pub readonly is_reached: Bool = false,
  pub readonly outlook: Outlook = :partial,
  pub readonly ruling: Ruling = :open,
}

pub fn Doubt.new(trigger: Trigger, passed: Int) -> Doubt {
  claim result.followers == 0 and not result.is_reached

  Doubt { trigger, passed }
}

// Its part goes on in order from it, and another part has sent it too.
pub fn Doubt.is_gap(self) -> Bool { @is_reached and @followers > 0 and not @has_fallen_back }

pub fn Doubt.may_be_gap(self) -> Bool {
  not @has_fallen_back and (@followers > 0 or @outlook is not :blind)
}

// If wrong numbers stand for the triggers that were skipped, those are used up after as many
// fragments, and the part can't fall back to one.
pub fn Doubt.needs_followers(self) -> Bool { @may_be_gap() and @followers < @trigger - 1 - @passed }

// The other parts are looked at only once a first look at this one has left the question open.
pub fn Doubt.needs_witness(self) -> Bool {
  @may_be_gap() and not @is_reached and (@followers > 0 or @outlook is :dry)
}

// Whether it's been ruled on, or is a gap and nothing that has arrived could still show otherwise.
pub fn Doubt.is_settled(self) -> Bool {
  @ruling is not :open or (@is_gap() and (@outlook is not :partial or not @needs_followers()))
}

// Only the first ruling counts.
pub fn Doubt.rule(edit self, ruling: Ruling) {
  if @ruling is :open { @ruling = ruling }
}

// Notes a later trigger of its own part's. A replay of an earlier one shows nothing.
pub fn Doubt.note_own(edit self, trigger: Trigger) {
  claim @followers <= old @followers + if trigger > @trigger { 1 } else { 0 }
  claim @is_reached == old @is_reached
  claim if (old self).needs_followers() and @passed < trigger < @trigger { not @may_be_gap() }

  if not @needs_followers() { return }

  @outlook = :partial
  if trigger > @trigger {
    @followers += 1
  } else if @passed < trigger < @trigger {
    @has_fallen_back = true
  }
}

// Notes another part's trigger. That part may have skipped just this one, so a near one will do.
pub fn Doubt.note_other(edit self, trigger: Trigger, max_jump: MaxJump) {
  claim @is_reached == (old @is_reached or @trigger <= trigger <= @trigger + max_jump)
  claim @followers == old @followers and @has_fallen_back == old @has_fallen_back

  if 0 <= trigger - @trigger <= max_jump { @is_reached = true }
}

pub fn Doubt.note_outlook(edit self, outlook: Outlook) { @outlook = outlook }

// Call this before its part's input is looked at again from the start.
pub fn Doubt.recount(edit self) { (@followers, @outlook) = (0, :partial) }

// A part has gone from 10 to 20, and these are its next triggers and another part's.
fn is_gap_after(own: [Trigger], others: [Trigger]) -> Bool {
  var doubt = Doubt.new(20, 10)
  for trigger in own { doubt.note_own(trigger) }
  for trigger in others { doubt.note_other(trigger, 5) }
  doubt.is_gap()
}

test "a gap needs its part to go on in order, and another part to get there" {
  expect is_gap_after([21], [20]) and is_gap_after([10, 20, 1000], [25])
  expect not is_gap_after([], [20]) and not is_gap_after([20, 10], [20])
  expect not is_gap_after([21], [19, 26])
}

test "a part that falls back to a trigger that it skipped had wrong numbers" {
  expect not is_gap_after([11, 21], [20]) and not is_gap_after([21, 22, 19], [20])
  expect not is_gap_after([21, 22, 23, 24, 25, 26, 27, 28, 19], [20])
  expect is_gap_after([21, 22, 23, 24, 25, 26, 27, 28, 29, 19], [20])
}
