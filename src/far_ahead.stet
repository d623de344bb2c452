// What becomes of a fragment that's more than --max-jump ahead. It may be a jump that the whole
// detector has made, the first after a gap in its own part's triggers, or a wrong number.
//
// `announce` raises a *doubt* about it, and its reader waits for as long as `jump_wait` gives a
// reason and the hold lasts. `end_jump_wait` then keeps the fragment in either of two cases, and
// otherwise drops it as a stray:
// - A second part has jumped too. jumps.stet finds that, and confirms the doubt.
// - It follows a gap. That takes *followers*, which are higher triggers that its own part sends
//   next, and a *witness*, which is another part that gets as far. doubt.stet weighs those.
//
// The followers are behind the waiting fragment in its stream, and the witness may itself be held
// for the waiting part. So readers that are waiting read ahead, and show `foresee` what's coming.
// A doubt's *outlook* says whether its own part has more to show just now.
//
// Waiting costs nothing until the doubt is *pressed*: another part is held for this one, or no part
// is left that could jump too. From then on, it lasts only while it could still prove to be a gap.
//
// The waiting part may have been given up earlier. The others could then run on during the wait,
// and make its next fragments late. So it's put on *trial*: it's waited for again, but only until
// its input runs dry.
part of station

pub type Trust = trusted | must_wait | stray

spec fn has_announced(earlier: State, state: State, part: Size, trigger: Trigger) -> Bool {
  state.pacing.parts[part].waiting == trigger
    and state.pacing.parts[part].passed == max(earlier.pacing.parts[part].passed, trigger - 1)
}

// Whether no event has closed, no deadline has moved, and no part has advanced or been given up.
spec fn has_moved_nothing(earlier: State, state: State) -> Bool {
  identical(state.assembler, earlier.assembler)
    and identical(state.outbox, earlier.outbox)
    and state.pacing.parts.size == earlier.pacing.parts.size
    and every part, progress in state.pacing.parts {
      was = earlier.pacing.parts[part]
      progress.passed == was.passed
        and progress.waiting == was.waiting
        and (was.is_lagging or not progress.is_lagging)
    }
}

// Says that a part has a fragment to admit. One that must wait is too far ahead, and goes to
// `end_jump_wait` next.
fn State.announce(edit self, part: Size, trigger: Trigger) -> Trust {
  claim result is :trusted or old @jumps.max_jump is not none
  claim @may_hold or result is not :must_wait
  claim if result is :stray { not @may_hold or (old @jumps).strays[part] is not none }
  claim @totals.has_risen(old @totals, part, :stray, if result is :stray { 1 } else { 0 })
  claim if result is :trusted {
    has_announced(old self, self, part, trigger)
  } else {
    has_moved_nothing(old self, self)
  }

  if @jumps.trust(part, trigger) {
    _ = @jumps.witness(part, trigger)
    @pacing.announce(part, trigger)
    changed.wake_all()
    :trusted
  } else if @may_hold and @jumps.raise_doubt(part, trigger, @pacing.parts[part].passed) {
    @pacing.begin_trial(part)
    changed.wake_all()
    :must_wait
  } else {
    @totals.count(part, :stray)
    :stray
  }
}

// Whether any part is left that could show a jump to be real.
fn State.can_confirm_jump(self) -> Bool {
  for part, progress in @pacing.parts {
    if not progress.is_lagging and not @jumps.is_in_doubt(part) { return true }
  }

  false
}

// Whether another part has a fragment that would be held for this one.
fn State.is_in_the_way(self, part: Size) -> Bool {
  @pacing.parts.any(other => {
    other.waiting is some(trigger)
      and not @assembler.window.is_closed(trigger)
      and @pacing.parts[part].passed < @newest_at_risk(trigger)
  })
}

// Whether a part's far-ahead fragment can't just wait to see if a second part jumps.
fn State.is_pressed(self, part: Size) -> Bool { @is_in_the_way(part) or not @can_confirm_jump() }

// Whether any other part is left that could reach this one's trigger.
fn State.has_witness_for(self, part: Size) -> Bool {
  for other, progress in @pacing.parts {
    if other != part and not progress.is_lagging { return true }
  }

  false
}

// Whether a doubt could still prove to be a gap. It's `:nearly` one if it has a witness, and lacks
// only a follower.
type GapChance = lost | possible | nearly

fn State.gap_chance(self, part: Size, doubt: Doubt) -> GapChance {
  if not doubt.may_be_gap() { return :lost }
  if doubt.is_reached and doubt.followers == 0 { return :nearly }
  if doubt.is_reached or @has_witness_for(part) { :possible } else { :lost }
}

// Returns how the builder itself keeps other parts from getting as far as this one, if it does.
fn State.delay_behind(self, part: Size) -> Delay? {
  if @outbox.cost() > memory.outbox_limit { return :output }

  passed = @pacing.parts[part].passed
  is_one_held = @pacing.parts.any(other => { other.waiting is some(trigger) and trigger <= passed })
  if is_one_held { :held } else { none }
}

// What a fragment that's too far ahead is waiting for. A part that the builder itself keeps waiting
// can't show that it has jumped too, so that time isn't counted.
pub table JumpWait | delay: Delay | is_counted: Bool {
  second_part      | :held        | true
  sign_of_gap      | :held        | true
  next_fragment    | :held        | true
  held_part        | :held        | false
  output           | :output      | false
}

table reason_to_wait(chance: GapChance, is_pressed: Bool, delay_behind: Delay?) -> JumpWait? {
  :lost   | true  | _             => none
  :nearly | _     | _             => :next_fragment
  _       | _     | some(:output) => :output
  _       | _     | some(_)       => :held_part
  _       | true  | none          => :sign_of_gap
  _       | false | none          => :second_part
}

// Returns none once the wait of a part's fragment that's too far ahead is over.
fn State.jump_wait(self, part: Size) -> JumpWait? {
  // A fragment is held for a part that's waiting only while that one may have had a gap.
  claim if result is not none
      and not (@jumps.doubts.get(part) is some(doubt) and doubt.may_be_gap()) {
    every other in @pacing.parts {
      if other.waiting is some(trigger) and @obstacle(trigger) is :held {
        not @pacing.parts[part].still_owes(@newest_at_risk(trigger))
      }
    }
  }

  // Even then the wait can't be part of a circle. It's either counted, or it's for the disk, or for
  // a fragment that isn't held for this part.
  claim if result is some(wait) and not wait.is_counted {
    @outbox.cost() > memory.outbox_limit or any other in @pacing.parts {
      other.waiting is some(trigger) and not @pacing.parts[part].still_owes(trigger)
    }
  }

  doubt = try @jumps.doubts.get(part)
  if doubt.is_settled() or @assembler.window.is_closed(doubt.trigger) { return none }

  reason_to_wait(@gap_chance(part, doubt), @is_pressed(part), @delay_behind(part))
}

// Announces the fragment if a second part has jumped too, or if it has come after a gap. Otherwise
// it's a stray, and this returns false.
fn State.end_jump_wait(edit self, part: Size, trigger: Trigger) -> Bool {
  claim result
    == ((old @jumps).doubts.get(part) is some(doubt)
      and (doubt.ruling is :confirmed or doubt.is_gap()))
  claim @totals.has_risen(old @totals, part, :stray, if result { 0 } else { 1 })
  claim if result {
    has_announced(old self, self, part, trigger)
  } else {
    has_moved_nothing(old self, self)
  }

  changed.wake_all()
  could_confirm_jump = @can_confirm_jump()
  if @jumps.end_doubt(part) {
    @pacing.announce(part, trigger)
    return true
  }

  // Parts that were all waiting give up together, or the rest would wait on for the first to go.
  if not could_confirm_jump { @jumps.dismiss_doubts() }
  @totals.count(part, :stray)
  false
}

fn State.doubt_count(self) -> Int { @jumps.doubts_raised }

// Whether a part's next triggers could help to tell a gap from wrong numbers.
fn State.needs_lookahead(self, part: Size) -> Bool {
  @jumps.doubts.any((waiter, doubt) => {
    if waiter != part { return doubt.needs_witness() }

    doubt.needs_followers()
      and (doubt.is_reached or @pacing.parts[part].is_lagging or @is_pressed(part))
  })
}

// Says that `foresee` will be given a part's next triggers from the first.
fn State.begin_scan(edit self, part: Size) { @jumps.recount(part) }

// Notes a trigger that a part has sent behind the fragment that it's waiting with.
fn State.foresee(edit self, part: Size, trigger: Trigger) {
  claim has_moved_nothing(old self, self)

  if @jumps.note_own(part, trigger) {
    @pacing.begin_trial(part)
    changed.wake_all()
  }

  // A part that's back is given a full hold for its next fragment.
  if @jumps.witness(part, trigger) {
    @hold_restart_count += 1
    changed.wake_all()
  }
}

// Says why a part's triggers can't be foreseen any further just now.
fn State.note_outlook(edit self, part: Size, outlook: Outlook) {
  @jumps.note_outlook(part, outlook)
  doubt = @jumps.doubts.get(part) else return

  // Its input has run dry, with nothing behind the fragment that could be made late.
  if doubt.followers == 0 and doubt.may_be_gap() { @pacing.end_trial(part) }
  changed.wake_all()
}

// Whether a fragment for `trigger` is held for a part that has more input, which the builder has
// read ahead. That part isn't to blame, so the time doesn't use up the hold.
fn State.is_held_for_lookahead(self, trigger: Trigger) -> Bool {
  at_risk = @newest_at_risk(trigger)
  for part, progress in @pacing.parts {
    if progress.is_lagging or progress.passed >= at_risk { continue }
    if @loans[part] > 0 or (@jumps.doubts.get(part)?.followers else 0) > 0 { return true }
  }

  false
}

fn State.is_on_trial(self, part: Size) -> Bool { @pacing.parts[part].is_on_trial }

// Says that a part on trial has nothing more to read.
fn State.end_trial(edit self, part: Size) {
  @pacing.end_trial(part)
  changed.wake_all()
}
