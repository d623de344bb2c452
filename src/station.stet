// The state that the streams' readers and the writer share. A reader offers fragments, and the
// events that close wait in the outbox until the writer has put them in the file.
part far_ahead

import tasks
import ./assembler { Assembler, ClosedEvent, are_distinct, holds, is_faithful, is_in_run }
import ./doubt { Doubt, Outlook }
import ./event { Fragment, Trigger, Verdict, empty_cost, payload_cost }
import ./jumps { JumpGuard }
import ./memory
import ./options { Options }
import ./outbox { Outbox }
import ./pacing { Pacing }
import ./tally { Counter, Delay, Tally }

// Woken by every change that a reader or the writer may be waiting for.
pub const changed = tasks.Notify.new()

pub shared port Station = State {
  // The run's start and end
  resume_after,
  has_reached_last,
  begin_stop,
  is_stopping,
  leave,
  stop,
  is_stopped,

  // Connections
  connect,
  disconnect,
  connections_made,

  // Fragments that are too far ahead, and reading ahead for them (far_ahead.stet)
  announce,
  jump_wait,
  end_jump_wait,
  doubt_count,
  needs_lookahead,
  begin_scan,
  foresee,
  note_outlook,
  is_held_for_lookahead,
  is_on_trial,
  end_trial,

  // A fragment's turn
  obstacle,
  expire_hold,
  hold_restarts,
  admit,

  // Memory for reading ahead
  raise_loan,
  lower_loan,

  // The outbox
  has_outbox,
  take_outbox,
  release,
  abandon_output,

  // The totals
  count,
  add_delay,
  tally,
}

pub type State {
  assembler: Assembler,
  jumps: JumpGuard,
  pacing: Pacing,
  connected: Set<Int> = Set(),
  connection_count: Int = 0,
  may_hold: Bool,

  // Each reader times its own hold, and begins it again when this count has changed. That's when a
  // hold expires, or a part is found to be back from a gap.
  hold_restart_count: Int = 0,
  memory_limit: Size,
  max_payload: Size,
  largest_event_cost: Int,

  // What each part has borrowed from the open events' budget, for input that it has read ahead.
  loans: List<Size>,
  totals: Tally,
  outbox: Outbox,
  has_begun_stop: Bool = false,
  has_stopped: Bool = false,
}
  // A stop or a jump can close every open event at once, so the two shares are bounded together.
  claim @assembler.open.cost + @outbox.waiting_cost + @outbox.taken_cost
    <= event_share(@assembler, @max_payload)
  claim event_share(@assembler, @max_payload)
      + @loans.sum()
      + memory.overhead(@assembler.open.part_count, @max_payload, @assembler.window.distance)
    <= @memory_limit
  claim @largest_event_cost >= empty_cost(@assembler.open.part_count) + payload_cost(@max_payload)

  // The writer is never given an event above the last trigger.
  claim every one in @outbox.waiting { is_in_run(one.trigger, @assembler.last_trigger) }
  claim every method { @assembler.last_trigger == old @assembler.last_trigger }

spec fn event_share(assembler: Assembler, max_payload: Size) -> Int {
  assembler.budget + memory.outbox_share(assembler.open.part_count, max_payload)
}

pub fn State.new(options: Options) -> State {
  claim if succeeds {
    result.memory_limit == options.memory.bytes
      and result.max_payload == options.max_fragment.bytes
      and result.assembler.open.part_count == options.streams.size
      and result.assembler.window.distance == options.distance
      and result.assembler.last_trigger == options.last_trigger
      and result.jumps.max_jump == options.jump_limit()
      and result.may_hold == (options.hold > 0s)
  }

  part_count = options.streams.size
  (memory_limit, max_payload) = (options.memory.bytes, options.max_fragment.bytes)
  budget = memory.event_budget(memory_limit, part_count, max_payload, options.distance)
  State {
    assembler: Assembler.new(part_count, options.distance, budget, options.last_trigger),
    jumps: JumpGuard.new(part_count, options.jump_limit()),
    pacing: Pacing.new(part_count),
    may_hold: options.hold > 0s,
    memory_limit,
    max_payload,
    largest_event_cost: memory.largest_event_cost(part_count, max_payload),
    loans: List<Size>.filled(part_count, 0),
    totals: Tally.new(options.part_names()),
    outbox: Outbox.new(),
  }
}

// Goes on from an earlier start, whose files reach this trigger. Call it before any reader runs.
fn State.resume_after(edit self, highest: Trigger) {
  claim every trigger: Trigger { @assembler.window.is_closed(trigger) == (trigger <= highest) }

  @assembler.resume_after(highest)
  @jumps.resume_after(highest)
  @pacing.resume_after(highest)
}

// If the whole detector was out, every part gets a fresh start. Otherwise the first one back could
// run on before those that were given up had connected.
fn State.connect(edit self, part: Size, ends_outage: Bool) {
  is_any_live = @connected.any(other => not @pacing.parts[other].is_lagging)
  if ends_outage and not is_any_live {
    @pacing.await_all()
    @jumps.forget_strays()
  }

  @connected.add(part)
  @connection_count += 1
  changed.wake_all()
}

fn State.disconnect(edit self, part: Size) { _ = @connected.swap_remove(part) }

fn State.connections_made(self) -> Int { @connection_count }

// Returns the newest trigger that a fragment for `trigger` could close while it's incomplete.
fn State.newest_at_risk(self, trigger: Trigger) -> Int {
  // This leaves room for the fragment's own event, and for the oldest one to be completed.
  has_room = @assembler.open.cost + 2 * @largest_event_cost <= @assembler.budget
  needs_no_room = @assembler.is_beyond(trigger)
  trigger - if has_room or needs_no_room { @assembler.window.distance } else { 1 }
}

// Returns why a fragment has to wait, if it does.
fn State.obstacle(self, trigger: Trigger) -> Delay? {
  claim (result is :output) == (@outbox.cost() > memory.outbox_limit)
  claim @may_hold or result is not :held

  // Streams can't wait for each other in a circle. A fragment is held only for a part that isn't
  // waiting, or that's waiting with a lower trigger.
  claim if result is :held {
    any progress in @pacing.parts {
      progress.still_owes(trigger - 1) and (progress.waiting else -1) < trigger
    }
  }

  if @outbox.cost() > memory.outbox_limit { return :output }
  if not @may_hold or @assembler.window.is_closed(trigger) { return none }
  if @pacing.is_awaited(@newest_at_risk(trigger)) { :held } else { none }
}

// Gives up on the parts that a fragment for `trigger` is held for.
fn State.expire_hold(edit self, trigger: Trigger) {
  // Afterward, it can only be held for parts that are waiting themselves. Those aren't given up.
  claim if @obstacle(trigger) is :held {
    any progress in @pacing.parts { progress.waiting is some(other) and other < trigger }
  }

  claim every part, progress in @pacing.parts {
    progress.waiting is none or progress == (old @pacing).parts[part]
  }

  @hold_restart_count += 1
  for part in @pacing.give_up_on(@newest_at_risk(trigger)) { @totals.count(part, :fell_behind) }
  changed.wake_all()
}

fn State.hold_restarts(self) -> Int { @hold_restart_count }

// Whether no event has changed or closed, and no deadline has moved.
spec fn has_kept_events(earlier: State, state: State) -> Bool {
  identical(state.assembler.open, earlier.assembler.open)
    and identical(state.assembler.window, earlier.assembler.window)
    and identical(state.outbox, earlier.outbox)
}

// Returns whether the part may keep input that costs this much in all. The open events are left
// room to double, so that it doesn't get them closed.
fn State.raise_loan(edit self, part: Size, total: Size) -> Bool {
  claim has_kept_events(old self, self)
  claim if result { @loans[part] >= total } else { identical(self, old self) }
  claim @assembler.budget >= old @assembler.budget
    or @assembler.budget >= 2 * @assembler.open.cost + @largest_event_cost

  extra = total - @loans[part]
  if extra <= 0 { return true }

  spare = @assembler.budget - 2 * @assembler.open.cost - @largest_event_cost
  if extra > spare or @outbox.cost() > memory.outbox_limit { return false }

  @assembler.set_budget(@assembler.budget - extra)
  @loans[part] = total
  true
}

// Gives back whatever the part has borrowed beyond this much.
fn State.lower_loan(edit self, part: Size, total: Size) {
  claim has_kept_events(old self, self)

  repaid = @loans[part] - total
  if repaid <= 0 { return }

  @assembler.set_budget(@assembler.budget + repaid)
  @loans[part] = total
  changed.wake_all()
}

fn State.begin_stop(edit self) { @has_begun_stop = true }

fn State.is_stopping(self) -> Bool { @has_begun_stop }

fn State.leave(edit self, part: Size) {
  @pacing.leave(part)
  changed.wake_all()
}

// Whether the outbox has kept what it had, and gained each event that has just closed, once.
spec fn has_posted(earlier: State, state: State) -> Bool {
  kept = earlier.outbox.waiting
  if state.outbox.is_abandoned { return earlier.outbox.is_abandoned }
  if state.outbox.waiting.size < kept.size { return false }

  posted = state.outbox.waiting[kept.size..]
  state.outbox.waiting[..kept.size] == kept
    and are_distinct(posted)
    and (every one in posted {
      not earlier.assembler.window.is_closed(one.trigger)
        and state.assembler.window.is_closed(one.trigger)
        and is_faithful(one, state.assembler.accepted)
    })
    and (every fragment in state.assembler.accepted {
      earlier.assembler.window.is_closed(fragment.trigger)
        or state.assembler.open.has(fragment.trigger)
        or holds(posted, fragment.trigger)
    })
}

fn post(edit outbox: Outbox, edit totals: Tally, take closed: List<ClosedEvent>) {
  for one in closed { totals.count_event(one.reason) }
  outbox.post(closed)
  changed.wake_all()
}

table counter_for(verdict: Verdict) -> Counter {
  :accepted    => :accepted
  :repeated    => :repeated
  :conflicting => :conflicting
  :late        => :late
  :beyond      => :beyond
}

// Returns the fragment if it has to wait. That test is here, and not left to the caller, since it's
// what bounds the outbox.
fn State.admit(edit self, take fragment: Fragment) -> Fragment? {
  require fragment.payload.size <= @max_payload
  claim (result is none) == ((old self).obstacle((old fragment).trigger) is none)
  claim if result is some(returned) { returned == old fragment and identical(self, old self) }
  claim if result is none { has_posted(old self, self) }
  claim if result is none and (old @assembler).verdict_on(old fragment) is :accepted {
    @assembler.accepted == old @assembler.accepted + [old fragment]
  }

  // Its part has then passed its trigger, and is no longer waiting.
  claim if result is none {
    progress = @pacing.parts[(old fragment).part]
    progress.waiting is none
      and progress.passed
        == max((old @pacing).parts[(old fragment).part].passed, (old fragment).trigger)
  }

  // With holding on, no deadline passes for a trigger that a part still owes.
  claim if @may_hold {
    every progress in old @pacing.parts, owed: Trigger {
      if progress.still_owes(owed) and @assembler.window.is_overdue(owed) {
        (old @assembler).window.is_overdue(owed)
      }
    }
  }

  // Nor does an event close for memory until every part has caught up with this fragment.
  claim if @may_hold
      and @outbox.waiting[old @outbox.waiting.size..].any(one => one.reason is :memory) {
    every progress in old @pacing.parts { not progress.still_owes((old fragment).trigger - 1) }
  }

  // A fragment that's let in is counted once, by what became of it.
  claim if result is none {
    counter = counter_for((old @assembler).verdict_on(old fragment))
    @totals.has_risen(old @totals, (old fragment).part, counter, 1)
  }

  // It's counted as beyond exactly when it's above the last trigger and isn't late.
  claim if result is none {
    @totals.has_risen(old @totals, (old fragment).part, :beyond, 1)
      == not (is_in_run((old fragment).trigger, @assembler.last_trigger)
        or (old @assembler).window.is_closed((old fragment).trigger))
  }

  (part, trigger) = (fragment.part, fragment.trigger)
  if @obstacle(trigger) is not none { return fragment }

  outcome = @assembler.add(fragment)
  is_in_time = outcome.verdict is :accepted | :beyond
  @pacing.note_admitted(part, trigger, is_in_time)
  @jumps.note_admitted(part, trigger, is_in_time)
  @totals.count(part, counter_for(outcome.verdict))
  spec is_beyond = outcome.verdict is :beyond
  post(edit @outbox, edit @totals, outcome.closed)

  // Without this, the claim about what's counted as beyond takes a long search.
  prove @totals.count_of(part, :beyond)
    == (old @totals).count_of(part, :beyond) + if is_beyond { 1 } else { 0 }
  none
}

fn State.has_reached_last(self) -> Bool {
  claim result
    == (@assembler.last_trigger is some(limit)
      and @assembler.window.is_closed(limit)
      and every trigger: Trigger { not @assembler.open.has(trigger) })

  // Ending now cuts no event short: every fragment that was accepted is in one that has closed.
  claim if result {
    every fragment in @assembler.accepted { @assembler.window.is_closed(fragment.trigger) }
  }

  @assembler.has_reached_last()
}

// Closes every open event. Call it once every reader has ended.
fn State.stop(edit self) {
  claim has_posted(old self, self) and every trigger: Trigger { not @assembler.open.has(trigger) }

  @has_stopped = true
  post(edit @outbox, edit @totals, @assembler.stop())
}

fn State.is_stopped(self) -> Bool { @has_stopped }

fn State.has_outbox(self) -> Bool { not @outbox.waiting.is_empty() }

fn State.take_outbox(edit self) -> List<ClosedEvent> {
  claim result == old @outbox.waiting and @outbox.waiting.is_empty()

  @outbox.take_all()
}

// Says that the writer has finished with the events that it took.
fn State.release(edit self) {
  claim @outbox.waiting == old @outbox.waiting and @outbox.is_abandoned == old @outbox.is_abandoned

  @outbox.release()
  changed.wake_all()
}

// Says that the writer has failed, so that no reader waits for it.
fn State.abandon_output(edit self) {
  @outbox.abandon()
  changed.wake_all()
}

fn State.count(edit self, part: Size, counter: Counter) {
  claim @totals.has_risen(old @totals, part, counter, 1)

  @totals.count(part, counter)
}

fn State.add_delay(edit self, part: Size, delay: Delay, time: Duration) {
  @totals.add_delay(part, delay, time)
}

fn State.tally(self) -> Tally { @totals }
