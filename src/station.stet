// The state that the streams' readers and the writer share. A reader offers fragments, and the
// events that close wait in the outbox until the writer has put them in the file.
import tasks
import ./assembler { Assembler, ClosedEvent }
import ./event { Fragment, Trigger, Verdict }
import ./jumps { JumpGuard }
import ./memory
import ./options { Options }
import ./pacing { Pacing }
import ./tally { Counter, Delay, Tally }

// Woken by every change that a reader or the writer may be waiting for.
pub const changed = tasks.Notify.new()

pub shared port Station = State {
  announce,
  obstacle,
  expire_hold,
  expired_holds,
  leave,
  admit,
  stop,
  take_outbox,
  release,
  abandon_output,
  has_outbox,
  is_stopped,
  count,
  add_delay,
  tally,
}

pub type State {
  assembler: Assembler,
  jumps: JumpGuard,
  pacing: Pacing,
  may_hold: Bool,
  expired_hold_count: Int = 0,
  largest_event_cost: Int,
  totals: Tally,
  outbox: List<ClosedEvent> = [],

  // The cost of the outbox, and of the events that the writer has taken and not yet released.
  unwritten_cost: Int = 0,
  has_stopped: Bool = false,
  has_output: Bool = true,
}

// `budget` is the memory for open events.
pub fn State.new(options: Options, budget: Size) -> State {
  part_count = options.streams.size
  State {
    assembler: Assembler.new(part_count, options.distance, budget),
    jumps: JumpGuard.new(part_count, options.max_jump),
    pacing: Pacing.new(part_count),
    may_hold: options.hold > 0s,
    largest_event_cost: memory.largest_event_cost(part_count, options.max_fragment.bytes),
    totals: Tally.new(options.part_names()),
  }
}

// Says that a part has a fragment to admit. Returns false if it has to be dropped as a stray.
fn State.announce(edit self, part: Size, trigger: Trigger) -> Bool {
  if not @jumps.trust(part, trigger) {
    @totals.count(part, :stray)
    return false
  }

  @pacing.announce(part, trigger)
  changed.wake_all()
  true
}

// Returns the newest trigger that a fragment for `trigger` could close while it's incomplete.
fn State.newest_at_risk(self, trigger: Trigger) -> Int {
  // This leaves room for the fragment's own event, and for the oldest one to be completed.
  has_room = @assembler.open.cost + 2 * @largest_event_cost <= @assembler.budget
  trigger - if has_room { @assembler.window.distance } else { 1 }
}

// Returns why a fragment has to wait, if it does. Admit one only when this is none, with no wait in
// between, since that's what bounds the outbox.
fn State.obstacle(self, trigger: Trigger) -> Delay? {
  if @has_output and @unwritten_cost > memory.outbox_limit { return :output }
  if not @may_hold or @assembler.window.is_closed(trigger) { return none }
  if @pacing.is_awaited(@newest_at_risk(trigger)) { :held } else { none }
}

// Gives up on the parts that a fragment for `trigger` is held for.
fn State.expire_hold(edit self, trigger: Trigger) {
  @expired_hold_count += 1
  for part in @pacing.give_up_on(@newest_at_risk(trigger)) { @totals.count(part, :fell_behind) }
  changed.wake_all()
}

fn State.expired_holds(self) -> Int { @expired_hold_count }

fn State.leave(edit self, part: Size) {
  @pacing.leave(part)
  changed.wake_all()
}

fn State.post(edit self, take closed: List<ClosedEvent>) {
  for one in closed { @totals.count_event(one.reason) }
  if @has_output {
    @unwritten_cost += closed.sum(one => one.event.cost)
    @outbox.append(closed)
  }

  changed.wake_all()
}

table counter_for(verdict: Verdict) -> Counter {
  :accepted    => :accepted
  :repeated    => :repeated
  :conflicting => :conflicting
  :late        => :late
}

fn State.admit(edit self, take fragment: Fragment) {
  (part, trigger) = (fragment.part, fragment.trigger)
  outcome = @assembler.add(fragment)
  @pacing.note_admitted(part, trigger, outcome.verdict is :accepted)
  @totals.count(part, counter_for(outcome.verdict))
  @post(outcome.closed)
}

// Closes every open event. Call it once every reader has ended.
fn State.stop(edit self) {
  @has_stopped = true
  @post(@assembler.stop())
}

fn State.is_stopped(self) -> Bool { @has_stopped }

fn State.has_outbox(self) -> Bool { not @outbox.is_empty() }

fn State.take_outbox(edit self) -> List<ClosedEvent> { replace(edit @outbox, []) }

// Says that the writer has finished with events of this total cost.
fn State.release(edit self, cost: Int) {
  @unwritten_cost -= cost
  changed.wake_all()
}

// Says that the writer has failed, so that no reader waits for it.
fn State.abandon_output(edit self) {
  @has_output = false
  changed.wake_all()
}

fn State.count(edit self, part: Size, counter: Counter) { @totals.count(part, counter) }

fn State.add_delay(edit self, part: Size, delay: Delay, time: Duration) {
  @totals.add_delay(part, delay, time)
}

fn State.tally(self) -> Tally { @totals }
