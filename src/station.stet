// The state that the streams' readers and the writer share. A reader offers fragments, and the
// events that close wait in the outbox until the writer has put them in the file.
import tasks
import ./assembler { Assembler, ClosedEvent }
import ./event { Fragment, Verdict }
import ./memory
import ./tally { Counter, Delay, Tally }

// Woken by every change that a reader or the writer may be waiting for.
pub const changed = tasks.Notify.new()

pub shared port Station = State {
  obstacle,
  admit,
  stop,
  take_outbox,
  release,
  abandon_output,
  has_outbox,
  is_stopped,
  count,
  add_delay,
  tally,
}

pub type State {
  assembler: Assembler,
  totals: Tally,
  outbox: List<ClosedEvent> = [],

  // The cost of the outbox, and of the events that the writer has taken and not yet released.
  unwritten_cost: Int = 0,
  has_stopped: Bool = false,
  has_output: Bool = true,
}

pub fn State.new(take assembler: Assembler, part_names: [Text]) -> State {
  State { assembler, totals: Tally.new(part_names) }
}

// Returns why a fragment has to wait, if it does.
// Admit a fragment only when this is none, with no wait in between. That's what bounds the outbox.
fn State.obstacle(self) -> Delay? {
  if @has_output and @unwritten_cost > memory.outbox_limit { :output } else { none }
}

fn State.post(edit self, take closed: List<ClosedEvent>) {
  for one in closed { @totals.count_event(one.reason) }
  if @has_output {
    @unwritten_cost += closed.sum(one => one.event.cost)
    @outbox.append(closed)
  }

  changed.wake_all()
}

table counter_for(verdict: Verdict) -> Counter {
  :accepted    => :accepted
  :repeated    => :repeated
  :conflicting => :conflicting
  :late        => :late
}

fn State.admit(edit self, take fragment: Fragment) {
  part = fragment.part
  outcome = @assembler.add(fragment)
  @totals.count(part, counter_for(outcome.verdict))
  @post(outcome.closed)
}

// Closes every open event. Call it once every reader has ended.
fn State.stop(edit self) {
  @has_stopped = true
  @post(@assembler.stop())
}

fn State.is_stopped(self) -> Bool { @has_stopped }

fn State.has_outbox(self) -> Bool { not @outbox.is_empty() }

fn State.take_outbox(edit self) -> List<ClosedEvent> { replace(edit @outbox, []) }

// Says that the writer has finished with events of this total cost.
fn State.release(edit self, cost: Int) {
  @unwritten_cost -= cost
  changed.wake_all()
}

// Says that the writer has failed, so that no reader waits for it.
fn State.abandon_output(edit self) {
  @has_output = false
  changed.wake_all()
}

fn State.count(edit self, part: Size, counter: Counter) { @totals.count(part, counter) }

fn State.add_delay(edit self, part: Size, delay: Delay, time: Duration) {
  @totals.add_delay(part, delay, time)
}

fn State.tally(self) -> Tally { @totals }
