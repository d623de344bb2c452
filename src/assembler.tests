import random
import ./event { Slot, empty_cost, payload_cost }
import ./payload { Payload }

const plenty = 1 << 30

fn fragment(part: Size, trigger: Trigger, payload: Str = "x") -> Fragment {
  Fragment { part, trigger, payload: Payload.of(payload) }
}

fn closings(closed: [ClosedEvent]) -> List<(Int, Reason)> {
  closed.map(one => (Int(one.trigger), one.reason))
}

test "a complete event closes at once, even while an older one is open" {
  var assembler = Assembler.new(2, 10, plenty)
  expect assembler.add(fragment(0, 1)).closed.is_empty()
  expect assembler.add(fragment(0, 2)).closed.is_empty()
  expect closings(assembler.add(fragment(1, 2)).closed) == [(2, :complete)]
  expect closings(assembler.stop()) == [(1, :stop)]
}

test "an incomplete event closes exactly at the distance" {
  var assembler = Assembler.new(2, 3, plenty)
  _ = assembler.add(fragment(0, 10))
  expect assembler.add(fragment(0, 12)).closed.is_empty()
  expect closings(assembler.add(fragment(0, 13)).closed) == [(10, :deadline)]
}

test "a late fragment reopens nothing" {
  var assembler = Assembler.new(2, 3, plenty)
  for (part, trigger) in [(0, 10), (0, 13), (1, 13)] { _ = assembler.add(fragment(part, trigger)) }

  // These are for an overdue event, a complete one, and an overdue one that never opened.
  expect assembler.add(fragment(1, each(10, 13, 9))) == Outcome { verdict: :late, closed: [] }
  expect assembler.stop().is_empty()
}

test "with a silent part, the oldest event closes to stay within the budget" {
  var assembler = Assembler.new(2, 1000, 3 * (empty_cost(2) + payload_cost(1)))
  for trigger in 0..3 { expect assembler.add(fragment(0, trigger)).closed.is_empty() }
  for trigger in 3..50 {
    expect closings(assembler.add(fragment(0, trigger)).closed) == [(trigger - 3, :memory)]
  }

  expect assembler.add(fragment(1, 46)).verdict == :late
  expect closings(assembler.add(fragment(1, 47)).closed) == [(47, :complete)]
}

test "a fragment beyond the last trigger opens no event, but moves the deadline" {
  var assembler = Assembler.new(2, 3, plenty, last_trigger: 10)
  expect assembler.add(fragment(0, 10)).verdict == :accepted
  for trigger in [11, 11, 12] {
    expect assembler.add(fragment(0, trigger)) == Outcome { verdict: :beyond, closed: [] }
  }

  outcome = assembler.add(fragment(0, 14))
  expect outcome.verdict == :beyond and closings(outcome.closed) == [(10, :deadline)]
  expect assembler.add(fragment(1, 11)).verdict == :late
  expect assembler.add(fragment(1, 12)).verdict == :beyond
  expect assembler.stop().is_empty()
}

// The model follows the spec's words. It remembers every fragment and every closed event.
type Model {
  distance: Int,
  budget: Int,
  last_trigger: Int?,
  kept: List<Fragment> = [],
  closed: List<Int> = [],
  newest: Int = 0,
}

const model_parts = 3

data Written { trigger: Int, slots: List<Slot>, reason: Reason }

fn Model.slots(self, trigger: Int) -> List<Slot> {
  List.filled_by(model_parts, part => {
    sent = @kept.filter(one => one.trigger == trigger and one.part == part)
    first = sent.first() else return Slot.missing
    is_disputed = sent.any(one => one.payload != first.payload)
    if is_disputed { Slot.disputed(first.payload) } else { Slot.filled(first.payload) }
  })
}

fn Model.open(self) -> List<Int> {
  triggers = @kept.map(one => Int(one.trigger)).filter(trigger => not @closed.has(trigger))
  Set.of(triggers).keys().sorted()
}

fn Model.used(self) -> Int {
  slots = @open().flat_map(trigger => @slots(trigger))
  @open().size * empty_cost(model_parts) + slots.sum(slot => match slot {
    :missing => 0
    :filled(payload) | :disputed(payload) => payload_cost(payload.size)
  })
}

fn Model.close(edit self, trigger: Int, reason: Reason) -> Written {
  @closed.push(trigger)
  Written { trigger, slots: @slots(trigger), reason }
}

fn Model.verdict(self, new: Fragment) -> Verdict {
  if @closed.has(new.trigger) or new.trigger + @distance <= @newest { return :late }
  if new.trigger > (@last_trigger else new.trigger) { return :beyond }
  match @kept.first_where(one => one.trigger == new.trigger and one.part == new.part) {
    none => :accepted
    some(first) => if first.payload == new.payload { :repeated } else { :conflicting }
  }
}

fn Model.add(edit self, new: Fragment) -> List<Written> {
  var written = List<Written>()
  if @verdict(new) is :late { return written }

  if @verdict(new) is not :beyond { @kept.push(new) }
  @newest = max(@newest, new.trigger)
  for trigger in @open() {
    if trigger + @distance <= @newest { written.push(@close(trigger, :deadline)) }
  }

  if not @slots(new.trigger).has(:missing) { written.push(@close(new.trigger, :complete)) }
  while @used() > @budget { written.push(@close(@open()[0], :memory)) }
  written
}

fn as_written(closed: [ClosedEvent]) -> List<Written> {
  closed.map(one => Written { trigger: one.trigger, slots: one.event.slots, reason: one.reason })
}

test "the assembler agrees with a model that forgets nothing" (seed: u32) {
  var rng = random.new(seed), front = 0
  distance = 1 + rng.below(6)
  budget = rng.below(6000)
  last_trigger = each<Trigger?>(none, rng.below(16))
  var assembler = Assembler.new(model_parts, distance, budget, last_trigger)
  var model = Model { distance, budget, last_trigger }
  for _ in 0..80 {
    if rng.below(6) == 0 { front += rng.below(3) }
    new = fragment(rng.below(model_parts), front + rng.below(4), "x".repeat(rng.below(2) * 200))
    outcome = assembler.add(new)
    expect outcome.verdict == model.verdict(new)
    expect as_written(outcome.closed) == model.add(new)
    expect assembler.open.cost == model.used()
  }

  expect as_written(assembler.stop()) == model.open().map(trigger => model.close(trigger, :stop))
}
