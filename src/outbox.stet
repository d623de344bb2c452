// The closed events that aren't in the file yet, and what they cost.
import ./assembler { ClosedEvent, total_cost }

pub type Outbox {
  pub readonly waiting: List<ClosedEvent> = [],
  pub readonly waiting_cost: Int = 0,

  // The cost of the events that the writer has taken and not yet released.
  pub readonly taken_cost: Int = 0,
  pub readonly is_abandoned: Bool = false,
}
  claim @waiting_cost == total_cost(@waiting) and @taken_cost >= 0
  claim if @is_abandoned { @waiting.is_empty() and @taken_cost == 0 }

pub fn Outbox.new() -> Outbox { Outbox {} }

pub fn Outbox.cost(self) -> Int { @waiting_cost + @taken_cost }

pub fn Outbox.post(edit self, take closed: List<ClosedEvent>) {
  claim @is_abandoned or @waiting == old @waiting + old closed

  if @is_abandoned { return }
  @waiting_cost += closed.sum(one => one.event.cost)
  @waiting.append(closed)
}

// Each event is handed over once, and still counts until `release`.
pub fn Outbox.take_all(edit self) -> List<ClosedEvent> {
  claim result == old @waiting and @waiting.is_empty()
  claim @cost() == (old self).cost()

  @taken_cost += replace(edit @waiting_cost, 0)
  replace(edit @waiting, [])
}

pub fn Outbox.release(edit self) { @taken_cost = 0 }

// Drops these events and all later ones, since input no longer waits for them to be written.
pub fn Outbox.abandon(edit self) { self = Outbox { is_abandoned: true } }
