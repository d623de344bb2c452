import cli
import random
import system { FakeEnv }
import ./payload { Payload }
import ./test_helpers/memory_limits { least_memory }

fn state_for(arguments: Str) -> State {
  words: List<Text> = "--out run.jsonl {arguments}".words().map(word => "{word}")
  with Env = FakeEnv { arguments: words, trusts_arguments: true } {
    State.new(cli.read<Options>("test"))
  }
}

// Returns whether the fragment was let in.
fn State.offer(edit self, part: Size, trigger: Trigger, size: Size = 0) -> Bool {
  payload = Payload.of(List.filled(size, u8(0)))
  @announce(part, trigger) is :trusted and @admit(Fragment { part, trigger, payload }) is none
}

test "input waits for events that the writer has taken, until it releases them" {
  var state = state_for("-s calo=host:1")
  expect state.offer(0, 0, 1 << 20) and not state.offer(0, 1)
  expect state.take_outbox().size == 1 and not state.offer(0, 1)
  state.release()
  expect state.offer(0, 1)
}

test "a failed output frees the outbox before more input is let in" {
  var state = state_for("-s calo=host:1")
  expect state.offer(0, 0, 1 << 20)
  state.abandon_output()
  expect state.offer(0, 1, 1 << 20)
  expect not state.has_outbox() and state.totals.event_count() == 2
}

test "after a resume, earlier triggers are late, and nobody is waited for to send them" {
  var state = state_for("-s calo=host:1 -s muon=host:2 --distance 5")
  state.resume_after(124)
  for trigger in [0, 119, 120, 124, 125, 129] { expect state.offer(0, trigger) }
  expect not state.offer(0, 130)
  state.stop()
  expect state.take_outbox().map(closed => Int(closed.trigger)) == [125, 129]
}

test "after a resume, the first fragment is judged by the run's highest trigger" {
  var state = state_for("-s calo=host:1 -s muon=host:2")
  state.resume_after(5000)
  (trigger, trust) = each((6000, Trust.trusted), (6001, Trust.must_wait))
  expect state.announce(0, trigger) == trust
}

const largest_payload = 2000

// Its memory has room for one to five events of the largest size.
fn cramped_state(edit rng: random.Rng, part_count: Size) -> State {
  streams = List.filled_by(part_count, part => "-s part{part}=host:1").join(" ")
  distance = 1 + rng.below(12)
  least = least_memory(part_count, largest_payload, distance)
  limit = least + rng.below(5 * memory.largest_event_cost(part_count, largest_payload))
  state_for("{streams} --distance {distance} --max-fragment {largest_payload} --memory {limit}")
}

// Each part sends rising triggers, skips some, and ends at its own point. No hold ever expires.
test "in any order of reading, parts lose nothing and never all wait" (seed: u32) {
  var rng = random.new(seed)
  part_count = 3 + rng.below(3)
  var state = cramped_state(edit rng, part_count)
  var sent = List.filled(part_count, List<Int>())
  for edit triggers in sent {
    (end, skip_one_in) = (10 + rng.below(30), 2 + rng.below(20))
    for trigger in 0..end {
      if rng.below(skip_one_in) > 0 { triggers.push(trigger) }
    }
  }

  var unsent = sent.map(triggers => triggers.reversed())
  var reading = List.filled_by(part_count, part => part), held = Set<Int>()
  while rng.choice(reading) is some(part) {
    for _ in 0..1 + rng.below(10) {
      trigger = unsent[part].last() else {
        state.leave(part)
        reading.retain(other => other != part)
        break
      }

      if not state.offer(part, trigger, min(largest_payload, rng.below(2 * largest_payload))) {
        held.add(part)
        break
      }

      _ = unsent[part].pop()
      _ = held.swap_remove(part)
    }

    expect reading.is_empty() or reading.any(other => {
      not held.has(other) or state.obstacle(unsent[other].last() else 0) is none
    })
  }

  state.stop()
  written = state.take_outbox()
  expect written.map(one => Int(one.trigger)).sorted() == Set.of(sent.flatten()).keys().sorted()
  for one in written {
    expect one.event.slots.map(slot => slot is not :missing)
      == sent.map(triggers => triggers.has(one.trigger))
  }
}

test "a part that runs ahead leaves room for an event that the others have yet to begin" {
  least = least_memory(3, largest_payload, 100)
  limit = least + 200 * each(0..60)
  var state = state_for(
    "-s a=host:1 -s b=host:1 -s c=host:1 --distance 100 --max-fragment {largest_payload} --memory {limit}"
  )
  var ahead = 2
  while state.offer(0, ahead, largest_payload) { ahead += 1 }

  expect state.offer(1, 0, largest_payload) and state.offer(2, 0, largest_payload)
  expect not state.has_outbox()
}

test "a fragment beyond the last trigger is held for the deadline, but not for memory" {
  least = least_memory(2, largest_payload, 5)
  var state = state_for(
    "-s a=host:1 -s b=host:1 --distance 5 --max-fragment {largest_payload} --memory {least} --last 0"
  )
  for trigger in 0..5 { expect state.offer(0, trigger, largest_payload) }
  expect not state.offer(0, 5) and not state.has_outbox()
}

test "a part whose fragment is beyond the last trigger has caught up" {
  var state = state_for("-s a=host:1 -s b=host:1 --distance 5 --max-jump 10 --last 0")
  expect state.offer(0, 0) and state.announce(1, 1000) == :must_wait
  expect not state.end_jump_wait(1, 1000)
  expect state.announce(0, 7) == :trusted and state.obstacle(7) == :held
  state.expire_hold(7)
  expect state.obstacle(7) is none

  expect state.offer(1, 1)
  expect state.obstacle(7) == :held and state.announce(1, 2000) == :must_wait
}

test "parts borrow only the room that the open events can spare, and it all comes back" {
  var state = state_for("-s a=host:1 -s b=host:1 --max-fragment 1K")
  budget = state.assembler.budget
  for trigger in 0..100 { expect state.offer(0, trigger, 1000) }
  spare = Size(budget - 2 * state.assembler.open.cost - state.largest_event_cost)
  expect state.raise_loan(0, 1000) and state.raise_loan(1, spare - 1000)
  expect state.raise_loan(0, 1000) and not state.raise_loan(0, 1001)

  for trigger in 100..199 { expect state.offer(0, trigger, 1000) }
  expect not state.has_outbox()
  for part in 0..2 { state.lower_loan(part, 0) }
  expect state.assembler.budget == budget
}

test "nothing is lent while input waits for the disk" {
  var state = state_for("-s calo=host:1")
  expect state.offer(0, 0, 1 << 20) and not state.raise_loan(0, 1)
}
