import random

// What each part sends after a real jump: rising triggers. Two parts may resume at different
// places. A third that did so could look just like one whose counter has slipped.
fn draw_jump(edit rng: random.Rng, part_count: Size, max_jump: MaxJump) -> List<List<Int>> {
  var triggers: List<Int> = [1_000_000]
  for _ in 0..40 {
    triggers.push(triggers[triggers.size - 1] + 1 + rng.below(max_jump))
  }

  var sent = List<List<Int>>()
  for _ in 0..part_count {
    skipped = if part_count == 2 { rng.below(2) * rng.below(20) } else { 0 }
    sent.push(copy triggers[skipped..])
  }

  sent
}

test "in any order of reading, a jump costs a part nothing once another has got there" (seed: u32) {
  var rng = random.new(seed)
  (part_count, max_jump) = (2 + rng.below(3), 1 + rng.below(10))
  var guard = JumpGuard.new(part_count, max_jump)
  expect guard.trust(0, 0)

  var unsent = draw_jump(edit rng, part_count, max_jump).map(triggers => triggers.reversed())
  var sent = List.filled(part_count, List<Int>())
  while unsent.any(triggers => not triggers.is_empty()) {
    part = rng.below(part_count)
    for _ in 0..1 + rng.below(15) {
      trigger = unsent[part].pop() else break
      sent[part].push(trigger)
      by_others = sent[..part].flatten() + sent[part + 1..].flatten()
      is_trusted = guard.trust(part, trigger)
      if sent[part].any(own => by_others.has(own)) { expect is_trusted }
      if by_others.is_empty() { expect not is_trusted }
    }
  }
}

test "numbers that one part alone has strayed to are never trusted" (seed: u32) {
  var rng = random.new(seed)
  (part_count, max_jump) = (1 + rng.below(4), 1 + rng.below(10))
  var guard = JumpGuard.new(part_count, max_jump), next = List.filled(part_count, 0)
  expect guard.trust(0, 0)

  // Each part has a bit of its own that sticks for a while, and its other numbers are sound.
  for _ in 0..30 {
    part = rng.below(part_count)
    stuck_bit = if rng.below(2) == 0 { 1 << (20 + part) } else { 0 }
    var number = next[part]
    for _ in 0..1 + rng.below(15) {
      expect guard.trust(part, stuck_bit + number) == (stuck_bit == 0)
      number += rng.below(max_jump + 1)
    }

    if stuck_bit == 0 { next[part] = number }
  }
}

test "a part whose counter has slipped isn't trusted when the others pass where it was" (
  seed: u32,
) {
  var rng = random.new(seed)
  (part_count, max_jump) = (2 + rng.below(3), 1 + rng.below(10))
  var guard = JumpGuard.new(part_count, max_jump)
  slip = max_jump + 1 + rng.below(30)
  for trigger in 0..100 {
    for part in 1..part_count { expect guard.trust(part, trigger) }
    expect guard.trust(0, if trigger < 10 { trigger } else { trigger + slip }) == (trigger < 10)
  }
}

fn guard_with_part_waiting_at(trigger: Trigger) -> JumpGuard {
  var guard = JumpGuard.new(3, 10)
  for part in 0..3 { expect guard.trust(part, 0) }
  expect not guard.trust(0, trigger) and guard.raise_doubt(0, trigger, passed: 0)
  guard
}

test "a waiting fragment is trusted when a second part jumps near it" {
  var guard = guard_with_part_waiting_at(100)
  trigger = each(89, 90, 100, 110, 111)
  is_near = 90 <= trigger <= 110
  expect guard.trust(1, trigger) == is_near and (guard.doubts[0].ruling is :confirmed) == is_near
}

test "a waiting fragment isn't trusted when another part creeps past it" {
  var guard = guard_with_part_waiting_at(11)
  for trigger in 1..30 { expect guard.trust(1, trigger) }
  expect guard.is_in_doubt(0) and guard.doubts[0].trigger == 11
}

test "a second part's jump counts, though a third has narrowed the gap" {
  var guard = guard_with_part_waiting_at(11)
  expect guard.trust(2, 1) and guard.trust(1, 11)
  expect guard.doubts[0].ruling == :confirmed
}
