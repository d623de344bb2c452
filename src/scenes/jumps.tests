// Fragments that are more than --max-jump ahead: real jumps and strays. See also gaps.tests.
import tasks
import server/scenarios { HostProcess, set_disk_fault, wait }
import ../memory
import ../test_helpers/builder { stop, total, with_builder }
import ../test_helpers/events { complete_count, events, lines }
import ../test_helpers/memory_limits { least_memory, tight_memory }
import ../test_helpers/parts { part_names, send, span, two_parts }

with scenarios

test "with --max-jump, one stray trigger number doesn't end the run's events" {
  with_builder(two_parts, "--distance 5 --max-jump 100", builder => {
    send("calo", [1, 1 << 40, 2])
    send("muon", [1, 2])
    stop(builder)
    expect events() == ["1 complete", "2 complete"]
    expect builder.stderr().contains("calo: 1 dropped as too far ahead")
  })
}

test "the run goes on after a real jump, though one part leads by more than the hold" {
  with_builder(two_parts, "--max-jump 10 --hold {each("0s", "5ms")}", builder => {
    for part in two_parts { send(part, [1]) }
    send("calo", span(1000, 1029))
    for from in 1000..1060 by 10 {
      send("muon", span(from, from + 9))
      send("calo", span(from + 30, from + 39))
    }

    stop(builder)
    expect total(builder, "muon", "stray") == 0 and total(builder, "calo", "stray") == 30
    expect lines().filter(line => line.complete).map(line => line.trigger) == [1] + span(1030, 1059)
  })
}

test "a real jump costs nothing, though each part sends it in one burst" {
  with_builder(part_names, each("--max-jump 1000", ""), builder => {
    tasks.each_index(3, at => {
      _ = tasks.sleep(50ms * at)
      send(part_names[at], span(0, 99) + span(1_000_000, 1_002_899))
    })

    stop(builder)
    expect complete_count() == 3000
    for part in part_names { expect total(builder, part, "stray") == 0 }
  })
}

test "a far-ahead fragment waits out the hold, and gets nobody given up" {
  with_builder(two_parts, "--distance 2 --max-jump 10 --hold 1s", builder => {
    send("calo", [1, 1000, 2])
    send("muon", [1, 2])
    wait(900ms)
    expect events() == ["1 complete"]
    wait(200ms)
    expect events() == ["1 complete", "2 complete"]

    stop(builder)
    expect total(builder, "calo", "stray") == 1 and total(builder, "muon", "fell_behind") == 0
    expect 1000 <= total(builder, "calo", "held_ms") <= 1100
    expect builder.stderr().contains("calo: held for slower parts")
  })
}

test "a far-ahead fragment stops waiting once another part would be held for it" {
  with_builder(two_parts, "--distance 2 --max-jump 10 --hold 1h", builder => {
    send("calo", [1, 1000, 2, 3, 4])
    send("muon", [1, 2, 3])
    expect events() == ["1 complete"]
    send("muon", [4])
    expect complete_count() == 4
    stop(builder)
  })
}

test "a far-ahead fragment stops waiting before the others fill the memory" {
  with_builder(two_parts, "{tight_memory} --max-jump 10 --hold 1h", builder => {
    send("calo", [0, 1000] + span(1, 9), "x".repeat(2000))
    send("muon", span(0, 9), "x".repeat(2000))
    expect complete_count() == 10
    stop(builder)
  })
}

test "a far-ahead fragment doesn't wait for a part that was given up" {
  with_builder(two_parts, "--distance 1 --max-jump 10 --hold 1s", builder => {
    send("calo", [0, 1])
    wait(2s)
    send("calo", [1000, 2])
    expect events() == ["0 deadline muon", "1 deadline muon"]
    stop(builder)
  })
}

test "a stop ends the wait of a far-ahead fragment, unless a second part jumps" {
  with_builder(two_parts, "--max-jump 10 --hold 1h", builder => {
    is_real = each(false, true)
    send("calo", [1, 100])
    builder.signal(:term)
    send("muon", if is_real { [1, 100] } else { [1] })
    expect builder.wait_for_exit(1s) == 0
    expect events() == if is_real { ["1 complete", "100 complete"] } else { ["1 complete"] }
    expect total(builder, "calo", "stray") == if is_real { 0 } else { 1 }
  })
}

test "parts that are all far ahead, in different places, all stop waiting" {
  with_builder(part_names, "--max-jump 10 --hold 1h", builder => {
    for at, part in part_names { send(part, [1, 1000 * (at + 1), 2]) }
    expect events() == ["1 complete", "2 complete"]
    stop(builder)
    for part in part_names { expect total(builder, part, "stray") == 1 }
  })
}

test "after a stray, a part doesn't wait again until a fragment of its is accepted" {
  with_builder(two_parts, "--max-jump 10 --hold 1s", builder => {
    // A repeat isn't accepted.
    (between, holds) = each((1, 1), (2, 2))
    send("calo", [1, 1000, 2000, between, 3000, 4000])
    wait(5s)
    stop(builder)
    expect total(builder, "calo", "stray") == 4
    expect total(builder, "calo", "held_ms") / 1000 == holds
  })
}

test "a stray that doesn't wait doesn't end another part's wait" {
  with_builder(two_parts, "--max-jump 10 --hold 1s", builder => {
    send("muon", [1, 5000])
    wait(2s)
    send("calo", [1, 100])
    send("muon", [6000])
    send("muon", [100])
    stop(builder)
    expect events() == ["1 complete", "100 complete"]
  })
}

test "a jump costs nothing while a stalled disk keeps the second part from it" {
  with_builder(two_parts, "--max-jump 10 --hold 1s", builder => {
    set_disk_fault(:stalled("run.jsonl"))
    send("calo", [1], "x".repeat(500_000))
    send("calo", [2, 100])
    send("muon", [1], "x".repeat(500_000))
    send("muon", [2, 100])
    wait(3s)
    set_disk_fault(:ok)
    stop(builder)
    expect complete_count() == 3 and total(builder, "calo", "output_ms") >= 3000
  })
}

test "a jump costs nothing while the second part is held for a silent one" {
  // There's room for calo's small fragments, but muon's large ones have to wait for tracker.
  least = least_memory(3, 2000, 1000)
  limit = least + 4 * memory.largest_event_cost(3, 2000)
  with_builder(
    part_names,
    "--max-jump 10 --hold 1s --max-fragment 2000 --memory {limit}",
    builder => {
      triggers = span(0, 7) + [100]
      send("calo", triggers, "")
      wait(500ms)
      send("muon", triggers, "x".repeat(2000))
      wait(3s)
      stop(builder)
      expect total(builder, "muon", "held_ms") >= 1000
      for part in two_parts { expect total(builder, part, "accepted") == triggers.size }
    },
  )
}

// Leaves muon given up, and triggers 8 and 9 open.
fn with_muon_given_up(scene: fn(HostProcess)) {
  with_builder(two_parts, "--distance 2 --max-jump 100 --hold 1s", builder => {
    send("calo", span(0, 9))
    wait(2s)
    scene(builder)
  })
}

test "a part that comes back with a stray loses nothing behind it" {
  with_muon_given_up(builder => {
    (triggers, split) = ([5000] + span(10, 29), each(0, 1))
    send("muon", triggers[..split])
    send("muon", triggers[split..])
    send("calo", span(10, 29))
    stop(builder)
    expect total(builder, "muon", "stray") == 1 and total(builder, "muon", "late") == 0
    expect complete_count() == 20
  })
}

test "a part that comes back with only a stray stays given up" {
  with_muon_given_up(builder => {
    send("muon", [5000])
    wait(each(0s, 2s))
    send("calo", span(10, 29))
    expect events().size == 28
    stop(builder)
    expect total(builder, "muon", "fell_behind") == 1
  })
}

test "a part that comes back may be the first to a real jump" {
  with_muon_given_up(builder => {
    for part in ["muon", "calo"] { send(part, span(5000, 5019)) }
    stop(builder)
    expect complete_count() == 20
  })
}

test "one flipped bit costs one fragment, unless --max-jump is off" {
  is_off = each(false, true)
  with_builder(part_names, if is_off { "--max-jump off" } else { "" }, builder => {
    for from in 0..3000 by 100 {
      triggers = span(from, from + 99)
      for part in ["tracker", "calo"] { send(part, triggers) }
      send("muon", triggers.map(trigger => if trigger == 100 { 2_147_483_748 } else { trigger }))
    }

    stop(builder)
    if is_off {
      expect complete_count() == 100 and total(builder, "muon", "stray") == 0
      return
    }

    expect complete_count() == 2999 and total(builder, "muon", "stray") == 1
    expect events().filter(event => not event.ends_with("complete")) == ["100 deadline muon"]
    for part in part_names {
      expect total(builder, part, "late") == 0 and total(builder, part, "fell_behind") == 0
    }
  })
}

test "by default, a part may be ahead by the distance or 1000, whichever is larger" {
  (distance, limit) = each((20, 1000), (5000, 5000))
  excess = each(0, 1)
  with_builder(part_names, "--distance {distance}", builder => {
    for part in part_names { send(part, [0]) }
    send("tracker", [limit + excess])
    stop(builder)
    expect total(builder, "tracker", "stray") == excess
    expect total(builder, "tracker", "accepted") == 2 - excess
  })
}

test "a single stream may jump, unless --max-jump is given" {
  (option, strays) = each(("", 0), ("--max-jump 1000", 2900))
  with_builder(["tracker"], option, builder => {
    send("tracker", span(0, 99) + span(1_000_000, 1_002_899))
    stop(builder)
    expect complete_count() == 3000 - strays and total(builder, "tracker", "stray") == strays
    expect total(builder, "tracker", "held_ms") == 0
  })
}
