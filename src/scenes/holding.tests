// A part that's ahead waits for the others, for up to --hold.
import random
import tasks
import server/scenarios { set_disk_fault, wait }
import ../test_helpers/builder { stop, total, with_builder }
import ../test_helpers/events { events, lines }
import ../test_helpers/memory_limits { least_memory }
import ../test_helpers/parts { draw_timings, send, send_at_times, span, streams_of, two_parts }

with scenarios

test "a burst that's read first doesn't make the other part's fragments late" {
  with_builder(two_parts, "--distance {each(1, 5)}", builder => {
    step = each(1, 1000)
    triggers = span(1, 49).map(n => n * step)
    send("calo", triggers)
    send("muon", triggers)
    stop(builder)
    expect events() == triggers.map(trigger => "{trigger} complete")
    expect builder.stderr().contains("calo: held for slower parts")
  })
}

test "a silent part is waited for once, and can rejoin" {
  with_builder(two_parts, "--distance 2 --hold 1s", builder => {
    send("calo", span(0, 19))
    expect events() == []
    wait(1s)
    expect events() == span(0, 17).map(trigger => "{trigger} deadline muon")

    send("muon", span(0, 19))
    stop(builder)
    expect events()[18..] == ["18 complete", "19 complete"]
    expect total(builder, "muon", "fell_behind") == 1 and total(builder, "muon", "late") == 18
    expect 1000 <= total(builder, "calo", "held_ms") <= 1100
  })
}

test "a part that's only held itself isn't given up along with a silent one" {
  with_builder(two_parts, "{streams_of(["veto"])} --distance 2 --hold 1s", builder => {
    send("calo", [100])
    send("muon", [50, 100])
    wait(3s)
    stop(builder)
    expect events() == ["50 deadline calo veto", "100 stop veto"]
    expect total(builder, "muon", "fell_behind") == 0
  })
}

test "time spent waiting for the disk doesn't use up the hold" {
  with_builder(two_parts, "--distance 1 --hold 1s", builder => {
    set_disk_fault(:stalled("run.jsonl"))
    for part in two_parts { send(part, [1], "x".repeat(500_000)) }
    send("calo", [3])
    wait(3s)
    set_disk_fault(:ok)
    wait(500ms)
    send("muon", [2, 3])
    stop(builder)
    expect total(builder, "calo", "output_ms") >= 3000
    expect total(builder, "muon", "accepted") == 3 and total(builder, "muon", "fell_behind") == 0
  })
}

// The parts all send these triggers, with drawn timings, distance and memory.
fn check_nothing_is_lost(edit rng: random.Rng, triggers: [Int], options: Str) {
  var names: List<Text> = ["calo", "muon", "veto", "time"]
  names.truncate(3 + rng.below(2))
  trigger_count = triggers.size
  var timings = draw_timings(edit rng, names.size, trigger_count)

  // Two parts stay healthy, and the others may go silent at any point.
  for edit times in timings[2..] { times.truncate(rng.below(2 * trigger_count)) }
  rng.shuffle(edit timings)

  distance = if rng.below(3) == 0 { 1000 } else { 1 + rng.below(4) }
  least = least_memory(names.size, 300, distance)
  limit = least + rng.below(if rng.below(2) == 0 { 10_000 } else { 1 << 20 })
  arguments = "--hold 1s --timeout 1h --distance {distance} --max-fragment 300 --memory {limit}"
  with_builder(names, "{arguments} {options}", builder => {
    tasks.each_index(
      names.size,
      at => send_at_times(names[at], timings[at], triggers, "x".repeat(300)),
    )

    // Each silent part may cost one hold, and then nothing is left waiting.
    wait(2500ms)
    written_before_stop = lines().size
    stop(builder)
    expect written_before_stop == lines().count(line => line.closed_by != "stop")

    written = lines().sorted_by(line => line.trigger)
    expect written.map(line => line.trigger) == triggers
    for at, name in names {
      expect written.map(line => line.fragments.has(name))
        == span(0, trigger_count - 1).map(number => number < timings[at].size)
      expect total(builder, name, "fell_behind")
        <= if timings[at].size < trigger_count { 1 } else { 0 }
    }
  })
}

test "parts that keep within the hold lose nothing, even as others go silent" (seed: u32) {
  var rng = random.new(seed)
  step = if rng.below(2) == 0 { 1 } else { 50 }
  check_nothing_is_lost(edit rng, span(0, 15).map(number => number * step), "")
}

test "parts that keep within the hold lose nothing to jumps, wherever they come" (seed: u32) {
  var rng = random.new(seed), triggers: List<Int> = [0]
  (max_jump, jump_one_in) = (1 + rng.below(10), 1 + rng.below(6))
  for at in 0..15 {
    gaps = [max_jump, max_jump + 1, 2 * max_jump, 1_000_000]
    triggers.push(triggers[at] + if rng.below(jump_one_in) == 0 { gaps[rng.below(4)] } else { 1 })
  }

  check_nothing_is_lost(edit rng, triggers, "--max-jump {max_jump}")
}
