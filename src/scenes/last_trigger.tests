// A run that ends by itself, with --last.
import random
import tasks
import server/scenarios { HostProcess, set_disk_fault }
import ../test_helpers/builder { in_scene, logged, stop, total, with_builder }
import ../test_helpers/events { complete_count, completed, events, output }
import ../test_helpers/frames { frame }
import ../test_helpers/parts {
  all_send, draw_timings, part_names, send, send_at_times, send_bytes, span, two_parts,
}
import ../test_helpers/split_run { finished_triggers, start_split }

with scenarios

test "a fragment above --last is counted as beyond, unless it's dropped for another reason" {
  with_builder(two_parts, "--last 10 --max-jump 100 --max-fragment 5", builder => {
    var damaged = frame("calo", 12, "hit")
    damaged[41] ^= 1
    send("calo", [10, 11, 11, 5000])
    send_bytes("calo", damaged + frame("calo", 13, "too long"))
    send("muon", [11])
    stop(builder)

    expect events() == ["10 stop muon"]
    for name in ["accepted", "stray", "damaged", "oversized"] {
      expect total(builder, "calo", name) == 1
    }

    for (part, count) in [("calo", 2), ("muon", 1)] {
      expect total(builder, part, "beyond") == count
      expect logged(builder, part, "dropped as beyond the last trigger") == count
    }
  })
}

fn expect_end_at(builder: HostProcess, trigger: Int) {
  expect builder.wait_for_exit(2s) == 0
  expect builder.stderr().count("reached the last trigger, {trigger}\n") == 1
}

test "a run ends by itself at --last" {
  with_builder(part_names, "--last 109", builder => {
    all_send(100, 114)
    expect_end_at(builder, 109)
    expect events() == completed(span(100, 109))
    for part in part_names {
      expect ["accepted", "beyond", "late"].map(name => total(builder, part, name)) == [10, 5, 0]
    }
  })
}

test "--last may be the lowest trigger or the highest" {
  trigger = each(0, Int.max_value())
  with_builder(two_parts, "--last {trigger}", builder => {
    expect builder.wait_for_exit(2s) is none
    for part in two_parts { send(part, [trigger]) }
    expect_end_at(builder, trigger)
    expect events() == completed([trigger])
  })
}

test "a run whose last trigger has closed waits for an earlier event" {
  with_builder(part_names, "--last 109", builder => {
    all_but_one = span(100, 109).filter(trigger => trigger != 105)
    for part in ["tracker", "calo"] { send(part, span(100, 114)) }
    send("muon", all_but_one)
    expect builder.wait_for_exit(2s) is none

    send("muon", [105])
    expect_end_at(builder, 109)
    expect events() == completed(all_but_one + [105]) and total(builder, "muon", "beyond") == 0
  })
}

test "a run waits for an event that's opened by the write that closes its last trigger" {
  with_builder(two_parts, "--last 9", builder => {
    send("calo", [9])
    send("muon", [9, 8])
    expect builder.wait_for_exit(2s) is none

    send("calo", [8])
    expect_end_at(builder, 9)
    expect events() == completed([9, 8])
  })
}

test "a signal stops a run that's short of its last trigger" {
  with_builder(part_names, "--last {each(109, 105)}", builder => {
    send("tracker", span(100, 105))
    for part in ["calo", "muon"] { send(part, span(100, 104)) }
    expect builder.wait_for_exit(2s) is none

    stop(builder)
    expect events() == completed(span(100, 104)) + ["105 stop calo muon"]
    expect not builder.stderr().contains("reached the last trigger")
  })
}

test "with a silent part, a run ends on the last trigger's deadline, even if that was skipped" {
  with_builder(two_parts, "--last 9 --distance 3", builder => {
    highest = each(8, 9)
    send("calo", [highest, 10, 11])
    expect builder.wait_for_exit(2s) is none

    send("calo", [12])
    expect_end_at(builder, 9)
    expect events() == ["{highest} deadline muon"] and total(builder, "calo", "beyond") == 3
  })
}

test "a stray doesn't end a run" {
  with_builder(two_parts, "--last 9", builder => {
    send("calo", [8, 1_000_000])
    send("muon", [8])
    expect builder.wait_for_exit(2s) is none

    for part in two_parts { send(part, [9]) }
    expect_end_at(builder, 9)
    expect events() == completed([8, 9]) and total(builder, "calo", "stray") == 1
  })
}

test "the stop at the last trigger takes in what's on its way, and a signal doesn't disturb it" {
  with_builder(two_parts, "--last 9", builder => {
    for part in two_parts { send(part, [9]) }
    if each(false, true) { builder.signal(:term) }
    send("calo", [8, 10])
    expect_end_at(builder, 9)
    expect events() == ["9 complete", "8 stop muon"] and total(builder, "calo", "beyond") == 1
  })
}

test "parts that keep within the hold lose nothing up to the last trigger" (seed: u32) {
  var rng = random.new(seed)
  triggers = span(0, 15)
  timings = draw_timings(edit rng, part_names.size, triggers.size)
  (last_trigger, distance) = (rng.below(triggers.size), 1 + rng.below(4))
  with_builder(
    part_names,
    "--hold 1s --timeout 1h --distance {distance} --last {last_trigger}",
    builder => {
      tasks.each_index(
        part_names.size,
        at => send_at_times(part_names[at], timings[at], triggers, "x"),
      )
      expect_end_at(builder, last_trigger)
      expect events() == completed(triggers[..last_trigger + 1])
    },
  )
}

test "a full disk is a failure, at the last trigger or before it" {
  with_builder(two_parts, "--last {each(1, 2)}", builder => {
    set_disk_fault(:full)
    for part in two_parts { send(part, [1]) }
    expect builder.wait_for_exit(5s) == 1 and builder.stdout() == ""
  })
}

test "whatever fails, a run that ends by itself has written each event up to its last" {
  with_builder(two_parts, "--last 3", builder => {
    exit_code = simulate(() => {
      tasks.each_index(two_parts.size, at => send(two_parts[at], span(1, 5)))
      builder.wait_for_exit(1m)
    })

    // If a fault costs a part its fragments, the run waits on.
    expect exit_code is none | some(0 | 1 | 137)
    expect not output().contains(`"trigger":4`) and not output().contains(`"trigger":5`)
    if exit_code == 0 { expect events() == completed([1, 2, 3]) }
    if exit_code is none { expect complete_count() < 3 }
  })
}

test "a run that ends at --last finishes its open file" {
  in_scene(() => {
    builder = start_split("--split 710 --last 106")
    all_send(100, 114)
    expect builder.wait_for_exit(2s) == 0
    expect finished_triggers() == [span(100, 104), span(105, 106)]
  })
}
