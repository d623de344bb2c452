// What a stop signal writes, and what it still takes in.
import random
import tasks
import server/scenarios { set_disk_fault, wait, write_bytes }
import ../test_helpers/builder { stop, total, with_builder }
import ../test_helpers/events { events, output }
import ../test_helpers/frames { frame }
import ../test_helpers/parts { send, span, two_parts }

with scenarios

test "each stop signal writes every open event" {
  with_builder(two_parts, "", builder => {
    send("calo", [2, 1])
    send("muon", [3])
    builder.signal(each(:term, :int, :hup))
    expect builder.wait_for_exit(1s) == 0
    expect events() == ["1 stop muon", "2 stop muon", "3 stop calo"]
  })
}

test "a stop doesn't wait out the hold, and writes what was held" {
  with_builder(two_parts, "--distance 1 --hold 1h", builder => {
    send("calo", [1, 2])
    stop(builder)
    expect events() == ["1 deadline muon", "2 stop muon"]
  })
}

test "a stop takes in what's on its way, and gives up on a part that keeps sending" {
  with_builder(two_parts, "", builder => {
    builder.signal(:term)
    for trigger in 0..200 {
      _ = write_bytes("calo", frame("calo", u64(trigger), ""), 10ms)
    }

    expect builder.wait_for_exit(1s) == 0
    expect events().first() == "0 stop muon"
    expect builder.stderr().contains("calo: still sending at the stop")
    expect total(builder, "calo", "left_unread") == 1 and total(builder, "muon", "left_unread") == 0
  })
}

// Sends without a pause, as fast as the builder reads.
fn send_backlog(part: Str, count: Int) { send(part, span(0, count - 1), "x".repeat(50_000)) }

fn stall_disk(time: Duration) {
  set_disk_fault(:stalled("run.jsonl"), optional: true)
  wait(time)
  set_disk_fault(:ok)
}

test "a disk that stalls during a stop doesn't cost what was already sent" {
  with_builder(two_parts, "--distance 1 --hold 0s", builder => {
    builder.signal(:term)
    tasks.all(() => stall_disk(2s), () => send_backlog("calo", 30))
    expect builder.wait_for_exit(1m) == 0
    expect output().count("\n") == 30
    expect not builder.stderr().contains("still sending")
  })
}

test "however long the builder keeps a part waiting, a stop takes in its backlog" (seed: u32) {
  var rng = random.new(seed)
  (backlog, trickle) = (1 + rng.below(30), rng.below(2) * rng.below(60))
  var stalls = List.filled_by(rng.below(4), _ => rng.below(1500))
  if rng.below(2) == 0 { stalls = [stalls.sum()] }
  with_builder(two_parts, "--distance {1 + rng.below(3)} --hold {rng.below(3)}s", builder => {
    builder.signal(:term)
    tasks.all(
      () => {
        for ms in stalls {
          stall_disk(Duration.from_ms(ms))

          // The fake disk makes an append twice if a stall ends and begins in the same instant.
          wait(1ms)
        }
      },
      () => send_backlog("calo", backlog),
      () => {
        // Each trigger is repeated, so this part is slow, but never quiet.
        for at in 0..trickle { send("muon", [at / 10]) }
      },
    )

    expect builder.wait_for_exit(1m) == 0
    expect total(builder, "calo", "accepted") + total(builder, "calo", "late") == backlog
    expect output().count(`"calo":`) == total(builder, "calo", "accepted")
    expect not builder.stderr().contains("calo: still sending")
  })
}
