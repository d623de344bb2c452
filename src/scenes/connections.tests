// A connection that breaks, goes silent or is wired wrongly.
import tasks
import server/scenarios { main_host, start_command, wait }
import ../test_helpers/builder { in_scene, stop, total, with_builder }
import ../test_helpers/events { events }
import ../test_helpers/frames { frame }
import ../test_helpers/parts { accept_again, go_down, send, send_bytes, streams_of, two_parts }

with scenarios

test "a stream that drops inside a frame is reconnected, and may replay" {
  with_builder(two_parts, "", builder => {
    send("calo", [1, 2])
    send_bytes("muon", frame("muon", 1, "hit") + frame("muon", 2, "hit")[..41])
    accept_again("muon")
    send("muon", [1, 2])
    stop(builder)
    expect events() == ["1 complete", "2 complete"]
    for name in ["disconnects", "cut_off", "late"] { expect total(builder, "muon", name) == 1 }
  })
}

test "a silent stream times out and is reconnected" {
  with_builder(two_parts, "--timeout 5s", builder => {
    wait(3s)
    send("calo", [1])
    expect not builder.stderr().contains("silent")
    wait(2s)
    expect builder.stderr().contains("muon: silent for 5s")
    accept_again("muon")
    send("muon", [1])
    stop(builder)
    expect events() == ["1 complete"]
  })
}

test "a pause of the builder isn't taken for a silent stream" {
  with_builder(two_parts, "--timeout 5s", builder => {
    tasks.all(
      () => main_host().pause(7s),
      () => {
        wait(6s)
        for part in two_parts { send(part, [1]) }
      },
    )

    wait(2s)
    stop(builder)
    expect events() == ["1 complete"] and total(builder, "calo", "disconnects") == 0
  })
}

test "a part that starts late is picked up, and its outage is logged once" {
  in_scene(() => {
    builder = start_command("{streams_of(two_parts)} --out run.jsonl")
    wait(1m)
    expect builder.stderr().count("muon: can't connect") == 1
    accept_again("muon")
    send("muon", [1])
    stop(builder)
    expect events() == ["1 stop calo"]
  })
}

test "a stream that's wired to the wrong part can't complete an event" {
  with_builder(two_parts, "", builder => {
    send("calo", [1])
    send_bytes("muon", frame("calo", 1, "hit"))
    stop(builder)
    expect events() == ["1 stop muon"]
    expect builder.stderr().contains("muon: a frame is from another part")
    expect total(builder, "muon", "bad_headers") == 1
  })
}

test "a part that disconnects is waited for like a silent one" {
  with_builder(two_parts, "--distance 1 --hold 5s", builder => {
    go_down(["muon"])
    send("calo", [1, 2, 3])
    accept_again("muon")
    send("muon", [1, 2, 3])
    stop(builder)
    expect events() == ["1 complete", "2 complete", "3 complete"]
  })
}
