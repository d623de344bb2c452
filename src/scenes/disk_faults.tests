// A disk that stalls, fills up, fails or loses power. For a split run's crashes, see crashes.tests.
import server/scenarios { power_loss, set_disk_fault, wait }
import ../test_helpers/builder { stop, with_builder }
import ../test_helpers/events { events, output }
import ../test_helpers/parts { send, span, two_parts }

with scenarios

test "a stalled disk slows the input, which is reported meanwhile, and loses nothing" {
  with_builder(two_parts, "--distance 1 --hold 0s", builder => {
    set_disk_fault(:stalled("run.jsonl"))
    for round in 0..3 { send("calo", span(round * 1000, round * 1000 + 999), "") }
    wait(2s)
    expect builder.stderr().contains("calo: slowed by the output")

    set_disk_fault(:ok)
    wait(2s)
    stop(builder)
    expect output().count("\n") == 3000
  })
}

test "a full disk ends the run, and says how many events were lost" {
  with_builder(two_parts, "", builder => {
    send("calo", [1, 2, 3])
    send("muon", [1])
    set_disk_fault(:full)
    send("muon", [2])
    expect builder.wait_for_exit(5s) == 1
    expect builder.stderr().contains("1 of 3 events were written")
    if each(false, true) { power_loss() }
    expect events() == ["1 complete"]
  })
}

test "a failed sync ends the run, with a warning that the file couldn't be mended" {
  with_builder(two_parts, "", builder => {
    set_disk_fault(:error_after(0), checks_next_run: false)
    for part in two_parts { send(part, [1]) }
    expect builder.wait_for_exit(5s) == 1
    expect builder.stderr().contains("the file's last line may be torn")
    expect builder.stderr().contains("1 of 1 events were written, and may not be on the disk")
  })
}

test "events outlast a power cut after a second, and at once after a stop" {
  with_builder(two_parts, "", builder => {
    for part in two_parts { send(part, [1]) }
    if each(true, false) { stop(builder) } else { wait(1100ms) }
    power_loss()
    expect events() == ["1 complete"]
  })
}
