// A disk that stalls, fills up, fails or loses power. For a split run's crashes, see crashes.tests.
import server/scenarios { power_loss, set_disk_fault, wait }
import ../test_helpers/builder { in_scene, stop, with_builder }
import ../test_helpers/events { events, output, triggers_in }
import ../test_helpers/meddling { limit_file_size }
import ../test_helpers/parts { all_send, send, span, two_parts }
import ../test_helpers/split_run {
  finished_triggers, header, index_line, names, start_split, text_of,
}

with scenarios

test "a stalled disk slows the input, which is reported meanwhile, and loses nothing" {
  with_builder(two_parts, "--distance 1 --hold 0s", builder => {
    set_disk_fault(:stalled("run.jsonl"))
    for round in 0..3 { send("calo", span(round * 1000, round * 1000 + 999), "") }
    wait(2s)
    expect builder.stderr().contains("calo: slowed by the output")

    set_disk_fault(:ok)
    wait(2s)
    stop(builder)
    expect output().count("\n") == 3000
  })
}

test "a full disk ends the run, and says how many events were lost" {
  with_builder(two_parts, "", builder => {
    send("calo", [1, 2, 3])
    send("muon", [1])
    set_disk_fault(:full)
    send("muon", [2])
    expect builder.wait_for_exit(5s) == 1
    expect builder.stderr().contains("1 of 3 events were written")
    if each(false, true) { power_loss() }
    expect events() == ["1 complete"]
  })
}

test "a failed sync ends the run, with a warning that the file couldn't be mended" {
  with_builder(two_parts, "", builder => {
    set_disk_fault(:error_after(0), checks_next_run: false)
    for part in two_parts { send(part, [1]) }
    expect builder.wait_for_exit(5s) == 1
    expect builder.stderr().contains("the file's last line may be torn")
    expect builder.stderr().contains("1 of 1 events were written, and may not be on the disk")
  })
}

test "events outlast a power cut after a second, and at once after a stop" {
  with_builder(two_parts, "", builder => {
    for part in two_parts { send(part, [1]) }
    if each(true, false) { stop(builder) } else { wait(1100ms) }
    power_loss()
    expect events() == ["1 complete"]
  })
}

test "a full disk ends the run, and leaves the open file with whole lines" {
  in_scene(() => {
    builder = start_split("--split 1420")
    all_send(100, 112)
    wait(100ms)
    limit_file_size(500)
    all_send(113, 114)
    expect builder.wait_for_exit(1s) == 1
    expect builder.stderr().contains("13 of 15 events were written")
    power_loss()
    expect triggers_in(text_of("000002.jsonl.open")) == span(110, 112)
  })
}

test "a file whose index line doesn't fit keeps its open name" {
  in_scene(() => {
    builder = start_split("--split 1")
    limit_file_size(200)
    all_send(100, 101)
    expect builder.wait_for_exit(1s) == 1
    expect names() == ["000001.jsonl", "000002.jsonl.open", "index.jsonl"]
    expect text_of("index.jsonl") == header + index_line("000001.jsonl", text_of("000001.jsonl"))
  })
}

test "the open file is synced each second, and a sync that fails ends the run" {
  in_scene(() => {
    builder = start_split("--split 1M")
    all_send(100, 102)
    wait(1100ms)
    if each(false, true) {
      set_disk_fault(:error_after(0))
      expect builder.wait_for_exit(1100ms) == 1
    }

    power_loss()
    expect triggers_in(text_of("000001.jsonl.open")) == span(100, 102)
  })
}

test "a stalled disk doesn't hold up the log while a file is begun or finished" {
  stalled = each("run", "run/index.jsonl")
  in_scene(() => {
    builder = start_split("--split 1420")
    set_disk_fault(:stalled(stalled))
    all_send(100, 114)
    send("calo", [100])
    wait(2s)
    expect builder.stderr().contains("calo: 1 dropped as late")

    set_disk_fault(:ok)
    stop(builder)
    expect finished_triggers() == [span(100, 109), span(110, 114)]
  })
}
