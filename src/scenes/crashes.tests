// These tests crash a split run, and resume it, while another program moves finished files away.
import random
import sim
import server/scenarios { HostProcess, main_host, power_loss, wait }
import ../test_helpers/builder { in_scene, kill, stop }
import ../test_helpers/events { triggers_in }
import ../test_helpers/parts { all_send, span }
import ../test_helpers/split_run {
  file_name, header, index_line, move_away, names, start_split, text_of,
}

with scenarios

// Lines have 142 bytes, so a file has five, and spans two of the disk's pieces.
const options = "--split 700 --resume"

// Every file that has its final name matches its line in the index. Each is moved away, and has to
// be the same as any that was ever seen with that name.
fn collect(edit seen: Map<Text, Text>) {
  for name in names() {
    if name == "index.jsonl" or not name.ends_with(".jsonl") or name.starts_with(".") { continue }
    text = text_of(name)
    expect text_of("index.jsonl").contains(index_line(name, text))
    expect seen.get_or_insert(name, text) == text
    move_away(name)
  }
}

// Resumes the run with nothing sent, and returns the triggers in all of its files.
fn wind_up(edit seen: Map<Text, Text>) -> List<Int> {
  collect(edit seen)
  stop(start_split(options))
  power_loss()
  collect(edit seen)

  file_names = span(1, seen.size).map(number => file_name(number))
  expect names().filter(name => not name.ends_with(".torn")) == ["index.jsonl"]
  expect text_of("index.jsonl")
    == header + file_names.map(name => index_line(name, seen[name])).join("")
  file_names.flat_map(name => triggers_in(seen[name]))
}

// The run has to hold an unbroken series up to at least `synced`, and to take the rest again.
fn expect_resumable(edit seen: Map<Text, Text>, synced: Int) {
  kept = wind_up(edit seen)
  expect kept == span(100, 99 + kept.size) and 99 + kept.size >= synced

  builder = start_split(options)
  all_send(100, 130)
  stop(builder)
  expect wind_up(edit seen) == span(100, 130)
}

// The signal kills it, with 143, if the system has refused to let it catch signals.
fn end(builder: HostProcess) {
  builder.signal(:term)
  expect builder.wait_for_exit(1h) is some(0 | 1 | 2 | 137 | 143)
}

test "whatever fails as a run starts, splits and stops, it can be resumed" {
  in_scene(() => {
    simulate(() => {
      builder = start_split(options)
      all_send(100, 106)
      end(builder)
    })

    var seen = Map<Text, Text>()
    expect_resumable(edit seen, 99)
  })
}

test "whatever fails as a run is resumed, nothing that was synced is lost" {
  in_scene(() => {
    builder = start_split(options)
    all_send(100, 108)
    wait(1100ms)
    kill(builder)
    for name in ["000002.jsonl.open", "index.jsonl"] {
      scenarios.write_file("run/{name}", text_of(name) + "torn")
    }

    var seen = Map<Text, Text>()
    collect(edit seen)
    simulate(() => end(start_split(options)))
    expect_resumable(edit seen, 108)

    // A resume that's interrupted may add them again, or the zeros that a power cut made of them.
    expect text_of("000002.torn").starts_with("torn")
  })
}

// Kills the builder before a drawn file operation. A power cut then keeps drawn pieces of what
// wasn't synced. Returns the last trigger that has had time to be synced.
fn crash(edit rng: random.Rng, edit seen: Map<Text, Text>) -> Int {
  (first_burst, second_burst) = (100 + rng.below(15), 115 + rng.below(15))
  (operation, is_moved_first) = (1 + rng.below(1 << rng.below(9)), rng.below(2) == 0)
  (synced, _) = sim.pause_at_file_operation(
    operation,
    1m,
    () => {
      builder = start_split(options)
      wait(100ms)
      all_send(100, first_burst)
      wait(1200ms)
      is_alive = builder.exit_code() is none
      all_send(100, second_burst)
      kill(builder)
      if is_alive { first_burst } else { 99 }
    },
    _ => scenarios.kill(),
  )

  if is_moved_first { collect(edit seen) }
  if rng.below(3) > 0 {
    pieces = rng.below(20)
    main_host().edit_disk(disk => disk.restart(pieces))
  }

  collect(edit seen)
  synced
}

test "after any series of kills and power cuts, the files hold each trigger once" (seed: u32) {
  var rng = random.new(seed), seen = Map<Text, Text>(), synced = 99
  in_scene(() => {
    for _ in 0..1 + rng.below(5) { synced = max(synced, crash(edit rng, edit seen)) }
    expect_resumable(edit seen, synced)
  })
}
