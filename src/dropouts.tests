// These tests run the real main against a part that leaves triggers out, or sends wrong numbers.
import json
import random
import server/scenarios { HostProcess, read_file, wait }
import ./memory
import ./live_scenes {
  Numbers, all_play, at_once, complete, each_of, lacking, launch, listen_together, play, totals,
}
import ./split_scenes { in_scene, part_names, stop }

with scenarios

fn with_detector(options: Str, scene: fn(HostProcess)) {
  in_scene(() => {
    listen_together()
    builder = launch(options)
    wait(100ms)
    scene(builder)
  })
}

fn silence(count: Size) -> Numbers { List<Int?>.filled(count, none) }

fn expect_nothing_dropped(builder: HostProcess) {
  for name in ["stray", "late"] { expect totals(builder, name) == [0, 0, 0] }
}

test "a part that drops out for 300 ms loses nothing once it's back" {
  with_detector(each("", "--hold 3s"), builder => {
    all = each_of(0, 29_999)
    play([all, all, all[..10_000] + silence(3000) + all[13_000..]], 10_000)
    expect complete() == 27_000
    stop(builder)
    expect complete() == 27_000 and lacking(["muon"]) == 3000
    expect_nothing_dropped(builder)
  })
}

test "a gap in a backlog costs nothing more than itself" {
  with_detector("", builder => {
    all_play(0, 99, at_once)
    play([each_of(100, 19_999), each_of(100, 19_999), each_of(2200, 19_999)], at_once)
    stop(builder)
    expect complete() == 17_900 and lacking(["muon"]) == 2100
    expect_nothing_dropped(builder)
  })
}

test "wrong numbers are strays, and make nothing late" {
  set_time_limit(120s)
  (excess, count) = each((4096, 1), (1 << 40, 50), (100_000, 15_000))
  with_detector("", builder => {
    all = each_of(0, 19_999)
    muon = all[..5000] + each_of(5000 + excess, 4999 + excess + count) + all[5000 + count..]
    play([all, all, muon], each(10_000, at_once))
    wait(2s)
    stop(builder)
    expect complete() == 20_000 - count and lacking(["muon"]) == count
    expect totals(builder, "stray") == [0, 0, count] and totals(builder, "late") == [0, 0, 0]
  })
}

const run_length = 1000
const wild = 1 << 40

// A part's numbers, with gaps and runs of wild ones, none of which lasts for the hold at 1,000
// triggers a second. Each part has a wild bit of its own.
fn draw_numbers(edit rng: random.Rng, part: Size, longest_gap: Int, longest_run: Int) -> Numbers {
  var numbers = each_of(0, run_length - 1), at = 1 + rng.below(300)
  while at < run_length - 400 {
    wrong = rng.below(2) * min(1 + rng.below(1 << rng.below(7)), longest_run)
    gap = rng.below(longest_gap + 1)
    for trigger in at..at + wrong { numbers[trigger] = trigger + (wild << part) }
    for trigger in at + wrong..at + wrong + gap { numbers[trigger] = none }
    at += wrong + gap + 2 + rng.below(1 << rng.below(10))
  }

  numbers
}

data Line is json.Json { trigger: Int, missing: List<Text> }

// Every right number is in its event, and every wrong one is a stray.
fn expect_just_the_right_ones(builder: HostProcess, sent: [Numbers]) {
  text = read_file("run.jsonl") else panic("the builder made its file")
  written = text.lines().map(line => json.decode<Line>(line)).sorted_by(line => line.trigger)
  for part, numbers in sent {
    right = List.filled_by(numbers.size, at => at).filter(at => numbers[at] == at)
    expect written.filter(line => not line.missing.has(part_names[part])).map(line => line.trigger)
      == right
    expect totals(builder, "stray")[part]
      == numbers.count(number => number is not none) - right.size
  }
}

fn draw_rate(edit rng: random.Rng) -> Int {
  if rng.below(2) == 0 { 1000 } else { at_once }
}

test "parts lose nothing to gaps or wild numbers, while one has no gap" (seed: u32) {
  var rng = random.new(seed)
  steady = rng.below(3)
  sent = List.filled_by(3, part => {
    if part == steady {
      draw_numbers(edit rng, part, 0, 1)
    } else {
      draw_numbers(edit rng, part, 300, 60)
    }
  })

  (rate, payload) = (draw_rate(edit rng), "x".repeat(rng.below(1 << rng.below(9))))
  options = "--distance {1 + rng.below(40)} --max-jump {1 + rng.below(40)}"
  with_detector("{options} --hold {500 + rng.below(2) * 2500}ms", builder => {
    play(sent, rate, payload)
    if rng.below(2) == 0 { wait(5s) }
    stop(builder)
    expect_just_the_right_ones(builder, sent)
  })
}

// A run of them leaves a gap, which is kept within --max-jump, since telling one takes memory.
test "however little memory there is, wild numbers make nothing late" (seed: u32) {
  var rng = random.new(seed)
  sent = List.filled_by(3, part => draw_numbers(edit rng, part, longest_gap: 0, longest_run: 60))
  (rate, distance) = (draw_rate(edit rng), 1 + rng.below(40))
  least = memory.event_budget(0, 3, 300, distance) catch e { Size(e.needed) }
  limit = least + rng.below(1 << (10 + rng.below(10)))
  options = "--distance {distance} --max-jump 100 --max-fragment 300 --memory {limit}"
  with_detector(options, builder => {
    play(sent, rate, "x".repeat(300))
    stop(builder)
    expect_just_the_right_ones(builder, sent)
  })
}

test "one wrong number is a stray, though the others reach it" (seed: u32) {
  var rng = random.new(seed), sent = List.filled(3, each_of(0, run_length - 1))
  (part, trigger, rate) = (rng.below(3), 1 + rng.below(500), draw_rate(edit rng))
  sent[part][trigger] = trigger + 50 + rng.below(400)
  if rng.below(3) == 0 { sent[part].truncate(trigger + 1) }
  with_detector("--distance {1 + rng.below(20)} --max-jump 10", builder => {
    play(sent, rate)
    if rng.below(2) == 0 { wait(5s) }
    stop(builder)
    expect_just_the_right_ones(builder, sent)
  })
}
