// These tests run the real main against a part that leaves triggers out, or sends wrong numbers.
import random
import server/scenarios { HostProcess, close, wait, write_bytes }
import ../test_helpers/builder { stop, totals, with_builder }
import ../test_helpers/events { complete_count, lacking, lines }
import ../test_helpers/frames { frame }
import ../test_helpers/memory_limits { least_memory }
import ../test_helpers/parts { Numbers, all_play, at_once, each_of, part_names, play, play_part }

with scenarios

fn silence(count: Size) -> Numbers { List<Int?>.filled(count, none) }

fn expect_nothing_dropped(builder: HostProcess) {
  for name in ["stray", "late"] { expect totals(builder, name) == [0, 0, 0] }
}

test "a part that drops out for 300 ms loses nothing once it's back" {
  with_builder(part_names, each("", "--hold 3s"), builder => {
    all = each_of(0, 29_999)
    play([all, all, all[..10_000] + silence(3000) + all[13_000..]], 10_000)
    expect complete_count() == 27_000
    stop(builder)
    expect complete_count() == 27_000 and lacking(["muon"]) == 3000
    expect_nothing_dropped(builder)
  })
}

test "a gap in a backlog costs nothing more than itself" {
  with_builder(part_names, "", builder => {
    all_play(0, 99, at_once)
    play([each_of(100, 19_999), each_of(100, 19_999), each_of(2200, 19_999)], at_once)
    stop(builder)
    expect complete_count() == 17_900 and lacking(["muon"]) == 2100
    expect_nothing_dropped(builder)
  })
}

test "wrong numbers are strays, and make nothing late" {
  set_time_limit(120s)
  (excess, count) = each((4096, 1), (1 << 40, 50), (100_000, 15_000))
  with_builder(part_names, "", builder => {
    all = each_of(0, 19_999)
    muon = all[..5000] + each_of(5000 + excess, 4999 + excess + count) + all[5000 + count..]
    play([all, all, muon], each(10_000, at_once))
    wait(2s)
    stop(builder)
    expect complete_count() == 20_000 - count and lacking(["muon"]) == count
    expect totals(builder, "stray") == [0, 0, count] and totals(builder, "late") == [0, 0, 0]
  })
}

// All have sent 0 to 9, and a gap of more than 10 triggers is too far ahead.
fn with_short_run(options: Str, scene: fn(HostProcess)) {
  with_builder(part_names, "--distance 5 --max-jump 10 {options}", builder => {
    all_play(0, 9, at_once)
    scene(builder)
  })
}

fn others_send(first: Int, last: Int) { play(List.filled(2, each_of(first, last)), at_once) }

fn muon_sends(numbers: [Int?]) { play_part("muon", numbers, at_once) }

test "the first fragment after a gap is kept, however long its part then pauses" {
  with_short_run("", builder => {
    others_send(10, 100)
    wait(each(0s, 400ms))
    muon_sends([100])
    wait(each(0s, 400ms, 5s))
    muon_sends(each_of(101, 109))
    others_send(101, 109)
    stop(builder)
    expect complete_count() == 20
    expect_nothing_dropped(builder)
  })
}

test "a part that's back late in the hold gets a full one to go on" {
  with_short_run("", builder => {
    others_send(10, 199)
    wait(400ms)
    muon_sends([100])
    wait(400ms)
    muon_sends(each_of(101, 199))
    stop(builder)
    expect complete_count() == 110 and totals(builder, "fell_behind") == [0, 0, 0]
  })
}

test "a part that was given up loses nothing when it's back ahead of the others" {
  with_short_run("", builder => {
    others_send(10, 19)
    wait(1s)
    split = each(1, 50)
    muon_sends(each_of(100, 99 + split))
    others_send(20, 99)
    muon_sends(each_of(100 + split, 199))
    others_send(100, 199)
    stop(builder)
    expect complete_count() == 110 and totals(builder, "fell_behind") == [0, 0, 1]
    expect_nothing_dropped(builder)
  })
}

test "a run of wrong numbers that the others reach is told from a gap if its part falls back" {
  with_short_run("", builder => {
    muon_sends(each_of(110, 129))
    wait(each(0s, 300ms))
    muon_sends(each_of(30, 199))
    others_send(10, 199)
    stop(builder)
    expect complete_count() == 180 and totals(builder, "stray") == [0, 0, 20]
  })
}

test "a counter that has slipped is taken for a gap if the others reach it within the hold" {
  (delay, strays) = each((300ms, 0), (600ms, 90))
  with_short_run("", builder => {
    muon_sends(each_of(110, 199))
    wait(delay)
    others_send(10, 199)
    stop(builder)
    expect totals(builder, "stray") == [0, 0, strays] and complete_count() == 100 - strays
  })
}

test "wild numbers make nothing late, though their part pauses before it falls back" {
  with_short_run("", builder => {
    muon_sends(each_of(1 << 40, (1 << 40) + each(0, 49)))
    others_send(10, 199)
    wait(400ms)
    muon_sends(each_of(10, 199))
    stop(builder)
    expect complete_count() == 200 and totals(builder, "late") == [0, 0, 0]
  })
}

test "a gap that there's no room to tell is dropped, and costs the other parts nothing" {
  // Each of the others sends about 200 KB during the gap.
  (room, strays) = each((1 << 20, 0), (100_000, 100))
  least = least_memory(3, 1000, 5)
  with_short_run("--max-fragment 1000 --memory {least + room}", builder => {
    all = each_of(10, 309)
    play([all, all, all[200..]], at_once, "x".repeat(1000))
    wait(2s)
    stop(builder)
    expect totals(builder, "stray") == [0, 0, strays] and complete_count() == 110 - strays
    expect totals(builder, "accepted") == [310, 310, 110 - strays]
  })
}

test "a connection that ends in what was read ahead ends in its turn" {
  is_garbled = each(false, true)
  with_short_run("", builder => {
    muon_sends(each_of(100, 109))
    for part in ["tracker", "calo"] {
      play_part(part, each_of(10, 49), at_once)
      if part == "tracker" {
        play_part(part, each_of(50, 59), at_once)
        if is_garbled { _ = write_bytes(part, frame("veto", 100, "x"), 10ms) } else { close(part) }
      }
    }

    play_part("calo", each_of(50, 109), at_once)
    wait(2s)
    stop(builder)
    expect totals(builder, "accepted") == [60, 110, 20]
    expect totals(builder, "disconnects") == [1, 0, 0]
    expect totals(builder, "bad_headers") == [if is_garbled { 1 } else { 0 }, 0, 0]
  })
}

test "a stop doesn't wait out the hold to tell a gap, and takes in what was read ahead" {
  (first, last) = each((100, 109), (100, 100), (1000, 1009), (1000, 1000))
  with_short_run("--hold 1h --timeout 1h", builder => {
    muon_sends(each_of(first, last))
    others_send(10, 49)
    builder.signal(:term)
    others_send(50, 109)
    expect builder.wait_for_exit(2s) == 0
    expect totals(builder, "accepted") == [110, 110, if last == 109 { 20 } else { 10 }]
  })
}

test "in any order of its tasks, the builder tells a gap from a wrong number" {
  with_short_run("--hold 1m --timeout 1h", builder => {
    all = each_of(10, 99)
    simulate(only: [], () => {
      play([all, all[..10] + [70] + all[11..], all[40..]], 1000)
      wait(10s)
    })

    stop(builder)
    expect complete_count() == 60 and totals(builder, "stray") == [0, 1, 0]
  })
}

const run_length = 1000
const wild = 1 << 40

// A part's numbers, with gaps and runs of wild ones, none of which lasts for the hold at 1,000
// triggers a second. Each part has a wild bit of its own.
fn draw_numbers(edit rng: random.Rng, part: Size, longest_gap: Int, longest_run: Int) -> Numbers {
  var numbers = each_of(0, run_length - 1), at = 1 + rng.below(300)
  while at < run_length - 400 {
    wrong = rng.below(2) * min(1 + rng.below(1 << rng.below(7)), longest_run)
    gap = rng.below(longest_gap + 1)
    for trigger in at..at + wrong { numbers[trigger] = trigger + (wild << part) }
    for trigger in at + wrong..at + wrong + gap { numbers[trigger] = none }
    at += wrong + gap + 2 + rng.below(1 << rng.below(10))
  }

  numbers
}

// Every right number is in its event, and every wrong one is a stray.
fn expect_just_the_right_ones(builder: HostProcess, sent: [Numbers]) {
  written = lines().sorted_by(line => line.trigger)
  for part, numbers in sent {
    right = List.filled_by(numbers.size, at => at).filter(at => numbers[at] == at)
    expect written.filter(line => not line.missing.has(part_names[part])).map(line => line.trigger)
      == right
    expect totals(builder, "stray")[part]
      == numbers.count(number => number is not none) - right.size
  }
}

fn draw_rate(edit rng: random.Rng) -> Int {
  if rng.below(2) == 0 { 1000 } else { at_once }
}

test "parts lose nothing to gaps or wild numbers, while one has no gap" (seed: u32) {
  var rng = random.new(seed)
  steady = rng.below(3)
  sent = List.filled_by(3, part => {
    if part == steady {
      draw_numbers(edit rng, part, 0, 1)
    } else {
      draw_numbers(edit rng, part, 300, 60)
    }
  })

  (rate, payload) = (draw_rate(edit rng), "x".repeat(rng.below(1 << rng.below(9))))

  // The steady part steps by 2 past a wild number, and the others may both have left that stretch
  // out.
  options = "--distance {1 + rng.below(40)} --max-jump {2 + rng.below(40)}"
  with_builder(part_names, "{options} --hold {500 + rng.below(2) * 2500}ms", builder => {
    play(sent, rate, payload)
    if rng.below(2) == 0 { wait(5s) }
    stop(builder)
    expect_just_the_right_ones(builder, sent)
  })
}

// A run of them leaves a gap, which is kept within --max-jump, since telling one takes memory.
test "however little memory there is, wild numbers make nothing late" (seed: u32) {
  var rng = random.new(seed)
  sent = List.filled_by(3, part => draw_numbers(edit rng, part, longest_gap: 0, longest_run: 60))
  (rate, distance) = (draw_rate(edit rng), 1 + rng.below(40))
  least = least_memory(3, 300, distance)
  limit = least + rng.below(1 << (10 + rng.below(10)))
  options = "--distance {distance} --max-jump 100 --max-fragment 300 --memory {limit}"
  with_builder(part_names, options, builder => {
    play(sent, rate, "x".repeat(300))
    stop(builder)
    expect_just_the_right_ones(builder, sent)
  })
}

test "one wrong number is a stray, though the others reach it" (seed: u32) {
  var rng = random.new(seed), sent = List.filled(3, each_of(0, run_length - 1))
  (part, trigger, rate) = (rng.below(3), 1 + rng.below(500), draw_rate(edit rng))
  sent[part][trigger] = trigger + 50 + rng.below(400)
  if rng.below(3) == 0 { sent[part].truncate(trigger + 1) }
  with_builder(part_names, "--distance {1 + rng.below(20)} --max-jump 10", builder => {
    play(sent, rate)
    if rng.below(2) == 0 { wait(5s) }
    stop(builder)
    expect_just_the_right_ones(builder, sent)
  })
}
