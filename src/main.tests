// These tests run the real main on a simulated machine.
import codec
import random
import tasks
import server/scenarios {
  HostProcess, main_host, power_loss, set_disk_fault, start_command, wait, write_bytes, write_file,
}
import ./memory
import ./test_helpers/builder { expect_refusal, in_scene, logged, stop, total, with_builder }
import ./test_helpers/events { complete_count, completed, events, lines, lines_in, output }
import ./test_helpers/frames { frame }
import ./test_helpers/meddling { at_each_file_operation, limit_file_size }
import ./test_helpers/memory_limits { least_memory, tight_memory }
import ./test_helpers/parts {
  accept_again, all_send, draw_timings, go_down, part_names, send, send_at_times, send_bytes, span,
  streams_of, two_parts,
}

with scenarios

test "fragments that share a trigger make one event, which is written at once" {
  with_builder(two_parts, "", builder => {
    send("calo", [1], "energy")
    expect output() == ""
    send("muon", [1], "track")
    expect output()
      == `{"trigger":1,"complete":true,"closed_by":"complete","missing":[],"conflicts":[],`
        + `"fragments":{"calo":"ZW5lcmd5","muon":"dHJhY2s="}}`
        + "\n"
    stop(builder)
  })
}

test "an event closes on its deadline, and a late fragment changes nothing" {
  with_builder(two_parts, "--distance 3", builder => {
    send("calo", [1, 2, 3])
    wait(2s)
    expect events() == []

    send("calo", [4])
    wait(1s)
    expect events() == ["1 deadline muon"]

    before = output()
    send("muon", [1, 2, 2])
    stop(builder)
    expect output().starts_with(before)
    expect events() == ["1 deadline muon", "2 complete", "3 stop muon", "4 stop muon"]
    expect total(builder, "muon", "late") == 2 and total(builder, "muon", "accepted") == 1
  })
}

test "each stop signal writes every open event" {
  with_builder(two_parts, "", builder => {
    send("calo", [2, 1])
    send("muon", [3])
    builder.signal(each(:term, :int, :hup))
    expect builder.wait_for_exit(1s) == 0
    expect events() == ["1 stop muon", "2 stop muon", "3 stop calo"]
  })
}

test "each kind of dropped fragment is logged and counted" {
  with_builder(two_parts, "--max-fragment 5", builder => {
    var damaged = frame("calo", 2, "hit")
    damaged[41] ^= 1
    sent = [
      frame("calo", 1, "first"),
      frame("calo", 1, "first"),
      frame("calo", 1, "other"),
      damaged,
      frame("calo", 3, "too long"),
    ]
    send_bytes("calo", sent.flat_map(bytes => bytes))
    wait(1s)
    expect builder.stderr().contains(
      "calo: 1 dropped as repeats, 1 dropped as conflicting duplicates, 1 dropped as damaged, 1 dropped as oversized\n"
    )

    send("muon", [1, 1])
    stop(builder)
    expect builder.stderr().contains("muon: 1 dropped as late\n")
    expect events() == ["1 complete"]
    expect lines()[0].conflicts == ["calo"] and lines()[0].fragments["calo"] == "Zmlyc3Q="
    for name in ["accepted", "repeated", "conflicting", "damaged", "oversized"] {
      expect total(builder, "calo", name) == 1
    }
  })
}

test "a stream that drops inside a frame is reconnected, and may replay" {
  with_builder(two_parts, "", builder => {
    send("calo", [1, 2])
    send_bytes("muon", frame("muon", 1, "hit") + frame("muon", 2, "hit")[..41])
    accept_again("muon")
    send("muon", [1, 2])
    stop(builder)
    expect events() == ["1 complete", "2 complete"]
    for name in ["disconnects", "cut_off", "late"] { expect total(builder, "muon", name) == 1 }
  })
}

test "a silent stream times out and is reconnected" {
  with_builder(two_parts, "--timeout 5s", builder => {
    wait(3s)
    send("calo", [1])
    expect not builder.stderr().contains("silent")
    wait(2s)
    expect builder.stderr().contains("muon: silent for 5s")
    accept_again("muon")
    send("muon", [1])
    stop(builder)
    expect events() == ["1 complete"]
  })
}

test "a part that starts late is picked up, and its outage is logged once" {
  in_scene(() => {
    builder = start_command("{streams_of(two_parts)} --out run.jsonl")
    wait(1m)
    expect builder.stderr().count("muon: can't connect") == 1
    accept_again("muon")
    send("muon", [1])
    stop(builder)
    expect events() == ["1 stop calo"]
  })
}

test "a stream that's wired to the wrong part can't complete an event" {
  with_builder(two_parts, "", builder => {
    send("calo", [1])
    send_bytes("muon", frame("calo", 1, "hit"))
    stop(builder)
    expect events() == ["1 stop muon"]
    expect builder.stderr().contains("muon: a frame is from another part")
    expect total(builder, "muon", "bad_headers") == 1
  })
}

test "a stop takes in what's on its way, and gives up on a part that keeps sending" {
  with_builder(two_parts, "", builder => {
    builder.signal(:term)
    for trigger in 0..200 {
      _ = write_bytes("calo", frame("calo", u64(trigger), ""), 10ms)
    }

    expect builder.wait_for_exit(1s) == 0
    expect events().first() == "0 stop muon"
    expect builder.stderr().contains("calo: still sending at the stop")
    expect total(builder, "calo", "left_unread") == 1 and total(builder, "muon", "left_unread") == 0
  })
}

test "a burst that's read first doesn't make the other part's fragments late" {
  with_builder(two_parts, "--distance {each(1, 5)}", builder => {
    step = each(1, 1000)
    triggers = span(1, 49).map(n => n * step)
    send("calo", triggers)
    send("muon", triggers)
    stop(builder)
    expect events() == triggers.map(trigger => "{trigger} complete")
    expect builder.stderr().contains("calo: held for slower parts")
  })
}

test "a silent part is waited for once, and can rejoin" {
  with_builder(two_parts, "--distance 2 --hold 1s", builder => {
    send("calo", span(0, 19))
    expect events() == []
    wait(1s)
    expect events() == span(0, 17).map(trigger => "{trigger} deadline muon")

    send("muon", span(0, 19))
    stop(builder)
    expect events()[18..] == ["18 complete", "19 complete"]
    expect total(builder, "muon", "fell_behind") == 1 and total(builder, "muon", "late") == 18
    expect 1000 <= total(builder, "calo", "held_ms") <= 1100
  })
}

test "a part that's only held itself isn't given up along with a silent one" {
  with_builder(two_parts, "{streams_of(["veto"])} --distance 2 --hold 1s", builder => {
    send("calo", [100])
    send("muon", [50, 100])
    wait(3s)
    stop(builder)
    expect events() == ["50 deadline calo veto", "100 stop veto"]
    expect total(builder, "muon", "fell_behind") == 0
  })
}

test "a stop doesn't wait out the hold, and writes what was held" {
  with_builder(two_parts, "--distance 1 --hold 1h", builder => {
    send("calo", [1, 2])
    stop(builder)
    expect events() == ["1 deadline muon", "2 stop muon"]
  })
}

test "with no hold, a deadline passes at once" {
  with_builder(two_parts, "--distance 2 --hold 0s", builder => {
    send("calo", [1, 3])
    expect events() == ["1 deadline muon"]
    stop(builder)
  })
}

test "with a silent part, events close early to stay within the memory limit" {
  with_builder(two_parts, tight_memory, builder => {
    send("calo", span(0, 9), "x".repeat(2000))
    wait(2s)
    expect events() == span(0, 5).map(trigger => "{trigger} memory muon")
    expect builder.stderr().contains("6 incomplete events closed to stay within the memory limit")
    stop(builder)
    expect events().size == 10
  })
}

test "a burst that would fill the memory waits for the other part" {
  with_builder(two_parts, tight_memory, builder => {
    for part in two_parts { send(part, span(0, 9), "x".repeat(2000)) }
    stop(builder)
    expect events() == span(0, 9).map(trigger => "{trigger} complete")
  })
}

test "with --max-jump, one stray trigger number doesn't end the run's events" {
  with_builder(two_parts, "--distance 5 --max-jump 100", builder => {
    send("calo", [1, 1 << 40, 2])
    send("muon", [1, 2])
    stop(builder)
    expect events() == ["1 complete", "2 complete"]
    expect builder.stderr().contains("calo: 1 dropped as too far ahead")
  })
}

test "the run goes on after a real jump, though one part leads by more than the hold" {
  with_builder(two_parts, "--max-jump 10 --hold {each("0s", "5ms")}", builder => {
    for part in two_parts { send(part, [1]) }
    send("calo", span(1000, 1029))
    for from in 1000..1060 by 10 {
      send("muon", span(from, from + 9))
      send("calo", span(from + 30, from + 39))
    }

    stop(builder)
    expect total(builder, "muon", "stray") == 0 and total(builder, "calo", "stray") == 30
    expect lines().filter(line => line.complete).map(line => line.trigger) == [1] + span(1030, 1059)
  })
}

test "a pause of the builder isn't taken for a silent stream" {
  with_builder(two_parts, "--timeout 5s", builder => {
    tasks.all(
      () => main_host().pause(7s),
      () => {
        wait(6s)
        for part in two_parts { send(part, [1]) }
      },
    )

    wait(2s)
    stop(builder)
    expect events() == ["1 complete"] and total(builder, "calo", "disconnects") == 0
  })
}

test "a stalled disk slows the input, which is reported meanwhile, and loses nothing" {
  with_builder(two_parts, "--distance 1 --hold 0s", builder => {
    set_disk_fault(:stalled("run.jsonl"))
    for round in 0..3 { send("calo", span(round * 1000, round * 1000 + 999), "") }
    wait(2s)
    expect builder.stderr().contains("calo: slowed by the output")

    set_disk_fault(:ok)
    wait(2s)
    stop(builder)
    expect output().count("\n") == 3000
  })
}

// Sends without a pause, as fast as the builder reads.
fn send_backlog(part: Str, count: Int) { send(part, span(0, count - 1), "x".repeat(50_000)) }

fn stall_disk(time: Duration) {
  set_disk_fault(:stalled("run.jsonl"), optional: true)
  wait(time)
  set_disk_fault(:ok)
}

test "a disk that stalls during a stop doesn't cost what was already sent" {
  with_builder(two_parts, "--distance 1 --hold 0s", builder => {
    builder.signal(:term)
    tasks.all(() => stall_disk(2s), () => send_backlog("calo", 30))
    expect builder.wait_for_exit(1m) == 0
    expect output().count("\n") == 30
    expect not builder.stderr().contains("still sending")
  })
}

test "however long the builder keeps a part waiting, a stop takes in its backlog" (seed: u32) {
  var rng = random.new(seed)
  (backlog, trickle) = (1 + rng.below(30), rng.below(2) * rng.below(60))
  var stalls = List.filled_by(rng.below(4), _ => rng.below(1500))
  if rng.below(2) == 0 { stalls = [stalls.sum()] }
  with_builder(two_parts, "--distance {1 + rng.below(3)} --hold {rng.below(3)}s", builder => {
    builder.signal(:term)
    tasks.all(
      () => {
        for ms in stalls {
          stall_disk(Duration.from_ms(ms))

          // The fake disk makes an append twice if a stall ends and begins in the same instant.
          wait(1ms)
        }
      },
      () => send_backlog("calo", backlog),
      () => {
        // Each trigger is repeated, so this part is slow, but never quiet.
        for at in 0..trickle { send("muon", [at / 10]) }
      },
    )

    expect builder.wait_for_exit(1m) == 0
    expect total(builder, "calo", "accepted") + total(builder, "calo", "late") == backlog
    expect output().count(`"calo":`) == total(builder, "calo", "accepted")
    expect not builder.stderr().contains("calo: still sending")
  })
}

test "time spent waiting for the disk doesn't use up the hold" {
  with_builder(two_parts, "--distance 1 --hold 1s", builder => {
    set_disk_fault(:stalled("run.jsonl"))
    for part in two_parts { send(part, [1], "x".repeat(500_000)) }
    send("calo", [3])
    wait(3s)
    set_disk_fault(:ok)
    wait(500ms)
    send("muon", [2, 3])
    stop(builder)
    expect total(builder, "calo", "output_ms") >= 3000
    expect total(builder, "muon", "accepted") == 3 and total(builder, "muon", "fell_behind") == 0
  })
}

test "a full disk ends the run, and says how many events were lost" {
  with_builder(two_parts, "", builder => {
    send("calo", [1, 2, 3])
    send("muon", [1])
    set_disk_fault(:full)
    send("muon", [2])
    expect builder.wait_for_exit(5s) == 1
    expect builder.stderr().contains("1 of 3 events were written")
    if each(false, true) { power_loss() }
    expect events() == ["1 complete"]
  })
}

test "a failed sync ends the run, with a warning that the file couldn't be mended" {
  with_builder(two_parts, "", builder => {
    set_disk_fault(:error_after(0), checks_next_run: false)
    for part in two_parts { send(part, [1]) }
    expect builder.wait_for_exit(5s) == 1
    expect builder.stderr().contains("the file's last line may be torn")
    expect builder.stderr().contains("1 of 1 events were written, and may not be on the disk")
  })
}

test "events outlast a power cut after a second, and at once after a stop" {
  with_builder(two_parts, "", builder => {
    for part in two_parts { send(part, [1]) }
    if each(true, false) { stop(builder) } else { wait(1100ms) }
    power_loss()
    expect events() == ["1 complete"]
  })
}

// The parts send at the same time, with repeats, in every order and with every fault.
test "whatever fails, no event is written twice or wrongly, and a clean stop loses none" {
  with_builder(two_parts, "--distance 2", builder => {
    exit_code = simulate(() => {
      tasks.all(() => send("calo", [1, 2, 2, 4, 5], "c"), () => send("muon", [2, 1, 3, 5, 1], "m"))
      builder.signal(:term)
      builder.wait_for_exit(1h)
    })

    expect exit_code is some(0 | 1 | 137)

    // A kill can leave part of a line, and so can a disk that won't let it be cut off, which is
    // logged. A power cut can turn what wasn't synced into zeros.
    var text = output()
    if exit_code == 137 or builder.stderr().contains("may be torn") {
      text.truncate(text.find_or_end(0))
      text.truncate((text.find_last('\n') else -1) + 1)
    }

    written = lines_in(text)
    expect Set.of(written.map(line => line.trigger)).size == written.size
    for line in written {
      expect line.missing == two_parts.filter(part => not line.fragments.has(part))
      expect line.complete == line.missing.is_empty()
      expect line.fragments.all((part, payload) => payload == codec.base64(part[..1]))
    }

    if exit_code == 0 {
      for part in two_parts {
        expect lines().count(line => line.fragments.has(part)) == total(builder, part, "accepted")
      }
    }
  })
}

test "an earlier run's file is left alone" {
  parts = each<List<Text>>(two_parts, ["tracker"])
  option = each("", "--max-jump off", "--max-jump 1", "--last 0")
  in_scene(() => {
    write_file("run.jsonl", "earlier")
    expect_refusal("{streams_of(parts)} --out run.jsonl {option}", "exists")
    expect output() == "earlier"
  })
}

test "options that can't work are refused" {
  in_scene(() => {
    expect_refusal("--out run.jsonl", "at least one --stream")
    expect_refusal("--out run.jsonl -s a.b=host:1", "a part's name")
    expect_refusal("--out run.jsonl -s a=host:1 -s a=host:2", "the same name")
    expect_refusal("--out run.jsonl -s a=host", "HOST:PORT")
    expect_refusal("--out run.jsonl -s a=host:1 --distance 0", "--distance")
    expect_refusal("--out run.jsonl -s a=host:1 --memory lots", "must be a size")
    expect_refusal("--out run.jsonl -s a=host:1 --memory 1M", "a --memory of at least 22M")
    expect_refusal("--out run.jsonl -s a=host:1 --max-fragment 4G", "less than 4G")
    expect_refusal("--out run.jsonl -s a=host:1 --timeout 0s", "above 0s")
    expect_refusal("--out run.jsonl -s a=host:1 --hold=-1s", "has to be a length of time")
    expect_refusal("--out run.jsonl -s a=host:1 -s b=host:2 --max-jump off --memory 1M", "--memory")
    for value in ["0", "-1", "never", "OFF", "1.5", "9223372036854775808"] {
      expect_refusal("--out run.jsonl -s a=host:1 -s b=host:2 --max-jump {value}", "--max-jump")
    }

    for value in ["-1", "9223372036854775808", "1.5", "1K", "0x10", "off"] {
      expect_refusal("--out run.jsonl -s a=host:1 -s b=host:2 -s c=host:3 --last {value}", "--last")
    }
  })
}

// What a part does next. With four triggers and two payloads, repeats and conflicts are common.
type Mishap = sound | differing | damaged | oversized | stray | cut_off | garbled | pause
data Deed { is_muon: Bool, mishap: Mishap, trigger: FewTriggers }
type FewTriggers = Int where 0 <= it < 4
type Deeds = List<Deed> where it.size <= 20

fn act(deed: Deed) {
  part = if deed.is_muon { "muon" } else { "calo" }
  var bytes = match deed.mishap {
    :differing => frame(part, u64(deed.trigger), "miss")
    :oversized => frame(part, u64(deed.trigger), "too long")
    :stray => frame(part, if deed.is_muon { 1000 } else { 2000 }, "hit")
    else => frame(part, u64(deed.trigger), "hit")
  }

  match deed.mishap {
    :damaged => bytes[41] ^= 1
    :garbled => bytes[5] ^= 1
    :cut_off => bytes.truncate(39 + deed.trigger)
    :pause => return wait(700ms)
    else => {}
  }

  send_bytes(part, bytes)
  if deed.mishap is :cut_off | :garbled { accept_again(part) }
}

test "each frame is counted once, and each one that's dropped is logged once" (deeds: Deeds) {
  with_builder(
    two_parts,
    "--distance 2 --hold 0s --max-fragment 5 --max-jump 10 --timeout 1h",
    builder => {
      // The first fragment is trusted whatever its number.
      all_deeds = [Deed { is_muon: false, mishap: :sound, trigger: 0 }] + deeds
      for deed in all_deeds { act(deed) }
      stop(builder)

      for part in two_parts {
        sent = all_deeds.filter(deed => deed.is_muon == (part == "muon")).map(deed => deed.mishap)
        for (mishap, name, words) in [
          (Mishap.damaged, "damaged", "dropped as damaged"),
          (:oversized, "oversized", "dropped as oversized"),
          (:stray, "stray", "dropped as too far ahead"),
          (:cut_off, "cut_off", "dropped as unfinished"),
          (:garbled, "bad_headers", "dropped for a bad header"),
        ] {
          count = sent.count(one => one == mishap)
          expect total(builder, part, name) == count and logged(builder, part, words) == count
        }

        var whole = lines().count(line => line.fragments.has(part))
        expect total(builder, part, "accepted") == whole
        for (name, words) in [
          ("repeated", "dropped as repeats"),
          ("conflicting", "dropped as conflicting duplicates"),
          ("late", "dropped as late"),
        ] {
          expect logged(builder, part, words) == total(builder, part, name)
          whole += total(builder, part, name)
        }

        expect whole == sent.count(one => one is :sound | :differing)
      }
    },
  )
}

// The parts all send these triggers, with drawn timings, distance and memory.
fn check_nothing_is_lost(edit rng: random.Rng, triggers: [Int], options: Str) {
  var names: List<Text> = ["calo", "muon", "veto", "time"]
  names.truncate(3 + rng.below(2))
  trigger_count = triggers.size
  var timings = draw_timings(edit rng, names.size, trigger_count)

  // Two parts stay healthy, and the others may go silent at any point.
  for edit times in timings[2..] { times.truncate(rng.below(2 * trigger_count)) }
  rng.shuffle(edit timings)

  distance = if rng.below(3) == 0 { 1000 } else { 1 + rng.below(4) }
  least = least_memory(names.size, 300, distance)
  limit = least + rng.below(if rng.below(2) == 0 { 10_000 } else { 1 << 20 })
  arguments = "--hold 1s --timeout 1h --distance {distance} --max-fragment 300 --memory {limit}"
  with_builder(names, "{arguments} {options}", builder => {
    tasks.each_index(
      names.size,
      at => send_at_times(names[at], timings[at], triggers, "x".repeat(300)),
    )

    // Each silent part may cost one hold, and then nothing is left waiting.
    wait(2500ms)
    written_before_stop = lines().size
    stop(builder)
    expect written_before_stop == lines().count(line => line.closed_by != "stop")

    written = lines().sorted_by(line => line.trigger)
    expect written.map(line => line.trigger) == triggers
    for at, name in names {
      expect written.map(line => line.fragments.has(name))
        == span(0, trigger_count - 1).map(number => number < timings[at].size)
      expect total(builder, name, "fell_behind")
        <= if timings[at].size < trigger_count { 1 } else { 0 }
    }
  })
}

test "parts that keep within the hold lose nothing, even as others go silent" (seed: u32) {
  var rng = random.new(seed)
  step = if rng.below(2) == 0 { 1 } else { 50 }
  check_nothing_is_lost(edit rng, span(0, 15).map(number => number * step), "")
}

test "parts that keep within the hold lose nothing to jumps, wherever they come" (seed: u32) {
  var rng = random.new(seed), triggers: List<Int> = [0]
  (max_jump, jump_one_in) = (1 + rng.below(10), 1 + rng.below(6))
  for at in 0..15 {
    gaps = [max_jump, max_jump + 1, 2 * max_jump, 1_000_000]
    triggers.push(triggers[at] + if rng.below(jump_one_in) == 0 { gaps[rng.below(4)] } else { 1 })
  }

  check_nothing_is_lost(edit rng, triggers, "--max-jump {max_jump}")
}

test "a part that disconnects is waited for like a silent one" {
  with_builder(two_parts, "--distance 1 --hold 5s", builder => {
    go_down(["muon"])
    send("calo", [1, 2, 3])
    accept_again("muon")
    send("muon", [1, 2, 3])
    stop(builder)
    expect events() == ["1 complete", "2 complete", "3 complete"]
  })
}

test "a real jump costs nothing, though each part sends it in one burst" {
  with_builder(part_names, each("--max-jump 1000", ""), builder => {
    tasks.each_index(3, at => {
      _ = tasks.sleep(50ms * at)
      send(part_names[at], span(0, 99) + span(1_000_000, 1_002_899))
    })

    stop(builder)
    expect complete_count() == 3000
    for part in part_names { expect total(builder, part, "stray") == 0 }
  })
}

test "a far-ahead fragment waits out the hold, and gets nobody given up" {
  with_builder(two_parts, "--distance 2 --max-jump 10 --hold 1s", builder => {
    send("calo", [1, 1000, 2])
    send("muon", [1, 2])
    wait(900ms)
    expect events() == ["1 complete"]
    wait(200ms)
    expect events() == ["1 complete", "2 complete"]

    stop(builder)
    expect total(builder, "calo", "stray") == 1 and total(builder, "muon", "fell_behind") == 0
    expect 1000 <= total(builder, "calo", "held_ms") <= 1100
    expect builder.stderr().contains("calo: held for slower parts")
  })
}

test "a far-ahead fragment stops waiting once another part would be held for it" {
  with_builder(two_parts, "--distance 2 --max-jump 10 --hold 1h", builder => {
    send("calo", [1, 1000, 2, 3, 4])
    send("muon", [1, 2, 3])
    expect events() == ["1 complete"]
    send("muon", [4])
    expect complete_count() == 4
    stop(builder)
  })
}

test "a far-ahead fragment stops waiting before the others fill the memory" {
  with_builder(two_parts, "{tight_memory} --max-jump 10 --hold 1h", builder => {
    send("calo", [0, 1000] + span(1, 9), "x".repeat(2000))
    send("muon", span(0, 9), "x".repeat(2000))
    expect complete_count() == 10
    stop(builder)
  })
}

test "a far-ahead fragment doesn't wait for a part that was given up" {
  with_builder(two_parts, "--distance 1 --max-jump 10 --hold 1s", builder => {
    send("calo", [0, 1])
    wait(2s)
    send("calo", [1000, 2])
    expect events() == ["0 deadline muon", "1 deadline muon"]
    stop(builder)
  })
}

test "a stop ends the wait of a far-ahead fragment, unless a second part jumps" {
  with_builder(two_parts, "--max-jump 10 --hold 1h", builder => {
    is_real = each(false, true)
    send("calo", [1, 100])
    builder.signal(:term)
    send("muon", if is_real { [1, 100] } else { [1] })
    expect builder.wait_for_exit(1s) == 0
    expect events() == if is_real { ["1 complete", "100 complete"] } else { ["1 complete"] }
    expect total(builder, "calo", "stray") == if is_real { 0 } else { 1 }
  })
}

test "parts that are all far ahead, in different places, all stop waiting" {
  with_builder(part_names, "--max-jump 10 --hold 1h", builder => {
    for at, part in part_names { send(part, [1, 1000 * (at + 1), 2]) }
    expect events() == ["1 complete", "2 complete"]
    stop(builder)
    for part in part_names { expect total(builder, part, "stray") == 1 }
  })
}

test "after a stray, a part doesn't wait again until a fragment of its is accepted" {
  with_builder(two_parts, "--max-jump 10 --hold 1s", builder => {
    // A repeat isn't accepted.
    (between, holds) = each((1, 1), (2, 2))
    send("calo", [1, 1000, 2000, between, 3000, 4000])
    wait(5s)
    stop(builder)
    expect total(builder, "calo", "stray") == 4
    expect total(builder, "calo", "held_ms") / 1000 == holds
  })
}

test "a stray that doesn't wait doesn't end another part's wait" {
  with_builder(two_parts, "--max-jump 10 --hold 1s", builder => {
    send("muon", [1, 5000])
    wait(2s)
    send("calo", [1, 100])
    send("muon", [6000])
    send("muon", [100])
    stop(builder)
    expect events() == ["1 complete", "100 complete"]
  })
}

test "a jump costs nothing while a stalled disk keeps the second part from it" {
  with_builder(two_parts, "--max-jump 10 --hold 1s", builder => {
    set_disk_fault(:stalled("run.jsonl"))
    send("calo", [1], "x".repeat(500_000))
    send("calo", [2, 100])
    send("muon", [1], "x".repeat(500_000))
    send("muon", [2, 100])
    wait(3s)
    set_disk_fault(:ok)
    stop(builder)
    expect complete_count() == 3 and total(builder, "calo", "output_ms") >= 3000
  })
}

test "a jump costs nothing while the second part is held for a silent one" {
  // There's room for calo's small fragments, but muon's large ones have to wait for tracker.
  least = least_memory(3, 2000, 1000)
  limit = least + 4 * memory.largest_event_cost(3, 2000)
  with_builder(
    part_names,
    "--max-jump 10 --hold 1s --max-fragment 2000 --memory {limit}",
    builder => {
      triggers = span(0, 7) + [100]
      send("calo", triggers, "")
      wait(500ms)
      send("muon", triggers, "x".repeat(2000))
      wait(3s)
      stop(builder)
      expect total(builder, "muon", "held_ms") >= 1000
      for part in two_parts { expect total(builder, part, "accepted") == triggers.size }
    },
  )
}

// Leaves muon given up, and triggers 8 and 9 open.
fn with_muon_given_up(scene: fn(HostProcess)) {
  with_builder(two_parts, "--distance 2 --max-jump 100 --hold 1s", builder => {
    send("calo", span(0, 9))
    wait(2s)
    scene(builder)
  })
}

test "a part that comes back with a stray loses nothing behind it" {
  with_muon_given_up(builder => {
    (triggers, split) = ([5000] + span(10, 29), each(0, 1))
    send("muon", triggers[..split])
    send("muon", triggers[split..])
    send("calo", span(10, 29))
    stop(builder)
    expect total(builder, "muon", "stray") == 1 and total(builder, "muon", "late") == 0
    expect complete_count() == 20
  })
}

test "a part that comes back with only a stray stays given up" {
  with_muon_given_up(builder => {
    send("muon", [5000])
    wait(each(0s, 2s))
    send("calo", span(10, 29))
    expect events().size == 28
    stop(builder)
    expect total(builder, "muon", "fell_behind") == 1
  })
}

test "a part that comes back may be the first to a real jump" {
  with_muon_given_up(builder => {
    for part in ["muon", "calo"] { send(part, span(5000, 5019)) }
    stop(builder)
    expect complete_count() == 20
  })
}

test "one flipped bit costs one fragment, unless --max-jump is off" {
  is_off = each(false, true)
  with_builder(part_names, if is_off { "--max-jump off" } else { "" }, builder => {
    for from in 0..3000 by 100 {
      triggers = span(from, from + 99)
      for part in ["tracker", "calo"] { send(part, triggers) }
      send("muon", triggers.map(trigger => if trigger == 100 { 2_147_483_748 } else { trigger }))
    }

    stop(builder)
    if is_off {
      expect complete_count() == 100 and total(builder, "muon", "stray") == 0
      return
    }

    expect complete_count() == 2999 and total(builder, "muon", "stray") == 1
    expect events().filter(event => not event.ends_with("complete")) == ["100 deadline muon"]
    for part in part_names {
      expect total(builder, part, "late") == 0 and total(builder, part, "fell_behind") == 0
    }
  })
}

test "by default, a part may be ahead by the distance or 1000, whichever is larger" {
  (distance, limit) = each((20, 1000), (5000, 5000))
  excess = each(0, 1)
  with_builder(part_names, "--distance {distance}", builder => {
    for part in part_names { send(part, [0]) }
    send("tracker", [limit + excess])
    stop(builder)
    expect total(builder, "tracker", "stray") == excess
    expect total(builder, "tracker", "accepted") == 2 - excess
  })
}

test "a single stream may jump, unless --max-jump is given" {
  (option, strays) = each(("", 0), ("--max-jump 1000", 2900))
  with_builder(["tracker"], option, builder => {
    send("tracker", span(0, 99) + span(1_000_000, 1_002_899))
    stop(builder)
    expect complete_count() == 3000 - strays and total(builder, "tracker", "stray") == strays
    expect total(builder, "tracker", "held_ms") == 0
  })
}

fn expect_shortened(builder: HostProcess) {
  expect builder.wait_for_exit(3s) == 1 and builder.stdout() == ""
  for words in ["shortened", "events may be missing", "may be torn"] {
    expect builder.stderr().contains(words)
  }
}

test "an emptied or shortened file ends the run, and is left as it was found" {
  with_builder(part_names, "", builder => {
    all_send(0, 99)
    left = output()[..each(0, output().size - 1)]
    write_file("run.jsonl", left)
    if each(false, true) { limit_file_size(5000) }
    if each(true, false) { all_send(100, 399) }

    if each(true, false) { builder.signal(:term) }
    expect_shortened(builder)
    expect output() == left
  })
}

// What another program leaves of the file.
type Cut = emptied | halved | last_byte | refilled

fn cut_output(cut: Cut) -> Text {
  text = output()
  left: Text = match cut {
    :emptied => ""
    :halved => text[..text.size / 2]
    :last_byte => text[..text.size - 1]
    :refilled => text.upper_ascii().repeat(2)
  }

  write_file("run.jsonl", left)
  left
}

test "a cut at any moment is noticed, and the builder neither cuts nor pads what's left" {
  with_builder(two_parts, "", builder => {
    for part in two_parts { send(part, [1]) }
    (cut, is_disk_full) = (each(Cut.all), each(false, true))
    payload = "x".repeat(each(1, 2000))
    left = at_each_file_operation(
      fewer_than: 20,
      () => {
        for part in two_parts { send(part, span(2, 5), payload) }
        wait(1100ms)
      },
      () => {
        text = cut_output(cut)
        if is_disk_full { limit_file_size(text.size + 10) }
        text
      },
    )

    kept = left else return stop(builder)
    builder.signal(:term)
    expect_shortened(builder)
    expect output().starts_with(kept) and not output().has(0)
  })
}

// Returns what the file then holds.
fn add_note() -> Text {
  text = output() + "# note\n"
  write_file("run.jsonl", text)
  text
}

fn expect_added_to(builder: HostProcess) {
  expect builder.wait_for_exit(3s) == 1 and builder.stdout() == ""
  for words in ["added to", "run.jsonl", "may be torn"] { expect builder.stderr().contains(words) }
  expect not builder.stderr().contains("shortened")
}

// What follows a note that's added to the file.
type Aftermath = nothing | signal | too_many_events

test "a file that's added to ends the run, and is left as it was found" {
  with_builder(part_names, "", builder => {
    all_send(100, 109)
    left = add_note()
    match each(Aftermath.all) {
      :nothing => {}
      :signal => builder.signal(:term)
      :too_many_events => {
        limit_file_size(8192)
        all_send(110, 199)
      }
    }

    expect_added_to(builder)
    expect output() == left and left.lines().size == 11
  })
}

test "a note at any moment is noticed, and the builder neither cuts nor pads the file" {
  with_builder(two_parts, "", builder => {
    if each(false, true) {
      for part in two_parts { send(part, [1]) }
    }

    // The largest payload makes a line that takes more than one write.
    (is_disk_full, size) = (each(false, true), each(1, 60_000))
    left = at_each_file_operation(
      fewer_than: 30,
      () => {
        for part in two_parts { send(part, [2, 3], "x".repeat(size)) }
        wait(1100ms)
      },
      () => {
        text = add_note()
        if is_disk_full { limit_file_size(text.size + 10) }
        text
      },
    )

    kept = left else return stop(builder)
    builder.signal(:term)
    expect_added_to(builder)
    expect output().starts_with(kept) and not output().has(0)
  })
}

test "a fragment above --last is counted as beyond, unless it's dropped for another reason" {
  with_builder(two_parts, "--last 10 --max-jump 100 --max-fragment 5", builder => {
    var damaged = frame("calo", 12, "hit")
    damaged[41] ^= 1
    send("calo", [10, 11, 11, 5000])
    send_bytes("calo", damaged + frame("calo", 13, "too long"))
    send("muon", [11])
    stop(builder)

    expect events() == ["10 stop muon"]
    for name in ["accepted", "stray", "damaged", "oversized"] {
      expect total(builder, "calo", name) == 1
    }

    for (part, count) in [("calo", 2), ("muon", 1)] {
      expect total(builder, part, "beyond") == count
      expect logged(builder, part, "dropped as beyond the last trigger") == count
    }
  })
}

fn expect_end_at(builder: HostProcess, trigger: Int) {
  expect builder.wait_for_exit(2s) == 0
  expect builder.stderr().count("reached the last trigger, {trigger}\n") == 1
}

test "a run ends by itself at --last" {
  with_builder(part_names, "--last 109", builder => {
    all_send(100, 114)
    expect_end_at(builder, 109)
    expect events() == completed(span(100, 109))
    for part in part_names {
      expect ["accepted", "beyond", "late"].map(name => total(builder, part, name)) == [10, 5, 0]
    }
  })
}

test "--last may be the lowest trigger or the highest" {
  trigger = each(0, Int.max_value())
  with_builder(two_parts, "--last {trigger}", builder => {
    expect builder.wait_for_exit(2s) is none
    for part in two_parts { send(part, [trigger]) }
    expect_end_at(builder, trigger)
    expect events() == completed([trigger])
  })
}

test "a run whose last trigger has closed waits for an earlier event" {
  with_builder(part_names, "--last 109", builder => {
    all_but_one = span(100, 109).filter(trigger => trigger != 105)
    for part in ["tracker", "calo"] { send(part, span(100, 114)) }
    send("muon", all_but_one)
    expect builder.wait_for_exit(2s) is none

    send("muon", [105])
    expect_end_at(builder, 109)
    expect events() == completed(all_but_one + [105]) and total(builder, "muon", "beyond") == 0
  })
}

test "a run waits for an event that's opened by the write that closes its last trigger" {
  with_builder(two_parts, "--last 9", builder => {
    send("calo", [9])
    send("muon", [9, 8])
    expect builder.wait_for_exit(2s) is none

    send("calo", [8])
    expect_end_at(builder, 9)
    expect events() == completed([9, 8])
  })
}

test "a signal stops a run that's short of its last trigger" {
  with_builder(part_names, "--last {each(109, 105)}", builder => {
    send("tracker", span(100, 105))
    for part in ["calo", "muon"] { send(part, span(100, 104)) }
    expect builder.wait_for_exit(2s) is none

    stop(builder)
    expect events() == completed(span(100, 104)) + ["105 stop calo muon"]
    expect not builder.stderr().contains("reached the last trigger")
  })
}

test "with a silent part, a run ends on the last trigger's deadline, even if that was skipped" {
  with_builder(two_parts, "--last 9 --distance 3", builder => {
    highest = each(8, 9)
    send("calo", [highest, 10, 11])
    expect builder.wait_for_exit(2s) is none

    send("calo", [12])
    expect_end_at(builder, 9)
    expect events() == ["{highest} deadline muon"] and total(builder, "calo", "beyond") == 3
  })
}

test "a stray doesn't end a run" {
  with_builder(two_parts, "--last 9", builder => {
    send("calo", [8, 1_000_000])
    send("muon", [8])
    expect builder.wait_for_exit(2s) is none

    for part in two_parts { send(part, [9]) }
    expect_end_at(builder, 9)
    expect events() == completed([8, 9]) and total(builder, "calo", "stray") == 1
  })
}

test "the stop at the last trigger takes in what's on its way, and a signal doesn't disturb it" {
  with_builder(two_parts, "--last 9", builder => {
    for part in two_parts { send(part, [9]) }
    if each(false, true) { builder.signal(:term) }
    send("calo", [8, 10])
    expect_end_at(builder, 9)
    expect events() == ["9 complete", "8 stop muon"] and total(builder, "calo", "beyond") == 1
  })
}

test "parts that keep within the hold lose nothing up to the last trigger" (seed: u32) {
  var rng = random.new(seed)
  triggers = span(0, 15)
  timings = draw_timings(edit rng, part_names.size, triggers.size)
  (last_trigger, distance) = (rng.below(triggers.size), 1 + rng.below(4))
  with_builder(
    part_names,
    "--hold 1s --timeout 1h --distance {distance} --last {last_trigger}",
    builder => {
      tasks.each_index(
        part_names.size,
        at => send_at_times(part_names[at], timings[at], triggers, "x"),
      )
      expect_end_at(builder, last_trigger)
      expect events() == completed(triggers[..last_trigger + 1])
    },
  )
}

test "a full disk is a failure, at the last trigger or before it" {
  with_builder(two_parts, "--last {each(1, 2)}", builder => {
    set_disk_fault(:full)
    for part in two_parts { send(part, [1]) }
    expect builder.wait_for_exit(5s) == 1 and builder.stdout() == ""
  })
}

test "whatever fails, a run that ends by itself has written each event up to its last" {
  with_builder(two_parts, "--last 3", builder => {
    exit_code = simulate(() => {
      tasks.each_index(two_parts.size, at => send(two_parts[at], span(1, 5)))
      builder.wait_for_exit(1m)
    })

    // If a fault costs a part its fragments, the run waits on.
    expect exit_code is none | some(0 | 1 | 137)
    expect not output().contains(`"trigger":4`) and not output().contains(`"trigger":5`)
    if exit_code == 0 { expect events() == completed([1, 2, 3]) }
    if exit_code is none { expect complete_count() < 3 }
  })
}
