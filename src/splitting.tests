import random
import server/scenarios { power_loss, read_file, set_disk_fault, wait, write_file }
import ./test_helpers/builder { expect_refusal, in_scene, start, stop }
import ./test_helpers/events { triggers_in }
import ./test_helpers/meddling { at_each_file_operation, limit_file_size }
import ./test_helpers/parts { all_send, part_names, send, span, streams }
import ./test_helpers/split_run {
  finished_files, finished_triggers, header, index_line, move_away, names, remove, start_split,
  text_of,
}

with scenarios

test "a run is split into files that the index lists" {
  in_scene(() => {
    builder = start_split("--split 1420")
    all_send(100, 124)
    wait(100ms)
    expect names() == ["000001.jsonl", "000002.jsonl", "000003.jsonl.open", "index.jsonl"]
    stop(builder)
    if each(false, true) { power_loss() }

    expect finished_triggers() == [span(100, 109), span(110, 119), span(120, 124)]
    lines = text_of("index.jsonl").lines()
    expect lines[1]
      == `{"file":"000001.jsonl","bytes":1420,"crc32":1842603359,"events":10,"complete":10,`
        + `"lowest":100,"highest":109}`
    expect lines[2].contains(`"crc32":3381577906`) and lines[3].contains(`"crc32":2947193080`)
  })
}

test "a file ends with the line that takes it to the size, and none is empty" {
  (size, last, counts) = each<(Int, Int, List<Int>)>(
    (1421, 124, [11, 11, 3]),
    (1, 124, List.filled(25, 1)),
    (1420, 119, [10, 10]),
    (1420, 99, []),
  )

  in_scene(() => {
    builder = start_split("--split {size}")
    all_send(100, last)
    stop(builder)
    expect finished_files().map(text => Int(text.size)) == counts.map(count => 142 * count)
  })
}

test "the index gives a file's extreme triggers, though its events closed out of order" {
  in_scene(() => {
    builder = start_split("--split 1420 --distance 5")
    for trigger in 100..=124 {
      for part in part_names {
        if part != "muon" or trigger != 107 { send(part, [trigger]) }
      }
    }

    stop(builder)
    expect finished_triggers()[0] == span(100, 106) + span(108, 110)
    expect text_of("index.jsonl")
      .lines()[2]
      .ends_with(`"events":11,"complete":10,"lowest":107,"highest":120}`)
  })
}

test "a file is finished on time with no more input, and that closes no event" {
  in_scene(() => {
    builder = start_split("--split 1G --split-every 1s --timeout 1h")
    all_send(100, 102)
    send("tracker", [103])
    wait(1s)
    expect finished_triggers() == [span(100, 102)]
    expect text_of("index.jsonl").contains(`"bytes":426,"crc32":2178176734`)
    wait(5s)
    expect finished_files().size == 1

    for part in ["calo", "muon"] { send(part, [103]) }
    stop(builder)
    expect finished_triggers() == [span(100, 102), [103]]
    expect text_of("000002.jsonl").contains(`"complete":true`)
  })
}

test "a file's time counts from its first event, and later ones don't put it off" {
  age = each(300ms, 2500ms)
  in_scene(() => {
    builder = start_split("--split 1G --split-every {age}")
    for first in [100, 110] {
      wait(1700ms)
      all_send(first, first)
      all_send(first + 1, first + 1)
      wait(age - 130ms)
      expect names().any(name => name.ends_with(".open"))
      wait(100ms)
      expect finished_triggers().last() == span(first, first + 1)
    }

    stop(builder)
  })
}

// Parts send bursts with gaps and repeats. A few payloads are larger than the write buffer.
fn play_drawn_run(seed: u32, options: Str) {
  var rng = random.new(seed), reached = List.filled(3, 0)
  builder = start(part_names, "--distance 4 --hold 0s {options}")
  for _ in 0..rng.below(16) {
    (at, count) = (rng.below(3), rng.below(5))
    first = max(reached[at] + rng.below(3) - 1, 0)
    size = if rng.below(30) == 0 { 50_000 } else { rng.below(100) }
    send(part_names[at], span(first, first + count), "x".repeat(size))
    reached[at] = first + count + 1
  }

  stop(builder)
}

test "joined in order, the files hold just what one file would have held" (seed: u32, size: u8) {
  limit = 1 + Int(size) * Int(size)
  in_scene(() => {
    play_drawn_run(seed, "--out one.jsonl")
    play_drawn_run(seed, "--out run --split {limit}")
    files = finished_files()
    expect files.join("") == read_file("one.jsonl")
    for at, text in files {
      expect text.size >= limit or at == files.size - 1
      expect (text[..text.size - 1].find_last('\n') else -1) + 1 < limit
    }
  })
}

test "a folder that exists is refused, and left alone" {
  in_scene(() => {
    write_file("run/index.jsonl", header)
    expect_refusal("{streams} --out run --split 1M", "exists")
    expect finished_files() == []
  })
}

test "options that can't split a run are refused" {
  (options, message) = each(
    ("--split 0", "--split must"),
    ("--split-every 10s", "needs --split"),
    ("--split 1M --split-every 0s", "--split-every must"),
    ("--split 1M --memory 1M", "--memory"),
  )

  in_scene(() => {
    expect_refusal("{streams} --out run {options}", message)
    expect not scenarios.main_host().edit_disk(disk => disk.is_folder("run"))
  })
}

// What another program does to a file.
type Tampering = emptied | last_byte_cut | removed | moved | added_to

fn tamper_with(name: Str, tampering: Tampering) {
  text = text_of(name)
  match tampering {
    :emptied => write_file("run/{name}", "")
    :last_byte_cut => write_file("run/{name}", text[..text.size - 1])
    :removed => remove(name)
    :moved => move_away(name)
    :added_to => write_file("run/{name}", text + "a remark\n")
  }
}

// What the run is doing when it has to notice.
type Activity = idle | trickling | finishing | stopping

test "the run ends if the open file or the index is tampered with, and that file stays open" {
  (name, tampering) = (each("000002.jsonl.open", "index.jsonl"), each(Tampering.all))
  activity = each(Activity.all)
  in_scene(() => {
    builder = start_split("--split 4260")
    all_send(100, 134)
    wait(100ms)
    first = text_of("000001.jsonl")
    tamper_with(name, tampering)
    left = read_file("run/{name}")
    match activity {
      :idle => {}
      :trickling => for trigger in 135..155 { all_send(trigger, trigger) }
      :finishing => all_send(135, 170)
      :stopping => builder.signal(:term)
    }

    expect builder.wait_for_exit(if activity is :trickling { 200ms } else { 1200ms }) == 1
    expect builder.stderr().contains("shortened") == (tampering is :emptied | :last_byte_cut)
    expect text_of("000001.jsonl") == first and not names().has("000002.jsonl")
    expect names().has("000002.jsonl.open") == (name == "index.jsonl" or left is not none)
    expect read_file("run/{name}") == left
      or (tampering is :added_to and text_of(name).starts_with(left else ""))
  })
}

test "the index is watched while no file is open" {
  tampering = each(Tampering.all)
  in_scene(() => {
    builder = start_split("--split 1420")
    all_send(100, 109)
    wait(100ms)
    tamper_with("index.jsonl", tampering)
    if each(false, true) { builder.signal(:term) }
    expect builder.wait_for_exit(1200ms) == 1 and builder.stdout() == ""
    expect builder.stderr().contains("shortened") == (tampering is :emptied | :last_byte_cut)
  })
}

test "an index that's cut at any moment of a file's finishing is noticed" {
  in_scene(() => {
    builder = start_split("--split 1420")
    cut = at_each_file_operation(
      fewer_than: 60,
      () => {
        all_send(100, 109)
        wait(100ms)
      },
      () => tamper_with("index.jsonl", :emptied),
    )

    if cut is none { return stop(builder) }
    builder.signal(:term)
    expect builder.wait_for_exit(1s) == 1 and builder.stderr().contains("shortened")
  })
}

test "a note at any moment of a write to the open file or the index is noticed, and isn't cut off" {
  (name, size) = each(("000001.jsonl.open", "1M"), ("index.jsonl", "284"))
  is_disk_full = each(false, true)
  in_scene(() => {
    builder = start_split("--split {size}")
    all_send(100, 100)
    left = at_each_file_operation(
      fewer_than: 60,
      () => {
        all_send(101, 101)
        wait(100ms)
      },
      () => {
        tamper_with(name, :added_to)
        text = text_of(name)
        if is_disk_full { limit_file_size(text.size + 10) }
        text
      },
    )

    kept = left else return stop(builder)
    builder.signal(:term)
    expect builder.wait_for_exit(2s) == 1 and not builder.stderr().contains("shortened")
    for words in ["added to", name, "may be torn"] { expect builder.stderr().contains(words) }
    expect text_of(name).starts_with(kept)
  })
}

test "a full disk ends the run, and leaves the open file with whole lines" {
  in_scene(() => {
    builder = start_split("--split 1420")
    all_send(100, 112)
    wait(100ms)
    limit_file_size(500)
    all_send(113, 114)
    expect builder.wait_for_exit(1s) == 1
    expect builder.stderr().contains("13 of 15 events were written")
    power_loss()
    expect triggers_in(text_of("000002.jsonl.open")) == span(110, 112)
  })
}

test "a file whose index line doesn't fit keeps its open name" {
  in_scene(() => {
    builder = start_split("--split 1")
    limit_file_size(200)
    all_send(100, 101)
    expect builder.wait_for_exit(1s) == 1
    expect names() == ["000001.jsonl", "000002.jsonl.open", "index.jsonl"]
    expect text_of("index.jsonl") == header + index_line("000001.jsonl", text_of("000001.jsonl"))
  })
}

test "the open file is synced each second, and a sync that fails ends the run" {
  in_scene(() => {
    builder = start_split("--split 1M")
    all_send(100, 102)
    wait(1100ms)
    if each(false, true) {
      set_disk_fault(:error_after(0))
      expect builder.wait_for_exit(1100ms) == 1
    }

    power_loss()
    expect triggers_in(text_of("000001.jsonl.open")) == span(100, 102)
  })
}

test "a file that has taken a final name isn't replaced" {
  in_scene(() => {
    builder = start_split("--split 1420")
    write_file("run/000001.jsonl", "another program's")
    all_send(100, 109)
    expect builder.wait_for_exit(1s) == 1
    expect text_of("000001.jsonl") == "another program's" and names().has("000001.jsonl.open")
  })
}

test "a stalled disk doesn't hold up the log while a file is begun or finished" {
  stalled = each("run", "run/index.jsonl")
  in_scene(() => {
    builder = start_split("--split 1420")
    set_disk_fault(:stalled(stalled))
    all_send(100, 114)
    send("calo", [100])
    wait(2s)
    expect builder.stderr().contains("calo: 1 dropped as late")

    set_disk_fault(:ok)
    stop(builder)
    expect finished_triggers() == [span(100, 109), span(110, 114)]
  })
}

test "a finished file may be moved or deleted at any moment" {
  is_moved = each(false, true)
  in_scene(() => {
    builder = start_split("--split 1420")
    _ = at_each_file_operation(
      fewer_than: 90,
      () => {
        all_send(100, 112)
        stop(builder)
      },
      () => {
        for name in names().filter(name => name.starts_with("0") and name.ends_with(".jsonl")) {
          expect text_of("index.jsonl").contains(index_line(name, text_of(name)))
          if is_moved { move_away(name) } else { remove(name) }
        }
      },
    )

    expect text_of("index.jsonl").lines().size == 3
  })
}

test "a run that ends at --last finishes its open file" {
  in_scene(() => {
    builder = start_split("--split 710 --last 106")
    all_send(100, 114)
    expect builder.wait_for_exit(2s) == 0
    expect finished_triggers() == [span(100, 104), span(105, 106)]
  })
}
