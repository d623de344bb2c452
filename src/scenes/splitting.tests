// When a split run finishes a file, and what its index then says.
import random
import server/scenarios { power_loss, read_file, wait }
import ../test_helpers/builder { in_scene, start, stop }
import ../test_helpers/meddling { at_each_file_operation }
import ../test_helpers/parts { all_send, part_names, send, span }
import ../test_helpers/split_run {
  finished_files, finished_triggers, index_line, move_away, names, remove, start_split, text_of,
}

with scenarios

test "a run is split into files that the index lists" {
  in_scene(() => {
    builder = start_split("--split 1420")
    all_send(100, 124)
    wait(100ms)
    expect names() == ["000001.jsonl", "000002.jsonl", "000003.jsonl.open", "index.jsonl"]
    stop(builder)
    if each(false, true) { power_loss() }

    expect finished_triggers() == [span(100, 109), span(110, 119), span(120, 124)]
    lines = text_of("index.jsonl").lines()
    expect lines[1]
      == `{"file":"000001.jsonl","bytes":1420,"crc32":1842603359,"events":10,"complete":10,`
        + `"lowest":100,"highest":109}`
    expect lines[2].contains(`"crc32":3381577906`) and lines[3].contains(`"crc32":2947193080`)
  })
}

test "a file ends with the line that takes it to the size, and none is empty" {
  (size, last, counts) = each<(Int, Int, List<Int>)>(
    (1421, 124, [11, 11, 3]),
    (1, 124, List.filled(25, 1)),
    (1420, 119, [10, 10]),
    (1420, 99, []),
  )

  in_scene(() => {
    builder = start_split("--split {size}")
    all_send(100, last)
    stop(builder)
    expect finished_files().map(text => Int(text.size)) == counts.map(count => 142 * count)
  })
}

test "the index gives a file's extreme triggers, though its events closed out of order" {
  in_scene(() => {
    builder = start_split("--split 1420 --distance 5")
    for trigger in 100..=124 {
      for part in part_names {
        if part != "muon" or trigger != 107 { send(part, [trigger]) }
      }
    }

    stop(builder)
    expect finished_triggers()[0] == span(100, 106) + span(108, 110)
    expect text_of("index.jsonl")
      .lines()[2]
      .ends_with(`"events":11,"complete":10,"lowest":107,"highest":120}`)
  })
}

test "a file is finished on time with no more input, and that closes no event" {
  in_scene(() => {
    builder = start_split("--split 1G --split-every 1s --timeout 1h")
    all_send(100, 102)
    send("tracker", [103])
    wait(1s)
    expect finished_triggers() == [span(100, 102)]
    expect text_of("index.jsonl").contains(`"bytes":426,"crc32":2178176734`)
    wait(5s)
    expect finished_files().size == 1

    for part in ["calo", "muon"] { send(part, [103]) }
    stop(builder)
    expect finished_triggers() == [span(100, 102), [103]]
    expect text_of("000002.jsonl").contains(`"complete":true`)
  })
}

test "a file's time counts from its first event, and later ones don't put it off" {
  age = each(300ms, 2500ms)
  in_scene(() => {
    builder = start_split("--split 1G --split-every {age}")
    for first in [100, 110] {
      wait(1700ms)
      all_send(first, first)
      all_send(first + 1, first + 1)
      wait(age - 130ms)
      expect names().any(name => name.ends_with(".open"))
      wait(100ms)
      expect finished_triggers().last() == span(first, first + 1)
    }

    stop(builder)
  })
}

// Parts send bursts with gaps and repeats. A few payloads are larger than the write buffer.
fn play_drawn_run(seed: u32, options: Str) {
  var rng = random.new(seed), reached = List.filled(3, 0)
  builder = start(part_names, "--distance 4 --hold 0s {options}")
  for _ in 0..rng.below(16) {
    (at, count) = (rng.below(3), rng.below(5))
    first = max(reached[at] + rng.below(3) - 1, 0)
    size = if rng.below(30) == 0 { 50_000 } else { rng.below(100) }
    send(part_names[at], span(first, first + count), "x".repeat(size))
    reached[at] = first + count + 1
  }

  stop(builder)
}

test "joined in order, the files hold just what one file would have held" (seed: u32, size: u8) {
  limit = 1 + Int(size) * Int(size)
  in_scene(() => {
    play_drawn_run(seed, "--out one.jsonl")
    play_drawn_run(seed, "--out run --split {limit}")
    files = finished_files()
    expect files.join("") == read_file("one.jsonl")
    for at, text in files {
      expect text.size >= limit or at == files.size - 1
      expect (text[..text.size - 1].find_last('\n') else -1) + 1 < limit
    }
  })
}

test "a finished file may be moved or deleted at any moment" {
  is_moved = each(false, true)
  in_scene(() => {
    builder = start_split("--split 1420")
    _ = at_each_file_operation(
      fewer_than: 90,
      () => {
        all_send(100, 112)
        stop(builder)
      },
      () => {
        for name in names().filter(name => name.starts_with("0") and name.ends_with(".jsonl")) {
          expect text_of("index.jsonl").contains(index_line(name, text_of(name)))
          if is_moved { move_away(name) } else { remove(name) }
        }
      },
    )

    expect text_of("index.jsonl").lines().size == 3
  })
}
