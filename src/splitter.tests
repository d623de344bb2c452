import random
import server/scenarios { power_loss, read_file, run_command, wait, write_file }
import ./split_scenes {
  all_send, finished_files, finished_triggers, header, in_scene, names, part_names, send, span,
  start, start_with, stop, streams, text_of, triggers_in,
}

with scenarios

test "a run is split into files that the index lists" {
  in_scene(() => {
    builder = start("--split 1420")
    all_send(100, 124)
    wait(100ms)
    expect names() == ["000001.jsonl", "000002.jsonl", "000003.jsonl.open", "index.jsonl"]
    stop(builder)
    if each(false, true) { power_loss() }

    expect finished_triggers() == [span(100, 109), span(110, 119), span(120, 124)]
    lines = text_of("index.jsonl").lines()
    expect lines[1]
      == `{"file":"000001.jsonl","bytes":1420,"crc32":1842603359,"events":10,"complete":10,`
        + `"lowest":100,"highest":109}`
    expect lines[2].contains(`"crc32":3381577906`) and lines[3].contains(`"crc32":2947193080`)
  })
}

test "a file ends with the line that takes it to the size, and none is empty" {
  (size, last, counts) = each<(Int, Int, List<Int>)>(
    (1421, 124, [11, 11, 3]),
    (1, 124, List.filled(25, 1)),
    (1420, 119, [10, 10]),
    (1420, 99, []),
  )

  in_scene(() => {
    builder = start("--split {size}")
    all_send(100, last)
    stop(builder)
    expect finished_files().map(text => Int(text.size)) == counts.map(count => 142 * count)
  })
}

test "the index gives a file's extreme triggers, though its events closed out of order" {
  in_scene(() => {
    builder = start("--split 1420 --distance 5")
    for trigger in 100..=124 {
      for part in part_names {
        if part != "muon" or trigger != 107 { send(part, [trigger]) }
      }
    }

    stop(builder)
    expect finished_triggers()[0] == span(100, 106) + span(108, 110)
    expect text_of("index.jsonl")
      .lines()[2]
      .ends_with(`"events":11,"complete":10,"lowest":107,"highest":120}`)
  })
}

// Parts send bursts with gaps and repeats. A few payloads are larger than the write buffer.
fn play_drawn_run(seed: u32, options: Str) {
  var rng = random.new(seed), reached = List.filled(3, 0)
  builder = start_with("{streams} --distance 4 --hold 0s {options}")
  for _ in 0..rng.below(16) {
    (at, count) = (rng.below(3), rng.below(5))
    first = max(reached[at] + rng.below(3) - 1, 0)
    size = if rng.below(30) == 0 { 50_000 } else { rng.below(100) }
    send(part_names[at], span(first, first + count), "x".repeat(size))
    reached[at] = first + count + 1
  }

  stop(builder)
}

test "joined in order, the files hold just what one file would have held" (seed: u32, size: u8) {
  limit = 1 + Int(size) * Int(size)
  in_scene(() => {
    play_drawn_run(seed, "--out one.jsonl")
    play_drawn_run(seed, "--out run --split {limit}")
    files = finished_files()
    expect files.join("") == read_file("one.jsonl")
    for at, text in files {
      expect text.size >= limit or at == files.size - 1
      expect (text[..text.size - 1].find_last('\n') else -1) + 1 < limit
    }
  })
}

test "a folder that exists is refused, and left alone" {
  in_scene(() => {
    write_file("run/index.jsonl", header)
    result = run_command("{streams} --out run --split 1M")
    expect result.exit_code == 2 and result.stderr.contains("exists")
    expect finished_files() == []
  })
}

test "options that can't split a run are refused" {
  (options, message) = each(("--split 0", "--split"), ("--split 1M --memory 1M", "--memory"))
  in_scene(() => {
    result = run_command("{streams} --out run {options}")
    expect result.exit_code == 2 and result.stderr.contains(message) and result.stdout == ""
    expect not scenarios.main_host().edit_disk(disk => disk.is_folder("run"))
  })
}
