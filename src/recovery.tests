import server/scenarios { main_host, run_command, wait, write_file }
import ./split_scenes {
  file_name, index_line, all_send, finished_triggers, header, in_scene, names, part_names, remove,
  send, span, start, start_with, stop, streams, text_of, total, triggers_in,
}

with scenarios

const resuming = "--split 1420 --resume"

fn finish_three_files() {
  builder = start("--split 1420")
  all_send(100, 124)
  stop(builder)
}

test "a run goes on after its files are gone, with its streams in another order" {
  in_scene(() => {
    finish_three_files()
    for name in names()[..3] { remove(name) }
    listed = text_of("index.jsonl")

    reordered = "-s muon=127.0.0.1:7003 -s tracker=127.0.0.1:7001 -s calo=127.0.0.1:7002"
    builder = start_with("{reordered} --out run {resuming}")
    send("muon", [5_000_000])
    wait(1s)
    all_send(120, 129)
    stop(builder)

    expect builder.stderr().contains("every trigger up to 124 is closed")
    expect total(builder, "muon", "stray") == 1
    for part in part_names { expect total(builder, part, "late") == 5 }
    expect names() == ["000004.jsonl", "index.jsonl"]
    expect triggers_in(text_of("000004.jsonl")) == span(125, 129)
    expect text_of("index.jsonl") == listed + index_line("000004.jsonl", text_of("000004.jsonl"))
  })
}

test "the highest trigger needn't be in the last file" {
  in_scene(() => {
    first = start("--split 1")
    all_send(200, 200)
    all_send(100, 100)
    stop(first)

    second = start(resuming)
    all_send(199, 201)
    stop(second)
    expect finished_triggers() == [[200], [100], [201]]
  })
}

test "a folder that holds no run yet starts a new one, with nothing closed" {
  in_scene(() => {
    match each(0..5) {
      0 => {}
      1 => main_host().run_function(() => io.make_folders("run"))
      2 => write_file("run/index.jsonl", "")
      3 => write_file("run/index.jsonl", header[..10])
      else => write_file("run/index.jsonl", header)
    }

    builder = start(resuming)
    all_send(0, 1)
    stop(builder)
    expect finished_triggers() == [[0, 1]]
  })
}

test "a torn last line of the index is dropped" {
  torn =
    each<Text>(`{"file":"000004.jsonl","by`, "\u{0}\u{0}ighest\":7}\n", "\u{0}".repeat(1_100_000))
  in_scene(() => {
    finish_three_files()
    write_file("run/index.jsonl", text_of("index.jsonl") + torn)
    builder = start(resuming)
    all_send(124, 125)
    stop(builder)
    expect finished_triggers()[3..] == [[125]]
  })
}

test "finished files aren't reread" {
  in_scene(() => {
    finish_three_files()
    main_host().edit_disk(disk => disk.denied = span(1, 3).map(number => "run/{file_name(number)}"))
    stop(start(resuming))
  })
}

fn expect_refusal(arguments: Str, message: Str) {
  before = main_host().edit_disk(disk => copy disk.files)
  result = run_command(arguments)
  expect result.exit_code == 2 and result.stdout == "" and result.stderr.contains(message)
  expect main_host().edit_disk(disk => disk.files == before)
}

fn expect_no_resume(message: Str) { expect_refusal("{streams} --out run {resuming}", message) }

test "--resume needs --split" {
  in_scene(() => expect_refusal("{streams} --out run --resume", "needs --split"))
}

test "other parts than the run's are refused" {
  others = each("", "-s veto=host:3", "-s muon=host:3 -s veto=host:4")
  in_scene(() => {
    if each(false, true) { finish_three_files() } else { stop(start("--split 1")) }
    write_file("run/index.jsonl", text_of("index.jsonl") + "torn")
    expect_refusal("-s tracker=host:1 -s calo=host:2 {others} --out run {resuming}", "parts")
  })
}

test "a folder that has files but no index is refused" {
  name = each("000001.jsonl", "000001.jsonl.open", "000001.torn", "notes.txt")
  in_scene(() => {
    write_file("run/{name}", "data\n")
    if each(false, true) { write_file("run/index.jsonl", "") }
    expect_no_resume("index")
  })
}

test "an index that's damaged before its last line is refused" {
  in_scene(() => {
    finish_three_files()
    for name in names()[..3] { remove(name) }
    var lines = text_of("index.jsonl").lines().map(line => "{line}\n")
    at = each(0..3)
    match each(0..5) {
      0 => lines[at] = lines[at][..30] + "\n"
      1 => _ = lines.remove(at)
      2 => lines.insert(at, lines[at])
      3 => lines[at] = "\n"
      else => lines[2] = lines[2].replace("119", each("-119", "19"))
    }

    write_file("run/index.jsonl", lines.join(""))
    expect_no_resume("index")
  })
}

test "a folder that's in use is refused, and its builder goes on" {
  in_scene(() => {
    builder = start(each("--split 1420", resuming))
    all_send(100, 114)
    wait(100ms)
    expect_no_resume("in use")
    all_send(115, 124)
    stop(builder)
    expect finished_triggers() == [span(100, 109), span(110, 119), span(120, 124)]
  })
}

test "of two builders that start at once, one gets the folder" {
  in_scene(() => {
    builders = simulate(only: [], () => {
      started = List.filled_by(2, _ => scenarios.start_command("{streams} --out run {resuming}"))
      wait(1m)
      started
    })

    expect builders.count(builder => builder.exit_code() is none) == 1
    for builder in builders {
      if builder.exit_code() is none {
        stop(builder)
      } else {
        expect builder.exit_code() == 2 and builder.stderr().contains("in use")
      }
    }

    expect finished_triggers() == []
  })
}
