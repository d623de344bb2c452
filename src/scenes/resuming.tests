// What --resume makes of the folder that it finds, and when it refuses.
import io
import server/scenarios { main_host, power_loss, run_command, set_disk_fault, wait, write_file }
import ../test_helpers/builder { expect_refusal, in_scene, kill, start, stop, total }
import ../test_helpers/events { triggers_in }
import ../test_helpers/parts { all_send, part_names, send, span, streams, streams_of }
import ../test_helpers/split_run {
  file_name, finished_triggers, header, index_line, move_away, names, remove, start_split, text_of,
}

with scenarios

const resuming = "--split 1420 --resume"

fn finish_three_files() {
  builder = start_split("--split 1420")
  all_send(100, 124)
  stop(builder)
}

test "a run goes on after its files are gone, with its streams in another order" {
  in_scene(() => {
    finish_three_files()
    for name in names()[..3] { remove(name) }
    listed = text_of("index.jsonl")

    builder = start(["muon", "tracker", "calo"], "--out run {resuming}")
    send("muon", [5_000_000])
    wait(1s)
    all_send(120, 129)
    stop(builder)

    expect builder.stderr().contains("every trigger up to 124 is closed")
    expect total(builder, "muon", "stray") == 1
    for part in part_names { expect total(builder, part, "late") == 5 }
    expect names() == ["000004.jsonl", "index.jsonl"]
    expect triggers_in(text_of("000004.jsonl")) == span(125, 129)
    expect text_of("index.jsonl") == listed + index_line("000004.jsonl", text_of("000004.jsonl"))
  })
}

test "the highest trigger needn't be in the last file" {
  in_scene(() => {
    first = start_split("--split 1")
    all_send(200, 200)
    all_send(100, 100)
    stop(first)

    second = start_split(resuming)
    all_send(199, 201)
    stop(second)
    expect finished_triggers() == [[200], [100], [201]]
  })
}

test "a folder that holds no run yet starts a new one, with nothing closed" {
  in_scene(() => {
    match each(0..5) {
      0 => {}
      1 => main_host().run_function(() => io.make_folders("run"))
      2 => write_file("run/index.jsonl", "")
      3 => write_file("run/index.jsonl", header[..10])
      else => write_file("run/index.jsonl", header)
    }

    builder = start_split(resuming)
    all_send(0, 1)
    stop(builder)
    expect finished_triggers() == [[0, 1]]
  })
}

test "the folder may be the current one, or below one that's missing" {
  folder = each(".", "runs/first")
  in_scene(() => {
    // A scene's current folder isn't empty, so it has to have a run already.
    if folder == "." { write_file("index.jsonl", header) }
    stop(start(part_names, "--out {folder} {resuming}"))
    expect scenarios.read_file("{folder}/index.jsonl".trim_prefix("./")) == header
  })
}

test "a torn last line of the index is dropped" {
  torn =
    each<Text>(`{"file":"000004.jsonl","by`, "\u{0}\u{0}ighest\":7}\n", "\u{0}".repeat(1_100_000))
  in_scene(() => {
    finish_three_files()
    write_file("run/index.jsonl", text_of("index.jsonl") + torn)
    builder = start_split(resuming)
    all_send(124, 125)
    stop(builder)
    expect finished_triggers()[3..] == [[125]]
  })
}

test "finished files aren't reread" {
  in_scene(() => {
    finish_three_files()
    main_host().edit_disk(disk => disk.denied = span(1, 3).map(number => "run/{file_name(number)}"))
    stop(start_split(resuming))
  })
}

fn expect_no_resume(message: Str) { expect_refusal("{streams} --out run {resuming}", message) }

test "other parts than the run's are refused" {
  others = each("", "-s veto=host:3", "-s muon=host:3 -s veto=host:4")
  in_scene(() => {
    if each(false, true) { finish_three_files() } else { stop(start_split("--split 1")) }
    write_file("run/index.jsonl", text_of("index.jsonl") + "torn")
    expect_refusal("-s tracker=host:1 -s calo=host:2 {others} --out run {resuming}", "parts")
  })
}

test "a folder that has files but no index is refused" {
  name = each("000001.jsonl", "000001.jsonl.open", "000001.torn", "notes.txt")
  in_scene(() => {
    write_file("run/{name}", "data\n")
    if each(false, true) { write_file("run/index.jsonl", "") }
    expect_no_resume("index")
  })
}

test "an index that's damaged before its last line is refused" {
  in_scene(() => {
    finish_three_files()
    for name in names()[..3] { remove(name) }
    var lines = text_of("index.jsonl").lines().map(line => "{line}\n")
    at = each(0..3)
    match each(0..5) {
      0 => lines[at] = lines[at][..30] + "\n"
      1 => _ = lines.remove(at)
      2 => lines.insert(at, lines[at])
      3 => lines[at] = "\n"
      else => lines[2] = lines[2].replace("119", each("-119", "19"))
    }

    write_file("run/index.jsonl", lines.join(""))
    expect_no_resume("index")
  })
}

test "a folder that's in use is refused, and its builder goes on" {
  in_scene(() => {
    builder = start_split(each("--split 1420", resuming))
    all_send(100, 114)
    wait(100ms)
    expect_no_resume("in use")
    all_send(115, 124)
    stop(builder)
    expect finished_triggers() == [span(100, 109), span(110, 119), span(120, 124)]
  })
}

test "of two builders that start at once, one gets the folder" {
  in_scene(() => {
    builders = simulate(only: [], () => {
      started = List.filled_by(2, _ => scenarios.start_command("{streams} --out run {resuming}"))
      wait(1m)
      started
    })

    expect builders.count(builder => builder.exit_code() is none) == 1
    for builder in builders {
      if builder.exit_code() is none {
        stop(builder)
      } else {
        expect builder.exit_code() == 2 and builder.stderr().contains("in use")
      }
    }

    expect finished_triggers() == []
  })
}

// Leaves two finished files, and an open one with triggers 120 to 124.
fn kill_in_third_file() {
  builder = start_split("--split 1420")
  all_send(100, 124)
  wait(2s)
  kill(builder)
}

test "an open file keeps its whole events, and the rest can be sent again" {
  in_scene(() => {
    kill_in_third_file()
    for name in names()[..2] { move_away(name) }
    left = text_of("000003.jsonl.open")[..710 - 42]
    write_file("run/000003.jsonl.open", left)

    builder = start_split(resuming)
    wait(100ms)
    expect triggers_in(text_of("000003.jsonl")) == span(120, 123)
    expect text_of("000003.torn") == left[568..]
    expect builder.stderr().contains("100 bytes") and builder.stderr().contains("up to 123 ")
    all_send(115, 129)
    stop(builder)

    for part in part_names {
      expect total(builder, part, "late") == 9 and total(builder, part, "accepted") == 6
    }

    expect names() == ["000003.jsonl", "000003.torn", "000004.jsonl", "index.jsonl"]
    expect triggers_in(text_of("000004.jsonl")) == span(124, 129)
    lines = span(3, 4).map(number => index_line(file_name(number), text_of(file_name(number))))
    expect text_of("index.jsonl").ends_with(lines.join(""))
  })
}

test "an open file with no whole event gives up its number, and its torn bytes add up" {
  in_scene(() => {
    kill_in_third_file()
    damaged = "\u{0}" + text_of("000003.jsonl.open")
    for left in [damaged, "", "more"] {
      write_file("run/000003.jsonl.open", left)
      stop(start_split(resuming))
    }

    expect text_of("000003.torn") == damaged + "more"
    remove("000003.torn")
    builder = start_split(resuming)
    all_send(119, 121)
    stop(builder)
    expect finished_triggers()[2..] == [[120, 121]]
  })
}

test "a file that's listed but still open is finished once, as it now is" {
  last = each(124, 122)
  in_scene(() => {
    finish_three_files()
    write_file("run/000003.jsonl.open", text_of("000003.jsonl")[..(last - 119) * 142])
    remove("000003.jsonl")
    builder = start_split(resuming)
    all_send(120, 125)
    stop(builder)
    expect finished_triggers()[2..] == [span(120, last), span(last + 1, 125)]
  })
}

test "a final name that a power cut took back is given again" {
  in_scene(() => {
    kill_in_third_file()
    write_file("run/000002.jsonl.open", text_of("000002.jsonl"))
    remove("000002.jsonl")
    stop(start_split(resuming))
    expect finished_triggers() == [span(100, 109), span(110, 119), span(120, 124)]
  })
}

test "a file that the index doesn't account for is refused" {
  name = each("000001.jsonl.open", "000003.jsonl.open", "000005.jsonl.open", "000005.jsonl")
  in_scene(() => {
    finish_three_files()
    write_file("run/{name}", text_of("000001.jsonl"))
    expect_no_resume("the index doesn't account for")
  })
}

test "a file that's resumed after a failed sync is whole after a power cut" {
  // The file's sync fails, or the index's, or the folder's.
  good_syncs = each(0..3)
  in_scene(() => {
    builder = start_split("--split 14200")
    all_send(100, 149)
    set_disk_fault(:error_after(good_syncs))
    all_send(150, 199)
    expect builder.wait_for_exit(1s) == 1
    set_disk_fault(:ok)
    main_host().edit_disk(disk => disk.lose_added_bytes())

    stop(start_split(resuming))
    power_loss()
    expect finished_triggers() == [span(100, 199)]
  })
}

test "an open file is finished even if there's no room to copy it" {
  in_scene(() => {
    kill_in_third_file()
    main_host().edit_disk(disk => disk.free_bytes = 300)
    builder = start_split(resuming)
    stop(builder)
    expect builder.stderr().contains("no room")
    expect finished_triggers()[2..] == [span(120, 124)]
  })
}

test "the last finished file gets its line back, if another program has cut that off" {
  has_open_file = each(false, true)
  in_scene(() => {
    if has_open_file { kill_in_third_file() } else { finish_three_files() }
    listed = text_of("index.jsonl")
    last_line = listed.lines().last() else panic("the index has lines")
    write_file("run/index.jsonl", listed[..listed.size - each(1, 40, last_line.size + 1)])

    builder = start_split(resuming)
    all_send(120, 125)
    stop(builder)
    expect finished_triggers() == [span(100, 109), span(110, 119), span(120, 124), [125]]
  })
}

test "an unlisted file that isn't whole, or isn't the only one, is refused" {
  in_scene(() => {
    finish_three_files()
    match each(0..3) {
      0 => write_file("run/000004.jsonl", "")
      1 => write_file("run/000004.jsonl", text_of("000003.jsonl") + "torn")
      else => write_file("run/index.jsonl", text_of("index.jsonl").lines()[..2].join("\n") + "\n")
    }

    expect_no_resume("the index doesn't account for")
  })
}

test "a stop during a resume lets it finish" {
  in_scene(() => {
    kill_in_third_file()
    set_disk_fault(:slow(1s))
    builder = start_split("{resuming} {each("", "--last 124")}")
    expect names().has("000003.jsonl.open")
    stop(builder)
    expect not builder.stderr().contains("reached the last trigger")
    expect finished_triggers()[2..] == [span(120, 124)]
  })
}

const no_counts = `{"accepted":0,"repeated":0,"conflicting":0,"late":0,"damaged":0,"oversized":0,`
  + `"stray":0,"beyond":0,"cut_off":0,"bad_headers":0,"fell_behind":0,"disconnects":0,`
  + `"left_unread":0,"held_ms":0,"output_ms":0,"backlog_ms":0}`

// The totals of a start that has read nothing.
fn no_totals(parts: [Text]) -> Text {
  `{"events":{"complete":0,"deadline":0,"memory":0,"stop":0},"parts":{`
    + parts.map(part => "\"{part}\":{no_counts}").join(",")
    + "}}\n"
}

// No part is listening, so the log would show an attempt to connect.
fn expect_end_at_once(trigger: Int, options: Str = "", logged: Str = "") {
  result = run_command("{streams} --out run --split 1M --resume {options} --last {trigger}")
  expect result.stderr.contains(logged)
  expect result.exit_code == 0 and not result.stderr.contains("connect")
  expect result.stderr.contains("reached the last trigger, {trigger}\n")
  expect result.stdout == no_totals(part_names)
}

const index_to_109 = header
  + `{"file":"000001.jsonl","bytes":1420,"crc32":1842603359,"events":10,"complete":10,`
  + `"lowest":100,"highest":109}`
  + "\n"

test "a resume whose index reaches --last ends at once" {
  in_scene(() => {
    write_file("run/index.jsonl", index_to_109)
    expect_end_at_once(each(109, 105, 0))
    expect names() == ["index.jsonl"] and text_of("index.jsonl") == index_to_109
  })
}

fn complete_line(trigger: Int) -> Text {
  "\{\"trigger\":{trigger},"
    + `"complete":true,"closed_by":"complete","missing":[],"conflicts":[],`
    + `"fragments":{"tracker":"eA==","calo":"eA==","muon":"eA=="}}`
    + "\n"
}

test "a resume whose open file reaches --last finishes it, and ends at once" {
  line = complete_line(110)
  in_scene(() => {
    write_file("run/index.jsonl", index_to_109)
    write_file("run/000002.jsonl.open", line)
    expect_end_at_once(110)
    expect names() == ["000002.jsonl", "index.jsonl"]
    expect text_of("000002.jsonl") == line and line.size == 142
    expect text_of("index.jsonl") == index_to_109 + index_line("000002.jsonl", line)
  })
}

test "a resume sets aside a note in the open file, and all that follows it" {
  in_scene(() => {
    write_file("run/index.jsonl", index_to_109)
    write_file("run/000002.jsonl.open", complete_line(110) + "# note\n" + complete_line(111))
    expect_end_at_once(110, logged: "000002.torn")
    expect text_of("000002.jsonl") == complete_line(110)
    expect text_of("000002.torn") == "# note\n" + complete_line(111)
  })
}

test "a resume whose open file ends with an event from a gap has still reached --last" {
  in_gap = `{"trigger":12999,"complete":false,"closed_by":"stop","missing":["muon"],"conflicts":[],`
    + `"fragments":{"tracker":"eA==","calo":"eA=="}}`
    + "\n"
  in_scene(() => {
    write_file("run/index.jsonl", index_to_109)
    write_file("run/000002.jsonl.open", complete_line(13_000) + in_gap)
    expect_end_at_once(13_000, "--hold 3s")
  })
}

test "a note among the index's lines is refused, and so is a single file that has one" {
  second_file = span(110, 119).map(trigger => complete_line(trigger)).join("")
  in_scene(() => {
    write_file(
      "run/index.jsonl",
      index_to_109 + "# note\n" + index_line("000002.jsonl", second_file),
    )
    expect_no_resume("index")
    write_file("run.jsonl", complete_line(100) + "# note\n")
    expect_refusal("{streams} --out run.jsonl", "exists")
  })
}

test "a resume's totals name the parts in its own order, and the index keeps the run's" {
  in_scene(() => {
    write_file("run/index.jsonl", index_to_109)
    reordered = streams_of(["muon", "tracker", "calo"])
    result = run_command("{reordered} --out run --split 1M --resume --last 105")
    expect result.exit_code == 0 and result.stdout == no_totals(["muon", "tracker", "calo"])
    expect result.stderr.contains("every trigger up to 109 is closed")
    expect names() == ["index.jsonl"] and text_of("index.jsonl") == index_to_109
  })
}

test "a resume that ends at once still drops the index's torn line" {
  in_scene(() => {
    write_file("run/index.jsonl", index_to_109 + `{"file":"000002.jsonl","by`)
    expect_end_at_once(109, logged: "dropped the index's last line")
    expect names() == ["index.jsonl"] and text_of("index.jsonl") == index_to_109
  })
}

test "a line that a resume restores to the index counts in the next resume too" {
  text = complete_line(110) + complete_line(111)
  in_scene(() => {
    write_file("run/index.jsonl", index_to_109)
    write_file("run/000002.jsonl", text)
    for (trigger, words) in [(111, "restored"), (0, "every trigger up to 111 is closed")] {
      expect_end_at_once(trigger, logged: words)
      expect names() == ["000002.jsonl", "index.jsonl"] and text_of("000002.jsonl") == text
      expect text_of("index.jsonl") == index_to_109 + index_line("000002.jsonl", text)
    }
  })
}

test "a resume that ends at once still sets aside an open file with no whole event" {
  torn = complete_line(110)[..100]
  in_scene(() => {
    write_file("run/index.jsonl", index_to_109)
    write_file("run/000002.jsonl.open", torn)
    expect_end_at_once(109, logged: "moved 100 bytes")
    expect names() == ["000002.torn", "index.jsonl"] and text_of("000002.torn") == torn
    expect text_of("index.jsonl") == index_to_109
  })
}

test "an open file closes only the triggers that it holds, whatever its line in the index says" {
  listed = `{"file":"000002.jsonl","bytes":426,"crc32":1880904085,"events":3,"complete":3,`
    + `"lowest":110,"highest":112}`
    + "\n"
  in_scene(() => {
    write_file("run/index.jsonl", index_to_109 + listed)
    write_file("run/000002.jsonl.open", complete_line(110))
    expect_end_at_once(110, logged: "every trigger up to 110 is closed")
    expect names() == ["000002.jsonl", "index.jsonl"]
    expect text_of("000002.jsonl") == complete_line(110)
    expect text_of("index.jsonl") == index_to_109 + index_line("000002.jsonl", complete_line(110))
  })
}

test "an open file that skips a number is refused, though the index reaches --last" {
  in_scene(() => {
    write_file("run/index.jsonl", index_to_109)
    write_file("run/000003.jsonl.open", complete_line(120))
    expect_refusal("{streams} --out run --split 1M --resume --last 109", "doesn't account for")
  })
}

test "--last may differ from one resume to the next" {
  in_scene(() => {
    for trigger in [104, 105, 109] {
      builder = start_split("{resuming} --last {trigger}")
      all_send(100, 114)
      expect builder.wait_for_exit(2s) == 0
      for part in part_names { expect total(builder, part, "beyond") == 114 - trigger }
    }

    endless = start_split(resuming)
    all_send(100, 114)
    expect endless.wait_for_exit(2s) is none
    stop(endless)
    expect finished_triggers() == [span(100, 104), [105], span(106, 109), span(110, 114)]
  })
}
