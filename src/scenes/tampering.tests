// Another program shortens the builder's files, adds to them or takes them away.
import server/scenarios { HostProcess, read_file, wait, write_file }
import ../test_helpers/builder { in_scene, stop, with_builder }
import ../test_helpers/events { output }
import ../test_helpers/meddling { at_each_file_operation, limit_file_size }
import ../test_helpers/parts { all_send, part_names, send, span, two_parts }
import ../test_helpers/split_run { move_away, names, remove, start_split, text_of }

with scenarios

fn expect_shortened(builder: HostProcess) {
  expect builder.wait_for_exit(3s) == 1 and builder.stdout() == ""
  for words in ["shortened", "events may be missing", "may be torn"] {
    expect builder.stderr().contains(words)
  }
}

test "an emptied or shortened file ends the run, and is left as it was found" {
  with_builder(part_names, "", builder => {
    all_send(0, 99)
    left = output()[..each(0, output().size - 1)]
    write_file("run.jsonl", left)
    if each(false, true) { limit_file_size(5000) }
    if each(true, false) { all_send(100, 399) }

    if each(true, false) { builder.signal(:term) }
    expect_shortened(builder)
    expect output() == left
  })
}

// What another program leaves of the file.
type Cut = emptied | halved | last_byte | refilled

fn cut_output(cut: Cut) -> Text {
  text = output()
  left: Text = match cut {
    :emptied => ""
    :halved => text[..text.size / 2]
    :last_byte => text[..text.size - 1]
    :refilled => text.upper_ascii().repeat(2)
  }

  write_file("run.jsonl", left)
  left
}

test "a cut at any moment is noticed, and the builder neither cuts nor pads what's left" {
  with_builder(two_parts, "", builder => {
    for part in two_parts { send(part, [1]) }
    (cut, is_disk_full) = (each(Cut.all), each(false, true))
    payload = "x".repeat(each(1, 2000))
    left = at_each_file_operation(
      fewer_than: 20,
      () => {
        for part in two_parts { send(part, span(2, 5), payload) }
        wait(1100ms)
      },
      () => {
        text = cut_output(cut)
        if is_disk_full { limit_file_size(text.size + 10) }
        text
      },
    )

    kept = left else return stop(builder)
    builder.signal(:term)
    expect_shortened(builder)
    expect output().starts_with(kept) and not output().has(0)
  })
}

// Returns what the file then holds.
fn add_note() -> Text {
  text = output() + "# note\n"
  write_file("run.jsonl", text)
  text
}

fn expect_added_to(builder: HostProcess) {
  expect builder.wait_for_exit(3s) == 1 and builder.stdout() == ""
  for words in ["added to", "run.jsonl", "may be torn"] { expect builder.stderr().contains(words) }
  expect not builder.stderr().contains("shortened")
}

// What follows a note that's added to the file.
type Aftermath = nothing | signal | too_many_events

test "a file that's added to ends the run, and is left as it was found" {
  with_builder(part_names, "", builder => {
    all_send(100, 109)
    left = add_note()
    match each(Aftermath.all) {
      :nothing => {}
      :signal => builder.signal(:term)
      :too_many_events => {
        limit_file_size(8192)
        all_send(110, 199)
      }
    }

    expect_added_to(builder)
    expect output() == left and left.lines().size == 11
  })
}

test "a note at any moment is noticed, and the builder neither cuts nor pads the file" {
  with_builder(two_parts, "", builder => {
    if each(false, true) {
      for part in two_parts { send(part, [1]) }
    }

    // The largest payload makes a line that takes more than one write.
    (is_disk_full, size) = (each(false, true), each(1, 60_000))
    left = at_each_file_operation(
      fewer_than: 30,
      () => {
        for part in two_parts { send(part, [2, 3], "x".repeat(size)) }
        wait(1100ms)
      },
      () => {
        text = add_note()
        if is_disk_full { limit_file_size(text.size + 10) }
        text
      },
    )

    kept = left else return stop(builder)
    builder.signal(:term)
    expect_added_to(builder)
    expect output().starts_with(kept) and not output().has(0)
  })
}

// What another program does to a file.
type Tampering = emptied | last_byte_cut | removed | moved | added_to

fn tamper_with(name: Str, tampering: Tampering) {
  text = text_of(name)
  match tampering {
    :emptied => write_file("run/{name}", "")
    :last_byte_cut => write_file("run/{name}", text[..text.size - 1])
    :removed => remove(name)
    :moved => move_away(name)
    :added_to => write_file("run/{name}", text + "a remark\n")
  }
}

// What the run is doing when it has to notice.
type Activity = idle | trickling | finishing | stopping

test "the run ends if the open file or the index is tampered with, and that file stays open" {
  (name, tampering) = (each("000002.jsonl.open", "index.jsonl"), each(Tampering.all))
  activity = each(Activity.all)
  in_scene(() => {
    builder = start_split("--split 4260")
    all_send(100, 134)
    wait(100ms)
    first = text_of("000001.jsonl")
    tamper_with(name, tampering)
    left = read_file("run/{name}")
    match activity {
      :idle => {}
      :trickling => for trigger in 135..155 { all_send(trigger, trigger) }
      :finishing => all_send(135, 170)
      :stopping => builder.signal(:term)
    }

    expect builder.wait_for_exit(if activity is :trickling { 200ms } else { 1200ms }) == 1
    expect builder.stderr().contains("shortened") == (tampering is :emptied | :last_byte_cut)
    expect text_of("000001.jsonl") == first and not names().has("000002.jsonl")
    expect names().has("000002.jsonl.open") == (name == "index.jsonl" or left is not none)
    expect read_file("run/{name}") == left
      or (tampering is :added_to and text_of(name).starts_with(left else ""))
  })
}

test "the index is watched while no file is open" {
  tampering = each(Tampering.all)
  in_scene(() => {
    builder = start_split("--split 1420")
    all_send(100, 109)
    wait(100ms)
    tamper_with("index.jsonl", tampering)
    if each(false, true) { builder.signal(:term) }
    expect builder.wait_for_exit(1200ms) == 1 and builder.stdout() == ""
    expect builder.stderr().contains("shortened") == (tampering is :emptied | :last_byte_cut)
  })
}

test "an index that's cut at any moment of a file's finishing is noticed" {
  in_scene(() => {
    builder = start_split("--split 1420")
    cut = at_each_file_operation(
      fewer_than: 60,
      () => {
        all_send(100, 109)
        wait(100ms)
      },
      () => tamper_with("index.jsonl", :emptied),
    )

    if cut is none { return stop(builder) }
    builder.signal(:term)
    expect builder.wait_for_exit(1s) == 1 and builder.stderr().contains("shortened")
  })
}

test "a note at any moment of a write to the open file or the index is noticed, and isn't cut off" {
  (name, size) = each(("000001.jsonl.open", "1M"), ("index.jsonl", "284"))
  is_disk_full = each(false, true)
  in_scene(() => {
    builder = start_split("--split {size}")
    all_send(100, 100)
    left = at_each_file_operation(
      fewer_than: 60,
      () => {
        all_send(101, 101)
        wait(100ms)
      },
      () => {
        tamper_with(name, :added_to)
        text = text_of(name)
        if is_disk_full { limit_file_size(text.size + 10) }
        text
      },
    )

    kept = left else return stop(builder)
    builder.signal(:term)
    expect builder.wait_for_exit(2s) == 1 and not builder.stderr().contains("shortened")
    for words in ["added to", name, "may be torn"] { expect builder.stderr().contains(words) }
    expect text_of(name).starts_with(kept)
  })
}

test "a file that has taken a final name isn't replaced" {
  in_scene(() => {
    builder = start_split("--split 1420")
    write_file("run/000001.jsonl", "another program's")
    all_send(100, 109)
    expect builder.wait_for_exit(1s) == 1
    expect text_of("000001.jsonl") == "another program's" and names().has("000001.jsonl.open")
  })
}
