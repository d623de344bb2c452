// Helpers for the tests that run the real main with --split, and play a detector with three parts.
import crc
import io
import json
import net
import server/scenarios {
  HostProcess, listen_at, main_host, read_file, read_file_bytes, start_command, write_bytes,
}
import tasks
import ./detector { frame }
import ./main

pub const part_names: List<Text> = ["tracker", "calo", "muon"]
pub const streams = "-s tracker=127.0.0.1:7001 -s calo=127.0.0.1:7002 -s muon=127.0.0.1:7003"
pub const header = `{"parts":["tracker","calo","muon"]}` + "\n"

pub fn in_scene(scene: fn()) { scenarios.run(main.main, autostart: false, scene) }

// Starts a builder, and lets it connect.
pub fn start_with(arguments: Str) -> HostProcess {
  for at, part in part_names { listen_at(part, net.Port(7001 + at)) }
  builder = start_command(arguments)
  tasks.each_index(part_names.size, at => send(part_names[at], []))
  builder
}

pub fn start(options: Str) -> HostProcess { start_with("{streams} --out run {options}") }

pub fn send(part: Str, triggers: [Int], payload: Str = "x") {
  _ = write_bytes(part, triggers.flat_map(trigger => frame(part, u64(trigger), payload)), 20ms)
}

pub fn span(first: Int, last: Int) -> List<Int> { List.filled_by(last - first + 1, i => first + i) }

pub fn all_send(first: Int, last: Int) {
  for part in part_names { send(part, span(first, last)) }
}

pub fn stop(builder: HostProcess) {
  builder.signal(:term)
  expect builder.wait_for_exit(1m) == 0
}

pub fn kill(builder: HostProcess) {
  builder.signal(:kill)
  expect builder.wait_for_exit(1s) == 137
}

pub fn total(builder: HostProcess, part: Str, name: Str) -> Int {
  json.parse(builder.stdout()).at("parts").at(part).at(name).decode<Int>()
}

// The names in the run's folder.
pub fn names() -> List<Text> {
  paths = main_host().edit_disk(disk => disk.files.keys())
  paths.filter_map(path => path.strip_prefix("run/").map(name => "{name}")).sorted()
}

pub fn text_of(name: Str) -> Text { read_file("run/{name}") else panic("there's no {name}") }

pub fn remove(name: Str) { main_host().run_function(() => io.remove("run/{name}")) }

// Moves a file to the folder "store", as another program would.
pub fn move_away(name: Str) {
  main_host().run_function(() => {
    io.make_folders("store")
    io.rename("run/{name}", "store/{name}")
  })
}

data Line is json.Json { trigger: Int, complete: Bool }

pub fn triggers_in(text: Str) -> List<Int> {
  text.lines().map(line => json.decode<Line>(line).trigger)
}

// The index's line for a file that holds this text, written from the ticket's words.
pub fn index_line(name: Str, text: Str) -> Text {
  triggers = triggers_in(text).sorted()
  complete = text.lines().count(line => json.decode<Line>(line).complete)
  "\{\"file\":\"{name}\",\"bytes\":{text.size},\"crc32\":{crc.crc32(0, text)},"
    + "\"events\":{triggers.size},\"complete\":{complete},"
    + "\"lowest\":{triggers[0]},\"highest\":{triggers[triggers.size - 1]}}\n"
}

pub fn file_name(number: Int) -> Text { "{number.zero_pad(6)}.jsonl" }

// Returns the text of each file. The folder has to hold them, an index that matches, and no more.
pub fn finished_files() -> List<Text> {
  file_names = span(1, names().size - 1).map(number => file_name(number))
  expect names() == file_names + ["index.jsonl"]
  expect text_of("index.jsonl")
    == header + file_names.map(name => index_line(name, text_of(name))).join("")
  file_names.map(name => text_of(name))
}

pub fn finished_triggers() -> List<List<Int>> { finished_files().map(text => triggers_in(text)) }
