// Starts a split run in the folder "run", and has a model of what that should hold.
import crc
import io
import server/scenarios { HostProcess, main_host, read_file }
import ./builder { start }
import ./events { lines_in, triggers_in }
import ./parts { part_names, span }

pub const header = `{"parts":["tracker","calo","muon"]}` + "\n"

pub fn start_split(options: Str) -> HostProcess { start(part_names, "--out run {options}") }

// The names in the run's folder.
pub fn names() -> List<Text> {
  paths = main_host().edit_disk(disk => disk.files.keys())
  paths.filter_map(path => path.strip_prefix("run/").map(name => "{name}")).sorted()
}

pub fn text_of(name: Str) -> Text { read_file("run/{name}") else panic("there's no {name}") }

pub fn remove(name: Str) { main_host().run_function(() => io.remove("run/{name}")) }

// Moves a file to the folder "store", as another program would.
pub fn move_away(name: Str) {
  main_host().run_function(() => {
    io.make_folders("store")
    io.rename("run/{name}", "store/{name}")
  })
}

// The index's line for a file that holds this text, written from README.md and not with index.stet.
pub fn index_line(name: Str, text: Str) -> Text {
  triggers = triggers_in(text).sorted()
  complete = lines_in(text).count(line => line.complete)
  "\{\"file\":\"{name}\",\"bytes\":{text.size},\"crc32\":{crc.crc32(0, text)},"
    + "\"events\":{triggers.size},\"complete\":{complete},"
    + "\"lowest\":{triggers[0]},\"highest\":{triggers[triggers.size - 1]}}\n"
}

pub fn file_name(number: Int) -> Text { "{number.zero_pad(6)}.jsonl" }

// Returns the text of each file. The folder has to hold them, an index that matches, and no more.
pub fn finished_files() -> List<Text> {
  file_names = span(1, names().size - 1).map(number => file_name(number))
  expect names() == file_names + ["index.jsonl"]
  expect text_of("index.jsonl")
    == header + file_names.map(name => index_line(name, text_of(name))).join("")
  file_names.map(name => text_of(name))
}

pub fn finished_triggers() -> List<List<Int>> { finished_files().map(text => triggers_in(text)) }
