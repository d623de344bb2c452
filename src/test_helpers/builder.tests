// Runs the real main on a simulated machine, and reads what it prints.
import json
import tasks
import server/scenarios { HostProcess, main_host, run_command, start_command }
import ../main
import ./parts { listen, part_names, send, streams, streams_of }

pub fn in_scene(scene: fn()) { scenarios.run(main.main, autostart: false, scene) }

// Starts a builder while no part is listening.
pub fn launch(options: Str = "") -> HostProcess {
  start_command("{streams} --out run.jsonl {options}")
}

// Starts a builder, and lets it connect to these parts.
pub fn start(parts: [Text], options: Str) -> HostProcess {
  listen(parts)
  builder = start_command("{streams_of(parts)} {options}")
  tasks.each_index(parts.size, at => send(parts[at], []))
  builder
}

// Runs a scene in which a builder has connected to these parts, and writes to run.jsonl.
pub fn with_builder(parts: [Text], options: Str, scene: fn(HostProcess)) {
  in_scene(() => scene(start(parts, "--out run.jsonl {options}")))
}

pub fn stop(builder: HostProcess) {
  builder.signal(:term)
  expect builder.wait_for_exit(1m) == 0
}

pub fn kill(builder: HostProcess) {
  builder.signal(:kill)
  expect builder.wait_for_exit(1s) == 137
}

// Reads a total from the summary that the builder printed as it stopped.
pub fn total(builder: HostProcess, part: Str, name: Str) -> Int {
  json.parse(builder.stdout()).at("parts").at(part).at(name).decode<Int>()
}

// Each part's total of this name.
pub fn totals(builder: HostProcess, name: Str) -> List<Int> {
  part_names.map(part => total(builder, part, name))
}

// The builder has to refuse these arguments, and to change nothing.
pub fn expect_refusal(arguments: Str, message: Str) {
  before = main_host().edit_disk(disk => copy disk.files)
  result = run_command(arguments)
  expect result.exit_code == 2 and result.stdout == "" and result.stderr.contains(message)
  expect main_host().edit_disk(disk => disk.files == before)
}

// Adds up the numbers that the log's reports give for a part, before these words.
pub fn logged(builder: HostProcess, part: Str, words: Str) -> Int {
  builder.stderr().lines().sum(line => {
    news = line.strip_prefix("{part}: ") else return 0
    news.split(',').list().sum(item => item.trim().strip_suffix(" {words}")?.to_int() else 0)
  })
}
