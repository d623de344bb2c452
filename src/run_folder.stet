// The folder of a split run. A file is finished in three steps, each on the disk before the next:
// its events, its line in the index, and its final name. So whenever the run is cut short, a file
// with its final name is whole and listed.
import cores
import file_details
import io
import ./index { Contents, FileNumber }
import ./run_file { RunFile, Tail }

pub type RunFolder {
  path: Path,
  index_file: RunFile,
  index_tail: Tail,

  // The number of the file that's open, or that will be next.
  pub readonly number: FileNumber,
}

// The folder has to be new.
pub fn create(path: Path, part_names: [Text]) -> RunFolder {
  file_details.make_folder(path, 0o777)
  io.save("{path}/{index.name}", index.first_line(part_names))
  (index_file, index_tail) = run_file.reopen("{path}/{index.name}")
  RunFolder { path, index_file, index_tail, number: 1 }
}

fn RunFolder.open_path(self) -> Path { "{@path}/{index.open_name(@number)}" }

pub fn RunFolder.begin_file(self) -> RunFile {
  path = @open_path()
  cores.without_blocking(() => run_file.create(path))
}

// Nothing but a builder gives a file such a name, so it's enough to look first. `io.rename_new`
// would take two steps on some disks, and a kill between them would leave both names.
fn RunFolder.give_final_name(self) {
  from = @open_path()
  to: Path = "{@path}/{index.final_name(@number)}"
  cores.without_blocking(() => {
    if io.exists(to) { fail io.error(to, :exists) }
    io.rename(from, to, durable: false)
    io.sync_parent(to)
  })
}

pub fn RunFolder.finish(edit self, take file: RunFile, tail: Tail, contents: Contents) {
  file.sync()
  file.check(tail)
  @index_file.append(edit @index_tail, index.line_for(@number, contents))
  @index_file.sync()

  _ = take file
  @give_final_name()
  @number += 1
}
