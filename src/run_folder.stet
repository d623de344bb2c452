// The folder of a split run. A file is finished in three steps, each on the disk before the next:
// its events, its line in the index, and its final name. So whenever the run is cut short, a file
// with its final name is whole and listed.
import cores
import io
import ./index { Contents, FileNumber }
import ./run_file { RunFile, Interference }

pub type RunFolder {
  path: Path,
  lock: io.Lock,
  index_file: RunFile,

  // The number of the file that's open, or that will be next.
  pub readonly number: FileNumber,
}

// The index has to end with a whole line, and to list the files before this number.
pub fn RunFolder.open(path: Path, take lock: io.Lock, number: FileNumber) -> RunFolder {
  RunFolder { path, lock, index_file: run_file.reopen("{path}/{index.name}", :index), number }
}

pub fn RunFolder.open_path(self) -> Path { "{@path}/{index.open_name(@number)}" }

pub fn RunFolder.begin_file(self) -> RunFile {
  path = @open_path()
  cores.without_blocking(() => run_file.create(path))
}

pub fn RunFolder.check_index(edit self) { @index_file.check_untouched("{@path}/{index.name}") }

pub fn RunFolder.find_interference(edit self) -> Interference? { @index_file.find_interference() }

// Checks that no other program has changed the open file or the index.
pub fn RunFolder.check(edit self, edit file: RunFile) {
  file.check_untouched(@open_path())
  @check_index()
}

fn RunFolder.add_to_index(edit self, contents: Contents) {
  line = index.line_for(@number, contents)
  @index_file.append(line) catch e {
    if @index_file.cut_back(line, @index_file.size()) is some(found) { fail found }
    fail e
  }

  @index_file.sync()
}

// Nothing but a builder gives a file such a name, so it's enough to look first. `io.rename_new`
// would take two steps on some disks, and a kill between them would leave both names.
fn RunFolder.give_final_name(self) {
  from = @open_path()
  to: Path = "{@path}/{index.final_name(@number)}"
  cores.without_blocking(() => {
    if io.exists(to) { fail io.error(to, :exists) }
    io.rename(from, to, durable: false)
    io.sync_parent(to)
  })
}

// Restores the line of a file that has its final name already.
pub fn RunFolder.list_again(edit self, contents: Contents) {
  @add_to_index(contents)
  @number += 1
}

pub fn RunFolder.finish(edit self, take file: RunFile, contents: Contents) {
  proved require contents.events > 0

  // The file is synced before its line is written, and that line before it gets its final name.
  claim before RunFile.append(_, line) {
    line == index.line_for(old @number, contents).bytes
      and any io.File.sync(synced) returned _ { synced.name == (old file).name() }
  }

  claim before io.rename(_, _, _) {
    RunFile.append returned _
      and after RunFile.append(index_file, _) returned _ {
        any io.File.sync(synced) returned _ { synced.name == index_file.name() }
      }
  }

  // Both are checked for tampering after that, and the next file gets the next number.
  claim before io.rename(_, _, _) {
    after io.File.sync(_) returned _ { RunFolder.check returned _ }
  }

  claim if succeeds { io.rename returned _ and @number == old @number + 1 }

  var open_file = file
  open_file.sync()
  @check(edit open_file)
  @add_to_index(contents)

  // The index's sync may have taken a while.
  @check(edit open_file)
  _ = take open_file
  @give_final_name()
  @number += 1
}
