// The output file, which another program may shorten at any moment, as a log rotator does.
import cores
import io
import system
import unix
import ./notes { Notes }

// `appending` is the same file. A write through `file` finds the end first, and would pad a file
// that was cut just then.
pub type RunFile { file: io.File, appending: system.OpenFile }

fn RunFile.of(take file: io.File, path: Path) -> RunFile {
  again = match take FileControl.open_append(:path(path), 0o666) {
    :ok(handle) => io.File.of(handle, file.name)
    :failed(reason) => fail file.error(reason)
  }

  if not again.stat().is_same_file(file.stat()) { fail file.error(:changed) }
  RunFile { file, appending: again.into_handle() }
}

// The file has to be new. An earlier run's file may hold triggers that this run would write again.
pub fn create(path: Path) -> RunFile {
  file = io.create_new(path, replacing: none)
  io.sync_parent(path)
  RunFile.of(file, path)
}

pub spec fn RunFile.name(self) -> Str { @file.name }

const tail_size = 4096

// The last bytes that were written, and where they end. Any cut takes some of them, which still
// shows once the file has grown again. `own_size` leaves out what other programs have added.
pub type Tail { bytes: List<u8> = [], end: Size = 0, pub readonly own_size: Size = 0 }

pub fn Tail.new() -> Tail { Tail {} }

pub data Shortened {}

pub Shortened is Shown {
  fn text(self) -> LogLine { "another program has changed it" }
}

// Opens a file that's already there, to go on from its end.
pub fn reopen(path: Path) -> (RunFile, Tail) {
  file = io.open_to_write(path, create: false)
  end = file.size()
  size = min(end, tail_size)
  bytes = file.read_exact(end - size, size) else fail Shortened {}
  (RunFile.of(file, path), Tail { bytes, end, own_size: end })
}

fn check_tail(file: io.File, tail: Tail) {
  if file.read_exact(tail.end - tail.bytes.size, tail.bytes.size) != tail.bytes {
    fail Shortened {}
  }
}

// Here and in `append`, another thread makes the calls, so that a slow disk doesn't hold up the
// readers or the reports.
pub fn RunFile.check(self, tail: Tail) {
  // It passes only if the file was found to be just as long as the builder has made it.
  claim if succeeds { last io.File.size returned size and size == tail.own_size }

  cores.without_blocking(() => check_tail(@file, tail))
}

pub data Lengthened { path: Text }

pub Lengthened is Shown {
  fn text(self) -> LogLine { "another program has added to {@path}" }
}

// Like `check`, but the file also has to be at `path` still, with nothing added to it.
pub fn RunFile.check_untouched(self, tail: Tail, path: Path) {
  cores.without_blocking(() => {
    check_tail(@file, tail)
    found = io.stat(path) else fail @file.error(:missing)
    if not found.is_same_file(@file.stat()) { fail @file.error(:changed) }
    if found.size < tail.end { fail Shortened {} }
    if found.size != tail.own_size { fail Lengthened { path: @file.name } }
  })
}

pub fn RunFile.append(self, edit tail: Tail, bytes: [u8]) {
  start = cores.without_blocking(() => {
    // The size comes first, or a cut just after the check would go into the new tail unnoticed.
    size = @file.size()
    check_tail(@file, tail)
    if FileControl.append(@appending, bytes) is :failed(reason) { fail @file.error(reason) }
    size
  })

  // Another program may have added to the file.
  if start != tail.end { tail.bytes.clear() }
  latest = concat([tail.bytes, bytes.last_items(tail_size)])
  tail = Tail {
    bytes: latest.last_items(tail_size),
    end: start + bytes.size,
    own_size: tail.own_size + bytes.size,
  }
}

pub fn RunFile.sync(self) { @file.sync() }

pub fn RunFile.resize(self, size: Size) { @file.resize(size) }

// A write that failed may have left part of a line. The ones before it should outlast a power cut.
// Returns false if another program has shortened the file.
pub fn RunFile.cut_back(self, tail: Tail, size: Size) -> Bool {
  claim before RunFile.resize(_, _) { RunFile.check returned _ }

  {
    @check(tail)
    @resize(size)
    @sync()
  } catch e {
    if e is Shortened(_) { return false }
    Notes.add("the file's last line may be torn: {e}")
  }

  true
}
