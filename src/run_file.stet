// The output file, which another program may shorten or add to at any moment.
import cores
import io
import system
import tasks
import unix
import ./notes { Notes }

const tail_size = 4096

// The last bytes that were written, and where they end. Any cut takes some of them, which still
// shows once the file has grown again.
type Tail { bytes: List<u8> = [], end: Size = 0 }

fn Tail.followed_by(self, bytes: [u8]) -> Tail {
  latest = concat([@bytes, bytes.last_items(tail_size)])
  Tail { bytes: latest.last_items(tail_size), end: @end + bytes.size }
}

pub type RunFile {
  file: io.File,

  // This is the same file. A write through `file` finds the end first, and would pad a file that
  // was cut just then.
  appending: system.OpenFile,
  tail: Tail,
}

fn RunFile.of(take file: io.File, path: Path, take tail: Tail) -> RunFile {
  again = match take FileControl.open_append(:path(path), 0o666) {
    :ok(handle) => io.File.of(handle, file.name)
    :failed(reason) => fail file.error(reason)
  }

  if not again.stat().is_same_file(file.stat()) { fail file.error(:changed) }
  RunFile { file, appending: again.into_handle(), tail }
}

// The file has to be new. An earlier run's file may hold triggers that this run would write again.
pub fn create(path: Path) -> RunFile {
  file = io.create_new(path, replacing: none)
  io.sync_parent(path)
  RunFile.of(file, path, Tail {})
}

pub spec fn RunFile.name(self) -> Str { @file.name }

// How much the builder has written.
pub fn RunFile.size(self) -> Size { @tail.end }

// What another program has done to a file. Writing over its tail counts as shortening it.
pub type Interference = shortened | added_to(path: Text)

pub Interference is Shown {
  fn text(self) -> LogLine {
    match self {
      :shortened => "another program has changed it"
      :added_to(path) => "another program has added to {path}"
    }
  }
}

// Opens a file that's already there, to go on from its end.
pub fn reopen(path: Path) -> RunFile {
  file = io.open_to_write(path, create: false)
  end = file.size()
  size = min(end, tail_size)
  bytes = file.read_exact(end - size, size) else fail Interference.shortened
  RunFile.of(file, path, Tail { bytes, end })
}

// Checks that the file has its tail, and then `extra` bytes.
fn check_end(file: io.File, tail: Tail, extra: Size = 0) {
  // The size comes first, or a file that was cut and refilled just then would seem added to.
  excess = file.size() - tail.end - extra
  if excess < 0 or file.read_exact(tail.end - tail.bytes.size, tail.bytes.size) != tail.bytes {
    fail Interference.shortened
  }

  if excess > 0 { fail Interference.added_to(file.name) }
}

// Here and in `append`, another thread makes the calls, so that a slow disk doesn't hold up the
// readers or the reports.
pub fn RunFile.check(self) {
  // It passes only if the file was found to be just as long as the builder has made it.
  claim if succeeds { last io.File.size returned size and size == @tail.end }

  cores.without_blocking(() => check_end(@file, @tail))
}

// Like `check`, but the file also has to be at `path` still.
pub fn RunFile.check_untouched(self, path: Path) {
  cores.without_blocking(() => {
    check_end(@file, @tail)
    found = io.stat(path) else fail @file.error(:missing)
    if not found.is_same_file(@file.stat()) { fail @file.error(:changed) }
  })
}

pub fn RunFile.append(edit self, bytes: [u8]) {
  cores.without_blocking(() => {
    check_end(@file, @tail)
    if FileControl.append(@appending, bytes) is :failed(reason) { fail @file.error(reason) }

    // A note that came just before these bytes has moved them, which would look like a cut once
    // they were the tail.
    if @file.size() != @tail.end + bytes.size { check_end(@file, @tail, bytes.size) }
  })

  @tail = @tail.followed_by(bytes)
}

pub fn RunFile.sync(self) { @file.sync() }

const sync_interval = 1s

// Returns only at a cancel, or with the failure of a sync.
fn keep_syncing(file: system.FileId) -> system.FsError? {
  while tasks.sleep(sync_interval) is :woke {
    // A sync that was abandoned could take its failure with it.
    outcome = tasks.uncanceled(forever, () => system.Disk.sync_yielding(file, whole: true))
    if outcome is :failed(reason) { return reason }
  }

  none
}

// Syncs the file each second while `work` runs. A sync that fails cancels the work, and this then
// fails with the sync's error.
pub fn RunFile.while_syncing<E>(edit self, work: fn(edit RunFile) fails E | io.Error) {
  // The other task can't borrow the file while `work` edits it.
  file = @file.handle.id()
  var failed_sync: system.FsError? = none
  tasks.cancel_when_with(
    edit failed_sync,
    () => work(edit self),
    failure => failure = keep_syncing(file),
  ) catch e {
    if failed_sync is some(reason) { fail @file.error(reason) }
    fail e
  }

  if failed_sync is some(reason) { fail @file.error(reason) }
}

fn RunFile.resize(self, size: Size) { @file.resize(size) }

// Returns the tail with as much of `attempted` as a failed write has left after it.
fn RunFile.tail_after_failure(self, attempted: [u8]) -> Tail {
  cores.without_blocking(() => {
    landed = attempted.first_items(max(@file.size() - @tail.end, 0))
    @tail.followed_by(if @file.read_exact(@tail.end, landed.size) == landed { landed } else { [] })
  })
}

// A write of `attempted` that failed may have left part of a line. The ones before it should
// outlast a power cut. If another program has changed the file, this leaves it alone, and says how.
// Nothing more may be written afterward.
pub fn RunFile.cut_back(edit self, attempted: [u8], size: Size) -> Interference? {
  claim before RunFile.resize(_, _) { RunFile.check returned _ }

  {
    @tail = @tail_after_failure(attempted)
    @check()
    @resize(size)
    @sync()
  } catch e {
    if e is Interference(found) { return found }
    Notes.add("the file's last line may be torn: {e}")
  }

  none
}
