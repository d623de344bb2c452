// An output file or the index, which another program may shorten or add to at any moment.
import cores
import io
import system
import tasks
import unix
import ./notes { Notes }

// What a file holds.
pub type Role = events | index

// What another program has done to a file. Writing over its tail counts as shortening it.
pub type Interference = shortened(Role) | added_to(path: Text)

pub Interference is Shown {
  fn text(self) -> LogLine {
    match self {
      :shortened(:events) => "another program has changed it"
      :shortened(:index) => "another program has shortened the index"
      :added_to(path) => "another program has added to {path}"
    }
  }
}

const tail_size = 4096

// The last bytes that were written, and where they end. Any cut takes some of them, which still
// shows once the file has grown again.
type Tail { bytes: List<u8> = [], end: Size = 0 }

fn Tail.followed_by(self, bytes: [u8]) -> Tail {
  latest = concat([@bytes, bytes.last_items(tail_size)])
  Tail { bytes: latest.last_items(tail_size), end: @end + bytes.size }
}

pub type RunFile {
  file: io.File,

  // This is the same file. A write through `file` finds the end first, and would pad a file that
  // was cut just then.
  appending: system.OpenFile,
  role: Role,
  tail: Tail,

  // What a check has found. It stands even if the file looks right again later.
  interference: Interference? = none,
}

fn RunFile.of(take file: io.File, path: Path, role: Role, take tail: Tail) -> RunFile {
  again = match take FileControl.open_append(:path(path), 0o666) {
    :ok(handle) => io.File.of(handle, file.name)
    :failed(reason) => fail file.error(reason)
  }

  if not again.stat().is_same_file(file.stat()) { fail file.error(:changed) }
  RunFile { file, appending: again.into_handle(), role, tail }
}

// The file has to be new. An earlier run's file may hold triggers that this run would write again.
pub fn create(path: Path) -> RunFile {
  file = io.create_new(path, replacing: none)
  io.sync_parent(path)
  RunFile.of(file, path, :events, Tail {})
}

pub spec fn RunFile.name(self) -> Str { @file.name }

// How much the builder has written.
pub fn RunFile.size(self) -> Size { @tail.end }

// Opens a file that's already there, to go on from its end.
pub fn reopen(path: Path, role: Role) -> RunFile {
  file = io.open_to_write(path, create: false)
  end = file.size()
  size = min(end, tail_size)
  bytes = file.read_exact(end - size, size) else fail Interference.shortened(role)
  RunFile.of(file, path, role, Tail { bytes, end })
}

// Checks that the file has its tail, and then `extra` bytes.
fn RunFile.check_end(self, extra: Size = 0) {
  // The size comes first, or a file that was cut and refilled just then would seem added to.
  excess = @file.size() - @tail.end - extra
  Tail { bytes, end } = @tail
  if excess < 0 or @file.read_exact(end - bytes.size, bytes.size) != bytes {
    fail Interference.shortened(@role)
  }

  if excess > 0 { fail Interference.added_to(@file.name) }
}

// Has another thread make the calls, so that a slow disk doesn't hold up the readers or the
// reports, and remembers any interference that they find.
fn RunFile.access(edit self, calls: concurrent fn(RunFile) fails io.Error | Interference) {
  cores.without_blocking(() => calls(self)) catch Interference(found) {
    @interference = found
    fail found
  }
}

pub fn RunFile.check(edit self) {
  // It passes only if the file was found to be just as long as the builder has made it.
  claim if succeeds { last io.File.size returned size and size == @tail.end }

  @access(own => own.check_end())
}

// Like `check`, but the file also has to be at `path` still.
pub fn RunFile.check_untouched(edit self, path: Path) {
  @access(own => {
    own.check_end()
    found = io.stat(path) else fail own.file.error(:missing)
    if not found.is_same_file(own.file.stat()) { fail own.file.error(:changed) }
  })
}

// Checks the file once the run has failed for another reason, which an error here wouldn't add to.
pub fn RunFile.find_interference(edit self) -> Interference? {
  if @interference is none {
    @check() catch _ {}
  }

  @interference
}

pub fn RunFile.append(edit self, bytes: [u8]) {
  @access(own => {
    own.check_end()
    if FileControl.append(own.appending, bytes) is :failed(reason) { fail own.file.error(reason) }

    // A note that came just before these bytes has moved them, which would look like a cut once
    // they were the tail.
    if own.file.size() != own.tail.end + bytes.size { own.check_end(extra: bytes.size) }
  })

  @tail = @tail.followed_by(bytes)
}

pub fn RunFile.sync(self) { @file.sync() }

const sync_interval = 1s

// Returns only at a cancel, or with the failure of a sync.
fn keep_syncing(file: system.FileId) -> system.FsError? {
  while tasks.sleep(sync_interval) is :woke {
    // A sync that was abandoned could take its failure with it.
    outcome = tasks.uncanceled(forever, () => system.Disk.sync_yielding(file, whole: true))
    if outcome is :failed(reason) { return reason }
  }

  none
}

// Syncs the file each second while `work` runs. A sync that fails cancels the work, and this then
// fails with the sync's error.
pub fn RunFile.while_syncing<E>(edit self, work: fn(edit RunFile) fails E | io.Error) {
  // The other task can't borrow the file while `work` edits it.
  file = @file.handle.id()
  var failed_sync: system.FsError? = none
  tasks.cancel_when_with(
    edit failed_sync,
    () => work(edit self),
    failure => failure = keep_syncing(file),
  ) catch e {
    if failed_sync is some(reason) { fail @file.error(reason) }
    fail e
  }

  if failed_sync is some(reason) { fail @file.error(reason) }
}

fn RunFile.resize(self, size: Size) { @file.resize(size) }

// Returns the tail with as much of `attempted` as a failed write has left after it.
fn RunFile.tail_after_failure(self, attempted: [u8]) -> Tail {
  cores.without_blocking(() => {
    landed = attempted.first_items(max(@file.size() - @tail.end, 0))
    @tail.followed_by(if @file.read_exact(@tail.end, landed.size) == landed { landed } else { [] })
  })
}

// Call this after any failure, and write nothing more. A write of `attempted` may have left part of
// a line, and the ones before it should outlast a power cut. So this cuts the file back to `size`,
// unless another program has interfered with it. Then it leaves it alone, and says how.
pub fn RunFile.cut_back(edit self, attempted: [u8], size: Size) -> Interference? {
  claim before RunFile.resize(_, _) { RunFile.check returned _ }

  if @interference is some(found) { return found }

  {
    @tail = @tail_after_failure(attempted)
    @check()
    @resize(size)
    @sync()
  } catch e {
    if e is not Interference(_) { Notes.add("the file's last line may be torn: {e}") }
  }

  @interference
}
