// Takes over a split run's folder, in whatever state an earlier start left it. Nothing is changed
// until all of it has been looked at.
import file_details
import file_trees
import io
import unix
import ./event { Trigger }
import ./event_scan
import ./index { Contents, FileNumber, Listing }
import ./notes { Notes }
import ./run_file
import ./run_folder { RunFolder }

pub type Refusal = in_use | no_index | misplaced(file_name: Text)

pub Refusal is Shown {
  fn text(self) -> LogLine {
    match self {
      :in_use => "the folder is in use by another builder"
      :no_index => "the folder has files, but no index"
      :misplaced(file_name) => "the index doesn't account for {file_name}"
    }
  }
}

// What the folder holds besides its index. It counts as empty even with the hidden file of a save
// that was cut short.
data Survey {
  is_empty: Bool = true,
  unfinished_save: Text? = none,
  last_finished: Int = 0,
  open_files: List<FileNumber> = [],
}

// A builder has one file open. A power cut may reopen the one before, if the disk can't sync
// folders.
const most_open_files = 2

fn Survey.note(edit self, name: [u8]) {
  if file_trees.is_unfinished(name) {
    @unfinished_save = name.utf8_lossy()
    return
  }

  if name == index.name.bytes { return }

  @is_empty = false
  number = index.number_in(name) else return
  if name == index.final_name(number).bytes { @last_finished = max(@last_finished, number) }
  if name == index.open_name(number).bytes {
    if @open_files.size == most_open_files { fail Refusal.misplaced(index.open_name(number)) }
    @open_files.push(number)
    @open_files.sort()
  }
}

// The files that aren't listed have to be open ones, and to follow on from the last that is.
fn Survey.check_against(self, listed: Size) {
  if @last_finished > listed { fail Refusal.misplaced(index.final_name(@last_finished)) }
  for at, number in @open_files {
    if number != listed + 1 + at { fail Refusal.misplaced(index.open_name(number)) }
  }
}

// Reads the names in batches, since there may be more finished files than the memory has room for.
fn survey_of(path: Path) -> Survey {
  folder = io.open(path)
  var survey = Survey {}, is_first = true
  loop {
    entries = match take FileInfo.read_names(folder.handle, is_first) {
      :ok(batch) => batch
      :failed(reason) => fail folder.error(reason)
    }

    if entries.is_empty() { return survey }
    for entry in entries { survey.note(entry.name) }
    is_first = false
  }
}

fn read_index(path: Path, part_names: [Text], open_file: FileNumber?) -> Listing? {
  file = io.open("{path}/{index.name}") catch io.Error { reason: :missing, .. } { return none }
  index.read(file, part_names, open_file)
}

// Only another program can take a finished file's line from the index. This is the one case in
// which such a file is reread.
fn describe_unlisted(path: Path, number: FileNumber, part_names: [Text]) -> Contents {
  name = index.final_name(number)
  file = io.open("{path}/{name}")
  contents = event_scan.whole_events(file, part_names)
  if contents.events == 0 or contents.bytes != file.size() { fail Refusal.misplaced(name) }
  contents
}

fn start_index(path: Path, part_names: [Text]) -> Listing {
  line = index.first_line(part_names)
  io.save("{path}/{index.name}", line)
  Listing { size: line.size }
}

// An earlier start may have been killed before its syncs, so this makes them even if it cuts
// nothing.
fn cut_index(path: Path, listing: Listing) {
  file = io.open_to_write("{path}/{index.name}", create: false)
  excess = file.size() - listing.size
  if excess != 0 {
    file.resize(listing.size)
    Notes.add("dropped the index's last line, which was torn or came before its file was finished")
  }

  file.sync()
  io.sync(path)
}

// After a failed sync, a file has bytes that read back but aren't on the disk, and that no later
// sync saves. A copy has none.
fn write_again(path: Path) {
  io.copy_file(path, path) catch io.Error { reason: :full, .. } {
    Notes.add("there's no room to write the open file again, so it's finished as it is")
  }
}

// Moves what follows the first `size` bytes of a file to the end of another. That one is replaced,
// since adding to it in place could build on bytes that a failed sync has lost.
fn move_rest(file: io.File, size: Size, to: Path) {
  claim before io.File.resize(_, _) { io.save_with returned _ }

  io.save_with(to, add => {
    if io.exists(to) { io.open(to).read_with(chunk => add(chunk)) }
    file.read_with(at: size, chunk => add(chunk))
  })

  file.resize(size)
}

// Cuts the open file after its whole events, and describes them.
fn keep_whole_events(path: Path, number: FileNumber, part_names: [Text]) -> Contents {
  (name, torn_name) = (index.open_name(number), index.torn_name(number))
  write_again("{path}/{name}")
  file = io.open_to_write("{path}/{name}", create: false)
  contents = event_scan.whole_events(file, part_names)
  excess = file.size() - contents.bytes
  if excess > 0 {
    move_rest(file, contents.bytes, "{path}/{torn_name}")
    Notes.add("moved {excess} bytes that follow the last whole event of {name} to {torn_name}")
  }

  contents
}

// Returns the folder, ready for its next file, and the highest trigger in the run's files.
pub fn open(path: Path, part_names: [Text], may_exist: Bool) -> (RunFolder, Trigger?) {
  // Nothing in the folder is read or changed without the lock.
  claim before survey_of(_) { io.lock returned _ }
  claim before start_index(_, _) { last survey_of returned found and found.is_empty }

  // An earlier start's files are changed only once nothing is left that could refuse them.
  claim before cut_index(_, _) { Survey.check_against returned _ }
  claim before keep_whole_events(_, _, _) { cut_index returned _ }

  if may_exist { io.make_folders(path) } else { file_details.make_folder(path, 0o777) }
  lock = io.lock("{path}/", 0s) catch io.Error { reason: :busy, .. } { fail Refusal.in_use }
  survey = survey_of(path)
  listing = read_index(path, part_names, survey.open_files.first()) else {
    if not survey.is_empty { fail Refusal.no_index }
    start_index(path, part_names)
  }

  next = listing.files + 1
  unlisted = if survey.last_finished == next {
    describe_unlisted(path, next, part_names)
  } else {
    none
  }

  survey.check_against(if unlisted is none { listing.files } else { next })

  if survey.unfinished_save is some(name) { io.remove("{path}/{name}") }
  cut_index(path, listing)
  var folder = RunFolder.open(path, lock, next), highest = listing.highest
  if unlisted is some(contents) {
    folder.list_again(contents)
    highest = max(highest else 0, contents.highest)
    Notes.add("the index had lost its line for {index.final_name(next)}, which was restored")
  }

  for _ in survey.open_files {
    contents = keep_whole_events(path, folder.number, part_names)
    if contents.events == 0 {
      io.remove(folder.open_path())
    } else {
      folder.finish(run_file.reopen(folder.open_path(), :events), contents)
      highest = max(highest else 0, contents.highest)
    }
  }

  (folder, highest)
}
