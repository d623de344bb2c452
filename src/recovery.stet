// Takes over a split run's folder, in whatever state an earlier start left it. Nothing is changed
// until all of it has been looked at.
import file_details
import file_trees
import io
import unix
import ./event { Trigger }
import ./index { Listing }
import ./notes { Notes }
import ./run_folder { RunFolder }

pub type Refusal = in_use | no_index

pub Refusal is Shown {
  fn text(self) -> LogLine {
    match self {
      :in_use => "the folder is in use by another builder"
      :no_index => "the folder has files, but no index"
    }
  }
}

// What the folder holds besides its index.
data Survey { is_empty: Bool = true }

fn Survey.note(edit self, name: [u8]) {
  // A save that was cut short leaves a hidden file, which the next one removes.
  if name == index.name.bytes or file_trees.is_unfinished(name) { return }

  @is_empty = false
}

// Reads the names in batches, since there may be more finished files than the memory has room for.
fn survey_of(path: Path) -> Survey {
  folder = io.open(path)
  var survey = Survey {}, is_first = true
  loop {
    entries = match take FileInfo.read_names(folder.handle, is_first) {
      :ok(batch) => batch
      :failed(reason) => fail folder.error(reason)
    }

    if entries.is_empty() { return survey }
    for entry in entries { survey.note(entry.name) }
    is_first = false
  }
}

fn read_index(path: Path, part_names: [Text]) -> Listing? {
  file = io.open("{path}/{index.name}") catch io.Error { reason: :missing, .. } { return none }
  index.read(file, part_names)
}

fn start_index(path: Path, part_names: [Text]) -> Listing {
  line = index.first_line(part_names)
  io.save("{path}/{index.name}", line)
  Listing { size: line.size }
}

// An earlier start may have been killed before its syncs, so this makes them even if it cuts
// nothing.
fn cut_index(path: Path, listing: Listing) {
  file = io.open_to_write("{path}/{index.name}", create: false)
  excess = file.size() - listing.size
  if excess != 0 {
    file.resize(listing.size)
    Notes.add("the index's last line was dropped, as its file wasn't finished")
  }

  file.sync()
  io.sync(path)
}

// Returns the folder, ready for its next file, and the highest trigger in the run's files.
pub fn open(path: Path, part_names: [Text], may_exist: Bool) -> (RunFolder, Trigger?) {
  file_details.make_folder(path, 0o777) catch e {
    if not (may_exist and e.reason is :exists) { fail e }
    io.sync_parent(path)
  }

  lock = io.lock("{path}/", 0s) catch io.Error { reason: :busy, .. } { fail Refusal.in_use }
  survey = survey_of(path)
  listing = read_index(path, part_names) else {
    if not survey.is_empty { fail Refusal.no_index }
    start_index(path, part_names)
  }

  cut_index(path, listing)
  (RunFolder.open(path, lock, listing.files + 1), listing.highest)
}
