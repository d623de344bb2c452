// Writes closed events to the output file, in the order that they closed.
import tasks
import ./assembler { ClosedEvent }
import ./event_line
import ./memory
import ./notes { Notes }
import ./run_file { RunFile, Shortened, Tail }
import ./station { Station }

const sync_interval = 1s

// How often the file is checked while there's nothing to write.
const check_interval = 1s

// How much of the output there is up to the end of a line.
data Mark { size: Size = 0, events: Int = 0 }

// `written` is the last line's end that's in the file, and `formatted` may still be in `pending`.
type Output {
  file_size: Size = 0,
  pending: List<u8> = [],
  formatted: Mark = Mark {},
  written: Mark = Mark {},
  tail: Tail = Tail.new(),
}

fn Output.flush(edit self, file: RunFile) {
  file.append(edit @tail, @pending)
  @file_size += @pending.size
  @pending.clear()
  @written = @formatted
}

fn Output.add(edit self, file: RunFile, closed: ClosedEvent, part_names: [Text]) {
  event_line.format(closed, part_names, piece => {
    if @pending.size >= memory.write_size { @flush(file) }
    @pending.extend(piece)
  })

  @formatted = Mark { size: @file_size + @pending.size, events: @formatted.events + 1 }
}

fn Output.write_batch(edit self, file: RunFile, take batch: List<ClosedEvent>, part_names: [Text]) {
  // Each event is formatted once, in order, and nothing is left in the buffer.
  claim before Output.add(_, _, closed, _) { (old batch).get(Output.add.calls.size) == closed }
  claim if succeeds {
    Output.add.calls.size == (old batch).size and @pending.is_empty()
  }

  for closed in take batch { @add(file, closed, part_names) }
  @flush(file)
}

fn has_work() -> Bool { Station.has_outbox() or Station.is_stopped() }

// Returns false if the task is canceled.
fn wait_for_work(file: RunFile, tail: Tail) -> Bool {
  while not station.changed.wait_until(check_interval, has_work) {
    if tasks.is_canceled() { return false }
    file.check(tail)
  }

  true
}

fn Output.write_until_stopped(edit self, file: RunFile, part_names: [Text]) {
  // Events count toward the memory until they've been written.
  claim before Station.release() {
    Output.write_batch.calls.size == Station.take_outbox.calls.size
  }

  claim before Output.write_batch(_, _, batch, _) {
    last Station.take_outbox returned taken and taken == batch
  }

  // Unless it's canceled, it ends only when it has found nothing left to write.
  claim if succeeds {
    last wait_for_work returned false
      or (last Station.take_outbox returned taken and taken.is_empty())
  }

  while wait_for_work(file, @tail) {
    batch = Station.take_outbox()
    if batch.is_empty() { return }

    @write_batch(file, batch, part_names)
    Station.release()
  }
}

fn sync_until_stopped(file: RunFile) {
  while not station.changed.wait_until(sync_interval, () => Station.is_stopped()) {
    if tasks.is_canceled() { return }
    file.sync()
  }
}

// A write that failed may have left part of a line. The ones before it should outlast a power cut.
// Returns false if another program has shortened the file.
fn Output.cut_back(self, file: RunFile) -> Bool {
  claim before RunFile.resize(_, _) { RunFile.check returned _ }

  {
    file.check(@tail)
    file.resize(@written.size)
    file.sync()
  } catch e {
    if e is Shortened(_) { return false }
    Notes.add("the file's last line may be torn: {e}")
  }

  true
}

pub data OutputFailed { cause: Text, events_written: Int, is_shortened: Bool }

// Runs until the station has stopped and its last event is on the disk. A cancel doesn't end it.
pub fn run(file: RunFile, part_names: [Text]) {
  // It succeeds only if the file is found uncut once everything has been written.
  claim if succeeds { last RunFile.check returned _ }
  claim if succeeds {
    after Output.write_until_stopped(_, _, _) returned _ { RunFile.check called }
  }

  var output = Output {}
  tasks.uncanceled(forever, () => {
    tasks.all(() => output.write_until_stopped(file, part_names), () => sync_until_stopped(file))
    file.sync()
    file.check(output.tail)
  }) catch cause {
    Station.abandon_output()
    is_shortened =
      cause is Shortened(_) or not tasks.uncanceled(forever, () => output.cut_back(file))
    fail OutputFailed { cause: "{cause}", events_written: output.written.events, is_shortened }
  }
}
