// Writes closed events to the output file, in the order that they closed.
import tasks
import ./assembler { ClosedEvent }
import ./output { Output }
import ./run_file { RunFile, Interference }
import ./station { Station }

// How often the file is checked while there's nothing to write.
pub const check_interval = 1s

fn write_batch(
  edit output: Output,
  edit file: RunFile,
  take batch: List<ClosedEvent>,
  part_names: [Text],
) {
  // Each event is formatted once, in order, and nothing is left in the buffer.
  claim before Output.add(_, _, closed, _) { (old batch).get(Output.add.calls.size) == closed }
  claim if succeeds {
    Output.add.calls.size == (old batch).size and output.pending.is_empty()
  }

  for closed in take batch { output.add(edit file, closed, part_names) }
  output.flush(edit file)
}

pub fn has_work() -> Bool { Station.has_outbox() or Station.is_stopped() }

// Returns false if the task is canceled.
fn wait_for_work(file: RunFile) -> Bool {
  while not station.changed.wait_until(check_interval, has_work) {
    if tasks.is_canceled() { return false }
    file.check()
  }

  true
}

fn write_until_stopped(edit output: Output, edit file: RunFile, part_names: [Text]) {
  // Events count toward the memory until they've been written.
  claim before Station.release() { write_batch.calls.size == Station.take_outbox.calls.size }

  claim before write_batch(_, _, batch, _) {
    last Station.take_outbox returned taken and taken == batch
  }

  // Unless it's canceled, it ends only when it has found nothing left to write.
  claim if succeeds {
    last wait_for_work returned false
      or (last Station.take_outbox returned taken and taken.is_empty())
  }

  while wait_for_work(file) {
    batch = Station.take_outbox()
    if batch.is_empty() { return }

    write_batch(edit output, edit file, batch, part_names)
    Station.release()
  }
}

pub data OutputFailed { cause: Text, events_written: Int, interference: Interference? }

// Runs until the station has stopped and its last event is on the disk. A cancel doesn't end it.
pub fn run(edit file: RunFile, part_names: [Text]) {
  // It succeeds only if the file is found untouched once everything has been written.
  claim if succeeds { last RunFile.check returned _ }
  claim if succeeds {
    after write_until_stopped(_, _, _) returned _ { RunFile.check called }
  }

  var output = Output.new()
  tasks.uncanceled(forever, () => {
    file.while_syncing(synced => write_until_stopped(edit output, edit synced, part_names))
    file.sync()
    file.check()
  }) catch cause {
    Station.abandon_output()
    interference: Interference? = match cause {
      Interference(found) => found
      else => tasks.uncanceled(forever, () => output.cut_back(edit file))
    }

    fail OutputFailed { cause: "{cause}", events_written: output.written.events, interference }
  }
}
