// Writes closed events to one file or to a series of them, and ends the run if that fails.
part splitter

import tasks
import ./batch { Batch }
import ./index { Contents }
import ./output { Output }
import ./run_file { Interference, RunFile }
import ./run_folder { RunFolder }
import ./station { Station }

// How often the files are checked while there's nothing to write.
const check_interval = 1s

pub type Destination = file(RunFile) | folder(RunFolder, Limits)

type Writer {
  part_names: List<Text>,
  batch: Batch = Batch.new(),
  output: Output = Output.new(),
  events_in_earlier_files: Int = 0,

  // What was found as the file was cut back after a failure.
  interference: Interference? = none,
}

fn Writer.write_until_stopped(edit self, edit file: RunFile) {
  // It succeeds only when there's nothing left to write.
  claim if succeeds { last Batch.refill returned false }

  // Only `refill` lets go of events, and it keeps any that aren't written.
  claim never uses Station.release except [Batch.refill]
  claim Batch.new never called

  while @batch.refill(check_interval) {
    if @batch.is_written() {
      file.check()
    } else {
      @batch.write(edit @output, edit file, size: Int.max_value(), part_names: @part_names)
    }
  }
}

fn Writer.write_single_file(edit self, edit file: RunFile) {
  {
    file.while_syncing(synced => @write_until_stopped(edit synced))
    file.sync()
    file.check()
  } catch cause {
    @interference = @output.cut_back(edit file)
    fail cause
  }
}

pub data OutputFailed { cause: Text, events_written: Int, interference: Interference? }

// Runs until the station has stopped and its last event is on the disk. A cancel doesn't end it.
pub fn run(edit destination: Destination, part_names: [Text]) {
  // A single file has to be found untouched once everything has been written.
  claim if succeeds and old destination is :file(_) { last RunFile.check returned _ }
  claim if succeeds {
    after Writer.write_until_stopped(_, _) returned _ { RunFile.check called }
  }

  var writer = Writer { part_names }
  tasks.uncanceled(forever, () => match edit destination {
    :file(file) => writer.write_single_file(edit file)
    :folder(folder, limits) => writer.write_series(edit folder, limits)
  }) catch cause {
    // The batch is about to stop counting toward the memory.
    writer.batch = Batch.new()
    Station.abandon_output()
    fail OutputFailed {
      cause: "{cause}",
      events_written: writer.events_in_earlier_files + writer.output.written.events,
      interference: writer.interference
        else if cause is Interference(found) { found } else { none },
    }
  }
}
