// Writes closed events to a series of files, in the order that they closed.
import tasks
import ./assembler { ClosedEvent }
import ./index { Contents }
import ./output { Output }
import ./run_file { RunFile, Interference }
import ./run_folder { RunFolder }
import ./station { Station }
import ./writer { OutputFailed, check_interval, has_work }

// A file is finished once it reaches either of these. Its age counts from its first event.
pub data Limits { size: Size, age: Duration } where size >= 1

// The events that were last taken from the station. Those from `next` on aren't written yet, and
// may belong in the next file.
type Batch { events: List<ClosedEvent> = [], next: Size = 0 } where next <= events.size

fn Batch.is_written(self) -> Bool { @next == @events.size }

type Wait = found | timed_out | canceled

fn wait_for_work(timeout: Duration) -> Wait {
  if station.changed.wait_until(timeout, has_work) { return :found }
  if tasks.is_canceled() { :canceled } else { :timed_out }
}

// Takes more events if these are all written. Returns false if there will never be any.
fn Batch.refill(edit self, timeout: Duration) -> Bool {
  // No event is dropped, or stops counting toward the memory, until it has been written.
  claim (old self).is_written()
    or (self == old self and Station.release never called and Station.take_outbox never called)
  claim Station.take_outbox.calls.size <= 1
  claim every Station.take_outbox() returned taken { @events == taken and @next == 0 }

  // Unless it's canceled, it gives up only when it has found nothing left to write.
  claim result
    or wait_for_work returned :canceled
    or (Station.take_outbox called and @events.is_empty())

  if not @is_written() { return true }

  self = Batch {}
  Station.release()
  match wait_for_work(timeout) {
    :timed_out => true
    :canceled => false
    :found => {
      self = Batch { events: Station.take_outbox() }
      not @is_written()
    }
  }
}

// Writes events until there are no more, or the file has reached `size`.
fn Batch.write(edit self, edit output: Output, edit file: RunFile, size: Size, part_names: [Text]) {
  // Each event is formatted once, in order, and counted, and nothing is left in the buffer.
  claim before Output.add(_, _, closed, _) {
    (old @events).get(old @next + Output.add.calls.size) == closed
  }

  claim @events == old @events
  claim if succeeds {
    @next == old @next + Output.add.calls.size
      and output.contents.events == old output.contents.events + Output.add.calls.size
      and output.pending.is_empty()
  }

  // No line is begun in a file that has reached the size, and no event is put off before then.
  claim before Output.add(so_far, _, _, _) { so_far.contents.bytes < size }
  claim if succeeds { @is_written() or output.contents.bytes >= size }
  claim if succeeds and not (old self).is_written() and old output.contents.bytes < size {
    @next > old @next
  }

  while not @is_written() and output.contents.bytes < size {
    output.add(edit file, @events[@next], part_names)
    @next += 1
  }

  output.flush(edit file)
}

type Splitter {
  limits: Limits,
  part_names: List<Text>,
  batch: Batch = Batch {},
  output: Output = Output.new(),
  events_in_earlier_files: Int = 0,
  interference: Interference? = none,
}

// Writes to the file until it's due to be finished. The batch has its first event.
fn Splitter.fill(edit self, folder: RunFolder, edit file: RunFile) {
  proved require not @batch.is_written() and @output.contents == Contents {}
  claim if succeeds { @output.contents.events > 0 }

  @batch.write(edit @output, edit file, @limits.size, @part_names)
  due = Clock.monotonic() + @limits.age
  var next_check = Clock.monotonic() + check_interval
  while @output.contents.bytes < @limits.size and Clock.monotonic() < due {
    if Clock.monotonic() >= next_check {
      folder.check(file)
      next_check = Clock.monotonic() + check_interval
    }

    if not @batch.refill(min(due, next_check) - Clock.monotonic()) { break }
    if not @batch.is_written() {
      @batch.write(edit @output, edit file, @limits.size, @part_names)
    }
  }
}

fn Splitter.write_file(edit self, edit folder: RunFolder) {
  proved require not @batch.is_written()

  var file = folder.begin_file()
  @events_in_earlier_files += @output.written.events
  @output = Output.summing()
  file.while_syncing(synced => @fill(folder, edit synced)) catch cause {
    if cause is not Interference(_) {
      @interference = @output.cut_back(edit file) else folder.addition_to_index()
    }

    fail cause
  }

  folder.finish(file, @output.contents)
}

fn Splitter.write_until_stopped(edit self, edit folder: RunFolder) {
  // It succeeds only when there's nothing left to write, and every file that it began is finished.
  claim if succeeds { last Batch.refill returned false }
  claim if succeeds {
    RunFolder.finish.calls.size == RunFolder.begin_file.calls.size and RunFolder.finish never failed
  }

  while @batch.refill(check_interval) {
    if @batch.is_written() { folder.check_index() } else { @write_file(edit folder) }
  }

  folder.check_index()
}

// Runs until the station has stopped and its last file is finished. A cancel doesn't end it.
pub fn run(edit folder: RunFolder, limits: Limits, part_names: [Text]) {
  var splitter = Splitter { limits, part_names }
  tasks.uncanceled(forever, () => splitter.write_until_stopped(edit folder)) catch cause {
    splitter.batch = Batch {}
    Station.abandon_output()
    fail OutputFailed {
      cause: "{cause}",
      events_written: splitter.events_in_earlier_files + splitter.output.written.events,
      interference: if cause is Interference(found) { found } else { splitter.interference },
    }
  }
}
