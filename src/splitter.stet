// Writes the events to a series of files, and decides when each is finished.
part of writer

// A file is finished once it reaches either of these. Its age counts from its first event.
pub data Limits { size: Size, age: Duration } where size >= 1

// Writes to the file until it's due to be finished. The batch has its first event.
fn Writer.fill(edit self, edit folder: RunFolder, edit file: RunFile, limits: Limits) {
  proved require not @batch.is_written() and @output.contents == Contents {}
  claim if succeeds { @output.contents.events > 0 }

  @batch.write(edit @output, edit file, limits.size, @part_names)
  due = Clock.monotonic() + limits.age
  var next_check = Clock.monotonic() + check_interval
  while @output.contents.bytes < limits.size and Clock.monotonic() < due {
    // The first write gave the file an event, and later ones only add to the count.
    invariant @output.contents.events > 0

    if Clock.monotonic() >= next_check {
      folder.check(edit file)
      next_check = Clock.monotonic() + check_interval
    }

    if not @batch.refill(min(due, next_check) - Clock.monotonic()) { break }
    if not @batch.is_written() {
      @batch.write(edit @output, edit file, limits.size, @part_names)
    }
  }
}

fn Writer.write_file(edit self, edit folder: RunFolder, limits: Limits) {
  proved require not @batch.is_written()

  var file = folder.begin_file()
  @events_in_earlier_files += @output.written.events
  @output = Output.summing()
  file.while_syncing(synced => @fill(edit folder, edit synced, limits)) catch cause {
    // A note ends the run with nothing cut back, even if it's in the index.
    if cause is not Interference(:added_to(_)) {
      @interference = @output.cut_back(edit file) else folder.find_interference()
    }

    fail cause
  }

  folder.finish(file, @output.contents)
}

fn Writer.write_series(edit self, edit folder: RunFolder, limits: Limits) {
  // It succeeds only when there's nothing left to write, and every file that it began is finished.
  claim if succeeds { last Batch.refill returned false }
  claim if succeeds {
    RunFolder.finish.calls.size == RunFolder.begin_file.calls.size and RunFolder.finish never failed
  }

  while @batch.refill(check_interval) {
    if @batch.is_written() { folder.check_index() } else { @write_file(edit folder, limits) }
  }

  folder.check_index()
}
