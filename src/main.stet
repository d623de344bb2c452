// event-builder --stream NAME=HOST:PORT ... --out FILE [--split SIZE [--resume]]
//
// Runs a task for each stream, one for the output file and one for the log, until a signal or
// the last trigger stops it.
import cli
import io
import sockets
import system
import tasks
import ./connector
import ./event { Trigger }
import ./notes { Notes }
import ./options { Options }
import ./recovery
import ./reporter
import ./run_file
import ./run_folder { RunFolder }
import ./station { Station }
import ./stream { Stream }
import ./writer { Destination }

// A file gets its final name only by being finished.
claim never uses io.rename except [RunFolder.finish]

const tool = "event-builder"

fn read_each_stream(options: Options) {
  tasks.each_index(options.streams.size, part => {
    (name, peer) = options.streams[part]
    stream = Stream {
      part,
      part_count: options.streams.size,
      name,
      max_payload: options.max_fragment.bytes,
      timeout: options.timeout,
      hold: options.hold,
    }

    connector.run(stream, peer)
    Station.leave(part)
  })
}

// A reader can't see a cancel while it's delivering, so the station is told of it.
fn note_cancel() {
  _ = tasks.sleep(forever)
  Station.begin_stop()
}

// Reads every stream until the task is canceled.
fn read_streams(options: Options) { tasks.all(() => read_each_stream(options), note_cancel) }

fn wait_for_last(trigger: Trigger) {
  claim before Notes.add(_) { last Station.has_reached_last returned true }

  if station.changed.wait_until(() => Station.has_reached_last()) and not tasks.is_canceled() {
    Notes.add("reached the last trigger, {trigger}")
  }
}

// Reads until the task is canceled or the last trigger is reached, and then closes the events that
// are still open.
fn read_until_stopped(options: Options) {
  match options.last_trigger {
    some(trigger) => tasks.cancel_when(() => read_streams(options), () => wait_for_last(trigger))
    none => read_streams(options)
  }

  Station.stop()
}

// The failure is returned as a value, or one that follows a signal would take the signal's exit
// code.
fn read_and_write(options: Options, edit destination: Destination) -> writer.OutputFailed? {
  // A print that nobody reads would block every task.
  claim never uses Log
  claim never uses Stdout

  tasks.all(
    () => writer.run(edit destination, options.part_names()),
    () => read_until_stopped(options),
  ) catch failure {
    return failure
  }

  none
}

fn report_lost_output(failure: writer.OutputFailed) -> u8 {
  count = Station.tally().event_count()
  var lines: List<Text> = [
    "{tool}: can't write the output: {system.unquoted_line(failure.cause)}",
    "{tool}: {failure.events_written} of {count} events were written, and may not be on the disk",
  ]

  match failure.interference {
    some(:shortened(:events)) =>
      lines.push("{tool}: the file was shortened, so events may be missing, and a line may be torn")
    some(:added_to(path)) => lines.push("{tool}: {path} was added to, so a line may be torn")
    some(:shortened(:index)) | none => {}
  }

  reporter.log_at_exit(lines)
  1
}

fn print_totals() -> u8 {
  line = "{Station.tally().summary()}\n"
  tasks.uncanceled(reporter.closing_time, () => io.write_stdout(line)) catch e {
    reporter.log_at_exit(["{tool}: every event was written, but the totals weren't: {e}"])
    return 1
  }

  0
}

fn build_events(options: Options, edit destination: Destination) -> u8 {
  failure =
    reporter.log_during(options.part_names(), () => read_and_write(options, edit destination))
  if failure is some(lost) { report_lost_output(lost) } else { print_totals() }
}

// There's no limit on the time that a stop takes, since it has to write every open event. Signals
// are caught to the end, so that a second one can't cost the totals.
fn until_stopped(work: fn() -> u8) -> u8 {
  sockets.until_signal([:term, :int, :hup], forever, work).0
}

fn build_one_file(options: Options) -> u8 {
  file = run_file.create(options.out.path()) catch e { return io.report(2, "{tool}: {e}") }
  var destination = Destination.file(file)
  until_stopped(() => build_events(options, edit destination))
}

fn build_split_run(options: Options, limits: writer.Limits) -> u8 {
  (folder, highest) = tasks.uncanceled(forever, () => {
    recovery.open(options.out.path(), options.part_names(), options.resume)
  }) catch e {
    reporter.log_at_exit(Notes.take_lines() + ["{tool}: {e}"])
    return 2
  }

  if highest is some(trigger) {
    Station.resume_after(trigger)
    Notes.add("resuming the run: every trigger up to {trigger} is closed")
  }

  var destination = Destination.folder(folder, limits)
  build_events(options, edit destination)
}

fn main() -> u8 {
  options = cli.read<Options>(tool) catch e { return cli.report(e) }
  state = station.State.new(options) catch e {
    needed = (e.needed - 1) / (1 << 20) + 1
    return cli.report(cli.invalid(tool, "these options need a --memory of at least {needed}M"))
  }

  with Station = take state, Notes = notes.Backlog.new() {
    size = options.split else return build_one_file(options)
    limits = writer.Limits { size: size.bytes, age: options.split_every else forever }
    until_stopped(() => build_split_run(options, limits))
  }
}
