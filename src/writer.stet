// Writes closed events to the output file, in the order that they closed.
import cores
import io
import tasks
import ./assembler { ClosedEvent }
import ./event_line
import ./memory
import ./station { Station }

const sync_interval = 1s

// The file has to be new. An earlier run's file may hold triggers that this run would write again.
pub fn create(path: Path) -> io.File {
  file = io.create_new(path, replacing: none)
  io.sync_parent(path)
  file
}

// Another thread makes the call, so that a slow disk doesn't hold up the readers or the reports.
fn append(file: io.File, bytes: [u8]) { cores.without_blocking(() => file.add(bytes)) }

fn write_batch(file: io.File, take batch: List<ClosedEvent>, part_names: [Text]) {
  var pending = List<u8>()
  for closed in take batch {
    event_line.format(closed, part_names, piece => {
      pending.extend(piece)
      if pending.size >= memory.write_size {
        append(file, pending)
        pending.clear()
      }
    })
  }

  append(file, pending)
}

fn write_until_stopped(file: io.File, part_names: [Text]) {
  while station.changed.wait_until(() => Station.has_outbox() or Station.is_stopped()) {
    batch = Station.take_outbox()
    if batch.is_empty() { return }

    cost = batch.sum(closed => closed.event.cost)
    write_batch(file, batch, part_names)
    Station.release(cost)
  }
}

fn sync_until_stopped(file: io.File) {
  while not station.changed.wait_until(sync_interval, () => Station.is_stopped()) {
    if tasks.is_canceled() { return }
    file.sync()
  }
}

// Runs until the station has stopped and its last event is on the disk. A cancel doesn't end it.
pub fn run(file: io.File, part_names: [Text]) {
  tasks.uncanceled(forever, () => {
    // Syncs have a task of their own, so that writing goes on during one.
    tasks.all(() => write_until_stopped(file, part_names), () => sync_until_stopped(file))
    file.sync()
  }) catch e {
    Station.abandon_output()
    fail e
  }
}
