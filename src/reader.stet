// Reads one part's stream, and hands its fragments to the station.
import net
import settings
import tasks
import ./event { Fragment }
import ./memory
import ./station { Station }
import ./wire

// A long wait is counted in slices, so that it's reported while it lasts.
const wait_slice = 50ms

pub data Stream { part: Size, name: Text, max_payload: Size }

fn deliver(take fragment: Fragment) {
  while Station.obstacle() is some(delay) {
    start = Clock.monotonic()
    _ = station.changed.wait_until(wait_slice, () => Station.obstacle() != delay)
    Station.add_delay(fragment.part, delay, Clock.monotonic() - start)
  }

  Station.admit(fragment)
}

// What has been read is always delivered, even after a cancel.
fn deliver_chunk(stream: Stream, edit decoder: wire.Decoder, chunk: [u8]) {
  start = Clock.monotonic()
  tasks.uncanceled(forever, () => {
    var at: Size = 0
    while take decoder.next(chunk, edit at) is some(frame) {
      match take frame {
        :fragment(trigger, payload) => deliver(Fragment { part: stream.part, trigger, payload })
        :damaged => Station.count(stream.part, :damaged)
        :oversized => Station.count(stream.part, :oversized)
      }
    }

    _ = tasks.yield_now()
  })

  // A full chunk means that input had piled up.
  if chunk.size == memory.chunk_size {
    Station.add_delay(stream.part, :backlog, Clock.monotonic() - start)
  }
}

// Runs until the stream ends or the task is canceled.
pub fn run(stream: Stream, peer: settings.Peer) {
  connection = net.connect(peer.host, peer.port) catch e { return Log.line("{stream.name}: {e}") }
  var decoder = wire.Decoder.new(stream.name, stream.max_payload), chunk = List<u8>()
  while Net.read(connection, edit chunk, memory.chunk_size) is :ok(_) {
    deliver_chunk(stream, edit decoder, chunk) catch e {
      return Log.line("{stream.name}: {e.message}")
    }

    chunk.clear()
  }
}
