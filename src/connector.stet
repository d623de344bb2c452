// Keeps one part's stream connected, and has the reader follow each connection.
import backoff
import net
import settings
import tasks
import ./reader
import ./station { Station }
import ./stream { Stream }

// The time that it takes to connect counts against a part's hold, so this doesn't grow.
const connect_interval = 50ms

// The pause after a connection has ended. It grows only while they end with nothing sent.
const first_retry_delay = 100ms
const longest_retry_delay = 2s

// Once another part has connected, keeps trying this one. Returns none at a cancel.
fn connect_after_another(peer: settings.Peer) -> net.Conn? {
  count = Station.connections_made()
  if not station.changed.wait_until(() => Station.connections_made() != count) { return none }

  while tasks.sleep(connect_interval) is :woke {
    return net.connect(peer.host, peer.port) catch _ { continue }
  }

  none
}

// If a host doesn't answer, the system asks it again only seconds later. So another part's answer
// begins a second try, beside the first, which may only be slow.
fn connect(peer: settings.Peer) -> net.Conn {
  var second: net.Conn? = none
  tasks.cancel_when_with(
    edit second,
    () => net.connect(peer.host, peer.port),
    connection => connection = connect_after_another(peer),
  ) catch e {
    take second else fail e
  }
}

// Keeps the stream connected until the task is canceled.
pub fn run(stream: Stream, peer: settings.Peer) {
  var retries = backoff.Backoff.new(Int.max_value(), first_retry_delay, longest_retry_delay)
  var is_in_outage = false
  loop {
    connection = tasks.limit_waits(stream.timeout, () => connect(peer)) catch e {
      if tasks.is_canceled() { return }
      if not is_in_outage { stream.log("can't connect, and will keep trying: {e}") }

      is_in_outage = true
      if tasks.sleep(connect_interval) is :woke { continue }
      return
    }

    stream.log("connected")

    // At a stop, the parts that have finished mustn't be waited for again.
    Station.connect(stream.part, ends_outage: is_in_outage and not tasks.is_canceled())
    is_in_outage = false
    reader.follow(stream, connection, edit retries)
    Station.disconnect(stream.part)
    if not retries.wait() { return }
  }
}
