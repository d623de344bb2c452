// A part's connection, and the input that has been read ahead of the fragment that it's waiting
// with. The station is shown the triggers in that input, but nothing is delivered out of turn.
import net
import tasks
import ./event { payload_cost }
import ./memory
import ./payload { Payload }
import ./station { Station }
import ./stream { Stream }
import ./wire

// How far the station has been shown, since it had this many doubts in all: what was left of the
// chunk that's being delivered, and then this many of those that were read ahead.
data Scan { scout: wire.Scout, doubt_count: Int, chunk_count: Size = 0 }

pub type Inlet {
  pub readonly stream: Stream,
  connection: net.Conn,
  decoder: wire.Decoder,

  // The chunk that's being delivered, and how much of it has been decoded.
  pub readonly chunk: List<u8> = [],
  decoded: Size = 0,

  // The chunks that follow it, and their cost. They're kept in blocks, since they borrow the room
  // of payloads. The newest has room in the stream's own share, until another is read.
  ahead: Deque<Payload> = Deque(),
  cost: Size = 0,

  // What reading ahead has run into. It's reported when its turn comes.
  ending: Net.read? = none,
  has_bad_header: Bool = false,
  scan: Scan? = none,
}

pub fn Inlet.new(take stream: Stream, take connection: net.Conn) -> Inlet {
  decoder = wire.Decoder.new(stream.name, stream.max_payload)
  Inlet { stream, connection, decoder }
}

// Returns none once the chunk is used up.
pub fn Inlet.next_frame(edit self) -> wire.Frame? { @decoder.next(@chunk, edit @decoded) }

pub fn Inlet.is_inside_frame(self) -> Bool { @decoder.is_inside_frame() }

// It includes the chunk's place in a queue that may have just doubled.
fn chunk_cost(chunk: Payload) -> Size { Size(payload_cost(chunk.size) + 96) }

pub fn Inlet.size_ahead(self) -> Int { @ahead.map(chunk => chunk.size).sum() }

pub fn Inlet.is_quiet(self) -> Bool {
  @ahead.is_empty() and @ending is none and Net.peek(@connection) is :quiet
}

// Replaces `chunk` with the next bytes. A limit can run out while this process is busy or paused,
// so it's only a timeout if nothing has arrived.
pub fn Inlet.read(edit self, timeout: Duration) -> Net.read {
  @chunk.clear()
  @decoded = 0
  if tasks.is_canceled() { return :canceled }
  if @take_chunk() { return :ok(@chunk.size) }

  @scan = none
  if @ending is some(ending) { return ending }
  loop {
    result = tasks.limit_waits(timeout, () => Net.read(@connection, edit @chunk, memory.chunk_size))
    if not (result is :timed_out and Net.peek(@connection) is :has_input) { return result }
  }
}

// Moves the oldest chunk that was read ahead to `chunk`, and returns whether there was one.
fn Inlet.take_chunk(edit self) -> Bool {
  oldest = @ahead.pop_front() else return false
  for block in oldest.blocks { @chunk.extend(block) }

  // This frees the queue's own room too.
  if @ahead.is_empty() { @ahead = Deque() }
  @cost -= chunk_cost(oldest)
  Station.lower_loan(@stream.part, @cost)

  // The scan can go on only if it has covered this chunk.
  if edit @scan is some(scan) and scan.chunk_count > 0 {
    scan.chunk_count -= 1
  } else {
    @scan = none
  }

  true
}

data SeenEnough {}

// Fails once the station needs no more triggers.
fn Scan.show(edit self, part: Size, bytes: [u8]) {
  var at: Size = 0
  while @scout.next(bytes, edit at) is some(trigger) {
    Station.foresee(part, trigger)
    if not Station.needs_lookahead(part) { fail SeenEnough {} }
  }
}

// Begins a scan with what's left of the chunk that's being delivered.
fn Inlet.begin_scan(edit self) {
  Station.begin_scan(@stream.part)
  @scan = Scan { scout: wire.Scout.new(@stream.name), doubt_count: Station.doubt_count() }
  if edit @scan is some(scan) { scan.show(@stream.part, @chunk[@decoded..]) }
}

fn Inlet.finish_scan(edit self) {
  edit scan = @scan else panic("a scan has begun")
  while scan.chunk_count < @ahead.size {
    for block in @ahead[scan.chunk_count].blocks { scan.show(@stream.part, block) }
    scan.chunk_count += 1
  }
}

// Shows the station the triggers that have been read, for as long as it needs them.
pub fn Inlet.show_what_is_read(edit self) {
  {
    // The station keeps no triggers, so a doubt that's newer than the scan has missed them all.
    if @scan?.doubt_count != Station.doubt_count() { @begin_scan() }
    @finish_scan()
  } catch e {
    match e {
      // The scout has stopped inside a chunk, and a scan can only go on from the end of one.
      SeenEnough(_) => @scan = none
      wire.BadHeader(_) => {
        @has_bad_header = true
        if edit @scan is some(scan) { scan.chunk_count = @ahead.size }
      }
    }
  }
}

fn Inlet.read_ahead(edit self) {
  if Net.peek(@connection) is :quiet { Station.note_outlook(@stream.part, :dry) }

  var bytes = List<u8>()
  match Net.read(@connection, edit bytes, memory.chunk_size) {
    :ok(_) => {
      chunk = Payload.of(bytes)
      @cost += chunk_cost(chunk)
      @ahead.push_back(chunk)
    }
    :closed => @ending = :closed
    :malformed => @ending = :malformed
    :timed_out | :canceled => {}
  }
}

// Reads ahead until the station has seen enough, or the task is canceled.
pub fn Inlet.look_ahead(edit self) {
  // It keeps no more than one chunk that it hasn't borrowed room for.
  claim before Inlet.read_ahead(inlet) { last Station.raise_loan(total: inlet.cost) returned true }

  loop {
    @show_what_is_read()
    if not tasks.yield_now() or not Station.needs_lookahead(@stream.part) { return }

    if @ending is not none or @has_bad_header or not Station.raise_loan(@stream.part, @cost) {
      Station.note_outlook(@stream.part, :blind)
      _ = tasks.sleep(forever)
      return
    }

    @read_ahead()
  }
}
