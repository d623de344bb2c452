// The lines on their way into one file.
import crc
import ./assembler { ClosedEvent }
import ./event_line
import ./memory
import ./run_file { RunFile, Tail, Interference }

// How much of the output there is up to the end of a line.
pub data Mark { size: Size = 0, events: Int = 0 }

// `written` is the last line's end that's in the file, and `formatted` may still be in `pending`.
pub type Output {
  file_size: Size = 0,
  pub readonly pending: List<u8> = [],
  formatted: Mark = Mark {},
  pub readonly written: Mark = Mark {},
  pub readonly tail: Tail = Tail.new(),
  is_summed: Bool = false,
  pub readonly crc32: u32 = 0,
}

pub fn Output.new() -> Output { Output {} }

// This one also keeps `crc32`, for all that it has written.
pub fn Output.summing() -> Output { Output { is_summed: true } }

// The size of the lines that have been added, whether or not they're in the file yet.
pub fn Output.size(self) -> Size { @formatted.size }

pub fn Output.flush(edit self, file: RunFile) {
  file.append(edit @tail, @pending)
  if @is_summed { @crc32 = crc.crc32(@crc32, @pending) }
  @file_size += @pending.size
  @pending.clear()
  @written = @formatted
}

// Call this after a failure. It cuts the file back to a whole line, unless that's been tampered
// with.
pub fn Output.cut_back(self, file: RunFile) -> Interference? {
  file.cut_back(@tail, @pending, @written.size)
}

pub fn Output.add(edit self, file: RunFile, closed: ClosedEvent, part_names: [Text]) {
  event_line.format(closed, part_names, piece => {
    if @pending.size >= memory.write_size { @flush(file) }
    @pending.extend(piece)
  })

  @formatted = Mark { size: @file_size + @pending.size, events: @formatted.events + 1 }
}
