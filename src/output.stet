// The lines on their way into one file.
import crc
import ./assembler { ClosedEvent }
import ./event_line
import ./index { Contents }
import ./memory
import ./run_file { RunFile, Interference }

// How much of the output there is up to the end of a line.
pub data Mark { size: Size = 0, events: Int = 0 }

pub type Output {
  // The lines that have been added. The last of them may still be in `pending`.
  pub readonly contents: Contents = Contents {},
  pub readonly pending: List<u8> = [],

  // The end of the last whole line that's in the file.
  pub readonly written: Mark = Mark {},
  is_summed: Bool = false,
}

pub fn Output.new() -> Output { Output {} }

// This one also keeps the CRC-32 in `contents`, for all that it has written.
pub fn Output.summing() -> Output { Output { is_summed: true } }

pub fn Output.flush(edit self, edit file: RunFile) {
  file.append(@pending)
  if @is_summed { @contents.crc32 = crc.crc32(@contents.crc32, @pending) }
  @pending.clear()
  @written = Mark { size: @contents.bytes, events: @contents.events }
}

// Call this after a failure. It cuts the file back to a whole line, as `RunFile.cut_back` says.
pub fn Output.cut_back(self, edit file: RunFile) -> Interference? {
  file.cut_back(@pending, @written.size)
}

pub fn Output.add(edit self, edit file: RunFile, closed: ClosedEvent, part_names: [Text]) {
  event_line.format(closed, part_names, piece => {
    if @pending.size >= memory.write_size { @flush(edit file) }
    @pending.extend(piece)
  })

  @contents.bytes = file.size() + @pending.size
  @contents.count(closed.trigger, closed.event.is_complete())
}
