// The command line.
import cli
import settings
import ./event { Trigger }
import ./jumps { MaxJump }
import ./window { Distance }
import ./wire

pub data ByteCount { bytes: Size }

ByteCount is Shown {
  fn text(self) -> Text { "{@bytes}" }
}

ByteCount is FromText {
  misfit = "must be a size such as 4096, 64K or 256M"

  fn read(text: Str) -> ByteCount? {
    ByteCount { bytes: try Size.of(try settings.SizeBase.binary.parse_size(text)) }
  }
}

// The default for --max-jump, unless --distance is larger.
const usual_max_jump = 1000

pub type JumpLimit = off | at_most(MaxJump)

JumpLimit is Shown {
  fn text(self) -> Text {
    if self is :at_most(jump) { "{jump}" } else { "off" }
  }
}

JumpLimit is FromText {
  misfit = "must be an integer of at least 1, or off"

  fn read(text: Str) -> JumpLimit? {
    if text == "off" { :off } else { :at_most(try MaxJump.of(try text.to_int())) }
  }
}

// Assembles the fragments from a detector's readout streams into events, until it's stopped.
pub data Options {
  // an expected part, and where it listens; give one for each
  streams: List<(Text, settings.Peer)>,
  out: cli.File,  // the file to create for the events, or with --split the folder
  distance: Distance = 1000,  // close an incomplete event once triggers are this far beyond it
  memory: ByteCount = ByteCount { bytes: 256 << 20 },  // the most memory to use
  max_fragment: ByteCount = ByteCount { bytes: 1 << 20 },  // drop a payload that's larger than this
  timeout: Duration = 10s,  // reconnect a stream that has been silent this long
  hold: Duration = 500ms,  // how long a stream that's ahead waits for the others
  // how far one part may jump alone, or off (by default max(--distance, 1000), or off for 1 stream)
  max_jump: JumpLimit?,
  // make no event above this trigger, and stop once it and all events close
  last_trigger: Trigger?,
  split: ByteCount?,       // write numbered files, and finish each one once it's this large
  split_every: Duration?,  // with --split, also finish a file this long after its first event
  resume: Bool,            // with --split, go on with the folder's run, if it has one
}
  where not streams.is_empty(), "at least one --stream is needed",
    streams.all(stream => wire.is_part_name(stream.0)),
    "a part's name is 1 to 16 letters, digits, _ or -",
    Set.of(streams.map(stream => stream.0)).size == streams.size, "two streams have the same name",
    max_fragment.bytes < 1 << 32, "--max-fragment must be less than 4G",
    timeout > 0s, "--timeout must be above 0s",
    split?.bytes != 0, "--split must be at least 1",
    not resume or split is not none, "--resume needs --split",
    split_every is none or split is not none, "--split-every needs --split",
    (split_every else forever) > 0s, "--split-every must be above 0s"

pub Options is cli.Cli {
  streams as "-s --stream NAME=HOST:PORT",
  out as "-o --out FILE",
  memory as "--memory SIZE",
  max_fragment as "--max-fragment SIZE",
  max_jump as "--max-jump N",
  last_trigger as "--last N",
  split as "--split SIZE"
}

pub fn Options.part_names(self) -> List<Text> { @streams.map(stream => stream.0) }

// Returns none if the guard is off. With one stream, nothing could confirm a jump.
pub fn Options.jump_limit(self) -> MaxJump? {
  match @max_jump {
    some(:at_most(jump)) => jump
    some(:off) => none
    none => if @streams.size >= 2 { max(@distance, usual_max_jump) } else { none }
  }
}
