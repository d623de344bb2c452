// event-builder --stream NAME=HOST:PORT ... --out FILE
import cli
import ./memory
import ./options { Options }

const tool = "event-builder"

fn main() -> u8 {
  options = cli.read<Options>(tool) catch e { return cli.report(e) }
  _ = memory.event_budget(
    options.memory.bytes, options.streams.size, options.max_fragment.bytes, options.distance,
  ) catch e {
    needed = (e.needed - 1) / (1 << 20) + 1
    return cli.report(cli.invalid(tool, "these options need a --memory of at least {needed}M"))
  }

  0
}
