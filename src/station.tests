import cli
import system { FakeEnv }
import ./payload { Payload }

fn state_for(arguments: Str) -> State {
  words: List<Text> = "--out run.jsonl {arguments}".words().map(word => "{word}")
  with Env = FakeEnv { arguments: words, trusts_arguments: true } {
    State.new(cli.read<Options>("test"))
  }
}

// Returns whether the fragment was let in.
fn State.offer(edit self, part: Size, trigger: Trigger, size: Size = 0) -> Bool {
  payload = Payload.of(List.filled(size, u8(0)))
  @announce(part, trigger) and @admit(Fragment { part, trigger, payload }) is none
}

test "input waits for events that the writer has taken, until it releases them" {
  var state = state_for("-s calo=host:1")
  expect state.offer(0, 0, 1 << 20) and not state.offer(0, 1)
  expect state.take_outbox().size == 1 and not state.offer(0, 1)
  state.release()
  expect state.offer(0, 1)
}

test "a failed output frees the outbox before more input is let in" {
  var state = state_for("-s calo=host:1")
  expect state.offer(0, 0, 1 << 20)
  state.abandon_output()
  expect state.offer(0, 1, 1 << 20)
  expect not state.has_outbox() and state.totals.event_count() == 2
}
