// How fragments become events, and how those close.
import codec
import tasks
import server/scenarios { wait }
import ../test_helpers/builder { stop, total, with_builder }
import ../test_helpers/events { events, lines, lines_in, output }
import ../test_helpers/memory_limits { tight_memory }
import ../test_helpers/parts { send, span, two_parts }

with scenarios

test "fragments that share a trigger make one event, which is written at once" {
  with_builder(two_parts, "", builder => {
    send("calo", [1], "energy")
    expect output() == ""
    send("muon", [1], "track")
    expect output()
      == `{"trigger":1,"complete":true,"closed_by":"complete","missing":[],"conflicts":[],`
        + `"fragments":{"calo":"ZW5lcmd5","muon":"dHJhY2s="}}`
        + "\n"
    stop(builder)
  })
}

test "an event closes on its deadline, and a late fragment changes nothing" {
  with_builder(two_parts, "--distance 3", builder => {
    send("calo", [1, 2, 3])
    wait(2s)
    expect events() == []

    send("calo", [4])
    wait(1s)
    expect events() == ["1 deadline muon"]

    before = output()
    send("muon", [1, 2, 2])
    stop(builder)
    expect output().starts_with(before)
    expect events() == ["1 deadline muon", "2 complete", "3 stop muon", "4 stop muon"]
    expect total(builder, "muon", "late") == 2 and total(builder, "muon", "accepted") == 1
  })
}

test "with no hold, a deadline passes at once" {
  with_builder(two_parts, "--distance 2 --hold 0s", builder => {
    send("calo", [1, 3])
    expect events() == ["1 deadline muon"]
    stop(builder)
  })
}

test "with a silent part, events close early to stay within the memory limit" {
  with_builder(two_parts, tight_memory, builder => {
    send("calo", span(0, 9), "x".repeat(2000))
    wait(2s)
    expect events() == span(0, 5).map(trigger => "{trigger} memory muon")
    expect builder.stderr().contains("6 incomplete events closed to stay within the memory limit")
    stop(builder)
    expect events().size == 10
  })
}

test "a burst that would fill the memory waits for the other part" {
  with_builder(two_parts, tight_memory, builder => {
    for part in two_parts { send(part, span(0, 9), "x".repeat(2000)) }
    stop(builder)
    expect events() == span(0, 9).map(trigger => "{trigger} complete")
  })
}

// The parts send at the same time, with repeats, in every order and with every fault.
test "whatever fails, no event is written twice or wrongly, and a clean stop loses none" {
  with_builder(two_parts, "--distance 2", builder => {
    exit_code = simulate(() => {
      tasks.all(() => send("calo", [1, 2, 2, 4, 5], "c"), () => send("muon", [2, 1, 3, 5, 1], "m"))
      builder.signal(:term)
      builder.wait_for_exit(1h)
    })

    expect exit_code is some(0 | 1 | 137)

    // A kill can leave part of a line, and so can a disk that won't let it be cut off, which is
    // logged. A power cut can turn what wasn't synced into zeros.
    var text = output()
    if exit_code == 137 or builder.stderr().contains("may be torn") {
      text.truncate(text.find_or_end(0))
      text.truncate((text.find_last('\n') else -1) + 1)
    }

    written = lines_in(text)
    expect Set.of(written.map(line => line.trigger)).size == written.size
    for line in written {
      expect line.missing == two_parts.filter(part => not line.fragments.has(part))
      expect line.complete == line.missing.is_empty()
      expect line.fragments.all((part, payload) => payload == codec.base64(part[..1]))
    }

    if exit_code == 0 {
      for part in two_parts {
        expect lines().count(line => line.fragments.has(part)) == total(builder, part, "accepted")
      }
    }
  })
}
