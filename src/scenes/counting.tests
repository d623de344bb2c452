// Each frame is counted, and each one that's dropped is logged.
import server/scenarios { wait }
import ../test_helpers/builder { logged, stop, total, with_builder }
import ../test_helpers/events { events, lines }
import ../test_helpers/frames { frame }
import ../test_helpers/parts { accept_again, send, send_bytes, two_parts }
import ../test_helpers/split_run { header }

with scenarios

test "each kind of dropped fragment is logged and counted" {
  with_builder(two_parts, "--max-fragment 5", builder => {
    var damaged = frame("calo", 2, "hit")
    damaged[41] ^= 1
    sent = [
      frame("calo", 1, "first"),
      frame("calo", 1, "first"),
      frame("calo", 1, "other"),
      damaged,
      frame("calo", 3, "too long"),
    ]
    send_bytes("calo", sent.flat_map(bytes => bytes))
    wait(1s)
    expect builder.stderr().contains(
      "calo: 1 dropped as repeats, 1 dropped as conflicting duplicates, 1 dropped as damaged, 1 dropped as oversized\n"
    )

    send("muon", [1, 1])
    stop(builder)
    expect builder.stderr().contains("muon: 1 dropped as late\n")
    expect events() == ["1 complete"]
    expect lines()[0].conflicts == ["calo"] and lines()[0].fragments["calo"] == "Zmlyc3Q="
    for name in ["accepted", "repeated", "conflicting", "damaged", "oversized"] {
      expect total(builder, "calo", name) == 1
    }
  })
}

// What a part does next. With four triggers and two payloads, repeats and conflicts are common.
type Mishap = sound | differing | damaged | oversized | stray | cut_off | garbled | pause
data Deed { is_muon: Bool, mishap: Mishap, trigger: FewTriggers }
type FewTriggers = Int where 0 <= it < 4
type Deeds = List<Deed> where it.size <= 20

fn act(deed: Deed) {
  part = if deed.is_muon { "muon" } else { "calo" }
  var bytes = match deed.mishap {
    :differing => frame(part, u64(deed.trigger), "miss")
    :oversized => frame(part, u64(deed.trigger), "too long")
    :stray => frame(part, if deed.is_muon { 1000 } else { 2000 }, "hit")
    else => frame(part, u64(deed.trigger), "hit")
  }

  match deed.mishap {
    :damaged => bytes[41] ^= 1
    :garbled => bytes[5] ^= 1
    :cut_off => bytes.truncate(39 + deed.trigger)
    :pause => return wait(700ms)
    else => {}
  }

  send_bytes(part, bytes)
  if deed.mishap is :cut_off | :garbled { accept_again(part) }
}

test "each frame is counted once, and each one that's dropped is logged once" (deeds: Deeds) {
  with_builder(
    two_parts,
    "--distance 2 --hold 0s --max-fragment 5 --max-jump 10 --timeout 1h",
    builder => {
      // The first fragment is trusted whatever its number.
      all_deeds = [Deed { is_muon: false, mishap: :sound, trigger: 0 }] + deeds
      for deed in all_deeds { act(deed) }
      stop(builder)

      for part in two_parts {
        sent = all_deeds.filter(deed => deed.is_muon == (part == "muon")).map(deed => deed.mishap)
        for (mishap, name, words) in [
          (Mishap.damaged, "damaged", "dropped as damaged"),
          (:oversized, "oversized", "dropped as oversized"),
          (:stray, "stray", "dropped as too far ahead"),
          (:cut_off, "cut_off", "dropped as unfinished"),
          (:garbled, "bad_headers", "dropped for a bad header"),
        ] {
          count = sent.count(one => one == mishap)
          expect total(builder, part, name) == count and logged(builder, part, words) == count
        }

        var whole = lines().count(line => line.fragments.has(part))
        expect total(builder, part, "accepted") == whole
        for (name, words) in [
          ("repeated", "dropped as repeats"),
          ("conflicting", "dropped as conflicting duplicates"),
          ("late", "dropped as late"),
        ] {
          expect logged(builder, part, words) == total(builder, part, name)
          whole += total(builder, part, name)
        }

        expect whole == sent.count(one => one is :sound | :differing)
      }
    },
  )
}
