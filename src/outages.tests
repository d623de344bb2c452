// These tests bring a detector up after the builder, and take it down and up again.
import random
import server/scenarios { wait }
import ./live_scenes {
  all_play, at_once, complete, each_of, go_down, lacking, launch, listen, listen_together, play,
  play_part, totals,
}
import ./split_scenes { in_scene, part_names, stop }

with scenarios

test "a detector that comes up six seconds late loses nothing" {
  in_scene(() => {
    builder = launch()
    wait(6s)
    listen_together()
    all_play(0, 19_999, 5000)
    stop(builder)
    expect complete() == 20_000
  })
}

test "a part that never listens is given up after the hold, and its outage is logged once" {
  in_scene(() => {
    builder = launch()
    wait(6s)
    for part in 0..2 { listen(part) }
    play(List.filled(2, each_of(0, 19_999)), 5000)
    expect lacking(["muon"]) == 19_000
    stop(builder)
    expect lacking(["muon"]) == 20_000 and totals(builder, "fell_behind") == [0, 0, 1]
    expect builder.stderr().count("muon: can't connect") == 1
  })
}

test "a detector that comes back from a six-second outage with a jump loses nothing" {
  in_scene(() => {
    listen_together()
    builder = launch()
    all_play(0, 999, at_once)
    go_down(part_names)
    wait(6s)
    listen_together()
    all_play(30_000, 30_499, at_once)
    stop(builder)
    expect complete() == 1500
    for part in part_names { expect builder.stderr().count("{part}: can't connect") == 1 }
  })
}

// The parts go down in a drawn order, and may be given up while the last one runs on. It may end
// with a stray.
fn fall_apart(edit rng: random.Rng) {
  all_play(0, 9, at_once)
  var names = copy part_names
  rng.shuffle(edit names)
  if rng.below(2) == 0 {
    go_down(names[1..])
    play_part(names[0], each_of(10, 49) + if rng.below(2) == 0 { [2000] } else { [] }, at_once)
    wait(2s)
    names.truncate(1)
  }

  go_down(names)
}

test "parts that begin to listen together lose nothing, whatever came before" (seed: u32) {
  var rng = random.new(seed)
  (hold, outage) = (500 + rng.below(2) * rng.below(1000), 200 + rng.below(1 << (8 + rng.below(8))))
  (first, rate) = (if rng.below(2) == 0 { 50 } else { 30_000 }, [100, at_once][rng.below(2)])
  in_scene(() => {
    builder = launch("--distance 5 --hold {hold}ms")
    if rng.below(3) > 0 {
      listen_together()
      fall_apart(edit rng)
    }

    wait(Duration.from_ms(outage))
    complete_before = complete()
    listen_together()
    all_play(first, first + 99, rate)
    stop(builder)
    expect complete() == complete_before + 100
  })
}

test "a part that's back within the hold loses nothing, though the others never left" {
  outage = 50ms * each(0..8)
  in_scene(() => {
    listen_together()
    builder = launch("--distance 1")
    all_play(0, 9, at_once)
    go_down(["muon"])
    play(List.filled(2, each_of(10, 19)), at_once)
    wait(outage)
    listen(2)
    play_part("muon", each_of(10, 19), at_once)
    stop(builder)
    expect complete() == 20
  })
}

test "an absent part isn't waited for again when another comes back to a run that's going on" {
  in_scene(() => {
    for part in 0..2 { listen(part) }
    builder = launch("--distance 1")
    play(List.filled(2, each_of(0, 9)), at_once)
    wait(1s)
    go_down(["calo"])
    wait(1s)
    listen(1)
    play(List.filled(2, each_of(10, 19)), at_once)
    expect lacking(["muon"]) == 19
    stop(builder)
    expect totals(builder, "fell_behind") == [0, 0, 1]
  })
}
