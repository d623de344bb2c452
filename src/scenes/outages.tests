// These tests bring a detector up after the builder, and take it down and up again.
import random
import server/scenarios { wait }
import ../test_helpers/builder { in_scene, launch, stop, totals }
import ../test_helpers/events { complete_count, lacking }
import ../test_helpers/parts {
  all_play, at_once, each_of, go_down, listen, part_names, play, play_part,
}

with scenarios

test "a detector that comes up six seconds late loses nothing" {
  in_scene(() => {
    builder = launch()
    wait(6s)
    listen(part_names)
    all_play(0, 19_999, 5000)
    stop(builder)
    expect complete_count() == 20_000
  })
}

test "a part that never listens is given up after the hold, and its outage is logged once" {
  in_scene(() => {
    builder = launch()
    wait(6s)
    listen(["tracker", "calo"])
    play(List.filled(2, each_of(0, 19_999)), 5000)
    expect lacking(["muon"]) == 19_000
    stop(builder)
    expect lacking(["muon"]) == 20_000 and totals(builder, "fell_behind") == [0, 0, 1]
    expect builder.stderr().count("muon: can't connect") == 1
  })
}

test "a detector that comes back from a six-second outage with a jump loses nothing" {
  in_scene(() => {
    listen(part_names)
    builder = launch()
    all_play(0, 999, at_once)
    go_down(part_names)
    wait(6s)
    listen(part_names)
    all_play(30_000, 30_499, at_once)
    stop(builder)
    expect complete_count() == 1500
    for part in part_names { expect builder.stderr().count("{part}: can't connect") == 1 }
  })
}

// The parts go down in a drawn order, and may be given up while the last one runs on. It may end
// with a stray.
fn fall_apart(edit rng: random.Rng) {
  all_play(0, 9, at_once)
  var names = copy part_names
  rng.shuffle(edit names)
  if rng.below(2) == 0 {
    go_down(names[1..])
    play_part(names[0], each_of(10, 49) + if rng.below(2) == 0 { [2000] } else { [] }, at_once)
    wait(2s)
    names.truncate(1)
  }

  go_down(names)
}

test "parts that begin to listen together lose nothing, whatever came before" (seed: u32) {
  var rng = random.new(seed)
  (hold, outage) = (500 + rng.below(2) * rng.below(1000), 200 + rng.below(1 << (8 + rng.below(8))))
  (first, rate) = (if rng.below(2) == 0 { 50 } else { 30_000 }, [100, at_once][rng.below(2)])
  in_scene(() => {
    builder = launch("--distance 5 --hold {hold}ms")
    if rng.below(3) > 0 {
      listen(part_names)
      fall_apart(edit rng)
    }

    wait(Duration.from_ms(outage))
    complete_before = complete_count()
    listen(part_names)
    all_play(first, first + 99, rate)
    stop(builder)
    expect complete_count() == complete_before + 100
  })
}

test "a part that's back within the hold loses nothing, though the others never left" {
  outage = 50ms * each(0..8)
  in_scene(() => {
    listen(part_names)
    builder = launch("--distance 1")
    all_play(0, 9, at_once)
    go_down(["muon"])
    play(List.filled(2, each_of(10, 19)), at_once)
    wait(outage)
    listen(["muon"])
    play_part("muon", each_of(10, 19), at_once)
    stop(builder)
    expect complete_count() == 20
  })
}

test "an absent part isn't waited for again when another comes back to a run that's going on" {
  in_scene(() => {
    listen(["tracker", "calo"])
    builder = launch("--distance 1")
    play(List.filled(2, each_of(0, 9)), at_once)
    wait(1s)
    go_down(["calo"])
    wait(1s)
    listen(["calo"])
    play(List.filled(2, each_of(10, 19)), at_once)
    expect lacking(["muon"]) == 19
    stop(builder)
    expect totals(builder, "fell_behind") == [0, 0, 1]
  })
}
