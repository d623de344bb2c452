// These tests bring a detector up after the builder, and take it down and up again.
import server/scenarios { wait }
import ./live_scenes {
  all_play, at_once, complete, each_of, go_down, lacking, launch, listen, listen_together, play,
  totals,
}
import ./split_scenes { in_scene, part_names, stop }

with scenarios

test "a detector that comes up six seconds late loses nothing" {
  in_scene(() => {
    builder = launch()
    wait(6s)
    listen_together()
    all_play(0, 19_999, 5000)
    stop(builder)
    expect complete() == 20_000
  })
}

test "a part that never listens is given up after the hold, and its outage is logged once" {
  in_scene(() => {
    builder = launch()
    wait(6s)
    for part in 0..2 { listen(part) }
    play(List.filled(2, each_of(0, 19_999)), 5000)
    expect lacking(["muon"]) == 19_000
    stop(builder)
    expect lacking(["muon"]) == 20_000 and totals(builder, "fell_behind") == [0, 0, 1]
    expect builder.stderr().count("muon: can't connect") == 1
  })
}

test "a detector that comes back from a six-second outage with a jump loses nothing" {
  in_scene(() => {
    listen_together()
    builder = launch()
    all_play(0, 999, at_once)
    go_down(part_names)
    wait(6s)
    listen_together()
    all_play(30_000, 30_499, at_once)
    stop(builder)
    expect complete() == 1500
    for part in part_names { expect builder.stderr().count("{part}: can't connect") == 1 }
  })
}
