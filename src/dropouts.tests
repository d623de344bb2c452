// These tests run the real main against a part that leaves triggers out, or sends wrong numbers.
import server/scenarios { HostProcess, wait }
import ./live_scenes {
  Numbers, all_play, at_once, complete, each_of, lacking, launch, listen_together, play, totals,
}
import ./split_scenes { in_scene, stop }

with scenarios

fn with_detector(options: Str, scene: fn(HostProcess)) {
  in_scene(() => {
    listen_together()
    builder = launch(options)
    wait(100ms)
    scene(builder)
  })
}

fn silence(count: Size) -> Numbers { List<Int?>.filled(count, none) }

fn expect_nothing_dropped(builder: HostProcess) {
  for name in ["stray", "late"] { expect totals(builder, name) == [0, 0, 0] }
}

test "a part that drops out for 300 ms loses nothing once it's back" {
  with_detector(each("", "--hold 3s"), builder => {
    all = each_of(0, 29_999)
    play([all, all, all[..10_000] + silence(3000) + all[13_000..]], 10_000)
    expect complete() == 27_000
    stop(builder)
    expect complete() == 27_000 and lacking(["muon"]) == 3000
    expect_nothing_dropped(builder)
  })
}

test "a gap in a backlog costs nothing more than itself" {
  with_detector("", builder => {
    all_play(0, 99, at_once)
    play([each_of(100, 19_999), each_of(100, 19_999), each_of(2200, 19_999)], at_once)
    stop(builder)
    expect complete() == 17_900 and lacking(["muon"]) == 2100
    expect_nothing_dropped(builder)
  })
}

test "wrong numbers are strays, and make nothing late" {
  set_time_limit(120s)
  (excess, count) = each((4096, 1), (1 << 40, 50), (100_000, 15_000))
  with_detector("", builder => {
    all = each_of(0, 19_999)
    muon = all[..5000] + each_of(5000 + excess, 4999 + excess + count) + all[5000 + count..]
    play([all, all, muon], each(10_000, at_once))
    wait(2s)
    stop(builder)
    expect complete() == 20_000 - count and lacking(["muon"]) == count
    expect totals(builder, "stray") == [0, 0, count] and totals(builder, "late") == [0, 0, 0]
  })
}
