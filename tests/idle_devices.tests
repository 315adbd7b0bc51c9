// Devices that are out of use sleep after a while.

import ./helpers/bench { Bench }
import ./helpers/boxes { bar, console, player, streamer }

test "a source sleeps ten minutes after the viewer leaves it, and the sound bar stays on" {
  var bench = Bench.new()
  bench.watch(console.place)
  expect bench.wait(1h) == [:standby(streamer.address)]

  bench.watch(streamer.place)
  expect bench.wait(9m).is_empty()
  expect bench.wait(1h) == [:standby(console.address)]
}

test "the old source stays on while a switch is stuck at the bar, since it may still be showing" {
  var bench = Bench.new()
  bench.announce(player)
  bench.watch(console.place)
  bench.report(:chose(0x2200))
  expect bench.wait(1h).filter(command => command is :standby(_)) == [:standby(streamer.address)]
}

test "nothing sleeps for as long as the status is `switching`" {
  var bench = Bench.new()
  bench.watch(console.place)
  for _ in 0..1200 {
    bench.report(:undelivered(:route(console.place)))
    expect bench.wait(500ms).is_empty() and bench.director.status() == :switching
    expect bench.wait(500ms) == [:route(console.place)]
  }
}

test "what's behind a chosen hub stays on" {
  var bench = Bench.new()
  bench.watch(bar.place)
  expect bench.wait(1h) == [:standby(streamer.address)]
}

test "a press on a box that's out of use gives it another ten minutes" {
  var bench = Bench.new()
  bench.watch(console.place)
  _ = bench.wait(9m)
  bench.report(:pressed_on(streamer.address))
  expect bench.wait(599s).is_empty() and bench.wait(1s) == [:standby(streamer.address)]
}
