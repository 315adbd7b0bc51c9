// Waking the sound bar and giving it the sound, when a source is chosen.

import ./helpers/bench { Bench }
import ./helpers/boxes { bar, bar_behind_hub, hub_of_bar, streamer }

test "the picture doesn't wait for a sound bar that's on another input" {
  var bench = Bench.new()
  bench.report(:chose(streamer.place))
  expect bench.commands()[2..] == [:ask_power(streamer.address), :ask_power(bar.address)]
  bench.answer(streamer.address, :on)
  expect bench.commands() == [:route(streamer.place)] and bench.director.status() == :watching
  bench.answer(bar.address, :on)
  expect bench.commands() == [:send_sound(streamer.place)]
}

test "a switch in front of the sound bar is woken first" {
  var bench = Bench.empty()
  bench.announce(bar_behind_hub)
  bench.announce(hub_of_bar)
  bench.report(:chose(0))
  expect bench.commands()[2..] == [:route(0), :ask_power(hub_of_bar.address)]
  bench.answer(hub_of_bar.address, :on)
  expect bench.commands() == [:ask_power(bar.address)]
}

test "a switch that slept while the sound bar behind it was away is woken when that comes back" {
  var bench = Bench.empty()
  bench.announce(bar_behind_hub)
  bench.announce(hub_of_bar)
  bench.watch(0)
  _ = bench.wait(1m)
  bench.answer(bar.address, :standby)
  bench.report(:left(bar.address))
  expect bench.wait(11m) == [:standby(hub_of_bar.address)]
  bench.announce(bar_behind_hub)
  expect bench.commands().first() == :power_on(hub_of_bar.address)
}

test "a sound bar that goes off and comes back on is told again what to play" {
  var bench = Bench.new()
  bench.watch(streamer.place)
  _ = bench.wait(1m)
  bench.answer(bar.address, :standby)
  bench.answer(bar.address, :on)
  expect bench.commands() == [:send_sound(streamer.place)]
}
