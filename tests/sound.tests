import ./helpers/bench { Bench }
import ./helpers/boxes { bar, bar_behind_hub, console, hub_of_bar, streamer }

test "the picture doesn't wait for a sound bar that's on another input" {
  var bench = Bench.new()
  bench.report(:chose(streamer.place))
  expect bench.commands()[2..] == [:ask_power(streamer.address), :ask_power(bar.address)]
  bench.answer(streamer.address, :on)
  expect bench.commands() == [:route(streamer.place)] and bench.director.status() == :watching
  bench.answer(bar.address, :on)
  expect bench.commands() == [:send_sound(streamer.place)]
}

test "a switch in front of the sound bar is woken first" {
  var bench = Bench.empty()
  bench.announce(bar_behind_hub)
  bench.announce(hub_of_bar)
  bench.report(:chose(0))
  expect bench.commands()[2..] == [:route(0), :ask_power(hub_of_bar.address)]
  bench.answer(hub_of_bar.address, :on)
  expect bench.commands() == [:ask_power(bar.address)]
}

test "a switch that slept while the sound bar behind it was away is woken when that comes back" {
  var bench = Bench.empty()
  bench.announce(bar_behind_hub)
  bench.announce(hub_of_bar)
  bench.watch(0)
  _ = bench.wait(1m)
  bench.answer(bar.address, :standby)
  bench.report(:left(bar.address))
  expect bench.wait(11m) == [:standby(hub_of_bar.address)]
  bench.announce(bar_behind_hub)
  expect bench.commands().first() == :power_on(hub_of_bar.address)
}

test "volume goes to the sound bar while it's on, and otherwise to the television" {
  var bench = Bench.new()
  bench.report(:chose(streamer.place))
  _ = bench.commands()
  bench.report(:pressed_volume(:up))
  expect bench.commands() == [:television_volume(:up)]

  bench.settle()
  bench.report(:pressed_volume(:down))
  bench.report(:pressed_volume(:mute))
  expect bench.commands() == [:bar_volume(:down), :bar_volume(:mute)]

  _ = bench.wait(10s)
  if each(true, false) {
    bench.answer(bar.address, :standby)
  } else {
    bench.report(:left(bar.address))
  }

  bench.report(:pressed_volume(:up))
  expect bench.wait(1m) == [:television_volume(:up)]
}

test "with the television off, volume only goes to a sound bar that's on" {
  var bench = Bench.new()
  bench.report(:pressed_volume(:up))
  expect bench.commands().is_empty()
  bench.answer(bar.address, :on)
  bench.report(:pressed_volume(:down))
  expect bench.commands() == [:bar_volume(:down)]
}

test "a press is dropped once it's stale, or the viewer chooses again" {
  var bench = Bench.new()
  bench.watch(streamer.place)
  bench.report(:pressed_volume(:up))
  if each(true, false) { bench.now += 1001ms } else { bench.report(:chose(console.place)) }
  expect not bench.wait(5s).has(:bar_volume(:up))
}

test "a press just after the viewer turns off isn't sent to the television" {
  var bench = Bench.empty()
  bench.watch(0)
  bench.report(:turned_off)
  bench.report(:pressed_volume(:up))
  expect bench.commands() == [:television_off]
}

test "a sound bar that goes off and comes back on is told again what to play" {
  var bench = Bench.new()
  bench.watch(streamer.place)
  _ = bench.wait(1m)
  bench.answer(bar.address, :standby)
  bench.answer(bar.address, :on)
  expect bench.commands() == [:send_sound(streamer.place)]
}
