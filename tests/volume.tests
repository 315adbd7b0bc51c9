// Where the volume keys go.

import /src/messages { Command, VolumeKey }
import ./helpers/bench { Bench }
import ./helpers/boxes { bar, console, streamer }
import ./helpers/usual_room { watching }

test "volume goes to the sound bar while it's on, and otherwise to the television" {
  var bench = Bench.new()
  bench.report(:chose(streamer.place))
  _ = bench.commands()
  bench.report(:pressed_volume(:up))
  expect bench.commands() == [:television_volume(:up)]

  bench.settle()
  bench.report(:pressed_volume(:down))
  bench.report(:pressed_volume(:mute))
  expect bench.commands() == [:bar_volume(:down), :bar_volume(:mute)]

  _ = bench.wait(10s)
  if each(true, false) {
    bench.answer(bar.address, :standby)
  } else {
    bench.report(:left(bar.address))
  }

  bench.report(:pressed_volume(:up))
  expect bench.wait(1m) == [:television_volume(:up)]
}

test "with the television off, volume only goes to a sound bar that's on" {
  var bench = Bench.new()
  bench.report(:pressed_volume(:up))
  expect bench.commands().is_empty()
  bench.answer(bar.address, :on)
  bench.report(:pressed_volume(:down))
  expect bench.commands() == [:bar_volume(:down)]
}

test "a volume press is dropped once it's stale, or the viewer chooses again" {
  var bench = Bench.new()
  bench.watch(streamer.place)
  bench.report(:pressed_volume(:up))
  if each(true, false) { bench.now += 1001ms } else { bench.report(:chose(console.place)) }
  expect not bench.wait(5s).has(:bar_volume(:up))
}

test "a volume press just after the viewer turns off isn't sent to the television" {
  var bench = Bench.empty()
  bench.watch(0)
  bench.report(:turned_off)
  bench.report(:pressed_volume(:up))
  expect bench.commands() == [:television_off]
}

test "on the speakers, volume keys that are pressed at once go to the television in order" {
  var room = watching(streamer.place, [])
  room.choose_output(:speakers)
  room.pass(2m)
  keys: List<VolumeKey> = [:down, :mute, :up]
  for key in keys { room.report(:pressed_volume(key)) }
  expect room.sent_within(1m) == keys.map(key => Command.television_volume(key))
}
