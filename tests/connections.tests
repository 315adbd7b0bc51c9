// Building the tree from what devices announce.

import ./helpers/bench { Bench }
import ./helpers/boxes { Box, bar, console, hub, streamer }
import ./helpers/usual_room { watching }

fn layout(bench: Bench) -> List<(u8, u16)> {
  bench.director.devices().map(device => (device.address, device.place))
}

test "the tree is the same whatever order devices announce themselves in" {
  bench = Bench.new()
  expect layout(bench) == [
    (streamer.address, streamer.place),
    (bar.address, bar.place),
    (console.address, console.place),
  ]
  expect bench.director.devices().map(device => device.parent) == [0, 0, bar.place]
}

test "a device that moves replaces the one that was there" {
  var bench = Bench.new()
  bench.announce(console.at(streamer.place))
  expect layout(bench) == [(console.address, streamer.place), (bar.address, bar.place)]
}

test "a player that's built into the sound bar doesn't replace it" {
  var bench = Bench.empty()
  for box in [console, bar, console] { bench.announce(box.at(bar.place)) }
  expect layout(bench) == [(bar.address, bar.place)]
}

test "a device that comes back with another address is remembered" {
  var bench = Bench.new()
  bench.answer(console.address, :on)
  bench.report(:left(console.address))
  expect layout(bench).size == 2

  bench.announce(Box { ..console, address: 11 })
  expect bench.director.devices()[2].power == :awake
}

test "nonsense from the wire is refused" {
  var bench = Bench.new()
  expect bench.announce(Box { ..hub, address: each(0, 15, 255) }) fails :bad_address
  expect bench.announce(console.at(each(0, 0x1020, 0xFFFF))) fails :bad_place
  expect bench.answer(9, :on) fails :unknown_device
  expect layout(bench) == layout(Bench.new())

  bench.now -= 1ms
  expect bench.answer(bar.address, :on) fails :time_went_back
}

test "a device that repeats its announcement disturbs nothing" {
  var bench = Bench.new()
  bench.watch(console.place)
  bench.announce(console, each(:discrete, :toggle))
  expect bench.commands().is_empty() and bench.director.status() == :watching
}

test "a box keeps its times when it's announced again, unless its power key has changed" {
  var room = watching(streamer.place, [])
  room.use_remote(none)
  room.pass(5m)
  timed = room.summary(streamer)
  expect timed.wake_time is not none and timed.reply_time is not none
  room.announce(streamer)
  expect room.summary(streamer) == timed

  room.unit(streamer).quirks.has_only_toggle = true
  room.announce(streamer)
  untimed = room.summary(streamer)
  expect untimed.wake_time is none and untimed.reply_time is none and untimed.power == :asleep
}
