import ./helpers/bench { Bench, bar, bar_place, console, console_place, streamer, streamer_place }

fn layout(room: Bench) -> List<(u8, u16)> {
  room.director.devices().map(device => (device.address, device.place))
}

test "the tree is the same whatever order devices announce themselves in" {
  room = Bench.new()
  expect layout(room) == [(streamer, streamer_place), (bar, bar_place), (console, console_place)]
  expect room.director.devices().map(device => device.parent) == [0, 0, bar_place]
}

test "a device that moves replaces the one that was there" {
  var room = Bench.new()
  room.announce(console, streamer_place)
  expect layout(room) == [(console, streamer_place), (bar, bar_place)]
}

test "a player that's built into the sound bar doesn't replace it" {
  var room = Bench.empty()
  for address in [console, bar, console] { room.announce(address, bar_place) }
  expect layout(room) == [(bar, bar_place)]
}

test "a device that comes back with another address is remembered" {
  var room = Bench.new()
  room.answer(console, :on)
  room.report(:left(console))
  expect layout(room).size == 2

  room.announce(11, console_place)
  expect room.director.devices()[2].power == :awake
}

test "nonsense from the wire is refused" {
  var room = Bench.new()
  expect room.announce(each(0, 15, 255), 0x3000) fails :bad_address
  expect room.announce(console, each(0, 0x1020, 0xFFFF)) fails :bad_place
  expect room.answer(9, :on) fails :unknown_device
  expect layout(room) == layout(Bench.new())

  room.now -= 1ms
  expect room.answer(bar, :on) fails :time_went_back
}

test "a device that repeats its announcement disturbs nothing" {
  var room = Bench.new()
  room.watch(console_place)
  room.announce(console, console_place, each(:discrete, :toggle))
  expect room.commands().is_empty() and room.director.status() == :watching
}
