import ./helpers/bench { Bench, bar, bar_place, console, console_place, streamer, streamer_place }

fn layout(bench: Bench) -> List<(u8, u16)> {
  bench.director.devices().map(device => (device.address, device.place))
}

test "the tree is the same whatever order devices announce themselves in" {
  bench = Bench.new()
  expect layout(bench) == [(streamer, streamer_place), (bar, bar_place), (console, console_place)]
  expect bench.director.devices().map(device => device.parent) == [0, 0, bar_place]
}

test "a device that moves replaces the one that was there" {
  var bench = Bench.new()
  bench.announce(console, streamer_place)
  expect layout(bench) == [(console, streamer_place), (bar, bar_place)]
}

test "a player that's built into the sound bar doesn't replace it" {
  var bench = Bench.empty()
  for address in [console, bar, console] { bench.announce(address, bar_place) }
  expect layout(bench) == [(bar, bar_place)]
}

test "a device that comes back with another address is remembered" {
  var bench = Bench.new()
  bench.answer(console, :on)
  bench.report(:left(console))
  expect layout(bench).size == 2

  bench.announce(11, console_place)
  expect bench.director.devices()[2].power == :awake
}

test "nonsense from the wire is refused" {
  var bench = Bench.new()
  expect bench.announce(each(0, 15, 255), 0x3000) fails :bad_address
  expect bench.announce(console, each(0, 0x1020, 0xFFFF)) fails :bad_place
  expect bench.answer(9, :on) fails :unknown_device
  expect layout(bench) == layout(Bench.new())

  bench.now -= 1ms
  expect bench.answer(bar, :on) fails :time_went_back
}

test "a device that repeats its announcement disturbs nothing" {
  var bench = Bench.new()
  bench.watch(console_place)
  bench.announce(console, console_place, each(:discrete, :toggle))
  expect bench.commands().is_empty() and bench.director.status() == :watching
}
