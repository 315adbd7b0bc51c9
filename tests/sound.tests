import ./helpers/bench { Bench, bar, console_place, streamer, streamer_place }

test "the picture doesn't wait for a sound bar that's on another input" {
  var room = Bench.new()
  room.report(:chose(streamer_place))
  expect room.commands()[2..] == [:ask_power(streamer), :ask_power(bar)]
  room.answer(streamer, :on)
  expect room.commands() == [:route(streamer_place)] and room.director.status() == :watching
  room.answer(bar, :on)
  expect room.commands() == [:send_sound(streamer_place)]
}

test "a switch in front of the sound bar is woken first" {
  var room = Bench.empty()
  room.announce(bar, 0x2100)
  room.announce(3, 0x2000)
  room.report(:chose(0))
  expect room.commands()[2..] == [:route(0), :ask_power(3)]
  room.answer(3, :on)
  expect room.commands() == [:ask_power(bar)]
}

test "a switch that slept while the sound bar behind it was away is woken when that comes back" {
  var room = Bench.empty()
  room.announce(bar, 0x2100)
  room.announce(3, 0x2000)
  room.watch(0)
  _ = room.wait(1m)
  room.answer(bar, :standby)
  room.report(:left(bar))
  expect room.wait(11m) == [:standby(3)]
  room.announce(bar, 0x2100)
  expect room.commands().first() == :power_on(3)
}

test "volume goes to the sound bar while it's on, and otherwise to the television" {
  var room = Bench.new()
  room.report(:chose(streamer_place))
  _ = room.commands()
  room.report(:pressed_volume(:up))
  expect room.commands() == [:television_volume(:up)]

  room.settle()
  room.report(:pressed_volume(:down))
  room.report(:pressed_volume(:mute))
  expect room.commands() == [:bar_volume(:down), :bar_volume(:mute)]

  _ = room.wait(10s)
  if each(true, false) { room.answer(bar, :standby) } else { room.report(:left(bar)) }
  room.report(:pressed_volume(:up))
  expect room.wait(1m) == [:television_volume(:up)]
}

test "with the television off, volume only goes to a sound bar that's on" {
  var room = Bench.new()
  room.report(:pressed_volume(:up))
  expect room.commands().is_empty()
  room.answer(bar, :on)
  room.report(:pressed_volume(:down))
  expect room.commands() == [:bar_volume(:down)]
}

test "a press is dropped once it's stale, or the viewer chooses again" {
  var room = Bench.new()
  room.watch(streamer_place)
  room.report(:pressed_volume(:up))
  if each(true, false) { room.now += 1001ms } else { room.report(:chose(console_place)) }
  expect not room.wait(5s).has(:bar_volume(:up))
}

test "a press just after the viewer turns off isn't sent to the television" {
  var room = Bench.empty()
  room.watch(0)
  room.report(:turned_off)
  room.report(:pressed_volume(:up))
  expect room.commands() == [:television_off]
}

test "a sound bar that goes off and comes back on is told again what to play" {
  var room = Bench.new()
  room.watch(streamer_place)
  _ = room.wait(1m)
  room.answer(bar, :standby)
  room.answer(bar, :on)
  expect room.commands() == [:send_sound(streamer_place)]
}
